// Tries the built server on 1,000 pouches that are each inside the next, with the longest lists.
import error
import net
import tasks
import server/listener
import ./helpers/client {
  accepted, as_party, check_after_restarts, expect_reply, listing, longest_registration,
  max_consignment_size, prepare, start_server,
}

fn main() {
  port = prepare()
  try_consignment(port, "reported", audit: () => audit_reported(port), steps: () => {
    expect_limits_kept(port)
    hand_over_and_break(port)
  })

  try_consignment(port, "resealed", audit: () => audit_resealed(port), steps: () => {
    hand_over_and_break(port)
    end_deepest_quarantine(port)
  })

  try_consignment(port, "corrected", audit: () => audit_corrected(port), steps: () => {
    correct_deepest(port)
    hand_over_and_break(port)
  })
}

// Packs the consignment on a new ledger, takes the steps, and audits it after each kind of restart.
fn try_consignment(
  port: net.Port,
  folder: Str,
  audit: fn() fails listener.EndReason | error.Error,
  steps: fn() fails listener.EndReason | error.Error,
) {
  server = start_server(port, folder)
  pack_deepest_consignment(port)
  steps()
  check_after_restarts(server, port, folder, check: audit)
}

// Pouch 1 is the innermost, and each is inside the next. The first 300 have the longest lists.
fn pack_deepest_consignment(port: net.Port) {
  _ = tasks.map_index(100, client => as_party(port, "ann", (edit ann) => {
    for seal in client + 1..=max_consignment_size by 100 {
      _ = accepted(
        edit ann,
        if seal <= 300 { longest_registration(seal) } else { "REGISTER {seal}" },
      )
    }
  }))

  as_party(port, "ann", (edit ann) => {
    for seal in 1..max_consignment_size { _ = accepted(edit ann, "NEST {seal} {seal + 1}") }
  })
}

fn hand_over_and_break(port: net.Port) {
  var handover = ""
  as_party(
    port,
    "ann",
    (edit ann) => handover = accepted(edit ann, "OFFER {max_consignment_size} bo"),
  )
  as_party(port, "bo", (edit bo) => {
    _ = accepted(edit bo, "ACK {max_consignment_size} {handover}")
    _ = accepted(edit bo, "BROKEN {max_consignment_size}")
  })
}

// ## The limits, and a report

// Neither the consignment nor a line can be any larger.
fn expect_limits_kept(port: net.Port) {
  as_party(port, "ann", (edit ann) => {
    _ = accepted(edit ann, "REGISTER 0")
    expect_reply(edit ann, "NEST 0 {max_consignment_size}", "ERR too_many_pouches")
    expect_reply(edit ann, "{longest_registration(2_000)}X", "ERR too_long")
  })
}

// The quarantine's listing is larger than all the memory that a connection may use.
fn audit_reported(port: net.Port) {
  as_party(port, "ida", (edit ida) => {
    expect_reply(
      edit ida,
      "STATUS 1",
      "OK quarantined holder=bo broken={max_consignment_size} inside=2",
    )
    if listing(edit ida, "CHAIN 1").size != max_consignment_size + 3 { panic("wrong chain") }

    lines = listing(edit ida, "QUARANTINE")
    if Set.of(lines).size != max_consignment_size { panic("wrong quarantine") }
    items = longest_registration(1).trim_prefix("REGISTER 1 ")
    if not lines.has("1 bo {max_consignment_size} {items}") { panic("items are missing") }
  })
}

// ## Ending the quarantine

// Ida finds what the verdict says, and returns the inspection's number.
fn inspect(edit ida: listener.Connection, seal: Int, verdict: Str) -> Text {
  accepted(edit ida, "INSPECT {seal} {verdict}")
}

// Every seal is reported, from the outside in, so each release changes every line that it leaves.
// Then all are resealed, and the innermost has lost all but two of its items.
fn end_deepest_quarantine(port: net.Port) {
  items = longest_registration(1).words().list()[2..].map(item => Text(item))
  as_party(port, "ida", (edit ida) => as_party(port, "bo", (edit bo) => {
    for seal in reverse 1..max_consignment_size { _ = accepted(edit bo, "BROKEN {seal}") }
    for seal in reverse 301..=max_consignment_size {
      _ = accepted(edit bo, "RELEASE {seal} {inspect(edit ida, seal, "intact")}")
    }

    expect_reply(edit bo, "STATUS 1", "OK quarantined holder=bo broken=300 inside=2")
    _ = accepted(edit bo, "BROKEN {max_consignment_size}")
    for seal in reverse 1..=max_consignment_size {
      inspection =
        inspect(edit ida, seal, if seal == 1 { "broken {items[2..].join(" ")}" } else { "broken" })
      _ = accepted(edit bo, "RESEAL {seal} {inspection} {10_000 + seal}")
    }

    _ = accepted(edit bo, "BROKEN 10001")
  }))
}

fn audit_resealed(port: net.Port) {
  items = longest_registration(1).words().list()[2..].map(item => Text(item))
  as_party(port, "ida", (edit ida) => {
    if listing(edit ida, "MISSING").map(line => Text(line.cut(' ').0)) != items[2..] {
      panic("wrong items are missing")
    }

    if listing(edit ida, "QUARANTINE") != ["10001 bo 10001 {items[0]} {items[1]}"] {
      panic("wrong quarantine")
    }

    if not listing(edit ida, "CHAIN 10001").starts_with(listing(edit ida, "CHAIN 1")) {
      panic("wrong chain")
    }
  })
}

// ## Correcting

// With these, `CORRECT 1` is a request of exactly the longest size.
fn corrected_items() -> Text {
  longest_registration(5_000).trim_prefix("REGISTER 5000 ") + " ABC"
}

// Pouch 1 was registered with these.
fn first_items() -> Text { longest_registration(1).words().list()[2..1_000].join(" ") }

// The pouches have been in quarantine, so the lists that are replaced are kept.
fn correct_deepest(port: net.Port) {
  outermost = max_consignment_size
  as_party(port, "ida", (edit ida) => as_party(port, "ann", (edit ann) => {
    _ = accepted(edit ida, "BROKEN {outermost}")
    inspection = accepted(edit ida, "INSPECT {outermost} intact")
    _ = accepted(edit ann, "RELEASE {outermost} {inspection}")

    handover = accepted(edit ann, "OFFER {outermost} bo")
    expect_reply(edit ann, "CORRECT 1", "ERR on_offer")
    _ = accepted(edit ann, "CANCEL {outermost} {handover}")

    _ = accepted(edit ann, "CORRECT 1 {corrected_items()}")
    _ = accepted(edit ann, "CORRECT {outermost} {first_items()}")
    expect_reply(edit ann, "CORRECT 1 {corrected_items()}X", "ERR too_long")
  }))
}

fn audit_corrected(port: net.Port) {
  as_party(port, "bo", (edit bo) => expect_reply(edit bo, "CORRECT 1", "ERR has_traveled"))
  as_party(port, "ida", (edit ida) => {
    outermost = max_consignment_size
    lines = listing(edit ida, "QUARANTINE")
    if lines.first() != "{outermost} bo {outermost} {first_items()}"
        or lines.last() != "1 bo {outermost} {corrected_items()}" {
      panic("wrong quarantine")
    }

    if listing(edit ida, "CHAIN 1").count(line => line.contains(" ann CORRECT ")) != 2 {
      panic("wrong chain")
    }
  })
}
