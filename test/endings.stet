// Ends the largest quarantines on the built server, and some while a long listing is being read.
import exec
import net
import tasks
import server/listener
import ./client {
  accepted, as_party, expect_reply, hand_over_and_break, listing, longest_registration,
  max_consignment_size, next_line, pack_deepest_consignment, prepare, start_server, stop_cleanly,
}

// Ida finds what the verdict says, and returns the inspection's number.
fn inspect(edit ida: listener.Connection, seal: Int, verdict: Str) -> Text {
  accepted(edit ida, "INSPECT {seal} {verdict}")
}

// Every seal is reported, from the outside in, so each release changes every line that it leaves.
// Then all are resealed, and the innermost has lost all but two of its items.
fn end_deepest_quarantine(port: net.Port) {
  items = longest_registration(1).words().list()[2..].map(item => Text(item))
  as_party(port, "ida", (edit ida) => as_party(port, "bo", (edit bo) => {
    for seal in reverse 1..max_consignment_size { _ = accepted(edit bo, "BROKEN {seal}") }
    for seal in reverse 301..=max_consignment_size {
      _ = accepted(edit bo, "RELEASE {seal} {inspect(edit ida, seal, "intact")}")
    }

    expect_reply(edit bo, "STATUS 1", "OK quarantined holder=bo broken=300 inside=2")
    _ = accepted(edit bo, "BROKEN {max_consignment_size}")
    for seal in reverse 1..=max_consignment_size {
      inspection =
        inspect(edit ida, seal, if seal == 1 { "broken {items[2..].join(" ")}" } else { "broken" })
      _ = accepted(edit bo, "RESEAL {seal} {inspection} {10_000 + seal}")
    }

    _ = accepted(edit bo, "BROKEN 10001")
  }))
}

fn audit_resealed(port: net.Port) {
  items = longest_registration(1).words().list()[2..].map(item => Text(item))
  as_party(port, "ida", (edit ida) => {
    if listing(edit ida, "MISSING").map(line => Text(line.cut(' ').0)) != items[2..] {
      panic("wrong items are missing")
    }

    if listing(edit ida, "QUARANTINE") != ["10001 bo 10001 {items[0]} {items[1]}"] {
      panic("wrong quarantine")
    }

    if not listing(edit ida, "CHAIN 10001").starts_with(listing(edit ida, "CHAIN 1")) {
      panic("wrong chain")
    }
  })
}

// The listing is larger than the sockets' buffers, so the server has to wait partway through it.
fn end_quarantines_during_a_listing(port: net.Port) {
  server = start_server(port, "listing")
  _ = tasks.map_index(100, client => as_party(port, "ann", (edit ann) => {
    for seal in client..5_000 by 100 {
      items = List.filled_by(20, i => "{seal}/{i}/".pad_end(64, 'X')).join(" ")
      for request in ["REGISTER {seal} {items}", "BROKEN {seal}"] {
        _ = accepted(edit ann, request)
      }
    }
  }))

  as_party(port, "ida", (edit ida) => {
    lines = listing(edit ida, "QUARANTINE")
    expect_reply(edit ida, "QUARANTINE", "OK 5000")
    as_party(port, "ann", (edit ann) => {
      for line in [lines[0], lines[4_999]] {
        seal = line.cut(' ').0.to_int() else panic("a line starts with its seal")
        as_party(port, "ida", (edit inspector) => {
          _ = accepted(edit ann, "RELEASE {seal} {inspect(edit inspector, seal, "intact")}")
        })
      }

      for request in ["REGISTER 5000", "BROKEN 5000"] { _ = accepted(edit ann, request) }
    })

    for line in lines {
      if next_line(edit ida) != line { panic("the listing isn't of one moment") }
    }

    if listing(edit ida, "QUARANTINE") != lines[1..4_999] + ["5000 ann 5000"] {
      panic("wrong quarantine")
    }
  })

  stop_cleanly(server)
}

fn main() {
  port = prepare()
  first = start_server(port)
  pack_deepest_consignment(port)
  hand_over_and_break(port)
  end_deepest_quarantine(port)
  _ = exec.stop(first, :kill, 10s)
  for _ in 0..2 {
    server = start_server(port)
    audit_resealed(port)
    stop_cleanly(server)
  }

  end_quarantines_during_a_listing(port)
}
