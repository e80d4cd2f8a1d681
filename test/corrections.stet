// Corrects the longest list in the deepest consignment, on the built server.
import exec
import net
import ./client {
  accepted, as_party, expect_reply, hand_over_and_break, listing, longest_registration,
  max_consignment_size, pack_deepest_consignment, prepare, start_server, stop_cleanly,
}

// With these, `CORRECT 1` is a request of exactly the longest size.
fn corrected_items() -> Text {
  longest_registration(5_000).trim_prefix("REGISTER 5000 ") + " ABC"
}

// The pouches have been in quarantine, so the lists that are replaced are kept.
fn correct_deepest(port: net.Port) {
  outermost = max_consignment_size
  as_party(port, "ida", (edit ida) => as_party(port, "ann", (edit ann) => {
    _ = accepted(edit ida, "BROKEN {outermost}")
    inspection = accepted(edit ida, "INSPECT {outermost} intact")
    _ = accepted(edit ann, "RELEASE {outermost} {inspection}")

    handover = accepted(edit ann, "OFFER {outermost} bo")
    expect_reply(edit ann, "CORRECT 1", "ERR on_offer")
    _ = accepted(edit ann, "CANCEL {outermost} {handover}")

    _ = accepted(edit ann, "CORRECT 1 {corrected_items()}")
    _ = accepted(edit ann, "CORRECT {outermost} {first_items()}")
    expect_reply(edit ann, "CORRECT 1 {corrected_items()}X", "ERR too_long")
  }))
}

// Pouch 1 was registered with these.
fn first_items() -> Text { longest_registration(1).words().list()[2..1_000].join(" ") }

fn audit(port: net.Port) {
  as_party(port, "bo", (edit bo) => expect_reply(edit bo, "CORRECT 1", "ERR has_traveled"))
  as_party(port, "ida", (edit ida) => {
    outermost = max_consignment_size
    lines = listing(edit ida, "QUARANTINE")
    if lines.first() != "{outermost} bo {outermost} {first_items()}"
        or lines.last() != "1 bo {outermost} {corrected_items()}" {
      panic("wrong quarantine")
    }

    if listing(edit ida, "CHAIN 1").count(line => line.contains(" ann CORRECT ")) != 2 {
      panic("wrong chain")
    }
  })
}

fn main() {
  port = prepare()
  first = start_server(port)
  pack_deepest_consignment(port)
  correct_deepest(port)
  hand_over_and_break(port)
  _ = exec.stop(first, :kill, 10s)

  // The first start replays the log, and the second loads the snapshot that SIGTERM leaves.
  for _ in 0..2 {
    server = start_server(port)
    audit(port)
    stop_cleanly(server)
  }
}
