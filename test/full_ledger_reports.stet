// A broken seal can be reported to the built server when its memory is short, and reports don't
// take the memory that it needs to answer.
import net
import ./helpers/client {
  accepted, as_party, kill, listing, max_consignment_size, prepare, start_server, stop_cleanly,
}
import ./helpers/fill

// The second start replays the log, and finds memory as short as the first left it.
fn report_when_memory_is_short(port: net.Port) {
  first = start_server(port, "full", memory: "64M")
  as_party(port, "ann", (edit ann) => {
    for request in ["REGISTER 1", "REGISTER 2 key", "REGISTER 3", "NEST 2 1"] {
      _ = accepted(edit ann, request)
    }

    fill.with_large_pouches(edit ann)
  })

  as_party(port, "bo", (edit bo) => _ = accepted(edit bo, "BROKEN 1"))
  kill(first)

  second = start_server(port, "full", memory: "64M")
  as_party(port, "ida", (edit ida) => {
    _ = accepted(edit ida, "BROKEN 3")
    if listing(edit ida, "QUARANTINE") != ["1 ann 1", "2 ann 1 KEY", "3 ann 3"] {
      panic("wrong quarantine")
    }
  })

  stop_cleanly(second)
}

// Every step on a consignment goes into the chains of all its pouches. These come to fill half of
// the memory, with 4,096 steps each, which is just when a List would double its room.
fn outlast_long_chains(port: net.Port, restarts_first: Bool) {
  folder = "chains-{restarts_first}"
  var server = start_server(port, folder, memory: "64M")
  as_party(port, "ann", (edit ann) => {
    for seal in 1..=max_consignment_size { _ = accepted(edit ann, "REGISTER {seal}") }
    for seal in 2..=max_consignment_size { _ = accepted(edit ann, "NEST {seal} 1") }
    for _ in 0..2_047 {
      handover = accepted(edit ann, "OFFER 1 bo")
      _ = accepted(edit ann, "CANCEL 1 {handover}")
    }
  })

  if restarts_first {
    stop_cleanly(server)
    server = start_server(port, folder, memory: "64M")
  }

  as_party(port, "ida", (edit ida) => {
    _ = accepted(edit ida, "BROKEN 1")
    if listing(edit ida, "CHAIN 2").size != 4_097 { panic("wrong chain") }
  })

  stop_cleanly(server)
}

// Reports go on when other steps have stopped, and these would take more memory than is left.
fn outlast_reports(port: net.Port) {
  first = start_server(port, "reports", memory: "64M")
  var reported = 0
  as_party(port, "ann", (edit ann) => fill.with_deep_consignments(edit ann))
  as_party(port, "bo", (edit bo) => reported = fill.with_reports(edit bo, 0))
  if reported < 100 { panic("only {reported} reports were taken") }
  expect_quarantine(port, reported)
  stop_cleanly(first)

  second = start_server(port, "reports", memory: "64M")
  expect_quarantine(port, reported)
  stop_cleanly(second)
}

fn expect_quarantine(port: net.Port, size: Int) {
  as_party(port, "ida", (edit ida) => {
    if listing(edit ida, "QUARANTINE").size != size { panic("wrong quarantine") }
  })
}

fn main() {
  port = prepare()
  report_when_memory_is_short(port)
  for restarts_first in [false, true] { outlast_long_chains(port, restarts_first) }
  outlast_reports(port)
}
