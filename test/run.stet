// Reports seals to the built server when its memory is short.
import net
import server/listener
import ./helpers/client {
  accepted, as_party, is_put_off, kill, listing, max_consignment_size, prepare, start_server,
  stop_cleanly,
}

// Registers pouches until there's no room even for an empty one.
fn fill_memory(edit connection: listener.Connection) {
  for seal in 10..20_000 {
    items = List.filled_by(100, i => "{seal}/{i.zero_pad(50)}").join(" ")
    if is_put_off(edit connection, "REGISTER {seal} {items}")
        and is_put_off(edit connection, "REGISTER {seal}") {
      return
    }
  }

  panic("memory never ran short")
}

// The second start replays the log, and finds memory as short as the first left it.
fn report_when_memory_is_short(port: net.Port) {
  first = start_server(port, "full", memory: "64M")
  as_party(port, "ann", (edit ann) => {
    for request in ["REGISTER 1", "REGISTER 2 key", "REGISTER 3", "NEST 2 1"] {
      _ = accepted(edit ann, request)
    }

    fill_memory(edit ann)
  })

  as_party(port, "bo", (edit bo) => _ = accepted(edit bo, "BROKEN 1"))
  kill(first)

  second = start_server(port, "full", memory: "64M")
  as_party(port, "ida", (edit ida) => {
    _ = accepted(edit ida, "BROKEN 3")
    if listing(edit ida, "QUARANTINE") != ["1 ann 1", "2 ann 1 KEY", "3 ann 3"] {
      panic("wrong quarantine")
    }
  })

  stop_cleanly(second)
}

// Every step on a consignment goes into the chains of all its pouches. These come to fill half of
// the memory, with 4,096 steps each, which is just when a List would double its room.
fn outlast_long_chains(port: net.Port, restarts_first: Bool) {
  folder = "chains-{restarts_first}"
  var server = start_server(port, folder, memory: "64M")
  as_party(port, "ann", (edit ann) => {
    for seal in 1..=max_consignment_size { _ = accepted(edit ann, "REGISTER {seal}") }
    for seal in 2..=max_consignment_size { _ = accepted(edit ann, "NEST {seal} 1") }
    for _ in 0..2_047 {
      handover = accepted(edit ann, "OFFER 1 bo")
      _ = accepted(edit ann, "CANCEL 1 {handover}")
    }
  })

  if restarts_first {
    stop_cleanly(server)
    server = start_server(port, folder, memory: "64M")
  }

  as_party(port, "ida", (edit ida) => {
    _ = accepted(edit ida, "BROKEN 1")
    if listing(edit ida, "CHAIN 2").size != 4_097 { panic("wrong chain") }
  })

  stop_cleanly(server)
}

// Packs consignments in which each pouch is inside the next, until a step is put off. Returns the
// seals that were registered.
fn fill_with_consignments(port: net.Port) -> List<Int> {
  var seals = List<Int>()
  as_party(port, "ann", (edit ann) => {
    for seal in 0..1_000_000 {
      if is_put_off(edit ann, "REGISTER {seal}") { return }
      seals.push(seal)
      if seal % max_consignment_size > 0 and is_put_off(edit ann, "NEST {seal - 1} {seal}") {
        return
      }
    }

    panic("memory never ran short")
  })

  seals
}

// Reports go on when other steps have stopped, and these would take more memory than is left.
fn outlast_reports(port: net.Port) {
  first = start_server(port, "reports", memory: "64M")
  seals = fill_with_consignments(port)
  var reported = 0
  as_party(port, "bo", (edit bo) => {
    while not is_put_off(edit bo, "BROKEN {seals[reported]}") { reported += 1 }
  })

  if reported < 100 { panic("only {reported} reports were taken") }
  expect_quarantine(port, reported)
  stop_cleanly(first)

  second = start_server(port, "reports", memory: "64M")
  expect_quarantine(port, reported)
  stop_cleanly(second)
}

fn expect_quarantine(port: net.Port, size: Int) {
  as_party(port, "ida", (edit ida) => {
    if listing(edit ida, "QUARANTINE").size != size { panic("wrong quarantine") }
  })
}

fn main() {
  port = prepare()
  report_when_memory_is_short(port)
  for restarts_first in [false, true] { outlast_long_chains(port, restarts_first) }
  outlast_reports(port)
}
