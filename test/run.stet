// Tries the built server at its largest sizes, with real sockets, many clients, a real kill and a
// memory limit. It runs in an empty folder, with the program's path in PROGRAM and a free port in
// PORT.
import error
import exec
import io
import net
import settings
import tasks
import server/listener

const max_consignment_size = 1_000
const max_line_size = 64 << 10

fn start_server(port: net.Port, folder: Str = "data", memory: Setting = "1G") -> exec.Child {
  program = Env.get("PROGRAM") else panic("PROGRAM isn't set")
  arguments: List<Text> = ["--listen", "127.0.0.1:{port}", "--roster", "roster", "--data", folder]
  :started(server) = exec.start(exec.any_program(program, arguments), exec.Start {
    output: :pipe,
    error: :inherit,
    settings: [exec.EnvVar { name: "STET_MEMORY", value: memory }],
  }) else panic("the server didn't start")

  if Exec.stream(server, :output)?.next() is none { panic("the server didn't start") }
  server
}

fn as_party(
  port: net.Port,
  party: Str,
  work: fn(edit listener.Connection) fails listener.EndReason | error.Error,
) {
  socket = net.connect("127.0.0.1", port)
  var connection = listener.wrap_outgoing(socket.id(), 60s)
  _ = accepted(edit connection, "AUTH 0123456789abcdef-{party}")
  work(edit connection)
}

fn next_line(edit connection: listener.Connection) -> Text {
  connection.read_line(2 * max_line_size).utf8_lossy()
}

fn ask(edit connection: listener.Connection, request: Str) -> Text {
  connection.send("{request}\n")
  next_line(edit connection)
}

// Returns what follows the OK.
fn accepted(edit connection: listener.Connection, request: Str) -> Text {
  reply = ask(edit connection, request)
  reply.strip_prefix("OK ") else panic("{request.first_bytes(40)} got {reply}")
}

fn expect_reply(edit connection: listener.Connection, request: Str, expected: Str) {
  reply = ask(edit connection, request)
  if reply != expected {
    panic("{request.first_bytes(40)} got {reply}, and not {expected}")
  }
}

fn listing(edit connection: listener.Connection, request: Str) -> List<Text> {
  size = accepted(edit connection, request).to_int() else panic("a listing starts with its size")
  var lines = List<Text>()
  for _ in 0..size { lines.push(next_line(edit connection)) }
  lines
}

// A request of exactly the longest size.
fn longest_registration(seal: Int) -> Text {
  var request = "REGISTER {seal}"
  while request.size < max_line_size - 64 { request.add(" {seal}/{request.size.zero_pad(20)}") }
  "{request} {seal}/".pad_end(max_line_size, 'X')
}

// Pouch 1 is the innermost, and each is inside the next.
fn pack_deepest_consignment(port: net.Port) {
  _ = tasks.map_index(100, client => as_party(port, "ann", (edit ann) => {
    for seal in client + 1..=max_consignment_size by 100 {
      _ = accepted(
        edit ann,
        if seal <= 300 { longest_registration(seal) } else { "REGISTER {seal}" },
      )
    }
  }))

  as_party(port, "ann", (edit ann) => {
    for seal in 1..max_consignment_size { _ = accepted(edit ann, "NEST {seal} {seal + 1}") }
    _ = accepted(edit ann, "REGISTER 0")
    expect_reply(edit ann, "NEST 0 {max_consignment_size}", "ERR too_many_pouches")
    expect_reply(edit ann, "{longest_registration(2_000)}X", "ERR too_long")
  })
}

fn hand_over_and_break(port: net.Port) {
  var handover = ""
  as_party(
    port,
    "ann",
    (edit ann) => handover = accepted(edit ann, "OFFER {max_consignment_size} bo"),
  )
  as_party(port, "bo", (edit bo) => {
    _ = accepted(edit bo, "ACK {max_consignment_size} {handover}")
    _ = accepted(edit bo, "BROKEN {max_consignment_size}")
  })
}

// The quarantine's listing is larger than all the memory that a connection may use.
fn audit(port: net.Port) {
  as_party(port, "ida", (edit ida) => {
    expect_reply(
      edit ida,
      "STATUS 1",
      "OK quarantined holder=bo broken={max_consignment_size} inside=2",
    )
    if listing(edit ida, "CHAIN 1").size != max_consignment_size + 3 { panic("wrong chain") }

    lines = listing(edit ida, "QUARANTINE")
    if Set.of(lines).size != max_consignment_size { panic("wrong quarantine") }
    items = longest_registration(1).trim_prefix("REGISTER 1 ")
    if not lines.has("1 bo {max_consignment_size} {items}") { panic("items are missing") }
  })
}

// Ida finds what the verdict says, and returns the inspection's number.
fn inspect(port: net.Port, seal: Int, verdict: Str) -> Text {
  var inspection = ""
  as_party(port, "ida", (edit ida) => inspection = accepted(edit ida, "INSPECT {seal} {verdict}"))
  inspection
}

// Every seal is reported, from the outside in, so each release changes every line that it leaves.
// Then all are resealed, and the innermost has lost all but two of its items.
fn end_deepest_quarantine(port: net.Port) {
  items = longest_registration(1).words().list()[2..].map(item => Text(item))
  as_party(port, "bo", (edit bo) => {
    for seal in reverse 1..max_consignment_size { _ = accepted(edit bo, "BROKEN {seal}") }
    for seal in reverse 301..=max_consignment_size {
      _ = accepted(edit bo, "RELEASE {seal} {inspect(port, seal, "intact")}")
    }

    expect_reply(edit bo, "STATUS 1", "OK quarantined holder=bo broken=300 inside=2")
    _ = accepted(edit bo, "BROKEN {max_consignment_size}")
    for seal in reverse 1..=max_consignment_size {
      inspection =
        inspect(port, seal, if seal == 1 { "broken {items[2..].join(" ")}" } else { "broken" })
      _ = accepted(edit bo, "RESEAL {seal} {inspection} {10_000 + seal}")
    }

    _ = accepted(edit bo, "BROKEN 10001")
  })
}

fn audit_resealed(port: net.Port) {
  items = longest_registration(1).words().list()[2..].map(item => Text(item))
  as_party(port, "ida", (edit ida) => {
    if listing(edit ida, "MISSING").map(line => Text(line.cut(' ').0)) != items[2..] {
      panic("wrong items are missing")
    }

    if listing(edit ida, "QUARANTINE") != ["10001 bo 10001 {items[0]} {items[1]}"] {
      panic("wrong quarantine")
    }

    if not listing(edit ida, "CHAIN 10001").starts_with(listing(edit ida, "CHAIN 1")) {
      panic("wrong chain")
    }
  })
}

// The listing is larger than the sockets' buffers, so the server has to wait partway through it.
fn end_quarantines_during_a_listing(port: net.Port) {
  server = start_server(port, "listing")
  _ = tasks.map_index(100, client => as_party(port, "ann", (edit ann) => {
    for seal in client..5_000 by 100 {
      items = List.filled_by(20, i => "{seal}/{i}/".pad_end(64, 'X')).join(" ")
      for request in ["REGISTER {seal} {items}", "BROKEN {seal}"] {
        _ = accepted(edit ann, request)
      }
    }
  }))

  as_party(port, "ida", (edit ida) => {
    lines = listing(edit ida, "QUARANTINE")
    expect_reply(edit ida, "QUARANTINE", "OK 5000")
    as_party(port, "ann", (edit ann) => {
      for line in [lines[0], lines[4_999]] {
        seal = line.cut(' ').0.to_int() else panic("a line starts with its seal")
        _ = accepted(edit ann, "RELEASE {seal} {inspect(port, seal, "intact")}")
      }

      for request in ["REGISTER 5000", "BROKEN 5000"] { _ = accepted(edit ann, request) }
    })

    for line in lines {
      if next_line(edit ida) != line { panic("the listing isn't of one moment") }
    }

    if listing(edit ida, "QUARANTINE") != lines[1..4_999] + ["5000 ann 5000"] {
      panic("wrong quarantine")
    }
  })

  stop_cleanly(server)
}

// Returns true if the step was put off, and false if it was accepted.
fn is_put_off(edit connection: listener.Connection, request: Str) -> Bool {
  reply = ask(edit connection, request)
  if reply == "ERR try_later" { return true }
  if not reply.starts_with("OK ") { panic("{request.first_bytes(40)} got {reply}") }
  false
}

// Registers pouches until there's no room even for an empty one.
fn fill_memory(edit connection: listener.Connection) {
  for seal in 10..20_000 {
    items = List.filled_by(100, i => "{seal}/{i.zero_pad(50)}").join(" ")
    if is_put_off(edit connection, "REGISTER {seal} {items}")
        and is_put_off(edit connection, "REGISTER {seal}") {
      return
    }
  }

  panic("memory never ran short")
}

// The second start replays the log, and finds memory as short as the first left it.
fn report_when_memory_is_short(port: net.Port) {
  first = start_server(port, "full", memory: "64M")
  as_party(port, "ann", (edit ann) => {
    for request in ["REGISTER 1", "REGISTER 2 key", "REGISTER 3", "NEST 2 1"] {
      _ = accepted(edit ann, request)
    }

    fill_memory(edit ann)
  })

  as_party(port, "bo", (edit bo) => _ = accepted(edit bo, "BROKEN 1"))
  _ = exec.stop(first, :kill, 10s)

  second = start_server(port, "full", memory: "64M")
  as_party(port, "ida", (edit ida) => {
    _ = accepted(edit ida, "BROKEN 3")
    if listing(edit ida, "QUARANTINE") != ["1 ann 1", "2 ann 1 KEY", "3 ann 3"] {
      panic("wrong quarantine")
    }
  })

  stop_cleanly(second)
}

fn stop_cleanly(server: exec.Child) {
  if exec.stop(server, :term, 30s) is not :exited(0) { panic("the server didn't stop cleanly") }
}

// Every step on a consignment goes into the chains of all its pouches. These come to fill half of
// the memory, with 4,096 steps each, which is just when a List would double its room.
fn outlast_long_chains(port: net.Port, restarts_first: Bool) {
  folder = "chains-{restarts_first}"
  var server = start_server(port, folder, memory: "64M")
  as_party(port, "ann", (edit ann) => {
    for seal in 1..=max_consignment_size { _ = accepted(edit ann, "REGISTER {seal}") }
    for seal in 2..=max_consignment_size { _ = accepted(edit ann, "NEST {seal} 1") }
    for _ in 0..2_047 {
      handover = accepted(edit ann, "OFFER 1 bo")
      _ = accepted(edit ann, "CANCEL 1 {handover}")
    }
  })

  if restarts_first {
    stop_cleanly(server)
    server = start_server(port, folder, memory: "64M")
  }

  as_party(port, "ida", (edit ida) => {
    _ = accepted(edit ida, "BROKEN 1")
    if listing(edit ida, "CHAIN 2").size != 4_097 { panic("wrong chain") }
  })

  stop_cleanly(server)
}

// Packs consignments in which each pouch is inside the next, until a step is put off. Returns the
// seals that were registered.
fn fill_with_consignments(port: net.Port) -> List<Int> {
  var seals = List<Int>()
  as_party(port, "ann", (edit ann) => {
    for seal in 0..1_000_000 {
      if is_put_off(edit ann, "REGISTER {seal}") { return }
      seals.push(seal)
      if seal % max_consignment_size > 0 and is_put_off(edit ann, "NEST {seal - 1} {seal}") {
        return
      }
    }

    panic("memory never ran short")
  })

  seals
}

// Reports go on when other steps have stopped, and these would take more memory than is left.
fn outlast_reports(port: net.Port) {
  first = start_server(port, "reports", memory: "64M")
  seals = fill_with_consignments(port)
  var reported = 0
  as_party(port, "bo", (edit bo) => {
    while not is_put_off(edit bo, "BROKEN {seals[reported]}") { reported += 1 }
  })

  if reported < 100 { panic("only {reported} reports were taken") }
  expect_quarantine(port, reported)
  stop_cleanly(first)

  second = start_server(port, "reports", memory: "64M")
  expect_quarantine(port, reported)
  stop_cleanly(second)
}

fn expect_quarantine(port: net.Port, size: Int) {
  as_party(port, "ida", (edit ida) => {
    if listing(edit ida, "QUARANTINE").size != size { panic("wrong quarantine") }
  })
}

fn main() {
  port = settings.port("PORT") else panic("PORT isn't set")
  io.save(
    "roster",
    "ann 1 0123456789abcdef-ann\nbo 2 0123456789abcdef-bo\nida 3 0123456789abcdef-ida\n",
  )
  first = start_server(port)
  pack_deepest_consignment(port)
  hand_over_and_break(port)
  _ = exec.stop(first, :kill, 10s)

  // The first start replays the log, and the second loads the snapshot that SIGTERM leaves.
  for _ in 0..2 {
    server = start_server(port)
    audit(port)
    stop_cleanly(server)
  }

  second = start_server(port)
  end_deepest_quarantine(port)
  _ = exec.stop(second, :kill, 10s)
  for _ in 0..2 {
    server = start_server(port)
    audit_resealed(port)
    stop_cleanly(server)
  }

  end_quarantines_during_a_listing(port)
  report_when_memory_is_short(port)
  for restarts_first in [false, true] { outlast_long_chains(port, restarts_first) }
  outlast_reports(port)
}
