// What the scripts that run the built server share. Each runs in an empty folder, with the
// program's path in PROGRAM and a free port in PORT.
import error
import exec
import io
import net
import settings
import server/listener

pub const max_consignment_size = 1_000
const max_line_size = 64 << 10

// A list of this many bytes all but fills a line.
pub const longest_list = 65_500

// Writes the roster, and returns the port to listen on.
pub fn prepare() -> net.Port {
  port = settings.port("PORT") else panic("PORT isn't set")
  io.save(
    "roster",
    "ann 1 0123456789abcdef-ann\nbo 2 0123456789abcdef-bo\nida 3 0123456789abcdef-ida\n",
  )
  port
}

pub fn start_server(port: net.Port, folder: Str = "data", memory: Setting = "1G") -> exec.Child {
  program = Env.get("PROGRAM") else panic("PROGRAM isn't set")
  arguments: List<Text> = ["--listen", "127.0.0.1:{port}", "--roster", "roster", "--data", folder]
  :started(server) = exec.start(exec.any_program(program, arguments), exec.Start {
    output: :pipe,
    error: :inherit,
    settings: [exec.EnvVar { name: "STET_MEMORY", value: memory }],
  }) else panic("the server didn't start")

  if Exec.stream(server, :output)?.next() is none { panic("the server didn't start") }
  server
}

pub fn as_party(
  port: net.Port,
  party: Str,
  work: fn(edit listener.Connection) fails listener.EndReason | error.Error,
) {
  socket = net.connect("127.0.0.1", port)
  var connection = listener.wrap_outgoing(socket.id(), 60s)
  _ = accepted(edit connection, "AUTH 0123456789abcdef-{party}")
  work(edit connection)
}

pub fn next_line(edit connection: listener.Connection) -> Text {
  connection.read_line(2 * max_line_size).utf8_lossy()
}

pub fn ask(edit connection: listener.Connection, request: Str) -> Text {
  connection.send("{request}\n")
  next_line(edit connection)
}

// Returns what follows the OK.
pub fn accepted(edit connection: listener.Connection, request: Str) -> Text {
  reply = ask(edit connection, request)
  reply.strip_prefix("OK ") else panic("{request.first_bytes(40)} got {reply}")
}

pub fn expect_reply(edit connection: listener.Connection, request: Str, expected: Str) {
  reply = ask(edit connection, request)
  if reply != expected {
    panic("{request.first_bytes(40)} got {reply}, and not {expected}")
  }
}

// Returns true if the step was put off, and false if it was accepted.
pub fn is_put_off(edit connection: listener.Connection, request: Str) -> Bool {
  reply = ask(edit connection, request)
  if reply == "ERR try_later" { return true }
  if not reply.starts_with("OK ") { panic("{request.first_bytes(40)} got {reply}") }
  false
}

pub fn listing(edit connection: listener.Connection, request: Str) -> List<Text> {
  size = accepted(edit connection, request).to_int() else panic("a listing starts with its size")
  var lines = List<Text>()
  for _ in 0..size { lines.push(next_line(edit connection)) }
  lines
}

// A request of exactly the longest size.
pub fn longest_registration(seal: Int) -> Text {
  var request = "REGISTER {seal}"
  while request.size < max_line_size - 64 { request.add(" {seal}/{request.size.zero_pad(20)}") }
  "{request} {seal}/".pad_end(max_line_size, 'X')
}

// As many items as fit in `size` bytes, each with a space before it and padded to `width`.
pub fn items_in(size: Int, width: Int, prefix: Str) -> Text {
  var items = "", number = 0
  loop {
    item = " {prefix}{number.to_radix(36, 1).upper_ascii()}".pad_end(width + 1, '.')
    if items.size + item.size > size { return items }
    items.add(item)
    number += 1
  }
}

pub fn stop_cleanly(server: exec.Child) {
  if exec.stop(server, :term, 30s) is not :exited(0) { panic("the server didn't stop cleanly") }
}

pub fn kill(server: exec.Child) { _ = exec.stop(server, :kill, 10s) }

// Kills the server, and makes the check after each of two starts. The first replays the log, and
// the second loads the snapshot that SIGTERM leaves.
pub fn check_after_restarts(
  server: exec.Child,
  port: net.Port,
  folder: Str = "data",
  memory: Setting = "1G",
  check: fn() fails listener.EndReason | error.Error,
) {
  kill(server)
  for _ in 0..2 {
    restarted = start_server(port, folder, memory)
    check()
    stop_cleanly(restarted)
  }
}
