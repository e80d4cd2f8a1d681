// What the scenes in this folder share. A scene runs the real main on a simulated network, disk and
// clock.
import server/scenarios { power_loss, send_sigterm, start, write_bytes }
import ../main

// ## Running the server

// Ann is the ministry's clerk and Eve an embassy's. Bo and Cy are couriers, and Ida is an auditor.
pub const roster_file = """
  # name role token
  ann 1 0123456789abcdef-ann
  eve 1 0123456789abcdef-eve
  bo 2 0123456789abcdef-bo
  cy 2 0123456789abcdef-cy
  ida 3 0123456789abcdef-ida
  """

pub fn with_server(scene: fn()) { with_program(main.main, scene) }

pub fn with_program(
  program: concurrent fn() -> u8,
  files: [(Str, [u8])] = [("roster", roster_file)],
  scene: fn(),
) {
  scenarios.run(
    program,
    settings: ["--listen", "127.0.0.1:8090", "--roster", "roster", "--data", "data"],
    files: files,
    scene,
  )
}

// Stops the server and starts it again. A power loss leaves a log to replay, and SIGTERM a
// snapshot.
pub fn restart(is_clean: Bool) {
  if is_clean { send_sigterm() } else { power_loss() }
  start([])
}

// Starts the server, and returns what it writes to standard error.
pub fn logged_by_start() -> List<Text> {
  since = scenarios.checkpoint()
  start([])
  since.log_lines()
}

// The N of each `ledger: last step N` in these lines.
pub fn last_steps(lines: [Text]) -> List<Text> {
  lines.filter_map(line => line.strip_prefix("ledger: last step ").map(number => Text(number)))
}

// ## Asking it

// Sends a request as a party, on a new connection. Returns the reply, which is empty if there
// wasn't one.
pub fn ask(party: Str, request: Str) -> Text {
  connection = "{party}-{Random.below(1 << 60)}"
  text = "AUTH 0123456789abcdef-{party}\n{request}\n"
  replies = scenarios.write_bytes_until(
    connection,
    text,
    30s,
    reply => reply.bytes().count(c => c == '\n') > 1,
  )
  scenarios.close(connection)
  (_, after_sign_in) = replies.bytes().utf8_lossy().cut('\n')
  (after_sign_in else "").trim_end()
}

// Returns the lines of a pouch's chain of custody, without their times.
pub fn chain(seal: Int) -> List<Text> {
  lines = ask("ida", "CHAIN {seal}").lines()
  expect lines[0] == "OK {lines.size - 1}"
  lines[1..].map(line => {
    words = line.words().list()
    "{words[0]} {words[2..].join(" ")}"
  })
}

// Takes steps that all have to be accepted. Each is a party and then a request.
pub fn given(steps: [Str]) {
  for step in steps {
    (party, request) = step.cut(' ')
    expect ask(party, request else "").starts_with("OK ")
  }
}

// Steps 1 to 5, after which Ann holds pouch 1, which holds 2, which holds 3.
pub fn given_three_nested() {
  given([
    "ann REGISTER 3 key",
    "ann REGISTER 2 memo",
    "ann REGISTER 1 map",
    "ann NEST 3 2",
    "ann NEST 2 1",
  ])
}

// Each line is a party, a request, "=>" and the reply. A listing's lines are parted by " / ", which
// may start a further, indented line. A line that starts with "#" is a comment.
pub fn play(script: Str) {
  for line in script.replace("\n  / ", " / ").lines() {
    if line.is_blank() or line.starts_with("#") { continue }

    (asked, reply) = line.cut_text("=>")
    (party, request) = asked.trim().cut(' ')
    expect (line, ask(party, request else "").replace("\n", " / "))
      == (line, (reply else "").trim())
  }
}

// Opens a connection that has the party's name, and leaves it signed in.
pub fn connect(party: Str) {
  reply = write_bytes(party, "AUTH 0123456789abcdef-{party}\n", 1s)
  expect reply.bytes().starts_with("OK {party} ")
}
