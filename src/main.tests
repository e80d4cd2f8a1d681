// These tests run the real main on a simulated network, disk and clock.
import net
import tasks
import server/scenarios { send_sigterm, set_disk_fault, start, wait, write_bytes }
import ./scenes/helpers {
  ask, chain, connect, given, given_three_nested, last_steps, logged_by_start, restart, roster_file,
  sign_in_reply, with_program, with_server,
}

with scenarios

test "nothing runs without a valid token, or after a line that isn't a command" {
  with_server(() => {
    (opening, expected) = each(
      ("REGISTER 2", "ERR sign_in_first\n"),
      ("AUTH ann", "ERR bad_token\n"),
      ("AUTH {"x".repeat(2_000)}", "ERR too_long\n"),
      ("AUTH 0123456789abcdef-ann\nHELLO", "OK ann clerk\nERR unknown_command\n"),
    )
    reply = write_bytes("stranger", "{opening}\nREGISTER 1\n", 1s)
    expect reply.bytes() == expected and reply.is_closed()
    expect ask("ann", "REGISTER 1") == "OK 1"
  })
}

// ## The largest findings

// The numbers 0 to 1007, which fill all but a few bytes of a line.
fn padded_numbers() -> Text {
  List.filled_by(1_008, number => number.zero_pad(64)).join(" ")
}

test "an inspector can find all of the largest pouch's items missing" {
  with_server(() => {
    items = "{padded_numbers()} ABCD"
    expect "REGISTER 7 {items}".size == 65_535
    given(["ann REGISTER 7 {items}", "bo BROKEN 7"])
    expect ask("ida", "INSPECT 7 broken {items}") == "OK 3"
    expect ask("ann", "RESEAL 7 3 8") == "OK 4"
    missing = ask("ida", "MISSING")
    expect missing.starts_with("OK 1009\n") and missing.ends_with("\nABCD 7 ann 3")

    scenarios.kill()
    start([])
    expect ask("ida", "MISSING") == missing
  })
}

test "the longest list meets the longest seal" {
  with_server(() => {
    (items, seal) = ("{padded_numbers()} ABCDEF", 999_999_999_999_999_999)
    (correction, finding) = ("CORRECT 7 {items}", "INSPECT {seal} broken {items}")
    expect correction.size == 65_536 and finding.size == 65_560
    given(["ann REGISTER 7", "ann {correction}", "bo BROKEN 7", "ida INSPECT 7 broken"])
    given(["ann RESEAL 7 4 {seal}", "bo BROKEN {seal}"])
    expect ask("ida", finding) == "OK 7"

    for (party, line) in [
      ("ida", finding.pad_end(65_601, 'X')),
      ("ann", "REGISTER 8 {items}"),
      ("eve", "{correction}G"),
    ] {
      connect(party)
      reply = write_bytes(party, "{line}\n", 1s)
      expect reply.bytes() == "ERR too_long\n" and reply.is_closed()
    }
  })
}

// Different items that fill `size` bytes exactly, with the space before each.
fn list_of_size(size: Int, width: Int) -> Text {
  var items = "", number = 0
  while size - items.size > 65 {
    items.add(" {number.zero_pad(if size - items.size > 130 { width } else { 1 })}")
    number += 1
  }

  items + " ".pad_end(size - items.size, 'X')
}

// This asks the server how long the list can be. An auditor's line is read, but never recorded.
fn longest_list_after(start: Str, width: Int) -> Text {
  var fits = 1_000, too_long = 100_000
  while fits + 1 < too_long {
    size = (fits + too_long) / 2
    reply = ask("ida", start + " ".repeat(size))
    if reply == "ERR too_long" { too_long = size } else { fits = size }
  }

  list_of_size(fits, width)
}

test "whatever list a pouch can be given, one finding can name it all, under any seal" {
  set_time_limit(120s)
  with_server(() => {
    start = each("REGISTER 7", "CORRECT 7")
    items = longest_list_after(start, each(1, 64))
    if start == "CORRECT 7" { given(["ann REGISTER 7"]) }
    given(["ann {start}{items}", "bo BROKEN 7"])

    inspection = ask("ida", "INSPECT 7 broken").trim_prefix("OK ")
    seal = each(8, 999_999_999_999_999_999)
    given(["ann RESEAL 7 {inspection} {seal}", "bo BROKEN {seal}"])
    expect ask("ida", "INSPECT {seal} broken{items}").starts_with("OK ")
  })
}

// ## Failures

// `simulate` runs this many times, with a kill, a power loss, a full disk or a failed sync at each
// write in turn.
test "whatever fails, a handover or a report happens whole or not at all, and an OK is kept" {
  set_time_limit(120s)
  with_server(() => {
    given_three_nested()
    given(["ann OFFER 1 bo"])
    (acknowledged, reported) = simulate(() => (ask("bo", "ACK 1 6"), ask("ida", "BROKEN 1")))
    restart(false)

    holder = if chain(1).any(line => line.ends_with("ACK 1 6")) { "bo" } else { "ann" }
    is_reported = chain(1).any(line => line.ends_with("BROKEN 1"))
    for (reply, was_kept) in [(acknowledged, holder == "bo"), (reported, is_reported)] {
      if reply.starts_with("OK") { expect was_kept }
      if reply == "ERR try_later" { expect not was_kept }
    }

    condition = if is_reported { "quarantined" } else { "sealed" }
    for seal in 1..=3 {
      expect ask("ida", "STATUS {seal}").starts_with("OK {condition} holder={holder}")
    }
  })
}

test "whatever fails, a reseal happens whole or not at all, and an OK is kept" {
  set_time_limit(120s)
  with_server(() => {
    given_three_nested()
    given(["bo BROKEN 1", "ida INSPECT 1 broken map"])
    reply = simulate(() => ask("ann", "RESEAL 1 7 4"))
    restart(false)

    was_kept = chain(1).last() == "8 ann RESEAL 1 7 4"
    if reply.starts_with("OK") { expect was_kept }
    if reply == "ERR try_later" { expect not was_kept }
    expect ["STATUS 4", "STATUS 2", "MISSING"].map(question => ask("ida", question))
      == if was_kept {
        ["OK sealed holder=ann", "OK quarantined holder=ann broken=1", "OK 1\nMAP 1 ann 7"]
      } else {
        ["ERR unknown_pouch", "OK quarantined holder=ann broken=1 inside=1", "OK 0"]
      }
  })
}

test "whatever fails, a correction happens whole or not at all, and an OK is kept" {
  set_time_limit(120s)
  with_server(() => {
    given(["ann REGISTER 1 a ntoe"])
    reply = simulate(() => ask("ann", "CORRECT 1 note a"))
    restart(false)

    was_kept = chain(1).last() == "2 ann CORRECT 1 NOTE A"
    if reply.starts_with("OK") { expect was_kept }
    if reply == "ERR try_later" { expect not was_kept }
    given(["bo REGISTER 2 {if was_kept { "ntoe" } else { "note" }}", "bo BROKEN 1"])
    expect ask("ida", "QUARANTINE") == "OK 1\n1 ann 1 {if was_kept { "NOTE A" } else { "A NTOE" }}"
  })
}

test "whatever fails, a long step that got OK is kept, and one that got try_later isn't" {
  set_time_limit(120s)
  with_server(() => {
    items = List.filled_by(200, i => " ITEM-{i}").join("")
    reply = simulate(() => ask("ann", "REGISTER 1{items}"))
    restart(false)

    if reply.starts_with("OK") { expect chain(1) == ["1 ann REGISTER 1{items}"] }
    if reply == "ERR try_later" { expect ask("ann", "STATUS 1") == "ERR unknown_pouch" }
  })
}

test "whatever fails as a snapshot is written, the ledger stays the same" {
  set_time_limit(120s)
  with_server(() => {
    given_three_nested()
    given(["ann OFFER 1 bo", "bo BROKEN 2"])
    questions = ["CHAIN 3", "STATUS 1", "STATUS 3", "QUARANTINE"]
    answers = questions.map(question => ask("ida", question))
    simulate(() => restart(true))
    expect questions.map(question => ask("ida", question)) == answers
  })
}

test "a step that a full disk refuses takes no seal number, and reads go on" {
  with_server(() => {
    given(["ann REGISTER 1"])
    set_disk_fault(:full)
    expect ask("ann", "REGISTER 2") == "ERR try_later"
    expect ask("ann", "STATUS 2") == "ERR unknown_pouch"

    set_disk_fault(:ok)
    wait(10s)
    expect ask("ann", "REGISTER 2") == "OK 2"
  })
}

test "a shutdown waits for a step that has begun" {
  with_server(() => {
    items = List.filled_by(each(0, 1_000), i => " ITEM-{i}").join("")
    set_disk_fault(:slow(1s))
    (reply, _) = tasks.all(
      () => ask("ann", "REGISTER 1{items}"),
      () => {
        wait(100ms)
        send_sigterm()
      },
    )
    expect reply == "OK 1"
  })
}

test "a mistyped argument keeps the connection, and bytes that aren't text end it" {
  with_server(() => {
    lines = concat(["AUTH 0123456789abcdef-ann\r\nACK 1 x\r\nREGISTER 1\r\n", [0xff, '\n']])
    reply = write_bytes("clerk", lines, 1s)
    expect reply.bytes() == "OK ann clerk\nERR bad_arguments\nOK 1\nERR unknown_command\n"
    expect reply.is_closed()
  })
}

test "the server won't start on a roster that leaves a party or a role in doubt" {
  (name_and_role, token) =
    each(("Ann 1", "new"), ("ann 2", "new"), ("ann 9", "new"), ("zed 0", "new"), ("zed 1", "ann"))
  text = "{roster_file}\n{name_and_role} 0123456789abcdef-{token}\n"
  scenarios.run(main, autostart: false, files: [("roster", text.bytes)], () => {
    result = scenarios.run_command("--listen 127.0.0.1:8090 --roster roster --data data")
    expect result.exit_code == 2
  })
}

// ## The last step

// This has a new ledger's steps, until its first snapshot.
const log_file = "data/state_machine.0"

fn read_log() -> List<u8> {
  scenarios.read_file_bytes(log_file) else panic("there's a log")
}

// Where the log's line for the step with this item ends.
fn end_of_step(log: [u8], item: Str) -> Size {
  start = log.find_bytes(item) else panic("the step is in the log")
  start + log[start..].find_or_end('\n') + 1
}

test "a start gives the last step of a log that was cut short" {
  with_server(() => {
    given(["ann REGISTER 1 item-1", "ann REGISTER 2 item-2", "ann REGISTER 3", "bo BROKEN 1"])
    scenarios.kill()
    (log, of_third_step) = (read_log(), each(0, 5))
    scenarios.write_file(log_file, log[..end_of_step(log, "ITEM-2") + of_third_step])

    lines = logged_by_start()
    expect lines.has("ledger: last step 2")
    expect lines.any(line => line.contains("weren't complete lines")) == (of_third_step > 0)
    expect ask("ann", "REGISTER 3") == "OK 3"
  })
}

test "wherever a log is cut, a start gives the last step that the ledger has" {
  set_time_limit(120s)
  with_server(() => {
    given(["ann REGISTER 1 item-1", "bo BROKEN 1"])
    expect ask("ann", "REGISTER 1") == "ERR seal_used"  // This is in the log, but isn't a step.
    given(["ida INSPECT 1 intact", "ann REGISTER 2 item-2"])
    scenarios.kill()
    log = read_log()
    first = end_of_step(log, "ITEM-1")
    scenarios.write_file(log_file, log[..each(first..=end_of_step(log, "ITEM-2"))])

    lines = logged_by_start()
    next = ask("ann", "REGISTER 9").trim_prefix("OK ").to_int() else panic("it's accepted")
    expect last_steps(lines) == ["{next - 1}"]
  })
}

test "a fresh ledger's last step is 0" {
  with_server(() => expect last_steps(scenarios.Checkpoint {}.log_lines()) == ["0"])
}

// ## Slow, dropped and hostile connections

// True if the connection has been closed, with nothing more said on it.
fn was_dropped(connection: Str) -> Bool {
  reply = write_bytes(connection, "", 100ms)
  expect reply.bytes().is_empty()
  reply.is_closed()
}

test "a line that's cut short never runs, however its connection ends" {
  with_server(() => {
    given(["ann REGISTER 10", "ann REGISTER 100"])
    connect("bo")
    expect write_bytes("bo", "STATUS 10\nBROKEN 10", 1s).bytes() == "OK sealed holder=ann\n"
    match each("dropped", "timed out", "shut down") {
      "dropped" => scenarios.close("bo")
      "timed out" => wait(1m)
      else => restart(true)
    }

    wait(1s)
    expect ask("ida", "QUARANTINE") == "OK 0"
    expect ask("bo", "BROKEN 100") == "OK 3"
  })
}

test "a line that arrives in pieces runs once, whole" {
  with_server(() => {
    given(["ann REGISTER 10", "ann REGISTER 100"])
    connect("bo")
    expect write_bytes("bo", "BROKEN 10", 25s).bytes().is_empty()
    expect write_bytes("bo", "0\n", 1s).bytes() == "OK 3\n"
    expect ask("ida", "QUARANTINE") == "OK 1\n100 ann 100"
  })
}

test "a long line that's cut short never runs, and has 30 seconds in all to arrive" {
  with_server(() => {
    connect("ann")
    expect write_bytes("ann", "REGISTER 1", 1s).bytes().is_empty()
    for piece in 0..4 {
      items = List.filled_by(1_000, i => " {piece}/{i}").join("")
      reply = write_bytes("ann", items, 7s)
      expect reply.bytes().is_empty() and not reply.is_closed()
    }

    match each("dropped", "timed out", "shut down") {
      "dropped" => scenarios.close("ann")
      "timed out" => {
        wait(3s)
        expect was_dropped("ann")
      }
      else => restart(true)
    }

    expect ask("ann", "REGISTER 1") == "OK 1"
  })
}

test "a line's limit doesn't count its line break, and the next line is read after it" {
  with_server(() => {
    (request, limit, answer) = each(
      ("STATUS 1", 65_536, "ERR unknown_pouch"),
      ("INSPECT 1 intact", 65_600, "ERR unknown_pouch"),
      ("REGISTER 2 INSPECT A", 65_536, "OK 1"),
    )
    (size, ending) = (each(256, 257, 4_096, limit, limit + 1), each("\n", "\r\n"))
    connect("ann")
    reply = write_bytes("ann", "{request.pad_end(size)}{ending}MISSING\n", 1s)
    expect reply.bytes() == if size > limit { "ERR too_long\n" } else { "{answer}\nOK 0\n" }
    expect reply.is_closed() == (size > limit)
  })
}

test "a connection is closed after ten idle minutes, counted from its last request" {
  with_server(() => {
    connect("ann")
    wait(9m + 55s)
    expect write_bytes("ann", "REGISTER 1\n", 1s).bytes() == "OK 1\n"
    wait(9m + 55s)
    expect not was_dropped("ann")
    wait(10s)
    expect was_dropped("ann")
  })
}

test "a request has 30 seconds to arrive, even if its bytes keep coming" {
  with_server(() => {
    is_signed_in = each(true, false)
    if is_signed_in { connect("ann") }
    for piece in if is_signed_in { ["REG", "ISTER", " 1", "0"] } else { ["AU", "TH", " 0", "1"] } {
      reply = write_bytes("ann", piece, 7s)
      expect reply.bytes().is_empty() and not reply.is_closed()
    }

    wait(4s)
    expect was_dropped("ann")
    expect ask("ann", "REGISTER 10") == "OK 1"
  })
}

// A scene's clients are all local, and local addresses aren't limited. This gives them one public
// address.
data PublicClients {}

PublicClients is Net {
  forward listen,
    listen_as,
    accept,
    connect,
    connect_public,
    read,
    write,
    write_pieces,
    write_counted,
    read_some,
    peek,
    write_some,
    wait_for_any,
    wait_for_close,
    bytes_written,
    unacked_bytes,
    cancel_on_close,
    shutdown,
    cancel_holder,
    close,
    reset_on_close,
    is_open,
    keep_open,
    attach_to_task

  fn peer_key(self, _c: net.Conn) -> net.PeerKey? {
    net.PeerKey { network: 0x0102_0304, subnet: 0, is_public: true }
  }
}

fn main_with_public_clients() -> u8 {
  with Net = PublicClients {} { main() }
}

test "a public address that sends too many wrong tokens has to wait, but can't lock a party out" {
  with_program(main_with_public_clients, () => {
    for guess in 0..30 { expect sign_in_reply("guess-{guess}") == "ERR bad_token" }
    expect sign_in_reply("guess-30") == "ERR try_later"

    // A token of 16 bytes or more is always checked.
    expect sign_in_reply("0123456789abcdef-zed") == "ERR bad_token"
    expect sign_in_reply("0123456789abcdef-ann") == "OK ann clerk"

    wait(10s)
    expect sign_in_reply("guess-31") == "ERR bad_token"
  })
}

// ## What's kept from whom

// All that Bo, a courier, is told as he carries two pouches that each have this many items.
fn told_to_courier(item_count: Int) -> List<Text> {
  var replies = List<Text>()
  with_server(() => {
    for seal in [1, 2] {
      given([
        "ann REGISTER {seal} {List.filled_by(item_count, i => "SECRET-{seal}-{i}").join(" ")}",
      ])
    }

    given(["ann NEST 2 1", "ann OFFER 1 bo"])
    probes = [
      "REGISTER 1",
      "STATUS 1",
      "STATUS 2",
      "CHAIN 1",
      "QUARANTINE",
      "CLOSE 1",
      "OFFER 2 cy",
      "MISSING",
      "INSPECT 2 broken SECRET-2-0",
      "CORRECT 2 SECRET-2-0",
    ]
    for step in ["REGISTER 3 OWN", "ACK 1 4", "NEST 1 3", "OFFER 3 cy", "BROKEN 2", "CANCEL 3 8"] {
      expect ask("bo", step).starts_with("OK ")
      for probe in probes { replies.push(ask("bo", probe)) }
    }
  })

  replies
}

// He can still try an item's reference in a REGISTER or a CORRECT. NOTES.md allows that.
test "nothing that a courier is told depends on what's in a pouch" {
  expect told_to_courier(each(1, 3)) == told_to_courier(0)
}

test "no token reaches the log or the ledger's files" {
  with_server(() => {
    since = scenarios.checkpoint()
    given(["ann REGISTER 1 memo-7"])
    expect sign_in_reply("0123456789abcdef-zed") == "ERR bad_token"
    expect ask("bo", "AUTH 0123456789abcdef-bo") == "ERR unknown_command"
    restart(true)

    expect scenarios.count_writes_containing("MEMO-7") > 0
    expect scenarios.count_writes_containing("0123456789abcdef") == 0
    expect since.places_reached("0123456789abcdef").is_empty()
  })
}
