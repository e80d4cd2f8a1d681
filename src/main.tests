// These tests run the real main on a simulated network, disk and clock.
import tasks
import server/scenarios { send_sigterm, set_disk_fault, wait }
import ./scenes/helpers {
  ask, chain, given, given_three_nested, last_steps, logged_by_start, restart, roster_file,
  with_server,
}

with scenarios

// ## Failures

// `simulate` runs this many times, with a kill, a power loss, a full disk or a failed sync at each
// write in turn.
test "whatever fails, a handover or a report happens whole or not at all, and an OK is kept" {
  set_time_limit(120s)
  with_server(() => {
    given_three_nested()
    given(["ann OFFER 1 bo"])
    (acknowledged, reported) = simulate(() => (ask("bo", "ACK 1 6"), ask("ida", "BROKEN 1")))
    restart(false)

    holder = if chain(1).any(line => line.ends_with("ACK 1 6")) { "bo" } else { "ann" }
    is_reported = chain(1).any(line => line.ends_with("BROKEN 1"))
    for (reply, was_kept) in [(acknowledged, holder == "bo"), (reported, is_reported)] {
      if reply.starts_with("OK") { expect was_kept }
      if reply == "ERR try_later" { expect not was_kept }
    }

    condition = if is_reported { "quarantined" } else { "sealed" }
    for seal in 1..=3 {
      expect ask("ida", "STATUS {seal}").starts_with("OK {condition} holder={holder}")
    }
  })
}

test "whatever fails, a reseal happens whole or not at all, and an OK is kept" {
  set_time_limit(120s)
  with_server(() => {
    given_three_nested()
    given(["bo BROKEN 1", "ida INSPECT 1 broken map"])
    reply = simulate(() => ask("ann", "RESEAL 1 7 4"))
    restart(false)

    was_kept = chain(1).last() == "8 ann RESEAL 1 7 4"
    if reply.starts_with("OK") { expect was_kept }
    if reply == "ERR try_later" { expect not was_kept }
    expect ["STATUS 4", "STATUS 2", "MISSING"].map(question => ask("ida", question))
      == if was_kept {
        ["OK sealed holder=ann", "OK quarantined holder=ann broken=1", "OK 1\nMAP 1 ann 7"]
      } else {
        ["ERR unknown_pouch", "OK quarantined holder=ann broken=1 inside=1", "OK 0"]
      }
  })
}

test "whatever fails, a correction happens whole or not at all, and an OK is kept" {
  set_time_limit(120s)
  with_server(() => {
    given(["ann REGISTER 1 a ntoe"])
    reply = simulate(() => ask("ann", "CORRECT 1 note a"))
    restart(false)

    was_kept = chain(1).last() == "2 ann CORRECT 1 NOTE A"
    if reply.starts_with("OK") { expect was_kept }
    if reply == "ERR try_later" { expect not was_kept }
    given(["bo REGISTER 2 {if was_kept { "ntoe" } else { "note" }}", "bo BROKEN 1"])
    expect ask("ida", "QUARANTINE") == "OK 1\n1 ann 1 {if was_kept { "NOTE A" } else { "A NTOE" }}"
  })
}

test "whatever fails, a long step that got OK is kept, and one that got try_later isn't" {
  set_time_limit(120s)
  with_server(() => {
    items = List.filled_by(200, i => " ITEM-{i}").join("")
    reply = simulate(() => ask("ann", "REGISTER 1{items}"))
    restart(false)

    if reply.starts_with("OK") { expect chain(1) == ["1 ann REGISTER 1{items}"] }
    if reply == "ERR try_later" { expect ask("ann", "STATUS 1") == "ERR unknown_pouch" }
  })
}

test "whatever fails as a snapshot is written, the ledger stays the same" {
  set_time_limit(120s)
  with_server(() => {
    given_three_nested()
    given(["ann OFFER 1 bo", "bo BROKEN 2"])
    questions = ["CHAIN 3", "STATUS 1", "STATUS 3", "QUARANTINE"]
    answers = questions.map(question => ask("ida", question))
    simulate(() => restart(true))
    expect questions.map(question => ask("ida", question)) == answers
  })
}

test "a step that a full disk refuses takes no seal number, and reads go on" {
  with_server(() => {
    given(["ann REGISTER 1"])
    set_disk_fault(:full)
    expect ask("ann", "REGISTER 2") == "ERR try_later"
    expect ask("ann", "STATUS 2") == "ERR unknown_pouch"

    set_disk_fault(:ok)
    wait(10s)
    expect ask("ann", "REGISTER 2") == "OK 2"
  })
}

test "a shutdown waits for a step that has begun" {
  with_server(() => {
    items = List.filled_by(each(0, 1_000), i => " ITEM-{i}").join("")
    set_disk_fault(:slow(1s))
    (reply, _) = tasks.all(
      () => ask("ann", "REGISTER 1{items}"),
      () => {
        wait(100ms)
        send_sigterm()
      },
    )
    expect reply == "OK 1"
  })
}

test "the server won't start on a roster that leaves a party or a role in doubt" {
  (name_and_role, token) =
    each(("Ann 1", "new"), ("ann 2", "new"), ("ann 9", "new"), ("zed 0", "new"), ("zed 1", "ann"))
  text = "{roster_file}\n{name_and_role} 0123456789abcdef-{token}\n"
  scenarios.run(main, autostart: false, files: [("roster", text.bytes)], () => {
    result = scenarios.run_command("--listen 127.0.0.1:8090 --roster roster --data data")
    expect result.exit_code == 2
  })
}

// ## The last step

// This has a new ledger's steps, until its first snapshot.
const log_file = "data/state_machine.0"

fn read_log() -> List<u8> {
  scenarios.read_file_bytes(log_file) else panic("there's a log")
}

// Where the log's line for the step with this item ends.
fn end_of_step(log: [u8], item: Str) -> Size {
  start = log.find_bytes(item) else panic("the step is in the log")
  start + log[start..].find_or_end('\n') + 1
}

test "a start gives the last step of a log that was cut short" {
  with_server(() => {
    given(["ann REGISTER 1 item-1", "ann REGISTER 2 item-2", "ann REGISTER 3", "bo BROKEN 1"])
    scenarios.kill()
    (log, of_third_step) = (read_log(), each(0, 5))
    scenarios.write_file(log_file, log[..end_of_step(log, "ITEM-2") + of_third_step])

    lines = logged_by_start()
    expect lines.has("ledger: last step 2")
    expect lines.any(line => line.contains("weren't complete lines")) == (of_third_step > 0)
    expect ask("ann", "REGISTER 3") == "OK 3"
  })
}

test "wherever a log is cut, a start gives the last step that the ledger has" {
  set_time_limit(120s)
  with_server(() => {
    given(["ann REGISTER 1 item-1", "bo BROKEN 1"])
    expect ask("ann", "REGISTER 1") == "ERR seal_used"  // This is in the log, but isn't a step.
    given(["ida INSPECT 1 intact", "ann REGISTER 2 item-2"])
    scenarios.kill()
    log = read_log()
    first = end_of_step(log, "ITEM-1")
    scenarios.write_file(log_file, log[..each(first..=end_of_step(log, "ITEM-2"))])

    lines = logged_by_start()
    next = ask("ann", "REGISTER 9").trim_prefix("OK ").to_int() else panic("it's accepted")
    expect last_steps(lines) == ["{next - 1}"]
  })
}

test "a fresh ledger's last step is 0" {
  with_server(() => expect last_steps(scenarios.Checkpoint {}.log_lines()) == ["0"])
}
