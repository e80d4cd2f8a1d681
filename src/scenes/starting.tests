// What the server refuses to start on, and what it tells the operator when it does start.
import server/scenarios
import ../main
import ./helpers { ask, given, last_steps, logged_by_start, roster_file, with_server }

with scenarios

// ## The roster

test "the server won't start on a roster that leaves a party or a role in doubt" {
  (name_and_role, token) =
    each(("Ann 1", "new"), ("ann 2", "new"), ("ann 9", "new"), ("zed 0", "new"), ("zed 1", "ann"))
  text = "{roster_file}\n{name_and_role} 0123456789abcdef-{token}\n"
  scenarios.run(main.main, autostart: false, files: [("roster", text.bytes)], () => {
    result = scenarios.run_command("--listen 127.0.0.1:8090 --roster roster --data data")
    expect result.exit_code == 2
  })
}

// ## The last step

// This has a new ledger's steps, until its first snapshot.
const log_file = "data/state_machine.0"

fn read_log() -> List<u8> {
  scenarios.read_file_bytes(log_file) else panic("there's a log")
}

// Where the log's line for the step with this item ends.
fn end_of_step(log: [u8], item: Str) -> Size {
  start = log.find_bytes(item) else panic("the step is in the log")
  start + log[start..].find_or_end('\n') + 1
}

test "a fresh ledger's last step is 0" {
  with_server(() => expect last_steps(scenarios.Checkpoint {}.log_lines()) == ["0"])
}

test "a start gives the last step of a log that was cut short" {
  with_server(() => {
    given(["ann REGISTER 1 item-1", "ann REGISTER 2 item-2", "ann REGISTER 3", "bo BROKEN 1"])
    scenarios.kill()
    (log, of_third_step) = (read_log(), each(0, 5))
    scenarios.write_file(log_file, log[..end_of_step(log, "ITEM-2") + of_third_step])

    lines = logged_by_start()
    expect lines.has("ledger: last step 2")
    expect lines.any(line => line.contains("weren't complete lines")) == (of_third_step > 0)
    expect ask("ann", "REGISTER 3") == "OK 3"
  })
}

test "wherever a log is cut, a start gives the last step that the ledger has" {
  set_time_limit(120s)
  with_server(() => {
    given(["ann REGISTER 1 item-1", "bo BROKEN 1"])
    expect ask("ann", "REGISTER 1") == "ERR seal_used"  // This is in the log, but isn't a step.
    given(["ida INSPECT 1 intact", "ann REGISTER 2 item-2"])
    scenarios.kill()
    log = read_log()
    first = end_of_step(log, "ITEM-1")
    scenarios.write_file(log_file, log[..each(first..=end_of_step(log, "ITEM-2"))])

    lines = logged_by_start()
    next = ask("ann", "REGISTER 9").trim_prefix("OK ").to_int() else panic("it's accepted")
    expect last_steps(lines) == ["{next - 1}"]
  })
}
