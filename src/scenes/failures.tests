// Kills, power failures, bad disks and shutdowns, in the middle of a step.
import tasks
import server/scenarios { send_sigterm, set_disk_fault, wait }
import ./helpers { ask, chain, given, given_three_nested, restart, with_server }

with scenarios

// `simulate` runs this many times, with a kill, a power loss, a full disk or a failed sync at each
// write in turn.
test "whatever fails, a handover or a report happens whole or not at all, and an OK is kept" {
  set_time_limit(120s)
  with_server(() => {
    given_three_nested()
    given(["ann OFFER 1 bo"])
    (acknowledged, reported) = simulate(() => (ask("bo", "ACK 1 6"), ask("ida", "BROKEN 1")))
    restart(false)

    holder = if chain(1).any(line => line.ends_with("ACK 1 6")) { "bo" } else { "ann" }
    is_reported = chain(1).any(line => line.ends_with("BROKEN 1"))
    for (reply, was_kept) in [(acknowledged, holder == "bo"), (reported, is_reported)] {
      if reply.starts_with("OK") { expect was_kept }
      if reply == "ERR try_later" { expect not was_kept }
    }

    condition = if is_reported { "quarantined" } else { "sealed" }
    for seal in 1..=3 {
      expect ask("ida", "STATUS {seal}").starts_with("OK {condition} holder={holder}")
    }
  })
}

test "whatever fails, a reseal happens whole or not at all, and an OK is kept" {
  set_time_limit(120s)
  with_server(() => {
    given_three_nested()
    given(["bo BROKEN 1", "ida INSPECT 1 broken map"])
    reply = simulate(() => ask("ann", "RESEAL 1 7 4"))
    restart(false)

    was_kept = chain(1).last() == "8 ann RESEAL 1 7 4"
    if reply.starts_with("OK") { expect was_kept }
    if reply == "ERR try_later" { expect not was_kept }
    expect ["STATUS 4", "STATUS 2", "MISSING"].map(question => ask("ida", question))
      == if was_kept {
        ["OK sealed holder=ann", "OK quarantined holder=ann broken=1", "OK 1\nMAP 1 ann 7"]
      } else {
        ["ERR unknown_pouch", "OK quarantined holder=ann broken=1 inside=1", "OK 0"]
      }
  })
}

test "whatever fails, a correction happens whole or not at all, and an OK is kept" {
  set_time_limit(120s)
  with_server(() => {
    given(["ann REGISTER 1 a ntoe"])
    reply = simulate(() => ask("ann", "CORRECT 1 note a"))
    restart(false)

    was_kept = chain(1).last() == "2 ann CORRECT 1 NOTE A"
    if reply.starts_with("OK") { expect was_kept }
    if reply == "ERR try_later" { expect not was_kept }
    given(["bo REGISTER 2 {if was_kept { "ntoe" } else { "note" }}", "bo BROKEN 1"])
    expect ask("ida", "QUARANTINE") == "OK 1\n1 ann 1 {if was_kept { "NOTE A" } else { "A NTOE" }}"
  })
}

test "whatever fails, a long step that got OK is kept, and one that got try_later isn't" {
  set_time_limit(120s)
  with_server(() => {
    items = List.filled_by(200, i => " ITEM-{i}").join("")
    reply = simulate(() => ask("ann", "REGISTER 1{items}"))
    restart(false)

    if reply.starts_with("OK") { expect chain(1) == ["1 ann REGISTER 1{items}"] }
    if reply == "ERR try_later" { expect ask("ann", "STATUS 1") == "ERR unknown_pouch" }
  })
}

test "whatever fails as a snapshot is written, the ledger stays the same" {
  set_time_limit(120s)
  with_server(() => {
    given_three_nested()
    given(["ann OFFER 1 bo", "bo BROKEN 2"])
    questions = ["CHAIN 3", "STATUS 1", "STATUS 3", "QUARANTINE"]
    answers = questions.map(question => ask("ida", question))
    simulate(() => restart(true))
    expect questions.map(question => ask("ida", question)) == answers
  })
}

test "a step that a full disk refuses takes no seal number, and reads go on" {
  with_server(() => {
    given(["ann REGISTER 1"])
    set_disk_fault(:full)
    expect ask("ann", "REGISTER 2") == "ERR try_later"
    expect ask("ann", "STATUS 2") == "ERR unknown_pouch"

    set_disk_fault(:ok)
    wait(10s)
    expect ask("ann", "REGISTER 2") == "OK 2"
  })
}

test "a shutdown waits for a step that has begun" {
  with_server(() => {
    items = List.filled_by(each(0, 1_000), i => " ITEM-{i}").join("")
    set_disk_fault(:slow(1s))
    (reply, _) = tasks.all(
      () => ask("ann", "REGISTER 1{items}"),
      () => {
        wait(100ms)
        send_sigterm()
      },
    )
    expect reply == "OK 1"
  })
}
