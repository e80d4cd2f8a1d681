// A listing is sent a page at a time, and has to show one moment all the same.
import tasks
import server/scenarios { set_disk_fault, wait, write_bytes }
import ./helpers { ask, chain, connect, given, given_three_nested, with_server }

with scenarios

test "a chain that spans pages arrives whole" {
  with_server(() => {
    items = List.filled_by(6_000, i => "ITEM-{i}").join(" ")
    expect ask("ann", "REGISTER 7 {items}") == "OK 1"
    expect ask("ann", "OFFER 7 bo") == "OK 2"
    expect ask("bo", "ACK 7 2") == "OK 3"
    expect chain(7) == ["1 ann REGISTER 7 {items}", "2 ann OFFER 7 bo", "3 bo ACK 7 2"]
  })
}

test "a listing is of one moment, even if the quarantine grows between its pages" {
  with_server(() => {
    items = List.filled_by(6_000, i => "ITEM-{i}").join(" ")
    given(["ann REGISTER 1 {items}", "ann REGISTER 2", "ann REGISTER 3", "ann BROKEN 1"])

    // The first page waits for the report on 2 to be saved, and the one on 3 arrives meanwhile.
    set_disk_fault(:slow(1s))
    requests = ["BROKEN 2", "QUARANTINE", "BROKEN 3"]
    replies = tasks.map_index(3, i => {
      wait(200ms * i)
      request = "AUTH 0123456789abcdef-ida\n{requests[i]}\n"
      scenarios.write_bytes_until("client-{i}", request, 10s, _ => false).bytes().utf8_lossy()
    })

    expect replies[1] == "OK ida auditor\nOK 2\n1 ann 1 {items}\n2 ann 2\n"
    expect replies[2] == "OK ida auditor\nOK 6\n"
  })
}

// Eight steps, which put pouches 10 to 13 in quarantine. Their lines are more than the server can
// send while nobody reads.
fn given_long_quarantine() {
  for seal in 10..14 {
    items = List.filled_by(900, i => "{seal}/{i.zero_pad(60)}").join(" ")
    given(["ann REGISTER {seal} {items}", "bo BROKEN {seal}"])
  }
}

// Takes these steps while a listing of the quarantine is left unread. It's also tried with the disk
// then filling up, which makes the engine load the ledger again.
fn expect_unread_listing_outlasts(steps: [Str]) {
  listing = ask("ida", "QUARANTINE")
  connect("ida")
  first_part = write_bytes("ida", "QUARANTINE\n", 0s).bytes()
  wait(1s)
  given(steps)
  if each(false, true) {
    set_disk_fault(:full)
    expect ask("ann", "REGISTER 15") == "ERR try_later"
  }

  expect first_part.size < 100_000
  expect concat([first_part, write_bytes("ida", "", 1s).bytes()]) == "{listing}\n"
}

test "a listing that's left unread is of one moment, even if the ledger is loaded again meanwhile" {
  with_server(() => {
    given(["ann REGISTER 9", "bo BROKEN 9", "ida INSPECT 9 intact", "ann RELEASE 9 3"])
    given_long_quarantine()
    given_three_nested()
    given(["bo BROKEN 1", "bo BROKEN 3", "ida INSPECT 1 intact", "ida INSPECT 13 broken"])
    expect_unread_listing_outlasts([
      "ann RELEASE 1 20",
      "ann RESEAL 13 21 14",
      "ann CLOSE 1",
      "bo BROKEN 9",
      "bo BROKEN 2",
    ])
  })
}

test "a listing that's left unread has the items of its moment, even if they're corrected meanwhile" {
  with_server(() => {
    given_long_quarantine()
    given(["ann REGISTER 1 ntoe", "bo BROKEN 1", "ida INSPECT 1 intact"])
    expect ask("ida", "QUARANTINE").ends_with("\n1 ann 1 NTOE")
    expect_unread_listing_outlasts([
      "ann RELEASE 1 11", "ann CORRECT 1 nte", "ann CORRECT 1 note", "bo BROKEN 1",
    ])
    expect ask("ida", "QUARANTINE").ends_with("\n1 ann 1 NOTE")
  })
}
