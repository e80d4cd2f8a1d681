// Reporting a broken seal, and ending the quarantine by a finding and a release or a reseal.
import server/scenarios
import ./helpers { ask, chain, given, given_three_nested, play, restart, with_server }

with scenarios

// ## Reports

test "a broken seal quarantines all that it encloses, at any depth, and nothing else" {
  with_server(() => {
    given_three_nested()
    given(["ann REGISTER 4 book"])
    expect ask("ida", "QUARANTINE") == "OK 0"
    expect ask(each("ann", "cy", "ida"), "BROKEN 1") == "OK 7"

    restart(each(false, true))
    expect ask("ida", "QUARANTINE") == "OK 3\n1 ann 1 MAP\n2 ann 1 MEMO\n3 ann 1 KEY"
    expect ask("bo", "QUARANTINE") == "ERR forbidden"
    expect ask("bo", "STATUS 3") == "OK quarantined holder=ann broken=1 inside=2"
    expect ask("bo", "STATUS 4") == "OK sealed holder=ann"
    expect ask("bo", "BROKEN 1") == "ERR already_reported"

    // A second broken seal is news, even though its pouch is in quarantine already.
    expect ask("bo", "BROKEN 3") == "OK 8"
    expect chain(3).last() == "8 bo BROKEN 3"
    expect ask("ida", "QUARANTINE").starts_with("OK 3\n")
  })
}

test "the quarantine's order is the same after a snapshot" {
  with_server(() => {
    given(["ann REGISTER 1", "ann REGISTER 2", "ann REGISTER 3", "ann REGISTER 4"])
    given(["ann NEST 2 3", "ann NEST 4 1", "ann NEST 3 1"])
    restart(each(false, true))
    given(["ann BROKEN 1"])
    listing = "OK 4\n1 ann 1\n4 ann 1\n3 ann 1\n2 ann 1"
    expect ask("ida", "QUARANTINE") == listing

    restart(each(false, true))
    expect ask("ida", "QUARANTINE") == listing
  })
}

test "nothing in quarantine can be offered, put in another pouch or repacked" {
  with_server(() => {
    given(["ann REGISTER 1 memo", "ann REGISTER 2", "ann BROKEN 1"])
    for request in ["OFFER 1 bo", "NEST 1 2", "NEST 2 1"] {
      expect ask("ann", request) == "ERR quarantined"
    }

    expect ask("ann", "REGISTER 3 memo") == "ERR item_in_use"
  })
}

test "a seal that's broken after an offer stops the handover, however deep it is" {
  with_server(() => {
    (seal, refusal) = each((1, "ERR quarantined"), (3, "ERR encloses_quarantined"))
    given_three_nested()
    given(["ann OFFER 1 bo", "bo BROKEN {seal}"])
    expect ask("bo", "ACK 1 6") == refusal
    given(["bo CANCEL 1 6"])
    expect ask("ann", "OFFER 1 cy") == refusal
    expect ask("bo", "STATUS 3") == "OK quarantined holder=ann broken={seal} inside=2"
  })
}

test "closing out is no way out of quarantine" {
  with_server(() => {
    given_three_nested()
    given(["ann BROKEN 2", "ann CLOSE 1"])
    expect ask("ann", "CLOSE 2") == "ERR quarantined"
    expect ask("ann", "OFFER 2 bo") == "ERR quarantined"
    expect ask("ann", "REGISTER 4 key") == "ERR item_in_use"
    expect ask("ida", "QUARANTINE") == "OK 2\n2 ann 2 MEMO\n3 ann 2 KEY"
  })
}

// ## Ending a quarantine

test "a finding is on the outermost quarantined pouch, by a clerk or auditor who doesn't hold it" {
  with_server(() => {
    given_three_nested()
    given(["bo BROKEN 2"])
    expect ask("bo", "INSPECT 2 intact") == "ERR forbidden"
    expect ask("ann", "INSPECT 2 intact") == "ERR same_party"
    expect ask("ida", "INSPECT 1 intact") == "ERR not_quarantined"
    expect ask("ida", "INSPECT 3 intact") == "ERR outer_quarantined"
    for item in ["map", "key"] {
      expect ask("ida", "INSPECT 2 broken {item}") == "ERR unknown_item"
    }

    expect ask(each("eve", "ida"), "INSPECT 2 intact") == "OK 7"
    expect ask("ida", "INSPECT 2 broken memo") == "OK 8"

    restart(each(false, true))
    expect ask("bo", "STATUS 2")
      == "OK quarantined holder=ann broken=2 inside=1 inspection=8 finding=broken"
    expect chain(3).last() == "8 ida INSPECT 2 broken MEMO"
    expect chain(1).last() == "5 ann NEST 2 1"
  })
}

test "a report on a pouch or around it voids its finding" {
  with_server(() => {
    given_three_nested()
    given(["bo BROKEN 2", "ida INSPECT 2 broken", "bo BROKEN 3"])
    expect ask("bo", "STATUS 2").ends_with("inspection=7 finding=broken")
    given(["bo BROKEN {each(1, 2)}"])

    restart(each(false, true))
    expect ask("bo", "STATUS 2") == "OK quarantined holder=ann broken=2 inside=1"
    expect ask("bo", "BROKEN 2") == "ERR already_reported"
  })
}

test "a seal that was found broken is never found intact" {
  with_server(() => {
    given(["ann REGISTER 1", "bo BROKEN 1", "ida INSPECT 1 broken", "bo BROKEN 1"])
    restart(each(false, true))
    expect ask("eve", "INSPECT 1 intact") == "ERR found_broken"
  })
}

test "only the finding that's acted on makes items missing, and the rest keep their order" {
  with_server(() => {
    given([
      "ann REGISTER 1 d c b a",
      "bo BROKEN 1",
      "ida INSPECT 1 broken a",
      "ida INSPECT 1 broken c",
    ])
    play("""
      ida MISSING       => OK 0
      ann RESEAL 1 3 2  => ERR no_such_inspection
      ida RESEAL 1 4 2  => ERR forbidden
      ann RESEAL 1 4 1  => ERR seal_used
      ann RESEAL 1 4 2  => OK 5
      ann RESEAL 1 4 3  => ERR closed
      bo BROKEN 1       => ERR closed
      bo BROKEN 2       => OK 6
      ida QUARANTINE    => OK 1 / 2 ann 2 D B A
      ida MISSING       => OK 1 / C 1 ann 4
      bo REGISTER 3 a c => ERR item_missing
      """)
  })
}

test "what a release leaves in quarantine shows the earliest report that still covers it" {
  with_server(() => {
    (first, second) = each((2, 3), (3, 2))
    given_three_nested()
    given(["bo BROKEN 1", "bo BROKEN {first}", "bo BROKEN {second}", "ida INSPECT 1 intact"])
    restart(each(false, true))
    given(["ann RELEASE 1 9"])
    expect ask("ida", "QUARANTINE") == "OK 2\n2 ann 2 MEMO\n3 ann {first} KEY"

    // Reporting 2 again doesn't make its report any later.
    given(["ida INSPECT 2 intact", "bo BROKEN 2", "bo BROKEN 1", "ida INSPECT 1 intact"])
    restart(each(false, true))
    given(["ann RELEASE 1 14"])
    expect ask("ida", "QUARANTINE") == "OK 2\n2 ann 2 MEMO\n3 ann {first} KEY"
    expect chain(3).last() == "15 ann RELEASE 1 14"
  })
}

test "a release doesn't undo a report that was made inside after the finding" {
  with_server(() => {
    given_three_nested()
    given(["bo BROKEN 1", "ida INSPECT 1 intact", "bo BROKEN 3", "ann RELEASE 1 7"])
    expect ask("ida", "QUARANTINE") == "OK 1\n3 ann 3 KEY"

    // Those that left go to the end if they come back.
    given(["bo BROKEN 1"])
    restart(each(false, true))
    expect ask("ida", "QUARANTINE") == "OK 3\n3 ann 3 KEY\n1 ann 1 MAP\n2 ann 1 MEMO"
  })
}
