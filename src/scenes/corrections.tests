// Correcting a pouch's list of items. story.tests has the everyday cases.
import server/scenarios
import ./helpers { ask, given, given_three_nested, play, restart, with_server }

with scenarios

test "a correction is no way into or out of quarantine" {
  with_server(() => {
    given_three_nested()
    given(["bo BROKEN 2"])
    for request in ["2", "2 memo book", "2 memo", "3"] {
      expect ask("ann", "CORRECT {request}") == "ERR quarantined"
    }

    play("""
      ann CORRECT 1 map key => ERR item_in_use
      ann CORRECT 1 atlas   => OK 7
      ida INSPECT 2 intact  => OK 8
      ann CORRECT 2         => ERR quarantined
      ida QUARANTINE        => OK 2 / 2 ann 2 MEMO / 3 ann 2 KEY
      ann RELEASE 2 8       => OK 9
      ann CORRECT 2 map     => OK 10
      """)
  })
}

test "a reseal goes by the corrected list, and a correction can't bring back what's missing" {
  with_server(() => {
    given(["ann REGISTER 1 a ntoe", "ann CORRECT 1 note b a", "ann REGISTER 3 c", "bo BROKEN 1"])
    play("""
      ida INSPECT 1 broken ntoe => ERR unknown_item
      ida INSPECT 1 broken note => OK 5
      ann RESEAL 1 5 2          => OK 6
      ida MISSING               => OK 1 / NOTE 1 ann 5
      ann CORRECT 2 c note      => ERR item_missing
      ann CORRECT 3 b           => ERR item_in_use
      ann CORRECT 2 b d         => OK 7
      ann CLOSE 2               => OK 8
      ann CORRECT 3 a b d ntoe  => OK 9
      """)
  })
}

test "a reseal doesn't make a pouch that has traveled correctable" {
  with_server(() => {
    given(["ann REGISTER 1 key", "ann OFFER 1 bo", "bo ACK 1 2", "bo BROKEN 1"])
    given(["ida INSPECT 1 broken", "bo RESEAL 1 5 2", "bo OFFER 2 cy"])
    expect ask("bo", "CORRECT 2") == "ERR has_traveled"
    restart(each(false, true))
    expect ask("bo", "CORRECT 2") == "ERR has_traveled"
  })
}
