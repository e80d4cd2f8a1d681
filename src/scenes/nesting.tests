// Putting pouches inside one another, and closing them out.
import server/scenarios
import ./helpers { ask, chain, given, given_three_nested, restart, with_server }

with scenarios

test "nested pouches travel with the outermost, and their chains show it" {
  with_server(() => {
    given_three_nested()
    restart(each(false, true))
    expect ask("ann", "OFFER 3 bo") == "ERR nested"
    given(["ann OFFER 1 bo", "bo ACK 1 6"])
    expect ask("ida", "STATUS 3") == "OK sealed holder=bo inside=2"
    expect chain(3) == [
      "1 ann REGISTER 3 KEY",
      "4 ann NEST 3 2",
      "5 ann NEST 2 1",
      "6 ann OFFER 1 bo",
      "7 bo ACK 1 6",
    ]
    expect chain(1)
      == ["3 ann REGISTER 1 MAP", "5 ann NEST 2 1", "6 ann OFFER 1 bo", "7 bo ACK 1 6"]
  })
}

test "nesting can't make a loop, move a pouch out of another, or change what's on offer" {
  with_server(() => {
    given_three_nested()
    given(["ann REGISTER 4", "bo REGISTER 5", "ann REGISTER 6", "ann OFFER 6 bo"])
    expect ask("ann", "NEST 1 1") == "ERR same_pouch"
    expect ask("ann", "NEST 1 9") == "ERR unknown_pouch"
    for pair in ["1 3", "3 4"] { expect ask("ann", "NEST {pair}") == "ERR nested" }
    for pair in ["4 5", "5 4"] { expect ask("ann", "NEST {pair}") == "ERR not_holder" }
    for pair in ["4 6", "6 4"] { expect ask("ann", "NEST {pair}") == "ERR on_offer" }
  })
}

// The steps that leave pouch # in each state, and the reason that Ann then gets for it. The ranks
// are those of NOTES.md, and pouch #1 is another that the steps may use.
const pouch_states: [(Str, Str, Int)] = [
  ("", "unknown_pouch", 1),
  ("eve REGISTER #, eve CLOSE #", "closed", 1),
  ("eve REGISTER #", "not_holder", 2),
  ("eve REGISTER #, eve OFFER # ann, bo BROKEN #", "not_holder", 2),
  ("ann REGISTER #, ann REGISTER #1, ann NEST # #1", "nested", 3),
  ("ann REGISTER #, ann REGISTER #1, ann NEST # #1, bo BROKEN #1", "nested", 3),
  ("ann REGISTER #, ann OFFER # bo", "on_offer", 3),
  ("ann REGISTER #, ann OFFER # bo, bo BROKEN #", "on_offer", 3),
  ("ann REGISTER #, bo BROKEN #", "quarantined", 4),
  ("ann REGISTER #, ann REGISTER #1, ann NEST #1 #, bo BROKEN #1", "encloses_quarantined", 4),
  ("ann REGISTER #", "", 5),
]

test "of any two pouches' reasons, NEST gives the first in rank, or else the inner one's" {
  with_server(() => {
    for index, (steps, _, _) in pouch_states {
      for seal in [100 + index, 200 + index] {
        if not steps.is_empty() { given(steps.replace("#", "{seal}").split_text(", ").list()) }
      }
    }

    for inner, (_, inner_reason, inner_rank) in pouch_states {
      for outer, (_, outer_reason, outer_rank) in pouch_states {
        reason = if outer_rank < inner_rank { outer_reason } else { inner_reason }
        request = "NEST {100 + inner} {200 + outer}"
        if not reason.is_empty() {
          expect (request, ask("ann", request)) == (request, "ERR {reason}")
        }
      }
    }
  })
}

test "closing out frees a pouch's contents, but never its seal number" {
  with_server(() => {
    given_three_nested()
    given(["ann OFFER 1 bo", "bo ACK 1 6", "bo OFFER 1 eve"])
    expect ask("bo", "CLOSE 1") == "ERR forbidden"
    expect ask("eve", "CLOSE 1") == "ERR not_holder"
    given(["eve ACK 1 8"])
    expect ask("eve", "CLOSE 2") == "ERR nested"
    expect ask("eve", "CLOSE 1") == "OK 10"

    restart(each(false, true))
    expect ask("eve", "REGISTER 1") == "ERR seal_used"
    for request in ["OFFER 1 bo", "NEST 2 1", "NEST 1 2", "BROKEN 1", "CLOSE 1"] {
      expect ask("eve", request) == "ERR closed"
    }

    expect ask("ida", "STATUS 1") == "OK closed holder=eve"
    expect ask("ida", "STATUS 2") == "OK sealed holder=eve"
    expect ask("ida", "STATUS 3") == "OK sealed holder=eve inside=2"
    expect chain(1).last() == "10 eve CLOSE 1" and chain(2).last() == "10 eve CLOSE 1"
    expect ask("eve", "REGISTER 4 memo") == "ERR item_in_use"
    given(["eve REGISTER 4 map", "eve OFFER 2 cy"])
  })
}
