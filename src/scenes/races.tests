// Several parties act at the same time.
import concurrency_check
import tasks
import server/scenarios
import ../model { Model }
import ./helpers { ask, given, given_three_nested, with_server }

with scenarios

// ## Two requests at once

test "of two parties who register one seal number at once, just one succeeds" {
  with_server(() => {
    replies = simulate(only: [], () => tasks.map(["ann", "bo"], party => ask(party, "REGISTER 7")))
    expect replies.sorted() == ["ERR seal_used", "OK 1"]
  })
}

test "a report at the same time as a release or a reseal is never undone" {
  with_server(() => {
    (verdict, ending) = each(("intact", "RELEASE 1 3"), ("broken key", "RESEAL 1 3 2"))
    given(["ann REGISTER 1 key", "bo BROKEN 1", "ida INSPECT 1 {verdict}"])
    replies =
      simulate(only: [], () => tasks.all(() => ask("ann", ending), () => ask("cy", "BROKEN 1")))
    if replies == ("OK 4", "ERR closed") {
      expect ask("ida", "STATUS 1") == "OK closed holder=ann resealed=2"
    } else {
      expect replies == ("ERR no_such_inspection", "OK 4") or replies == ("OK 4", "OK 5")
      expect ask("ida", "STATUS 1") == "OK quarantined holder=ann broken=1"
      expect ask("ida", "MISSING") == "OK 0"
    }
  })
}

test "of a reseal and a registration that want one seal number at once, just one succeeds" {
  with_server(() => {
    given(["ann REGISTER 1", "bo BROKEN 1", "ida INSPECT 1 broken"])
    requests = ["RESEAL 1 3 2", "REGISTER 2"]
    replies = simulate(only: [], () => tasks.map(requests, request => ask("ann", request)))
    expect replies.sorted() == ["ERR seal_used", "OK 4"]
  })
}

test "of a correction and a registration that want one item at once, just one succeeds" {
  with_server(() => {
    given(["ann REGISTER 1 ntoe"])
    requests = ["CORRECT 1 note", "REGISTER 2 note"]
    replies = simulate(only: [], () => tasks.map(requests, request => ask("ann", request)))
    expect replies.sorted() == ["ERR item_in_use", "OK 2"]
  })
}

test "a correction at the same time as an offer or a report either comes first or is refused" {
  with_server(() => {
    (rival, refusal) = each(("OFFER 1 bo", "ERR on_offer"), ("BROKEN 1", "ERR quarantined"))
    given_three_nested()
    replies =
      simulate(only: [], () => tasks.all(() => ask("ann", "CORRECT 3"), () => ask("ann", rival)))
    expect replies == ("OK 6", "OK 7") or (replies.0 == refusal and replies.1 == "OK 6")
    expect ask("bo", "REGISTER 4 key")
      == if replies.0 == refusal { "ERR item_in_use" } else { "OK 8" }
  })
}

// ## Handovers that have to fit some order

type Racer = ann | bo | cy
type Move = offer(to: Racer) | acknowledge | cancel | report_inner | look
type Moves = List<Move> where it.size <= 5
data Asked { party: Text, request: Text }

// Makes a party's moves on pouch 1. Before an answer to an offer, they look up its number.
fn race(party: Str, moves: Moves) -> List<concurrency_check.Call<Asked, Text>> {
  var calls = List<concurrency_check.Call<Asked, Text>>()
  for move in moves {
    status = ask(party, "STATUS 1")
    handover = status.words().filter_map(word => word.strip_prefix("handover=")).first() else "0"
    request = match move {
      :offer(to) => "OFFER 1 {to.name}"
      :acknowledge => "ACK 1 {handover}"
      :cancel => "CANCEL 1 {handover}"
      :report_inner => "BROKEN 2"
      :look => "STATUS 2"
    }

    timing = concurrency_check.Timing { gaps: [0s, 0s, 1ms, 150ms] }
    calls.push(
      concurrency_check.call(Asked { party, request }, timing, it => ask(it.party, it.request))
    )
  }

  calls
}

fn fits(edit model: Model, asked: Asked, reply: Text?) -> Bool {
  reply
    == if asked.request == "STATUS 2" {
      model.status(2)
    } else {
      model.apply(asked.party, asked.request)
    }
}

// Ann has offered pouch 1 to Bo, with pouch 2 inside it, as the race begins.
fn expect_sequential(moves: [Moves]) {
  var model = Model {}
  for request in ["REGISTER 1", "REGISTER 2 KEY", "NEST 2 1", "OFFER 1 bo"] {
    expect ask("ann", request) == model.apply("ann", request)
  }

  calls = concurrency_check.merge(tasks.map_index(3, i => race(Racer.all[i].name, moves[i])))
  expect calls.all(call => call.result is not none)
  expect concurrency_check.find_violation(
    model,
    calls,
    (edit it, call) => fits(edit it, call.request, call.result),
  ) is none
}

test "an acknowledgement, a withdrawal and a report at once fit some order" {
  with_server(() => {
    simulate(only: [], () => expect_sequential([
      [:cancel, :offer(:cy)],
      [:acknowledge, :offer(:cy)],
      [:report_inner, :acknowledge, :look],
    ]))
  })
}

test "any offers and acknowledgements at once fit some order" (ann: Moves, bo: Moves, cy: Moves) {
  set_time_limit(120s)
  with_server(() => expect_sequential([ann, bo, cy]))
}
