// Takes generated steps on both the server and the model of ../model.tests.
import random
import server/scenarios
import ../model { Model, some_packing }
import ../steps { Refusal }
import ./helpers { ask, chain, last_steps, restart, with_server }

with scenarios

fn expect_same_ledger(model: Model) {
  for seal in model.seals() {
    expect ask("ida", "STATUS {seal}") == model.status(seal)
    expect chain(seal) == model.chain(seal)
  }

  lines = model.quarantine()
  expect ask("ida", "QUARANTINE") == (["OK {lines.size}"] + lines).join("\n")
  expect ask("ida", "MISSING") == (["OK {model.missing.size}"] + model.missing).join("\n")
}

// Takes the same steps on the server and the model, and returns the replies.
fn compare_with_model(seed: u64) -> List<Text> {
  var model = Model {}, rng = random.new(seed), replies = List<Text>()
  for request in some_packing(edit rng) {
    expect ask("ann", request) == model.apply("ann", request)
  }

  for _ in 0..3 {
    for _ in 0..40 {
      (party, request) = model.invent(edit rng)
      reply = ask(party, request)
      expect reply == model.apply(party, request)
      replies.push(reply)
    }

    since = scenarios.checkpoint()
    restart(rng.below(2) == 0)
    expect last_steps(since.log_lines()) == ["{model.steps}"]
  }

  expect_same_ledger(model)

  // The order of nesting shows only in the quarantine, so put everything there.
  restart(true)
  for seal in model.outermost_seals() {
    expect ask("ida", "BROKEN {seal}") == model.apply("ida", "BROKEN {seal}")
  }

  expect_same_ledger(model)
  replies
}

test "the server agrees with a plain model, through restarts" (seed: u64) {
  set_time_limit(120s)
  with_server(() => _ = compare_with_model(seed))
}

// test/deepest_consignment.stet tries the one that's left out, which takes a thousand pouches.
test "the comparison with the model meets every reason for a refusal" {
  set_time_limit(120s)
  var replies = Set<Text>()
  for seed in 0..24 {
    with_server(() => replies.extend(compare_with_model(u64(seed))))
  }

  expect Refusal.all.filter(it => not replies.has("ERR {it.name}")) == [:too_many_pouches]
  expect replies.has("ERR forbidden") and replies.has("ERR unknown_receiver")
}
