// Works out the reply to a line from a caller who has signed in.
import error
import tasks
import ./access { is_allowed }
import ./engine
import ./lines { Line }
import ./protocol { Request }
import ./queries { Listing, Page }
import ./roster { Caller, Roster }
import ./steps { Refusal, Step }

// The connection is closed after a `last_line`.
pub type Reply = line(Text) | last_line(Text) | listing(Listing, first: Page)

// A long line gets a heap of its own. The connection's would stay as large as the line had made it,
// and the runtime would stop the connection for that once the ledger had grown.
pub fn reply_within_memory(roster: Roster, caller: Caller, line: Line) -> Reply {
  if line.is_short() { return screen_line(roster, caller, line) }

  tasks.isolated(() => screen_line(roster, caller, line)) catch stop {
    Log.line("can't serve a request: {stop}")
    failure_reply(not stop.had_side_effect)
  }
}

// Refuses a line that's malformed, forbidden or partial, in that order, and carries out any other.
fn screen_line(roster: Roster, caller: Caller, line: Line) -> Reply {
  // What's answered is the request that was just parsed, and never part of one.
  claim before carry_out(_, _, asked) { last protocol.parse returned parsed and asked == parsed }
  claim if line.is_partial { carry_out never called }

  // Anyone's report goes to the ledger.
  claim line.is_partial
    or protocol.parse never returned :record(_, :report_broken)
    or engine.record called

  request = protocol.parse(line.text) catch problem {
    // The client may be speaking another protocol, so its later lines mustn't run as commands.
    if problem is :unknown_command { return :last_line("ERR {problem.name}") }
    return :line("ERR {problem.name}")
  }

  if not is_allowed(caller.role, request) { return :line("ERR forbidden") }
  if line.is_partial { return :line("ERR try_later") }

  carry_out(roster, caller, request) catch e {
    match e {
      Refusal(reason) => Reply.line("ERR {reason.name}")
      error.Error(failure) => {
        Log.line("can't serve a request: {failure}")
        failure_reply(failure.had_no_effect())
      }
    }
  }
}

// Gives the engine a step to record, or a question to answer.
fn carry_out(roster: Roster, caller: Caller, request: Request) -> Reply {
  proved require is_allowed(caller.role, request)

  // A step is what was asked for, under the caller's own name.
  claim before engine.record(step) {
    step.party == caller.name and request == :record(step.seal, step.action)
  }

  // An auditor can only report or inspect, a courier can't inspect, only a clerk can close out, and
  // only a handler is offered a pouch.
  claim before engine.record(step) {
    (caller.role != :auditor or step.action is :report_broken | :inspect(_))
      and (caller.role != :courier or step.action is not :inspect(_))
      and (step.action is not :close or caller.role == :clerk)
      and if step.action is :offer(receiver) { roster.can_receive(receiver) } else { true }
  }

  // A report always goes to the ledger, and a courier gets no listing.
  claim if request is :record(_, :report_broken) { engine.record called }
  claim if succeeds and caller.role == :courier { result is :line(_) }

  match request {
    :record(_, :offer(receiver)) if not roster.can_receive(receiver) =>
      :line("ERR unknown_receiver")
    :record(seal, action) => {
      number = engine.record(Step { at: Clock.now(), party: caller.name, seal, action })
      :line("OK {number}")
    }
    :status(seal) => :line("OK {engine.status(seal)}")
    :list(listing) => :listing(listing, engine.page(listing, none))
  }
}

fn failure_reply(had_no_effect: Bool) -> Reply {
  :line(if had_no_effect { "ERR try_later" } else { "ERR outcome_unknown" })
}
