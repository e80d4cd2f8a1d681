// The one task that owns the ledger. It runs a step at a time, and answers once that's on disk.
import error
import runtime
import server/state_machine
import ./ledger { Ledger }
import ./names { Seal }
import ./queries { Answer, Bookmark, Listing, Page, Query }
import ./steps { Refusal, Step }

pub shared port Engine = state_machine.Machine<Ledger, Step, Query, Size, Refusal, Answer>

// The memory that a report may take: a block for each chain in the largest consignment, and its
// stays in the quarantine.
const report_size = 1 << 20

// Loads the ledger from `folder`, and keeps it for as long as `serve` runs.
pub fn run(folder: Path, serve: concurrent fn() fails error.Error) {
  state_machine.run(
    Engine,
    folder,
    Ledger.new,
    state_machine.Config<Step> { may_grow: may_grow },
    execute: (edit ledger, step) => ledger.record(step),
    look_up: queries.answer,
    serve: serve,
  )
}

// The engine refuses these steps when memory is short. A broken seal can be reported for longer.
fn may_grow(step: Step) -> Bool { step.action is not :report_broken }

// Returns the step's number.
pub fn record(step: Step) -> Size fails Refusal | error.Error {
  // The engine gets the step as it was given, and only once.
  claim before state_machine.execute<Ledger, Step, Query, Size>(_, command) { command == step }
  claim state_machine.execute.calls.size <= 1

  // Every step takes memory. So each is either one that the engine checks, or has room set aside.
  claim before state_machine.execute(_, _) { may_grow(step) or runtime.reserve returned some(_) }

  if may_grow(step) { return state_machine.execute(Engine, step) }

  _room = runtime.reserve(report_size) else fail error.new(507, "no memory is left for a report")
  state_machine.execute(Engine, step)
}

pub fn status(seal: Seal) -> Text fails Refusal | error.Error {
  match state_machine.look_up(Engine, :status(seal)) {
    :line(line) => line
    :unknown_pouch => fail Refusal.unknown_pouch
    else => panic("a status is a line")
  }
}

pub fn page(listing: Listing, from: Bookmark?) -> Page fails Refusal | error.Error {
  match state_machine.look_up(Engine, :page(listing, from)) {
    :page(found) => found
    :unknown_pouch => fail Refusal.unknown_pouch
    else => panic("a listing comes in pages")
  }
}

pub fn last_step() -> Size fails error.Error {
  :step_number(number) = state_machine.look_up(Engine, :last_step) else panic("it's a number")
  number
}
