// Measures the ledger's memory as it grows in many shapes, which a simulated test can't do.
//
// The server refuses most steps from 70% of its memory limit, and can't serve anyone near 90%. So a
// report, which it takes beyond the first mark, may add only a little. The same goes for a restart.
import bytes
import runtime
import tasks
import /src/ledger { Ledger, SavedRow }
import /src/names { Seal }
import /src/steps { Action, Step }

// Each ledger grows to this size.
const full_size = 20 << 20

// Pouches are packed in consignments of this size, and each of those is then offered and withdrawn
// this many times. In a deep one, each pouch is inside the next. Otherwise all are inside the last.
data Shape { size: Int, is_deep: Bool, offers: Int }

// `size` is the memory that the ledger's steps have taken.
type Trial { shape: Shape, ledger: Ledger = Ledger.new(), size: Int = 0 }

// The sizes of consignment that are tried, and whether each is deep.
const packings: [(Int, Bool)] = [(1, false), (30, true), (1_000, false), (1_000, true)]

// No ledger is freed, or the next would seem smaller for reusing its memory.
type Kept = List<Ledger>

fn memory_in_use() -> Int {
  runtime.read(:memory_long_lived) else panic("main sets a limit")
}

// A step on the largest consignment may take a megabyte, and the allocator keeps some spare.
fn Trial.expect_little_growth(self, cause: Str, new_size: Int) {
  if new_size > @size + @size / 20 + (2 << 20) {
    panic("{cause} took a ledger of {@shape} from {@size >> 10} KB to {new_size >> 10} KB")
  }
}

// Registering, correcting, nesting and resealing add to maps, which may double. The server undoes
// such a step if it has no room for that. Any other step adds to the same lists as a report does.
fn Trial.record(edit self, seal: Seal, action: Action) -> Size {
  party = if action is :inspect(_) { "ida" } else { "ann" }
  before = memory_in_use()
  number = @ledger.record(Step { at: Moment.epoch(), party, seal, action })
  new_size = @size + memory_in_use() - before
  if action is not :register(_) | :correct(_) | :nest(_) | :reseal(_, _) {
    @expect_little_growth("a step", new_size)
  }

  @size = new_size
  number
}

fn Trial.add_consignment(edit self, first: Seal) {
  last = first + @shape.size - 1
  for seal in first..=last { _ = @record(seal, :register(["ITEM-{seal}"])) }
  for seal in first..last {
    _ = @record(seal, :nest(if @shape.is_deep { seal + 1 } else { last }))
  }

  for _ in 0..@shape.offers {
    if @size >= full_size { return }
    handover = @record(last, :offer("bo"))
    _ = @record(last, :cancel(handover))
  }
}

// Reports every seal of a consignment from the outside in, and ends the quarantines in that order.
fn Trial.report_and_release(edit self, first: Seal) {
  for seal in reverse first..first + @shape.size { _ = @record(seal, :report_broken) }
  for seal in reverse first..first + @shape.size {
    _ = @record(seal, :release(@record(seal, :inspect(:intact))))
  }
}

fn Trial.break_and_reseal(edit self, seal: Seal, new_seal: Seal) {
  _ = @record(seal, :report_broken)
  _ = @record(seal, :reseal(@record(seal, :inspect(:broken([]))), new_seal))
}

fn Trial.restart(self) -> Ledger {
  before = memory_in_use()
  var loaded = Ledger.new()
  @ledger.each_row(row => {
    loaded.restore(bytes.try_decode<SavedRow>(bytes.encode(row)) else panic("a row can be read"))
  })

  @expect_little_growth("a restart", memory_in_use() - before)
  loaded
}

// Each trial ends with a restart.
fn Trial.finish(take self, edit kept: Kept) {
  kept.push(@restart())
  kept.push(take @ledger)
}

// ## The trials

// Packs consignments until the ledger is full, and then reports all their seals broken.
fn grow_by_consignments(shape: Shape, edit kept: Kept) {
  var trial = Trial { shape }, seals = 0
  while trial.size < full_size {
    trial.add_consignment(seals)
    seals += shape.size
  }

  kept.push(trial.restart())
  for seal in 0..seals { _ = trial.record(seal, :report_broken) }
  trial.finish(edit kept)
}

// A pouch's time in quarantine is remembered after it ends.
fn grow_by_releases(shape: Shape, edit kept: Kept) {
  var trial = Trial { shape }
  trial.add_consignment(0)
  while trial.size < full_size { trial.report_and_release(0) }
  trial.finish(edit kept)
}

// The lists that corrections replace are kept, for each pouch and each time that it's released.
fn grow_by_corrections(shape: Shape, edit kept: Kept) {
  var trial = Trial { shape }
  trial.add_consignment(0)
  while trial.size < full_size {
    trial.report_and_release(0)
    for seal in 0..shape.size {
      _ = trial.record(seal, :correct(["ITEM-{seal}", "NOTE-{seal}"]))
    }
  }

  trial.finish(edit kept)
}

// A reseal copies its pouch's chain.
fn grow_by_reseals(offers: Int, edit kept: Kept) {
  var trial = Trial { shape: Shape { size: 1, is_deep: false, offers } }, seals = 0
  while trial.size < full_size {
    trial.add_consignment(seals)
    for seal in seals..seals + 10 { trial.break_and_reseal(seal, seal + 1) }
    seals += 11
  }

  trial.finish(edit kept)
}

fn main() {
  tasks.set_process_memory_limit(4 << 30)
  var kept: Kept = []
  for (size, is_deep) in packings {
    // After 500 offers, a chain just overflows one row of a snapshot.
    for offers in [0, 7, 500, 1_000_000] {
      grow_by_consignments(Shape { size, is_deep, offers }, edit kept)
    }
  }

  for (size, is_deep) in packings {
    grow_by_releases(Shape { size, is_deep, offers: 0 }, edit kept)
  }

  for size in [1, 30] {
    grow_by_corrections(Shape { size, is_deep: true, offers: 0 }, edit kept)
  }

  // These chains have just over half a block of steps, and nearly four blocks.
  for offers in [31, 250] { grow_by_reseals(offers, edit kept) }

  Console.print("measured {kept.size} ledgers")
}
