// A snapshot of the ledger. Its rows name pouches by their seals, since a restart makes new ids.
part of ledger

import bytes { Bytes }
import server/state_machine

// Nothing limits a chain's length, and reading a large row when memory is short ends the server.
const max_steps_in_row = 1_000

// A pouch, with just the start of its chain. For `is_reported` and `report`, see "A saved report".
pub data SavedPouch {
  seal: Seal,
  holder: Party,
  items: List<Item>,
  condition: Condition = :sealed,
  is_reported: Bool = false,
  offer: Offer? = none,
  chain: List<Size> = [],
  report: Size = unnumbered,
  was_found_broken: Bool = false,
  finding: Box<Finding>? = none,
}

pub type SavedRow =
  | step(Step)
  | pouch(SavedPouch)
  | nested(inner: Seal, outer: Seal)
  | quarantined(Seal)
  | more_chain(seal: Seal, numbers: List<Size>)
  // Stays that are over are saved too. If the disk fills up, the engine loads the ledger again, and
  // that may be between a listing's pages.
  | amended_stay(Stay)
  | missing(Item, Loss)
  | former_list(Seal, FormerList)

pub SavedRow is Bytes

// ## Saving

pub Ledger is state_machine.InRows {
  Row = SavedRow

  fn each_row(self, save: fn(take SavedRow)) {
    for index in 0..@history.size() { save(:step(@history.at(index))) }
    for pouch in @pouches.by_id.values {
      save(:pouch(to_saved(pouch)))
      for start in max_steps_in_row..pouch.chain.size() by max_steps_in_row {
        save(:more_chain(pouch.seal, row_from(pouch.chain, start)))
      }
    }

    // These go from the outside in, and in the order of nesting. A report lists pouches in that
    // order, so it has to be the same after a restart.
    for position in 0..@pouches.by_id.size() {
      top = @pouches.by_id.id_at(position)
      if @nesting.owner_of(top) is not none or @nesting.members_of(top).is_empty() { continue }
      for id in @consignment(top) {
        if @nesting.owner_of(id) is some(outer) {
          save(:nested(@pouches.at(id).seal, @pouches.at(outer).seal))
        }
      }
    }

    for place in 0..@quarantine.stays.size() {
      stay = @quarantine.stays.at(place)
      save(if stay.changes is none { :quarantined(stay.seal) } else { :amended_stay(stay) })
    }

    for seal, lists in @quarantine.former_lists {
      for list in lists { save(:former_list(seal, list)) }
    }

    for item, loss in @missing { save(:missing(item, loss)) }
  }

  fn restore(edit self, row: SavedRow) {
    @load(row) catch flaw { panic("the snapshot is flawed: {flaw.name}") }
  }
}

fn to_saved(pouch: Pouch) -> SavedPouch {
  (is_reported, report) = report_to_save(pouch)
  SavedPouch {
    seal: pouch.seal,
    holder: pouch.holder,
    items: pouch.items,
    condition: pouch.condition,
    is_reported,
    offer: pouch.offer?.value,
    chain: row_from(pouch.chain, 0),
    report,
    was_found_broken: pouch.was_found_broken,
    finding: pouch.finding,
  }
}

fn row_from(chain: Blocks<Size>, start: Size) -> List<Size> {
  List.filled_by(min(chain.size() - start, max_steps_in_row), index => chain.at(start + index))
}

// ## Loading

// Why a row can't be part of a ledger that keeps its rules.
type Flaw =
  | seal_used_twice
  | offer_to_its_maker
  | impossible_report_or_finding
  | item_in_two_pouches
  | unknown_pouch
  | unknown_step
  | pouch_in_two_pouches
  | pouch_inside_itself
  | pouch_unlike_its_outer
  | wrongly_in_quarantine
  | wrongly_missing

fn Ledger.load(edit self, row: SavedRow) fails Flaw {
  match row {
    :step(step) => @history.push(step)
    :pouch(pouch) => @load_pouch(pouch)
    :more_chain(seal, numbers) => @load_part_of_chain(@saved_id(seal), numbers)
    :nested(inner, outer) => @load_nested(@saved_id(inner), @saved_id(outer))
    :quarantined(seal) => @put_next_in_quarantine(@unordered_place(seal))
    :amended_stay(stay) => @load_amended_stay(stay)
    :missing(item, loss) => @load_missing(item, loss)
    :former_list(seal, list) => @load_former_list(seal, list)
  }
}

fn Ledger.load_pouch(edit self, saved: SavedPouch) {
  SavedPouch { seal, holder, items, condition, was_found_broken, finding, .. } = saved
  pouch = Pouch {
    seal,
    holder,
    items,
    condition,
    report: loaded_report(saved),
    was_found_broken,
    finding,
    offer: saved.offer.map(offer => Box.of(offer)),
  }

  if @pouches.find(pouch.seal) is not none { fail Flaw.seal_used_twice }
  if pouch.offer?.receiver == pouch.holder { fail Flaw.offer_to_its_maker }
  if not is_coherent(pouch) { fail Flaw.impossible_report_or_finding }
  if pouch.condition is not :closed and pouch.items.any(item => @packed.has(item)) {
    fail Flaw.item_in_two_pouches
  }

  if pouch.condition is not :closed and pouch.items.any(item => @missing.has(item)) {
    fail Flaw.wrongly_missing
  }

  @add_pouch(pouch)
  @load_part_of_chain(@saved_id(seal), saved.chain)
}

// A chain's first part is in its pouch's row, and any others are in `more_chain` rows.
fn Ledger.load_part_of_chain(edit self, id: Id<Pouch>, numbers: [Size]) {
  proved require @pouches.has(id)

  @check_steps_exist(numbers)
  append(edit @pouches.at(id).chain, numbers)
  @infer_has_traveled(id, numbers)
  @number_old_report(id, numbers)
}

// No snapshot says whether a pouch has traveled. Its chain has just the handovers that moved it.
fn Ledger.infer_has_traveled(edit self, id: Id<Pouch>, numbers: [Size]) {
  proved require @pouches.has(id)

  if not @pouches.at(id).has_traveled {
    @pouches.at(id).has_traveled = numbers.any(number => @step(number).action is :acknowledge(_))
  }
}

fn append(edit chain: Blocks<Size>, numbers: [Size]) {
  claim chain.items() == old chain.items() + numbers

  for number in numbers { chain.push(number) }
}

fn Ledger.load_nested(edit self, inner: Id<Pouch>, outer: Id<Pouch>) {
  proved require @pouches.has(inner) and @pouches.has(outer)

  if @nesting.owner_of(inner) is not none { fail Flaw.pouch_in_two_pouches }
  if @consignment(inner).has(outer) { fail Flaw.pouch_inside_itself }
  if not can_enclose(@pouches.at(outer), @pouches.at(inner)) { fail Flaw.pouch_unlike_its_outer }

  @nesting.put(outer, inner)
  proof nesting.nesting_makes_no_loop(@nesting, old @nesting, inner, outer)
}

// Nothing tells the ledger that a snapshot has ended, so it couldn't notice that a row is missing.
// Instead each quarantined pouch is listed as it's loaded, and these rows only give the order.
fn Ledger.put_next_in_quarantine(edit self, place: Size) {
  next = @ordered
  (moved, displaced) = (copy @quarantine.stays.at(place), copy @quarantine.stays.at(next))
  prove lists_quarantine(@quarantine.stays.items(), @pouches)
  prove every id: Id<Pouch> {
    if @pouches.get(id) is some(pouch) {
      (pouch.is_quarantined() and pouch.place == place)
          == (moved.broken_seal is not none and @pouches.find(moved.seal) == id)
        and (pouch.is_quarantined() and pouch.place == next)
          == (displaced.broken_seal is not none and @pouches.find(displaced.seal) == id)
    }
  } by {
    unfold lists_quarantine(@quarantine.stays.items(), @pouches)
  }

  @quarantine.put(place, displaced)
  @quarantine.put(next, moved)
  note_place(edit @pouches, displaced, place)
  note_place(edit @pouches, moved, next)
  @ordered += 1
}

fn note_place(edit pouches: Pouches, stay: Stay, place: Size) {
  claim has_same_seals(pouches, old pouches)
  claim every id: Id<Pouch> {
    if (old pouches).get(id) is some(was) {
      pouches.at(id)
        == if stay.broken_seal is not none and pouches.find(stay.seal) == id {
          Pouch { ..was, place }
        } else {
          was
        }
    }
  }

  if stay.broken_seal is not none and pouches.find(stay.seal) is some(id) {
    pouches.at(id).place = place
  }
}

// Where a quarantined pouch is listed, so long as no row has put it in order yet.
fn Ledger.unordered_place(self, seal: Seal) -> Size {
  pouch = @pouch(seal) else fail Flaw.wrongly_in_quarantine
  if not pouch.is_quarantined() or pouch.place < @ordered { fail Flaw.wrongly_in_quarantine }
  pouch.place
}

fn Ledger.load_amended_stay(edit self, stay: Stay) {
  changes = stay.changes else fail Flaw.wrongly_in_quarantine
  pouch = @pouches.at(@saved_id(stay.seal))
  broken_seal = stay.broken_seal else {
    // No pouch's row has made a place for a stay that's over.
    @put_next_in_quarantine(@quarantine.add_ended(stay))
    return
  }

  if pouch.condition != :quarantined(broken_seal) or pouch.holder != changes.holder {
    fail Flaw.wrongly_in_quarantine
  }

  place = @unordered_place(stay.seal)
  @quarantine.put(place, stay)
  @put_next_in_quarantine(place)
}

fn Ledger.load_former_list(edit self, seal: Seal, list: FormerList) {
  @check_registered(seal)
  if list.until > @quarantine.revision { fail Flaw.wrongly_in_quarantine }

  @quarantine.keep_former(seal, list)
}

fn Ledger.load_missing(edit self, item: Item, loss: Loss) {
  @check_registered(loss.seal)
  if @packed.has(item) or @missing.has(item) { fail Flaw.wrongly_missing }

  @missing[item] = loss
}

fn Ledger.check_steps_exist(self, numbers: [Size]) {
  if not numbers.all(number => 1 <= number <= @history.size()) { fail Flaw.unknown_step }
}

fn Ledger.check_registered(self, seal: Seal) {
  if @pouches.find(seal) is none { fail Flaw.unknown_pouch }
}

fn Ledger.saved_id(self, seal: Seal) -> Id<Pouch> {
  @pouches.find(seal) else fail Flaw.unknown_pouch
}

// ## A saved report
// `Pouch.report` is saved as two fields. Snapshots from before there were releases have only
// `is_reported`, so their `report` reads as `unnumbered`. Such a pouch keeps that number only until
// the report turns up in its chain.

const unnumbered = 0

fn report_to_save(pouch: Pouch) -> (Bool, Size) {
  (pouch.report is not none, pouch.report else unnumbered)
}

fn loaded_report(saved: SavedPouch) -> Size? {
  if saved.is_reported { saved.report } else { none }
}

// No report could be dismissed then, so it's the first on the pouch's own seal.
fn Ledger.number_old_report(edit self, id: Id<Pouch>, numbers: [Size]) {
  proved require @pouches.has(id)

  seal = @pouches.at(id).seal
  if @pouches.at(id).report == unnumbered
      and numbers.first_where(number => @step(number).is_report_on(seal)) is some(report) {
    @pouches.at(id).report = report
  }
}
