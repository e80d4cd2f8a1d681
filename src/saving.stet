// A snapshot of the ledger. Its rows name pouches by their seals, since a restart makes new ids.
part of ledger

import bytes { Bytes }
import server/state_machine

pub type SavedRow = step(Step) | pouch(Pouch) | nested(inner: Seal, outer: Seal) | quarantined(Seal)

pub SavedRow is Bytes

pub Ledger is state_machine.InRows {
  Row = SavedRow

  fn each_row(self, save: fn(take SavedRow)) {
    for step in @history { save(:step(step)) }
    for pouch in @pouches.by_id.values { save(:pouch(pouch)) }

    // These go from the outside in, and in the order of nesting. A report lists pouches in that
    // order, so it has to be the same after a restart.
    for position in 0..@pouches.by_id.size() {
      top = @pouches.by_id.id_at(position)
      if @nesting.owner_of(top) is not none or @nesting.members_of(top).is_empty() { continue }
      for id in @consignment(top) {
        if @nesting.owner_of(id) is some(outer) {
          save(:nested(@pouches.at(id).seal, @pouches.at(outer).seal))
        }
      }
    }

    for seal in @quarantine { save(:quarantined(seal)) }
  }

  fn restore(edit self, row: SavedRow) {
    match row {
      :step(step) => @history.push(step)
      :pouch(pouch) => {
        if pouch.offer?.receiver == pouch.holder { panic("a saved offer is to its own maker") }
        if pouch.condition is not :closed and pouch.items.any(item => @packed.has(item)) {
          panic("a saved item is in two pouches")
        }

        @add(pouch)
      }
      :nested(inner, outer) => {
        inner_id = @saved_id(inner)
        outer_id = @saved_id(outer)
        if not can_enclose(@pouches.at(outer_id), @pouches.at(inner_id)) {
          panic("a saved pouch doesn't match the one around it")
        }

        @nesting.put(outer_id, inner_id)
      }
      :quarantined(seal) => @quarantine.push(seal)
    }
  }
}

fn Ledger.saved_id(self, seal: Seal) -> Id<Pouch> {
  @pouches.find(seal) else panic("a pouch is saved before the rows that name it")
}
