// What the ledger knows about a pouch.
import idmap { Id, NamedIdMap }
import ./blocks { Blocks }
import ./names { Item, Party, Seal }
import ./steps { Refusal, Verdict }

pub data Offer { handover: Size, receiver: Party }

pub data Finding { inspection: Size, inspector: Party, verdict: Verdict }

// `broken_seal` is the seal whose report quarantined the pouch. An item is quarantined when the
// pouch that it's in is.
pub type Condition = sealed | quarantined(broken_seal: Seal) | closed

pub data Pouch {
  seal: Seal,
  holder: Party,
  items: List<Item>,
  condition: Condition = :sealed,
  is_reported: Bool = false,           // Whether its own seal has been reported broken.
  was_found_broken: Bool = false,      // Whether any inspection has found that seal broken.
  finding: Box<Finding>? = none,       // One that awaits its holder's step. Few pouches have one.
  offer: Offer? = none,                // A handover that awaits its acknowledgement.
  chain: Blocks<Size> = Blocks.new(),  // The numbers of the steps that concern it, oldest first.
}

pub fn Pouch.is_quarantined(self) -> Bool {
  claim result == (@condition is not :sealed and @condition is not :closed)

  @condition is :quarantined(_)
}

pub fn Pouch.pending(self, handover: Size) -> read Offer {
  if @offer is some(offer) and offer.handover == handover { return offer }
  fail Refusal.no_such_offer
}

// What holds of every pouch's reports and findings.
pub fn is_coherent(pouch: Pouch) -> Bool {
  if pouch.condition is :sealed and (pouch.is_reported or pouch.was_found_broken) { return false }

  finding = pouch.finding else return true
  pouch.is_quarantined() and finding.inspector != pouch.holder and match finding.verdict {
    :intact => not pouch.was_found_broken
    :broken(missing) => pouch.was_found_broken and pouch.has_all(missing)
  }
}

pub fn Pouch.has_all(self, items: [Item]) -> Bool {
  claim result == every item in items { @items.has(item) }

  own = Set.of(@items)
  items.all(item => own.has(item))
}

// What holds of every pouch and the one around it.
pub fn can_enclose(outer: Pouch, inner: Pouch) -> Bool {
  inner.holder == outer.holder
    and inner.offer is none
    and inner.condition is not :closed
    and outer.condition is not :closed
    and (inner.is_quarantined() or not outer.is_quarantined())
    and (inner.finding is none or not outer.is_quarantined())
}

pub type Pouches = NamedIdMap<Seal, Pouch>

// A pouch is found by its own seal number, and by no other.
pub spec fn is_filed_by_seal(pouches: Pouches) -> Bool {
  (every id: Id<Pouch> {
    if pouches.get(id) is some(pouch) { pouches.find(pouch.seal) == id }
  })
    and every seal: Seal {
      if pouches.find(seal) is some(id) { pouches.at(id).seal == seal }
    }
}

// The list has the seal of each quarantined pouch exactly once, and nothing else.
pub spec fn lists_quarantine(listed: [Seal], pouches: Pouches) -> Bool {
  opaque
  every seal: Seal {
    listed.count_of(seal)
      == if pouches.find(seal) is some(id) and pouches.at(id).condition is :quarantined(_) {
        1
      } else {
        0
      }
  }
}

pub proof fn same_quarantine(listed: [Seal], now: Pouches, was: Pouches) {
  require lists_quarantine(listed, was) and has_same_seals(now, was)
  require every id: Id<Pouch> { now.get(id)?.condition == was.get(id)?.condition }
  claim lists_quarantine(listed, now)
}

// ## Editing many at once
// These make no checks. Each claims just what it changes, which the ledger's proofs build on.

pub spec fn has_same_seals(a: Pouches, b: Pouches) -> Bool {
  (every id: Id<Pouch> { a.has(id) == b.has(id) })
    and every seal: Seal { a.find(seal) == b.find(seal) }
}

// True if nothing has changed, except that the pouch with this id is now `pouch`.
pub spec fn replaces(now: Pouches, was: Pouches, id: Id<Pouch>, pouch: Pouch) -> Bool {
  has_same_seals(now, was) and every each: Id<Pouch> {
    now.get(each) == if each == id { some(pouch) } else { was.get(each) }
  }
}

pub fn add_to_chains(edit pouches: Pouches, ids: [Id<Pouch>], number: Size) {
  proved require ids.all_distinct(id => id)
  claim has_same_seals(pouches, old pouches)
  claim every id: Id<Pouch> {
    if (old pouches).get(id) is some(was) {
      if ids.has(id) { has_added_step(pouches.at(id), was, number) } else { pouches.at(id) == was }
    }
  }

  for done, each in ids {
    invariant has_same_seals(pouches, old pouches)
    invariant every id: Id<Pouch> {
      if (old pouches).get(id) is some(was) {
        if ids[..done].has(id) {
          has_added_step(pouches.at(id), was, number)
        } else {
          pouches.at(id) == was
        }
      }
    }

    prove not ids[..done].has(each)
    pouches.at(each).chain.push(number)
  }
}

// True if nothing has changed, except that the step has been added to the chain.
pub spec fn has_added_step(now: Pouch, was: Pouch, number: Size) -> Bool {
  now == Pouch { ..was, chain: now.chain } and now.chain.items() == was.chain.items() + [number]
}

pub fn give_each(edit pouches: Pouches, ids: [Id<Pouch>], holder: Party) {
  claim has_same_seals(pouches, old pouches)
  claim every id: Id<Pouch> {
    if (old pouches).get(id) is some(was) {
      pouches.get(id) == if ids.has(id) { Pouch { ..was, holder } } else { was }
    }
  }

  for done, each in ids {
    invariant has_same_seals(pouches, old pouches)
    invariant every id: Id<Pouch> {
      if (old pouches).get(id) is some(was) {
        pouches.get(id) == if ids[..done].has(id) { Pouch { ..was, holder } } else { was }
      }
    }

    pouches.at(each).holder = holder
  }
}

// What a report does to each pouch that it reaches.
pub spec fn after_report(was: Pouch, broken_seal: Seal) -> Pouch {
  Pouch {
    ..was,
    condition: if was.is_quarantined() { was.condition } else { :quarantined(broken_seal) },
    finding: none,
  }
}

pub fn quarantine_each(
  edit pouches: Pouches,
  edit listed: List<Seal>,
  ids: [Id<Pouch>],
  broken_seal: Seal,
) {
  proved require is_filed_by_seal(pouches) and lists_quarantine(listed, pouches)
  claim lists_quarantine(listed, pouches) and listed.starts_with(old listed)
  claim has_same_seals(pouches, old pouches)
  claim every id: Id<Pouch> {
    if (old pouches).get(id) is some(was) {
      pouches.get(id) == if ids.has(id) { after_report(was, broken_seal) } else { was }
    }
  }

  for done, each in ids {
    invariant lists_quarantine(listed, pouches) and listed.starts_with(old listed)
    invariant has_same_seals(pouches, old pouches)
    invariant every id: Id<Pouch> {
      if (old pouches).get(id) is some(was) {
        pouches.get(id) == if ids[..done].has(id) { after_report(was, broken_seal) } else { was }
      }
    }

    edit pouch = pouches.at(each)
    pouch.finding = none
    if not pouch.is_quarantined() {
      pouch.condition = :quarantined(broken_seal)
      listed.push(pouch.seal)
    }
  }
}
