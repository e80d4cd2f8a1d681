// What the ledger knows about a pouch.
import idmap { Id, NamedIdMap }
import ./blocks { Blocks }
import ./names { Item, Party, Seal }
import ./quarantine { Quarantine, Stay, keeps_past }
import ./steps { Refusal, Verdict }

pub data Offer { handover: Size, receiver: Party }

pub data Finding { inspection: Size, inspector: Party, verdict: Verdict }

// The pouch that an item went missing from, and the inspection that found it gone.
pub data Loss { seal: Seal, inspection: Size }

// `broken_seal` is the seal whose report keeps the pouch in quarantine. An item is quarantined when
// the pouch that it's in is.
pub type Condition = sealed | quarantined(broken_seal: Seal) | closed

// Every pouch stays in memory for good, so what few of them have is kept in a box.
pub data Pouch {
  seal: Seal,
  holder: Party,
  items: List<Item>,
  condition: Condition = :sealed,
  place: Size = 0,                     // Where its latest stay is in the quarantine's list.
  report: Size? = none,                // The earliest undismissed report on its own seal.
  was_found_broken: Bool = false,      // Whether any inspection has found that seal broken.
  has_traveled: Bool = false,          // Whether its chain has a change of hands.
  finding: Box<Finding>? = none,       // One that awaits its holder's step.
  offer: Box<Offer>? = none,           // A handover that awaits its acknowledgement.
  chain: Blocks<Size> = Blocks.new(),  // The numbers of the steps that concern it, oldest first.
}

pub fn Pouch.is_quarantined(self) -> Bool {
  claim result == (@condition is not :sealed and @condition is not :closed)

  @condition is :quarantined(_)
}

pub fn Pouch.open_offer(self, handover: Size) -> read Offer {
  if @offer is some(offer) and offer.handover == handover { return offer.value }
  fail Refusal.no_such_offer
}

pub fn Pouch.verdict(self, inspection: Size) -> read Verdict {
  if @finding is some(finding) and finding.inspection == inspection { return finding.verdict }
  fail Refusal.no_such_inspection
}

// What holds of every pouch's reports and findings.
pub fn is_coherent(pouch: Pouch) -> Bool {
  if pouch.condition is :sealed and (pouch.report is not none or pouch.was_found_broken) {
    return false
  }

  finding = pouch.finding else return true
  pouch.is_quarantined() and finding.inspector != pouch.holder and match finding.verdict {
    :intact => not pouch.was_found_broken
    :broken(missing) => pouch.was_found_broken and pouch.has_all(missing)
  }
}

pub fn Pouch.has_all(self, items: [Item]) -> Bool {
  claim result == every item in items { @items.has(item) }

  own = Set.of(@items)
  items.all(item => own.has(item))
}

// What holds of every pouch and the one around it.
pub fn can_enclose(outer: Pouch, inner: Pouch) -> Bool {
  inner.holder == outer.holder
    and inner.offer is none
    and inner.condition is not :closed
    and outer.condition is not :closed
    and (inner.is_quarantined() or not outer.is_quarantined())
    and (inner.finding is none or not outer.is_quarantined())
    // Only a report of its own keeps it in quarantine when the outer one is released.
    and (inner.report is not none or not inner.was_found_broken)
    and (inner.report is not none or not inner.is_quarantined() or outer.is_quarantined())
}

pub type Pouches = NamedIdMap<Seal, Pouch>

// A pouch is found by its own seal number, and by no other.
pub spec fn is_filed_by_seal(pouches: Pouches) -> Bool {
  (every id: Id<Pouch> {
    if pouches.get(id) is some(pouch) { pouches.find(pouch.seal) == id }
  })
    and every seal: Seal {
      if pouches.find(seal) is some(id) { pouches.at(id).seal == seal }
    }
}

// Each quarantined pouch has exactly one stay that isn't over, which gives its broken seal and no
// other holder. No other pouch has one.
pub spec fn lists_quarantine(stays: [Stay], pouches: Pouches) -> Bool {
  opaque
  (every id: Id<Pouch> {
    if pouches.get(id) is some(pouch) and pouch.condition is :quarantined(broken_seal) {
      stays.get(pouch.place) is some(stay)
        and stay.seal == pouch.seal
        and (stay.changes?.holder else pouch.holder) == pouch.holder
        and stay.broken_seal == broken_seal
    }
  })
    and every place, stay in stays {
      pouches.find(stay.seal) is some(id)
        and ((stay.broken_seal is none and stay.changes is not none)
          or (pouches.at(id).is_quarantined() and pouches.at(id).place == place))
    }
}

// The holder in a stay's line.
pub spec fn listed_holder(stay: Stay, pouches: Pouches) -> Party? {
  if stay.changes is some(changes) { return changes.holder }
  pouches.get(try pouches.find(stay.seal))?.holder
}

// The items in a pouch's line, in a listing that began at this revision.
pub spec fn listed_items(quarantine: Quarantine, pouch: Pouch, revision: Size) -> [Item] {
  quarantine.former_items(pouch.seal, revision) else pouch.items[..]
}

// True if no stay has been added, and each that has changed keeps its past and its holder.
pub spec fn only_amends(now: Quarantine, was: Quarantine, pouches: Pouches) -> Bool {
  keeps_past(now, was)
    and now.stays.items().size == was.stays.items().size
    and every place, stay in now.stays.items() {
      stay == was.stays.items()[place]
        or (stay.changes is some(changes)
          and changes.holder == listed_holder(was.stays.items()[place], pouches))
    }
}

pub proof fn same_quarantine(stays: [Stay], now: Pouches, was: Pouches) {
  require lists_quarantine(stays, was) and has_same_seals(now, was)
  require every id: Id<Pouch> {
    if was.get(id) is some(pouch) { now.get(id) == Pouch { ..pouch, chain: now.at(id).chain } }
  }

  claim lists_quarantine(stays, now)
}

// ## Editing many at once
// These make no checks. Each claims just what it changes, which the ledger's proofs build on.

pub spec fn has_same_seals(a: Pouches, b: Pouches) -> Bool {
  (every id: Id<Pouch> { a.has(id) == b.has(id) })
    and every seal: Seal { a.find(seal) == b.find(seal) }
}

// True if nothing has changed, except that the pouch with this id is now `pouch`.
pub spec fn replaces(now: Pouches, was: Pouches, id: Id<Pouch>, pouch: Pouch) -> Bool {
  has_same_seals(now, was) and every each: Id<Pouch> {
    now.get(each) == if each == id { some(pouch) } else { was.get(each) }
  }
}

pub fn add_to_chains(edit pouches: Pouches, ids: [Id<Pouch>], number: Size) {
  proved require ids.all_distinct(id => id)
  claim has_same_seals(pouches, old pouches)
  claim every id: Id<Pouch> {
    if (old pouches).get(id) is some(was) {
      if ids.has(id) { has_added_step(pouches.at(id), was, number) } else { pouches.at(id) == was }
    }
  }

  for done, each in ids {
    invariant has_same_seals(pouches, old pouches)
    invariant every id: Id<Pouch> {
      if (old pouches).get(id) is some(was) {
        if ids[..done].has(id) {
          has_added_step(pouches.at(id), was, number)
        } else {
          pouches.at(id) == was
        }
      }
    }

    prove not ids[..done].has(each)
    pouches.at(each).chain.push(number)
  }
}

// True if nothing has changed, except that the step has been added to the chain.
pub spec fn has_added_step(now: Pouch, was: Pouch, number: Size) -> Bool {
  now == Pouch { ..was, chain: now.chain } and now.chain.items() == was.chain.items() + [number]
}

// Each pouch gets the new holder, and has traveled from now on.
pub fn hand_over_each(edit pouches: Pouches, ids: [Id<Pouch>], holder: Party) {
  claim has_same_seals(pouches, old pouches)
  claim every id: Id<Pouch> {
    if (old pouches).get(id) is some(was) {
      pouches.get(id) == if ids.has(id) { Pouch { ..was, holder, has_traveled: true } } else { was }
    }
  }

  for done, each in ids {
    invariant has_same_seals(pouches, old pouches)
    invariant every id: Id<Pouch> {
      if (old pouches).get(id) is some(was) {
        pouches.get(id)
          == if ids[..done].has(id) { Pouch { ..was, holder, has_traveled: true } } else { was }
      }
    }

    pouches.at(each).holder = holder
    pouches.at(each).has_traveled = true
  }
}

// What a report does to each pouch that it reaches.
pub spec fn is_after_report(now: Pouch, was: Pouch, broken_seal: Seal) -> Bool {
  now
    == if was.is_quarantined() {
      Pouch { ..was, finding: none }
    } else {
      Pouch { ..was, finding: none, condition: :quarantined(broken_seal), place: now.place }
    }
}

pub fn quarantine_each(
  edit pouches: Pouches,
  edit listed: Quarantine,
  ids: [Id<Pouch>],
  broken_seal: Seal,
) {
  proved require is_filed_by_seal(pouches) and lists_quarantine(listed.stays.items(), pouches)
  claim lists_quarantine(listed.stays.items(), pouches)
    and listed.stays.begins_with(old listed.stays)
  claim has_same_seals(pouches, old pouches)
  claim every id: Id<Pouch> {
    if (old pouches).get(id) is some(was) {
      if ids.has(id) {
        is_after_report(pouches.at(id), was, broken_seal)
      } else {
        pouches.at(id) == was
      }
    }
  }

  for done, each in ids {
    invariant lists_quarantine(listed.stays.items(), pouches)
    invariant listed.stays.begins_with(old listed.stays)
    invariant has_same_seals(pouches, old pouches)
    invariant every id: Id<Pouch> {
      if (old pouches).get(id) is some(was) {
        if ids[..done].has(id) {
          is_after_report(pouches.at(id), was, broken_seal)
        } else {
          pouches.at(id) == was
        }
      }
    }

    edit pouch = pouches.at(each)
    pouch.finding = none
    if not pouch.is_quarantined() {
      pouch.condition = :quarantined(broken_seal)
      pouch.place = listed.add(pouch.seal, broken_seal)
    }
  }
}

// `broken_seal` is that of the report which still covers the pouch, if one does.
pub fn condition_after_release(broken_seal: Seal?) -> Condition {
  if broken_seal is some(seal) { :quarantined(seal) } else { :sealed }
}

// Each pouch now shows the broken seal that's given for it, or leaves quarantine if there's none.
pub fn release_each(
  edit pouches: Pouches,
  edit listed: Quarantine,
  ids: [Id<Pouch>],
  broken_seals: [Seal?],
) {
  proved require is_filed_by_seal(pouches) and lists_quarantine(listed.stays.items(), pouches)
  proved require ids.all_distinct(id => id) and ids.size == broken_seals.size
  proved require every id in ids { pouches.get(id)?.condition is some(:quarantined(_)) }
  claim lists_quarantine(listed.stays.items(), pouches)
  claim only_amends(listed, old listed, old pouches)
  claim has_same_seals(pouches, old pouches)
  claim every id: Id<Pouch> { ids.has(id) or pouches.get(id) == (old pouches).get(id) }
  claim every i, id in ids {
    pouches.at(id)
      == Pouch { ..(old pouches).at(id), condition: condition_after_release(broken_seals[i]) }
  }

  for done, each in ids {
    invariant lists_quarantine(listed.stays.items(), pouches)
    invariant only_amends(listed, old listed, old pouches)
    invariant has_same_seals(pouches, old pouches)
    invariant every id: Id<Pouch> {
      ids[..done].has(id) or pouches.get(id) == (old pouches).get(id)
    }

    invariant every i, id in ids[..done] {
      pouches.at(id)
        == Pouch { ..(old pouches).at(id), condition: condition_after_release(broken_seals[i]) }
    }

    prove not ids[..done].has(each)
    edit pouch = pouches.at(each)
    pouch.condition = condition_after_release(broken_seals[done])
    listed.amend(pouch.place, pouch.holder, broken_seals[done])
  }
}
