// What each kind of step checks, and then changes. Only `Ledger.record` takes a step. Its proof
// builds on the claims here, which say when each action is accepted and all that it changes.
part of ledger

// The most pouches that can travel as one, which bounds the work and the memory of a step.
const max_consignment_size = 1_000

// ## Checks that several actions make

fn Ledger.check_holder(self, party: Party, id: Id<Pouch>) {
  if @pouches.at(id).holder != party { fail Refusal.not_holder }
}

fn Ledger.check_not_nested_or_offered(self, id: Id<Pouch>) {
  if @nesting.owner_of(id) is not none { fail Refusal.nested }
  if @pouches.at(id).offer is not none { fail Refusal.on_offer }
}

// Most steps take a pouch that's in the party's own hands, and not promised to anyone.
fn Ledger.check_in_hand(self, party: Party, id: Id<Pouch>) {
  @check_holder(party, id)
  @check_not_nested_or_offered(id)
}

// Whatever is inside a pouch would move with it, so all of that has to be out of quarantine too.
fn Ledger.check_free_to_move(self, id: Id<Pouch>) {
  proved require @pouches.has(id)
  claim succeeds == @is_sound(id)

  if @pouches.at(id).is_quarantined() { fail Refusal.quarantined }
  if @consignment(id).any(each => @pouches.at(each).is_quarantined()) {
    fail Refusal.encloses_quarantined
  }
}

// The items may be in the pouch `except`, but in no other that's underway.
fn Ledger.check_items_free(self, items: [Item], except: Id<Pouch>? = none) {
  if items.any(item => @missing.has(item)) { fail Refusal.item_missing }
  if items.any(item => @packed.get(item) is some(owner) and owner != except) {
    fail Refusal.item_in_use
  }
}

// ## Registering

fn Ledger.register(edit self, party: Party, seal: Seal, items: List<Item>) {
  claim if fails { identical(self, old self) }
  claim succeeds == ((old @pouches).find(seal) is none and (old self).are_free(items))
  claim identical(self, Ledger { ..old self, pouches: @pouches, packed: @packed })
  claim every other: Seal {
    other == seal or @pouches.find(other) == (old @pouches).find(other)
  }

  claim if succeeds {
    @pouches.find(seal) is some(id)
      and not (old @pouches).has(id)
      and @pouches.get(id) == Pouch { seal, holder: party, items }
      and every other: Id<Pouch> {
        other == id or @pouches.get(other) == (old @pouches).get(other)
      }
  }

  if @pouches.find(seal) is not none { fail Refusal.seal_used }
  @check_items_free(items)

  @add_pouch(Pouch { seal, holder: party, items })
}

// Files a pouch that's registered, resealed or loaded, and enters it in `packed` and the quarantine
// as its condition requires.
fn Ledger.add_pouch(edit self, pouch: Pouch) {
  proved require pouch.offer?.receiver != pouch.holder and is_coherent(pouch)
  proved require every number in pouch.chain.items() { 1 <= number <= @history.items().size }
  proved require pouch.condition is :closed
    or every item in pouch.items { not @packed.has(item) and not @missing.has(item) }

  id = @pouches.add(pouch.seal, pouch) else panic("the seal number is new")
  if pouch.condition is :quarantined(broken_seal) {
    @pouches.at(id).place = @quarantine.add(pouch.seal, broken_seal)
  }

  if pouch.condition is not :closed { pack(edit @packed, pouch.items, id) }
}

fn pack(edit packed: Map<Item, Id<Pouch>>, items: [Item], id: Id<Pouch>) {
  claim every item: Item {
    packed.get(item) == if items.has(item) { some(id) } else { (old packed).get(item) }
  }

  for item in items { packed[item] = id }
}

fn unpack(edit packed: Map<Item, Id<Pouch>>, items: [Item]) {
  claim every item: Item {
    packed.get(item) == if items.has(item) { none } else { (old packed).get(item) }
  }

  for item in items { _ = packed.swap_remove(item) }
}

// ## Correcting

// Whoever holds a pouch that hasn't traveled is its maker.
fn Ledger.correct(edit self, party: Party, id: Id<Pouch>, items: List<Item>) {
  proved require @is_underway(id)
  spec was = (old @pouches).at(id)
  claim if fails { identical(self, old self) }
  claim succeeds == (old self).can_correct(id, party, items)
  claim identical(self, Ledger {
    ..old self,
    pouches: @pouches,
    packed: @packed,
    quarantine: @quarantine,
  })

  claim if succeeds { replaces(@pouches, old @pouches, id, Pouch { ..was, items }) }
  claim identical(@quarantine.stays, old @quarantine.stays)
    and @quarantine.revision == old @quarantine.revision
  claim every each: Id<Pouch> {
    every revision: Size {
      if (old @pouches).get(each) is some(pouch)
          and (each != id or revision < @quarantine.revision) {
        listed_items(@quarantine, @pouches.at(each), revision)
          == listed_items(old @quarantine, pouch, revision)
      }
    }
  }

  @check_holder(party, id)
  pouch = @pouches.at(id)
  if pouch.has_traveled { fail Refusal.has_traveled }
  if @is_offered(id) { fail Refusal.on_offer }
  if pouch.is_quarantined() { fail Refusal.quarantined }
  @check_items_free(items, except: id)

  unpack(edit @packed, pouch.items)
  pack(edit @packed, items, id)
  former = replace(edit @pouches.at(id).items, items)
  @quarantine.keep_former(@pouches.at(id).seal, FormerList {
    until: @quarantine.revision,
    items: former,
  })
}

// True if the pouch is on offer, or one around it is. Only the outermost can be.
fn Ledger.is_offered(self, id: Id<Pouch>) -> Bool {
  proved require @pouches.has(id)
  claim result == not @has_no_offer_around(id)

  var around = id
  while @nesting.owner_of(around) is some(outer) {
    // The walk is at the pouch itself, or at one around it.
    invariant @pouches.has(around) and is_within(@nesting, id, around)
    invariant every other: Id<Pouch> {
      if is_within(@nesting, id, other) and @pouches.get(other)?.offer is not none {
        is_within(@nesting, around, other)
      }
    }

    proof nesting.step_outward(@nesting, id, around, outer)
    around = outer
  }

  // The walk has reached the outermost pouch, so there's no other left to look at.
  prove every other: Id<Pouch> { is_within(@nesting, around, other) == (around == other) }

  @pouches.at(around).offer is not none
}

// ## Nesting

fn Ledger.nest(edit self, party: Party, inner: Id<Pouch>, outer: Id<Pouch>) {
  proved require @is_underway(inner) and @is_underway(outer)
  claim if fails { identical(self, old self) }
  claim (succeeds or fails Refusal.too_many_pouches)
    == (inner != outer
      and (old self).is_in_hand(inner, party)
      and (old self).is_in_hand(outer, party)
      and (old self).is_sound(inner)
      and (old self).is_sound(outer))
  claim identical(self, Ledger { ..old self, nesting: @nesting })
  claim every id: Id<Pouch> {
    if succeeds {
      @nesting.owner_of(id) == if id == inner { some(outer) } else { (old @nesting).owner_of(id) }
    }
  }

  if inner == outer { fail Refusal.same_pouch }

  // The order of refusals covers both pouches, so each check is made of both before the next.
  @check_holder(party, inner)
  @check_holder(party, outer)
  @check_not_nested_or_offered(inner)
  @check_not_nested_or_offered(outer)
  @check_free_to_move(inner)
  @check_free_to_move(outer)
  if @consignment(inner).size + @consignment(outer).size > max_consignment_size {
    fail Refusal.too_many_pouches
  }

  // The outer pouch is inside no other, so it isn't inside the inner one.
  proof nesting.look_outward(@nesting, outer, inner)
  @nesting.put(outer, inner)
  proof nesting.nesting_makes_no_loop(@nesting, old @nesting, inner, outer)
}

// ## Handovers

fn Ledger.offer(edit self, party: Party, id: Id<Pouch>, offer: Offer) {
  proved require @is_underway(id)
  claim if fails { identical(self, old self) }
  claim succeeds
    == ((old self).is_in_hand(id, party) and offer.receiver != party and (old self).is_sound(id))
  claim identical(self, Ledger { ..old self, pouches: @pouches })
  claim if succeeds {
    replaces(@pouches, old @pouches, id, Pouch { ..(old @pouches).at(id), offer: Box.of(offer) })
  }

  @check_in_hand(party, id)
  if offer.receiver == party { fail Refusal.same_party }
  @check_free_to_move(id)

  @pouches.at(id).offer = Box.of(offer)
}

fn Ledger.acknowledge(edit self, party: Party, id: Id<Pouch>, handover: Size) {
  proved require @is_underway(id)
  claim if fails { identical(self, old self) }
  claim succeeds
    == ((old @pouches).at(id).offer == Offer { handover, receiver: party }
      and (old self).is_sound(id))
  claim identical(self, Ledger { ..old self, pouches: @pouches })
  claim has_same_seals(@pouches, old @pouches)
  claim every each: Id<Pouch> {
    if succeeds and (old @pouches).get(each) is some(was) {
      @pouches.get(each)
        == if is_within(@nesting, each, id) {
          Pouch { ..was, holder: party, offer: none, has_traveled: true }
        } else {
          was
        }
    }
  }

  if @pouches.at(id).open_offer(handover).receiver != party { fail Refusal.not_receiver }
  @check_free_to_move(id)  // A seal may have been reported broken since the offer.

  consignment = @consignment(id)

  // A nested pouch moves exactly when the one around it does, so the two keep the same holder.
  prove every inner: Id<Pouch> {
    if @nesting.owner_of(inner) is some(outer) { consignment.has(inner) == consignment.has(outer) }
  }

  @pouches.at(id).offer = none
  hand_over_each(edit @pouches, consignment, party)
}

// The holder may withdraw an offer, and the receiver may decline it.
fn Ledger.cancel(edit self, party: Party, id: Id<Pouch>, handover: Size) {
  proved require @is_underway(id)
  spec was = (old @pouches).at(id)
  claim if fails { identical(self, old self) }
  claim succeeds
    == (was.offer is some(offer)
      and offer.handover == handover
      and (party == was.holder or party == offer.receiver))
  claim identical(self, Ledger { ..old self, pouches: @pouches })
  claim if succeeds {
    replaces(@pouches, old @pouches, id, Pouch { ..was, offer: none })
  }

  edit pouch = @pouches.at(id)
  if party != pouch.open_offer(handover).receiver and party != pouch.holder {
    fail Refusal.not_involved
  }

  pouch.offer = none
}

// ## Broken seals

fn Ledger.report_broken(edit self, id: Id<Pouch>, number: Size) {
  proved require @is_underway(id)
  claim if fails { identical(self, old self) }
  claim succeeds == (old self).can_be_reported(id)
  claim identical(self, Ledger { ..old self, pouches: @pouches, quarantine: @quarantine })
  claim has_same_seals(@pouches, old @pouches)
  claim @quarantine.stays.begins_with(old @quarantine.stays)
  claim every each: Id<Pouch> {
    if succeeds and (old @pouches).get(each) is some(was) {
      if is_within(@nesting, each, id) {
        report = if each == id { some(was.report else number) } else { was.report }
        was.condition is not :closed
          and is_after_report(
            @pouches.at(each),
            Pouch { ..was, report },
            (old @pouches).at(id).seal,
          )
      } else {
        @pouches.at(each) == was
      }
    }
  }

  if @pouches.at(id).report is not none and @pouches.at(id).finding is none {
    fail Refusal.already_reported
  }

  consignment = @consignment(id)
  if @pouches.at(id).report is none { @pouches.at(id).report = number }
  quarantine_each(edit @pouches, edit @quarantine, consignment, @pouches.at(id).seal)
}

// ## Ending a quarantine

fn Ledger.inspect(edit self, id: Id<Pouch>, finding: Finding) {
  proved require @is_underway(id)
  spec was = (old @pouches).at(id)
  claim if fails { identical(self, old self) }
  claim succeeds == (old self).can_be_found(id, finding.inspector, finding.verdict)
  claim identical(self, Ledger { ..old self, pouches: @pouches })
  claim if succeeds {
    replaces(@pouches, old @pouches, id, Pouch {
      ..was,
      was_found_broken: finding.verdict is :broken(_),
      finding: @pouches.at(id).finding,
    }) and @pouches.at(id).finding?.value == finding
  }

  pouch = @pouches.at(id)
  if finding.inspector == pouch.holder { fail Refusal.same_party }
  if not pouch.is_quarantined() { fail Refusal.not_quarantined }
  if @nesting.owner_of(id) is some(outer) and @pouches.at(outer).is_quarantined() {
    fail Refusal.outer_quarantined
  }

  match finding.verdict {
    :intact => if pouch.was_found_broken { fail Refusal.found_broken }
    :broken(missing) => if not pouch.has_all(missing) { fail Refusal.unknown_item }
  }

  @pouches.at(id).was_found_broken = finding.verdict is :broken(_)
  @pouches.at(id).finding = Box.of(finding)
}

fn Ledger.release(edit self, party: Party, id: Id<Pouch>, inspection: Size) {
  proved require @is_underway(id)
  claim if fails { identical(self, old self) }
  claim succeeds == ((old self).open_verdict(id, party, inspection) is some(:intact))
  claim identical(self, Ledger { ..old self, pouches: @pouches, quarantine: @quarantine })
  claim has_same_seals(@pouches, old @pouches)
    and only_amends(@quarantine, old @quarantine, old @pouches)
  claim every each: Id<Pouch> {
    if succeeds and (old @pouches).get(each) is some(was) {
      if is_within(@nesting, each, id) {
        was.condition is :quarantined(_)
          and (old self).is_left_by_release(id, each, @pouches.at(each).condition)
          and @pouches.at(each) == Pouch {
            ..was,
            condition: @pouches.at(each).condition,
            report: if each == id { none } else { was.report },
            finding: if each == id { none } else { was.finding },
          }
      } else {
        @pouches.at(each) == was
      }
    }
  }

  @check_holder(party, id)
  if @pouches.at(id).verdict(inspection) is not :intact { fail Refusal.wrong_finding }

  consignment = @consignment(id)
  broken_seals = consignment.map(each => @first_reported_inside(id, each))

  // A pouch stays in quarantine exactly if it has a report of its own, or the one around it stays.
  prove every i, inner in consignment {
    (broken_seals[i] is not none) == @is_still_covered(id, inner)
  }

  prove every inner in consignment {
    @is_still_covered(id, inner)
      == (inner != id
        and (@pouches.at(inner).report is not none
          or (@nesting.owner_of(inner) is some(outer) and @is_still_covered(id, outer))))
  } by {
    covered_from_outside(self, id, inner)
  }

  @pouches.at(id).report = none
  @pouches.at(id).finding = none
  release_each(edit @pouches, edit @quarantine, consignment, broken_seals)
}

// The seal with the earliest undismissed report on or around a pouch, of those inside `top`.
fn Ledger.first_reported_inside(self, top: Id<Pouch>, id: Id<Pouch>) -> Seal? {
  proved require @pouches.has(id) and is_within(@nesting, id, top)
  proved require @pouches.get(top)?.finding is not none
  claim @is_left_by_release(top, id, condition_after_release(result))
  claim (result is not none) == @is_still_covered(top, id)

  var first: (Size, Seal)? = none, around = id
  while around != top {
    // The walk is at the pouch itself, or at one around it.
    invariant @pouches.has(around) and is_within(@nesting, id, around)
    invariant if first is some((report, seal)) {
      @pouches.find(seal) is some(reported) and @report_around(top, id, reported) == report
    }

    invariant every other: Id<Pouch> {
      if @report_around(top, id, other) is some(report) and not is_within(@nesting, around, other) {
        first is some((earliest, _)) and earliest <= report
      }
    }

    pouch = @pouches.at(around)
    if pouch.report is some(report) and not (first is some((earlier, _)) and earlier < report) {
      first = (report, pouch.seal)
    }

    outer = @nesting.owner_of(around) else panic("the pouch is inside `top`")
    proof nesting.step_outward(@nesting, id, around, outer)
    around = outer
  }

  proof nothing_covers_a_finding(self, top)
  first?.1
}

spec fn Ledger.is_still_covered(self, top: Id<Pouch>, id: Id<Pouch>) -> Bool {
  opaque
  any other: Id<Pouch> { @report_around(top, id, other) is not none }
}

// A report around the pouch would have voided its finding.
proof fn nothing_covers_a_finding(ledger: Ledger, top: Id<Pouch>) {
  require ledger.pouches.get(top)?.finding is not none
  claim every other: Id<Pouch> { ledger.report_around(top, top, other) is none }

  prove every other: Id<Pouch> { ledger.report_around(top, top, other) is none } by {
    if ledger.nesting.owner_of(top) is some(outer) {
      nesting.quarantined_within(ledger.nesting, ledger.pouches, outer, other)
    }
  }
}

proof fn covered_from_outside(ledger: Ledger, top: Id<Pouch>, id: Id<Pouch>) {
  require ledger.pouches.get(top)?.finding is not none
  claim ledger.is_still_covered(top, id)
    == (id != top
      and (ledger.pouches.get(id)?.report is not none
        or (ledger.nesting.owner_of(id) is some(outer) and ledger.is_still_covered(top, outer))))

  nothing_covers_a_finding(ledger, top)
  prove every other: Id<Pouch> {
    is_within(ledger.nesting, id, other)
      == (id == other
        or (ledger.nesting.owner_of(id) is some(outer) and is_within(ledger.nesting, outer, other)))
  } by {
    nesting.look_outward(ledger.nesting, id, other)
  }
}

// Returns the new pouch.
fn Ledger.reseal(
  edit self,
  party: Party,
  id: Id<Pouch>,
  inspection: Size,
  new_seal: Seal,
) -> Id<Pouch> {
  proved require @is_underway(id)
  spec was = (old @pouches).at(id)
  claim if fails { identical(self, old self) }
  claim succeeds == (old self).can_reseal(id, party, inspection, new_seal)
  claim identical(@history, old @history)
    and only_amends(@quarantine, old @quarantine, old @pouches)
  claim if succeeds { lets_out(@nesting, old @nesting, id) }
  claim every other: Seal {
    other == new_seal or @pouches.find(other) == (old @pouches).find(other)
  }

  claim if succeeds {
    @pouches.find(new_seal) == result
      and not (old @pouches).has(result)
      and @pouches.get(id) == Pouch { ..was, condition: :closed, finding: none }
      and every other: Id<Pouch> {
        other == id or other == result or @pouches.get(other) == (old @pouches).get(other)
      }
  }

  claim if succeeds and was.finding?.verdict is some(:broken(gone)) {
    @pouches.get(result) is some(new)
      and new == Pouch {
        seal: new_seal,
        holder: party,
        items: new.items,
        has_traveled: was.has_traveled,
        chain: new.chain,
      }
      and new.items == was.items.filter(item => not gone.has(item))
      and new.chain.items() == was.chain.items()
      and adds_losses(@missing, old @missing, gone, Loss { seal: was.seal, inspection })
  }

  @check_in_hand(party, id)
  :broken(gone) = copy @pouches.at(id).verdict(inspection) else fail Refusal.wrong_finding
  if @pouches.find(new_seal) is not none { fail Refusal.seal_used }

  @close_out(id)
  pouch = @pouches.at(id)
  add_losses(edit @missing, gone, Loss { seal: pouch.seal, inspection })

  items = pouch.items.filter(item => not @missing.has(item))
  prove every item in pouch.items { @missing.has(item) == gone.has(item) }
  proof filter_same(pouch.items, item => not @missing.has(item), item => not gone.has(item))
  @add_pouch(Pouch {
    seal: new_seal,
    holder: party,
    items,
    has_traveled: pouch.has_traveled,
    chain: pouch.chain.refilled(),
  })

  @pouches.find(new_seal) else panic("it was just added")
}

fn add_losses(edit missing: Map<Item, Loss>, gone: [Item], loss: Loss) {
  proved require every item in gone { not missing.has(item) }
  claim adds_losses(missing, old missing, gone, loss)

  for item in gone { missing[item] = loss }
}

// ## Closing out

// The pouch's items are delivered.
fn Ledger.close(edit self, party: Party, id: Id<Pouch>) {
  proved require @is_underway(id)
  spec was = (old @pouches).at(id)
  claim if fails { identical(self, old self) }
  claim succeeds == ((old self).is_in_hand(id, party) and was.condition is :sealed)
  claim @history == old @history and @quarantine == old @quarantine
  claim identical(@missing, old @missing)
  claim if succeeds {
    replaces(@pouches, old @pouches, id, Pouch { ..was, condition: :closed })
  }

  claim if succeeds { lets_out(@nesting, old @nesting, id) }

  @check_in_hand(party, id)
  if @pouches.at(id).is_quarantined() { fail Refusal.quarantined }

  @close_out(id)
}

// Ends a pouch's journey, and frees its items. The pouches that were directly inside it come out as
// they are, with the same holder.
fn Ledger.close_out(edit self, id: Id<Pouch>) {
  proved require @is_underway(id) and @nesting.owner_of(id) is none
  spec was = (old @pouches).at(id)
  claim identical(@history, old @history) and identical(@missing, old @missing)
  claim only_amends(@quarantine, old @quarantine, old @pouches)
  claim was.condition is :quarantined(_) or @quarantine == old @quarantine
  claim replaces(@pouches, old @pouches, id, Pouch { ..was, condition: :closed, finding: none })
  claim lets_out(@nesting, old @nesting, id)
  claim every item in was.items { not @packed.has(item) }

  _ = @nesting.remove_owner(id)
  proof nesting.unpacking_makes_no_loop(@nesting, old @nesting)
  unpack(edit @packed, @pouches.at(id).items)

  edit pouch = @pouches.at(id)
  if pouch.is_quarantined() { @quarantine.amend(pouch.place, pouch.holder, none) }
  pouch.condition = :closed
  pouch.finding = none
}
