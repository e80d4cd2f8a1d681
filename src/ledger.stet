// The ledger, and the rules for changing it. Nothing here waits or reads a clock, so the same
// steps always give the same ledger.
part actions, saving

import idmap { Groups, Id, NamedIdMap }
import ./blocks { Blocks }
import ./names { Item, Party, Seal }
import ./nesting { Nesting, has_no_loop, is_within }
import ./pouches {
  Condition, Finding, Loss, Offer, Pouch, Pouches, add_to_chains, can_enclose, hand_over_each,
  has_same_seals, is_after_report, is_coherent, is_filed_by_seal, listed_holder, listed_items,
  lists_quarantine, only_amends, quarantine_each, release_each, replaces, condition_after_release,
}
import ./quarantine { FormerList, Quarantine, Stay, keeps_past }
import ./steps { Refusal, Step, Verdict }

pub type Ledger {
  // Every pouch that was ever registered. None is removed, so its seal number stays taken.
  pouches: Pouches = NamedIdMap.new(),
  // The pouches that are directly inside each pouch.
  nesting: Nesting = Groups.new(),
  // Which pouch each item is in, until that's closed out or the item is taken off its list.
  packed: Map<Item, Id<Pouch>> = Map(),
  // The items that reseals left out, in that order. None is ever removed.
  pub readonly missing: Map<Item, Loss> = Map(),
  // Every step that was accepted. Step number n is at index n - 1.
  history: Blocks<Step> = Blocks.new(),
  // The pouches that are or were quarantined, in the order that they were quarantined.
  pub readonly quarantine: Quarantine = Quarantine.new(),
  // While a snapshot is loaded, how many of the quarantine's stays it has put in order.
  ordered: Size = 0,
}
  claim is_filed_by_seal(@pouches)
  claim @nesting.joins(@pouches.by_id, @pouches.by_id)
  claim every id: Id<Pouch> {
    if @nesting.owner_of(id) is some(outer) { can_enclose(@pouches.at(outer), @pouches.at(id)) }
  }
  claim has_no_loop(@nesting)
  // Nobody is both parties to a handover.
  claim every id: Id<Pouch> {
    if @pouches.get(id) is some(pouch) and pouch.offer is some(offer) {
      offer.receiver != pouch.holder
    }
  }
  // A pouch that's reported or found broken isn't sealed, and no finding is its holder's own.
  claim every id: Id<Pouch> {
    if @pouches.get(id) is some(pouch) { is_coherent(pouch) }
  }
  // An item is in only one pouch at a time.
  claim every id: Id<Pouch> {
    if @pouches.get(id) is some(pouch) and pouch.condition is not :closed {
      every item in pouch.items { @packed.get(item) == id }
    }
  }
  // An item is free again once its pouch is closed out.
  claim every item, id in @packed {
    @pouches.get(id) is some(pouch) and pouch.condition is not :closed and pouch.items.has(item)
  }
  // A missing item is in no pouch that's underway.
  claim every item, _ in @missing { not @packed.has(item) }
  // A chain names only steps that were taken.
  claim every id: Id<Pouch> {
    if @pouches.get(id) is some(pouch) {
      every number in pouch.chain.items() { 1 <= number <= @history.items().size }
    }
  }
  claim lists_quarantine(@quarantine.stays.items(), @pouches)

pub fn Ledger.new() -> Ledger { Ledger {} }

// Records a step and returns its number, or refuses it. The state machine doesn't roll a refusal
// back, so each action makes all of its checks before its first edit.
//
// The claims' headings name the rules in NOTES.md. Rule 11 is claimed in talk.stet and
// replies.stet, and rules 8 and 13 to 15 are only tested.
pub fn Ledger.record(edit self, step: Step) -> Size fails Refusal {
  // ## Every step

  claim if fails { identical(self, old self) }

  // No step changes a pouch's seal, or anything about a pouch that's closed out.
  claim every id: Id<Pouch> {
    if (old @pouches).get(id) is some(was) {
      @pouches.at(id).seal == was.seal and (was.condition is not :closed or @pouches.at(id) == was)
    }
  }

  // Only a registration or a reseal makes a pouch, which is sealed and is that party's. It has the
  // items that were given, or else the old pouch's chain and its items less the missing.
  claim every id: Id<Pouch> {
    if @pouches.get(id) is some(now) and not (old @pouches).has(id) {
      succeeds
        and now == Pouch {
          seal: now.seal,
          holder: step.party,
          items: now.items,
          has_traveled: now.has_traveled,
          chain: now.chain,
        }
        and match step.action {
          :register(items) => now.seal == step.seal
            and now.items == items
            and now.chain.items() == [result]
            and not now.has_traveled
          :reseal(_, new_seal) => now.seal == new_seal
            and (old self).pouch(step.seal) is some(was)
            and was.finding?.verdict is some(:broken(gone))
            and now.items == was.items.filter(item => not gone.has(item))
            and now.chain.items() == was.chain.items() + [result]
            and now.has_traveled == was.has_traveled
          else => false
        }
    }
  }

  // ## Seal numbers (rule 1)

  // A seal number is accepted only if it's new, and it's taken from then on.
  claim if succeeds and step.action is :register(_) {
    (old @pouches).find(step.seal) is none and @pouches.find(step.seal) is not none
  }

  claim if succeeds and step.action is :reseal(_, new_seal) {
    (old @pouches).find(new_seal) is none and @pouches.find(new_seal) is not none
  }

  claim every seal: Seal {
    if (old @pouches).find(seal) is some(id) { @pouches.find(seal) == id }
  }

  // A registration is refused only if the seal is taken, or an item is missing or in a pouch that's
  // underway.
  claim if step.action is :register(items) {
    succeeds == ((old @pouches).find(step.seal) is none and (old self).are_free(items))
  }

  // ## Handovers (rule 2)

  // A pouch changes hands only when the receiver of an open offer acknowledges that very offer.
  // The offer is from the pouch's holder, and is for this pouch unless it's inside another.
  claim every id: Id<Pouch> {
    if (old @pouches).get(id) is some(was) and @pouches.at(id).holder != was.holder {
      step.action is :acknowledge(handover)
        and (old self).pouch(step.seal) is some(offered)
        and offered.offer == Offer { handover, receiver: step.party }
        and (@pouches.find(step.seal) == id or @nesting.owner_of(id) is not none)
        and offered.holder == was.holder
        and @pouches.at(id).holder == step.party
        and @pouches.at(id).offer is none
    }
  }

  // An offer is open only because the pouch's holder made it, in the step that has its number.
  claim every id: Id<Pouch> {
    if @pouches.get(id) is some(now)
        and now.offer is some(offer)
        and (old @pouches).get(id)?.offer != offer {
      succeeds
        and result == offer.handover
        and step.action == :offer(offer.receiver)
        and step.party == now.holder
        and @pouches.find(step.seal) == id
    }
  }

  // An offer that's accepted is open until it's acknowledged or canceled.
  claim every id: Id<Pouch> {
    if succeeds and (old @pouches).get(id) is some(was) {
      @pouches.at(id).offer == match step.action {
        :offer(receiver) if was.seal == step.seal => some(Offer { handover: result, receiver })
        :acknowledge(_) | :cancel(_) if was.seal == step.seal => none
        else => was.offer
      }
    }
  }

  // An offer, an acknowledgement or a cancellation is accepted exactly when it's valid. The first
  // two never are if the pouch is in quarantine, or encloses one that is.
  claim if step.action is :offer(receiver) {
    succeeds
      == ((old self).underway(step.seal) is some(id)
        and (old self).is_in_hand(id, step.party)
        and receiver != step.party
        and (old self).is_sound(id))
  }

  claim if step.action is :acknowledge(handover) {
    succeeds
      == ((old self).underway(step.seal) is some(id)
        and (old @pouches).at(id).offer == Offer { handover, receiver: step.party }
        and (old self).is_sound(id))
  }

  claim if step.action is :cancel(handover) {
    succeeds
      == ((old self).underway(step.seal) is some(id)
        and (old @pouches).at(id).offer is some(offer)
        and offer.handover == handover
        and (step.party == (old @pouches).at(id).holder or step.party == offer.receiver))
  }

  // An acknowledgement that's accepted moves the pouch and all that's inside, and nothing else.
  claim every id: Id<Pouch> {
    if succeeds and step.action is :acknowledge(_) and (old @pouches).get(id) is some(was) {
      @pouches.at(id).holder
        == if (old self).encloses(step.seal, id) { step.party } else { was.holder }
    }
  }

  // ## Reports, and what they quarantine (rule 3)

  // A report on a pouch that's underway is accepted exactly when its seal has no undismissed
  // report, or has an open finding.
  claim if step.action is :report_broken {
    succeeds == ((old self).underway(step.seal) is some(id) and (old self).can_be_reported(id))
  }

  // A report quarantines just what's within its pouch, and a release frees just what's within its
  // own and under no other report. Closing out or resealing closes just its own pouch. Nothing else
  // changes a pouch's condition.
  claim every id: Id<Pouch> {
    if succeeds
        and (old @pouches).get(id) is some(was)
        and @pouches.find(step.seal) is some(named) {
      now = @pouches.at(id).condition
      match step.action {
        :report_broken if was.condition is :sealed and (old self).encloses(step.seal, id) =>
          now == :quarantined(step.seal)
        :release(_) if (old self).encloses(step.seal, id) =>
          (old self).is_left_by_release(named, id, now)
        :close | :reseal(_, _) if id == named => now is :closed
        else => now == was.condition
      }
    }
  }

  // ## What's in quarantine stays put (rules 4 and 5)
  // That it can't be offered or acknowledged is under "Handovers".

  // Whatever is done, a quarantined pouch stays with its holder. It stays quarantined too, unless
  // the holder acts on another party's finding, on that pouch or one around it.
  claim every id: Id<Pouch> {
    if (old @pouches).get(id) is some(was) and was.condition is :quarantined(_) {
      @pouches.at(id).holder == was.holder
        and @pouches.at(id).items == was.items
        and (@pouches.at(id).condition == was.condition
          or (step.party == was.holder
            and (old self).encloses(step.seal, id)
            and (old self).pouch(step.seal)?.finding is some(finding)
            and finding.inspector != step.party
            and (step.action == :release(finding.inspection)
              or (step.action is :reseal(inspection, _) and inspection == finding.inspection))))
    }
  }

  // Nor can its items be listed under another seal.
  claim if succeeds and step.action is :register(items) | :correct(items) {
    every id: Id<Pouch> {
      if (old @pouches).get(id) is some(was) and was.condition is :quarantined(_) {
        every item in items { not was.items.has(item) }
      }
    }
  }

  // ## Findings, and acting on them (rules 5 and 6)

  // An inspection, a release or a reseal is accepted exactly when it's valid.
  claim if step.action is :inspect(verdict) {
    succeeds
      == ((old self).underway(step.seal) is some(id)
        and (old self).can_be_found(id, step.party, verdict))
  }

  claim if step.action is :release(inspection) {
    succeeds
      == ((old self).underway(step.seal) is some(id)
        and (old self).open_verdict(id, step.party, inspection) is some(:intact))
  }

  claim if step.action is :reseal(inspection, new_seal) {
    succeeds
      == ((old self).underway(step.seal) is some(id)
        and (old self).can_reseal(id, step.party, inspection, new_seal))
  }

  // A finding is its inspector's step. It's open until it's replaced or acted on, or until there's
  // a report on its pouch or one around that. So it's later than every report that it can dismiss.
  claim every id: Id<Pouch> {
    if succeeds and (old @pouches).get(id) is some(was) {
      now = @pouches.at(id)
      match step.action {
        :inspect(verdict) if was.seal == step.seal => now.finding?.value
          == Finding { inspection: result, inspector: step.party, verdict }
        :release(_) | :reseal(_, _) if was.seal == step.seal => now.finding is none
        :report_broken if (old self).encloses(step.seal, id) => now.finding is none
        else => now.finding == was.finding
      }
    }
  }

  // Only a release dismisses reports, and just those on its own seal.
  claim every id: Id<Pouch> {
    if succeeds and (old @pouches).get(id) is some(was) {
      @pouches.at(id).report == match step.action {
        :report_broken if was.seal == step.seal => some(was.report else result)
        :release(_) if was.seal == step.seal => none
        else => was.report
      }
    }
  }

  // A seal that has been found broken stays so.
  claim every id: Id<Pouch> {
    if succeeds and (old @pouches).get(id) is some(was) {
      @pouches.at(id).was_found_broken
        == (was.was_found_broken or (step.action is :inspect(:broken(_)) and was.seal == step.seal))
    }
  }

  // ## Missing items (rule 7)
  // That they're never in a pouch again is claimed of every Ledger, above.

  // Only a reseal makes items missing, and just those that its finding names. They stay so.
  claim step.action is :reseal(_, _) or identical(@missing, old @missing)
  claim if succeeds and step.action is :reseal(inspection, _) {
    (old self).pouch(step.seal)?.finding?.verdict is some(:broken(gone))
      and adds_losses(@missing, old @missing, gone, Loss { seal: step.seal, inspection })
  }

  // A reseal loses no item: each is in the new pouch or is missing, and never both.
  claim if succeeds and step.action is :reseal(_, new_seal) {
    (old self).pouch(step.seal) is some(was)
      and @pouch(new_seal) is some(new)
      and every item in was.items { new.items.has(item) != @missing.has(item) }
  }

  // ## Chains of custody (rule 9)

  // History is only added to, and a pouch's chain has every step that changed its holder.
  claim if succeeds {
    @history.items() == old @history.items() + [step] and result == @history.items().size
  }

  claim every id: Id<Pouch> {
    if succeeds and (old @pouches).get(id) is some(was) {
      @pouches.at(id).holder == was.holder or @pouches.at(id).chain.items().last() == result
    }
  }

  // It also has the report that quarantined it, even if that named a pouch far outside it.
  claim every id: Id<Pouch> {
    if (old @pouches).get(id)?.condition is some(:sealed)
        and @pouches.at(id).condition is :quarantined(broken_seal) {
      succeeds
        and step.action is :report_broken
        and step.seal == broken_seal
        and @pouches.at(id).chain.items().last() == result
    }
  }

  // A step goes once into the chain of its pouch, of each that's inside that, and of the outer
  // pouch of a nesting. It goes into no other.
  claim every id: Id<Pouch> {
    if succeeds and (old @pouches).get(id) is some(was) {
      if (old self).encloses(step.seal, id) or step.action == :nest(was.seal) {
        @pouches.at(id).chain.items() == was.chain.items() + [result]
      } else {
        @pouches.at(id).chain.items() == was.chain.items()
      }
    }
  }

  // ## Listings that have begun (rule 10)

  // An earlier listing of the quarantine can still be read as it was, with the same holders. Only a
  // report adds to the list.
  claim keeps_past(@quarantine, old @quarantine)
  claim every place, stay in old @quarantine.stays.items() {
    listed_holder(@quarantine.stays.items()[place], @pouches) == listed_holder(stay, old @pouches)
  }

  // It has the same items too. One that began at the latest revision has just the pouches that are
  // in quarantine, as `latest_is_current` shows.
  claim every id: Id<Pouch> {
    every revision: Size {
      if (old @pouches).get(id) is some(was)
          and (revision < old @quarantine.revision or was.condition is :quarantined(_)) {
        listed_items(@quarantine, @pouches.at(id), revision)
          == listed_items(old @quarantine, was, revision)
      }
    }
  }

  claim step.action is :report_broken
    or @quarantine.stays.items().size == old @quarantine.stays.items().size

  // ## Corrections (rule 12)

  // A correction is accepted exactly when it's valid, and its list is then the pouch's.
  claim if step.action is :correct(items) {
    succeeds
      == ((old self).underway(step.seal) is some(id)
        and (old self).can_correct(id, step.party, items))
  }

  claim if succeeds and step.action is :correct(items) { @pouch(step.seal)?.items == items }

  // A pouch has traveled from its first change of hands on, even if that was inside another.
  claim every id: Id<Pouch> {
    if (old @pouches).get(id) is some(was) {
      @pouches.at(id).has_traveled == (was.has_traveled or @pouches.at(id).holder != was.holder)
    }
  }

  // Only a correction changes a pouch's items. So they change only by a step that's in its chain,
  // and only before it has changed hands, when its holder is still the party who made it.
  claim every id: Id<Pouch> {
    if (old @pouches).get(id) is some(was) and @pouches.at(id).items != was.items {
      succeeds
        and step.action is :correct(_)
        and step.seal == was.seal
        and step.party == was.holder
        and not was.has_traveled
        and @pouches.at(id).chain.items().last() == result
    }
  }

  // ## Nesting and closing out

  // Only nesting, closing out and resealing change which pouch is inside which. The first moves
  // just the inner pouch, and the others let out just those that were directly inside.
  claim step.action is :nest(_) | :close | :reseal(_, _) or identical(@nesting, old @nesting)
  claim every id: Id<Pouch> {
    if succeeds and @pouches.find(step.seal) is some(named) {
      @nesting.owner_of(id) == match step.action {
        :nest(outer) if id == named => @pouches.find(outer)
        :close | :reseal(_, _) if (old @nesting).owner_of(id) == named => none
        else => (old @nesting).owner_of(id)
      }
    }
  }

  // Nesting takes two sound pouches that the party has in hand. Only their size can then stop it.
  claim if step.action is :nest(outer_seal) {
    (succeeds or fails Refusal.too_many_pouches)
      == ((old self).underway(step.seal) is some(inner)
        and (old self).underway(outer_seal) is some(outer)
        and inner != outer
        and (old self).is_in_hand(inner, step.party)
        and (old self).is_in_hand(outer, step.party)
        and (old self).is_sound(inner)
        and (old self).is_sound(outer))
  }

  // Closing out takes a pouch that's in hand, and isn't itself in quarantine.
  claim if step.action is :close {
    succeeds
      == ((old self).underway(step.seal) is some(id)
        and (old self).is_in_hand(id, step.party)
        and (old @pouches).at(id).condition is :sealed)
  }

  // ## Taking the step

  number = @history.size() + 1
  if step.action is :register(items) { @register(step.party, step.seal, items) }

  id = @find(step.seal)
  var concerned = @consignment(id)
  match step.action {
    :register(_) => {
      proof nesting.has_all_within(@nesting, [id], id)  // Nothing is inside a new pouch.
    }
    :correct(items) => @correct(step.party, id, items)
    :nest(outer_seal) => {
      outer = @find(outer_seal)
      @nest(step.party, id, outer)
      concerned.push(outer)
    }
    :offer(receiver) => @offer(step.party, id, Offer { handover: number, receiver })
    :acknowledge(handover) => @acknowledge(step.party, id, handover)
    :cancel(handover) => @cancel(step.party, id, handover)
    :report_broken => @report_broken(id, number)
    :close => @close(step.party, id)
    :inspect(verdict) =>
      @inspect(id, Finding { inspection: number, inspector: step.party, verdict })
    :release(inspection) => @release(step.party, id, inspection)
    :reseal(inspection, new_seal) => concerned.push(@reseal(step.party, id, inspection, new_seal))
  }

  @history.push(step)
  spec unchained = @pouches
  add_to_chains(edit @pouches, concerned, number)
  proof pouches.same_quarantine(@quarantine.stays.items(), @pouches, unchained)
  number
}

// This holds of every ledger, even one that was loaded. `quarantined_within` holds of any nesting,
// but only if it's given that the quarantine reaches one level in.
pub proof fn quarantine_reaches_any_depth(ledger: Ledger, id: Id<Pouch>, top: Id<Pouch>) {
  claim if ledger.pouches.get(top)?.condition is some(:quarantined(_))
      and is_within(ledger.nesting, id, top) {
    ledger.pouches.get(id)?.condition is some(:quarantined(_))
  }

  nesting.quarantined_within(ledger.nesting, ledger.pouches, id, top)
}

// A pouch, and every pouch that's inside it at any depth.
fn Ledger.consignment(self, top: Id<Pouch>) -> List<Id<Pouch>> {
  proved require @pouches.has(top)
  claim result.has(top) and result.all_distinct(id => id)
  claim every id: Id<Pouch> { result.has(id) == is_within(@nesting, id, top) }
  claim every id in result {
    @pouches.has(id) and @pouches.at(id).holder == @pouches.at(top).holder
  }

  claim every id in result {
    id == top or (@nesting.owner_of(id) is some(outer) and result.has(outer))
  }

  claim every id: Id<Pouch> {
    if @nesting.owner_of(id) is some(outer) and result.has(outer) { result.has(id) }
  }

  var found: List<Id<Pouch>> = [top], opened = 0
  proof nesting.look_outward(@nesting, top, top)
  while opened < found.size {
    invariant every id in found { is_within(@nesting, id, top) }
    invariant found.all_distinct(id => id)  // The steps below keep this true.
    invariant every id in found {
      id == top or (@nesting.owner_of(id) is some(outer) and found[..opened].has(outer))
    }

    // Whatever is directly inside a pouch that has been opened has been found.
    invariant every id: Id<Pouch> {
      if @nesting.owner_of(id) is some(outer) and found[..opened].has(outer) { found.has(id) }
    }

    // What's directly inside a pouch that's within `top` is within it too.
    prove every id in @nesting.members_of(found[opened]) { is_within(@nesting, id, top) } by {
      nesting.look_outward(@nesting, id, top)
    }

    // `top` isn't inside itself.
    prove @nesting.owner_of(top) != found[opened] by { unfold has_no_loop(@nesting) }

    // No pouch is opened twice.
    prove not found[..opened].has(found[opened])

    // So nothing is found twice, since a pouch is directly inside just one other.
    prove every id in @nesting.members_of(found[opened]) { not found.has(id) }
    found.extend(@nesting.members_of(found[opened]))
    opened += 1
  }

  proof nesting.has_all_within(@nesting, found, top)
  found
}

// Finds a pouch whose journey isn't over.
fn Ledger.find(self, seal: Seal) -> Id<Pouch> {
  id = @pouches.find(seal) else fail Refusal.unknown_pouch
  if @pouches.at(id).condition is :closed { fail Refusal.closed }
  id
}

// ## Reading

pub fn Ledger.pouch(self, seal: Seal) -> read Pouch? {
  claim result?.seal == if @pouches.find(seal) is none { none } else { some(seal) }

  @pouches.at(try @pouches.find(seal))
}

// The pouch that this one is directly inside.
pub fn Ledger.outer_seal(self, seal: Seal) -> Seal? {
  @pouches.at(try @nesting.owner_of(try @pouches.find(seal))).seal
}

// The pouch that this one's items went on in. A closed pouch's chain ends with the step that closed
// it.
pub fn Ledger.resealed_as(self, seal: Seal) -> Seal? {
  pouch = try @pouch(seal)
  if pouch.condition is not :closed or pouch.chain.size() == 0 { return none }
  :reseal(_, new_seal) = @step(pouch.chain.at(pouch.chain.size() - 1)).action else return none
  new_seal
}

// This is 0 until a step is taken.
pub fn Ledger.last_step(self) -> Size { @history.size() }

pub fn Ledger.step(self, number: Size) -> read Step { @history.at(number - 1) }

// ## Terms for the claims
// The code uses none of these, so a slip in it can't change what's claimed.

spec fn Ledger.is_underway(self, id: Id<Pouch>) -> Bool {
  @pouches.get(id) is some(pouch) and pouch.condition is not :closed
}

// True of the pouch that has this seal, and of those inside it at any depth.
spec fn Ledger.encloses(self, seal: Seal, id: Id<Pouch>) -> Bool {
  @pouches.find(seal) is some(top) and is_within(@nesting, id, top)
}

// The pouch that has this seal, unless it has been closed out.
spec fn Ledger.underway(self, seal: Seal) -> Id<Pouch>? {
  if @pouches.find(seal) is some(id) and @is_underway(id) { id } else { none }
}

// True if the party holds the pouch, and it's neither inside another nor on offer.
spec fn Ledger.is_in_hand(self, id: Id<Pouch>, party: Party) -> Bool {
  @pouches.get(id) is some(pouch)
    and pouch.holder == party
    and pouch.offer is none
    and @nesting.owner_of(id) is none
}

// True if neither the pouch nor any inside it is in quarantine.
spec fn Ledger.is_sound(self, top: Id<Pouch>) -> Bool {
  every id: Id<Pouch> {
    if is_within(@nesting, id, top) { @pouches.get(id)?.condition is not some(:quarantined(_)) }
  }
}

// True if neither the pouch nor any around it is on offer.
spec fn Ledger.has_no_offer_around(self, id: Id<Pouch>) -> Bool {
  every other: Id<Pouch> {
    if is_within(@nesting, id, other) { @pouches.get(other)?.offer is none }
  }
}

// True if the party may give the pouch this list of items.
spec fn Ledger.can_correct(self, id: Id<Pouch>, party: Party, items: [Item]) -> Bool {
  @pouches.get(id) is some(pouch)
    and pouch.holder == party
    and not pouch.has_traveled
    and pouch.condition is :sealed
    and @has_no_offer_around(id)
    and (every item in items { not @missing.has(item) })
    and every other: Id<Pouch> {
      if other != id and @is_underway(other) {
        every item in items { not @pouches.at(other).items.has(item) }
      }
    }
}

spec fn Ledger.can_be_reported(self, id: Id<Pouch>) -> Bool {
  @pouches.get(id) is some(pouch) and (pouch.report is none or pouch.finding is not none)
}

// True if the inspector may record this verdict on the pouch.
spec fn Ledger.can_be_found(self, id: Id<Pouch>, inspector: Party, verdict: Verdict) -> Bool {
  @pouches.get(id) is some(pouch)
    and inspector != pouch.holder
    and pouch.condition is :quarantined(_)
    and not (@nesting.owner_of(id) is some(outer)
      and @pouches.get(outer)?.condition is some(:quarantined(_)))
    and match verdict {
      :intact => not pouch.was_found_broken
      :broken(missing) => every item in missing { pouch.items.has(item) }
    }
}

// The verdict of this inspection, if its finding is open on a pouch that the party holds.
spec fn Ledger.open_verdict(self, id: Id<Pouch>, party: Party, inspection: Size) -> Verdict? {
  if @pouches.get(id) is some(pouch)
      and pouch.holder == party
      and pouch.finding is some(finding)
      and finding.inspection == inspection {
    finding.verdict
  } else {
    none
  }
}

spec fn Ledger.can_reseal(
  self,
  id: Id<Pouch>,
  party: Party,
  inspection: Size,
  new_seal: Seal,
) -> Bool {
  @open_verdict(id, party, inspection) is some(:broken(_))
    and @is_in_hand(id, party)
    and @pouches.find(new_seal) is none
}

// The earliest report on `other`, if it still covers the pouch once those on `top` are dismissed.
spec fn Ledger.report_around(self, top: Id<Pouch>, id: Id<Pouch>, other: Id<Pouch>) -> Size? {
  if other != top and is_within(@nesting, id, other) { @pouches.get(other)?.report } else { none }
}

// When `top` is released, a pouch in it is sealed again if no report still covers it. Otherwise it
// shows the seal of the earliest that does.
spec fn Ledger.is_left_by_release(self, top: Id<Pouch>, id: Id<Pouch>, now: Condition) -> Bool {
  opaque
  match now {
    :sealed => every other: Id<Pouch> { @report_around(top, id, other) is none }
    :quarantined(broken_seal) => @pouches.find(broken_seal) is some(reported)
      and @report_around(top, id, reported) is some(earliest)
      and every other: Id<Pouch> {
        if @report_around(top, id, other) is some(report) { earliest <= report }
      }
    :closed => false
  }
}

// True if just the pouches that were directly inside `outer` have come out.
spec fn lets_out(now: Nesting, was: Nesting, outer: Id<Pouch>) -> Bool {
  every id: Id<Pouch> {
    now.owner_of(id) == if was.owner_of(id) == outer { none } else { was.owner_of(id) }
  }
}

// True if just these items have been added, after all that were there.
spec fn adds_losses(now: Map<Item, Loss>, was: Map<Item, Loss>, gone: [Item], loss: Loss) -> Bool {
  now.entry_list().starts_with(was.entry_list()) and every item: Item {
    now.get(item) == if gone.has(item) { some(loss) } else { was.get(item) }
  }
}

// True if none of the items is missing, and every pouch that has one has been closed out.
spec fn Ledger.are_free(self, items: [Item]) -> Bool {
  (every item in items { not @missing.has(item) }) and every id: Id<Pouch> {
    if @is_underway(id) {
      every item in items { not @pouches.at(id).items.has(item) }
    }
  }
}
