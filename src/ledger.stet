// The pouches, and the rules for changing them. Nothing here waits or reads a clock, so the same
// steps always give the same ledger.
part saving

import idmap { Id, NamedIdMap }
import ./names { Item, Party, Seal }
import ./steps { Refusal, Step }

pub data Offer { handover: Size, receiver: Party }

pub data Pouch {
  seal: Seal,
  holder: Party,
  items: List<Item>,
  offer: Offer? = none,    // A handover that awaits its acknowledgement.
  chain: List<Size> = [],  // The numbers of the steps that concern it, oldest first.
}

pub type Ledger {
  // Every pouch that was ever registered. None is removed, so its seal number stays taken.
  pouches: NamedIdMap<Seal, Pouch> = NamedIdMap.new(),
  // Which pouch each item is in.
  packed: Map<Item, Id<Pouch>> = Map(),
  // Every step that was accepted. Step number n is at index n - 1.
  history: List<Step> = [],
}

pub fn Ledger.new() -> Ledger { Ledger {} }

// Records a step and returns its number, or refuses it. The state machine doesn't roll a refusal
// back, so each action makes all of its checks before its first edit.
pub fn Ledger.record(edit self, step: Step) -> Size fails Refusal {
  claim if fails { identical(self, old self) }

  // A seal number is accepted only if it's new, and it's taken from then on.
  claim if succeeds and step.action is :register(_) {
    (old @pouches).find(step.seal) is none and @pouches.find(step.seal) is not none
  }

  claim every seal: Seal {
    if (old @pouches).find(seal) is some(id) { @pouches.find(seal) == id }
  }

  number = @history.size + 1
  match step.action {
    :register(items) => @register(step.party, step.seal, items)
    :offer(receiver) => @offer(step.party, @find(step.seal), Offer { handover: number, receiver })
    :acknowledge(handover) => @acknowledge(step.party, @find(step.seal), handover)
    :cancel(handover) => @cancel(step.party, @find(step.seal), handover)
  }

  @history.push(step)
  @pouches.at(@pouches.find(step.seal) else panic("an accepted step has a pouch")).chain
    .push(number)
  number
}

fn Ledger.find(self, seal: Seal) -> Id<Pouch> {
  @pouches.find(seal) else fail Refusal.unknown_pouch
}

// ## Registering

fn Ledger.register(edit self, party: Party, seal: Seal, items: List<Item>) {
  if @pouches.find(seal) is not none { fail Refusal.seal_used }
  if items.any(item => @packed.has(item)) { fail Refusal.item_in_use }

  @add(Pouch { seal, holder: party, items })
}

fn Ledger.add(edit self, pouch: Pouch) {
  id = @pouches.add(pouch.seal, pouch) else panic("the seal number is new")
  for item in pouch.items { @packed[item] = id }
}

// ## Handovers

fn Ledger.offer(edit self, party: Party, id: Id<Pouch>, offer: Offer) {
  edit pouch = @pouches.at(id)
  if pouch.holder != party { fail Refusal.not_holder }
  if pouch.offer is not none { fail Refusal.on_offer }
  if offer.receiver == party { fail Refusal.same_party }

  pouch.offer = offer
}

fn Ledger.acknowledge(edit self, party: Party, id: Id<Pouch>, handover: Size) {
  edit pouch = @pouches.at(id)
  if pouch.pending(handover).receiver != party { fail Refusal.not_receiver }

  pouch.offer = none
  pouch.holder = party
}

// The holder may withdraw an offer, and the receiver may decline it.
fn Ledger.cancel(edit self, party: Party, id: Id<Pouch>, handover: Size) {
  edit pouch = @pouches.at(id)
  if party != pouch.pending(handover).receiver and party != pouch.holder {
    fail Refusal.not_involved
  }

  pouch.offer = none
}

fn Pouch.pending(self, handover: Size) -> read Offer {
  if @offer is some(offer) and offer.handover == handover { return offer }
  fail Refusal.no_such_offer
}

// ## Reading

pub fn Ledger.pouch(self, seal: Seal) -> read Pouch? { @pouches.at(try @pouches.find(seal)) }

pub fn Ledger.step(self, number: Size) -> read Step { @history[number - 1] }
