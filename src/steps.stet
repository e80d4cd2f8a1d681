// What a party can ask the ledger to record, and why it may be refused.
import bytes { Bytes }
import ./names { Item, Party, Seal }

// The log on disk holds these, and so does the ledger's history.
pub data Step { at: Moment, party: Party, seal: Seal, action: Action }

pub Step is Bytes

pub fn Step.is_report_on(self, seal: Seal) -> Bool { @action is :report_broken and @seal == seal }

// A handover is known by the number of the step that offered it, and an inspection by that of the
// step that recorded its finding.
pub type Action =
  | register(items: List<Item>)
  | nest(outer: Seal)
  | offer(receiver: Party)
  | acknowledge(handover: Size)
  | cancel(handover: Size)
  | report_broken
  | close
  | inspect(Verdict)
  | release(inspection: Size)
  | reseal(inspection: Size, new_seal: Seal)
  | correct(items: List<Item>)

// What an inspector found of a seal, and which of its pouch's items were gone.
pub type Verdict = intact | broken(missing: List<Item>)

// The client gets "ERR" and the case's name. README.md explains each.
pub type Refusal =
  | seal_used
  | item_in_use
  | unknown_pouch
  | closed
  | not_holder
  | nested
  | same_pouch
  | too_many_pouches
  | same_party
  | on_offer
  | no_such_offer
  | not_receiver
  | not_involved
  | quarantined
  | encloses_quarantined
  | already_reported
  | not_quarantined
  | outer_quarantined
  | unknown_item
  | found_broken
  | no_such_inspection
  | wrong_finding
  | item_missing
  | has_traveled
