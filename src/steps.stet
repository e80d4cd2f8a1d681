// What a party can ask the ledger to record, and why it may be refused.
import bytes { Bytes }
import ./names { Item, Party, Seal }

// The log on disk holds these, and so does the ledger's history.
pub data Step { at: Moment, party: Party, seal: Seal, action: Action }

pub Step is Bytes

// A handover is known by the number of the step that offered it.
pub type Action =
  | register(items: List<Item>)
  | nest(outer: Seal)
  | offer(receiver: Party)
  | acknowledge(handover: Size)
  | cancel(handover: Size)
  | report_broken
  | close

// The client gets "ERR" and the case's name. README.md explains each.
pub type Refusal =
  | seal_used
  | item_in_use
  | unknown_pouch
  | closed
  | not_holder
  | nested
  | same_pouch
  | too_many_pouches
  | same_party
  | on_offer
  | no_such_offer
  | not_receiver
  | not_involved
  | quarantined
  | encloses_quarantined
  | already_reported
