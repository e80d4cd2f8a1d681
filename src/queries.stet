// Answers questions about the ledger, in the protocol's words.
import ./ledger { Ledger }
import ./names { Seal }

pub type Query = status(Seal)

pub type Answer = line(Text) | unknown_pouch

pub fn answer(ledger: Ledger, query: Query) -> Answer {
  match query {
    :status(seal) => status(ledger, seal)
  }
}

fn status(ledger: Ledger, seal: Seal) -> Answer {
  pouch = ledger.pouch(seal) else return :unknown_pouch
  var line = "sealed holder={pouch.holder}"
  if pouch.offer is some(offer) { line.add(" handover={offer.handover} to={offer.receiver}") }
  :line(line)
}
