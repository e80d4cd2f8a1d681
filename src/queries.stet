// Answers questions about the ledger, in the protocol's words.
import ./ledger { Ledger }
import ./names { Item, Seal }
import ./pouches { Pouch }

// A listing is read a page at a time, so a long one neither holds up the engine nor fills a
// connection's memory. A page ends with the line that reaches this size. Short lines take about ten
// times their size in memory, and a connection gets little of that once the ledger is full.
const page_size = 8 << 10

// A listing only grows at its end, and its lines never change. So its pages fit together, whatever
// is recorded between them.
pub type Listing = chain(Seal) | quarantine

pub type Query = status(Seal) | page(Listing, start: Size)

// `total` is the number of lines in the whole listing.
pub data Page { total: Size, lines: List<Text> }

pub type Answer = line(Text) | page(Page) | unknown_pouch

pub fn answer(ledger: Ledger, query: Query) -> Answer {
  // A status is just the line that `status_ignores_items` is about.
  claim if query is :status(seal) and ledger.pouch(seal) is some(pouch) {
    result is :line(line) and line == status_line(pouch, ledger.outer_seal(seal))
  }

  // A page has its listing's lines from `start` on, in order and with none left out.
  claim if query is :page(:quarantine, start) {
    result is :page(found)
      and found.total == ledger.quarantine.size
      and is_page(found, start)
      and every i, line in found.lines {
        line == quarantine_line(ledger, ledger.quarantine[start + i])
      }
  }

  claim if query is :page(:chain(seal), start) and ledger.pouch(seal) is some(pouch) {
    result is :page(found)
      and found.total == pouch.chain.items().size
      and is_page(found, start)
      and every i, line in found.lines { line == step_line(ledger, pouch.chain.items()[start + i]) }
  }

  match query {
    :status(seal) => {
      pouch = ledger.pouch(seal) else return :unknown_pouch
      :line(status_line(pouch, ledger.outer_seal(seal)))
    }
    :page(:chain(seal), start) => {
      pouch = ledger.pouch(seal) else return :unknown_pouch
      :page(page(pouch.chain.size(), start, index => step_line(ledger, pouch.chain.at(index))))
    }
    :page(:quarantine, start) => :page(
      page(
        ledger.quarantine.size,
        start,
        index => quarantine_line(ledger, ledger.quarantine[index]),
      )
    )
  }
}

// A page is empty only if it starts past the listing's end.
spec fn is_page(found: Page, start: Size) -> Bool {
  if start < found.total {
    0 < found.lines.size <= found.total - start
  } else {
    found.lines.is_empty()
  }
}

fn page(total: Size, start: Size, line_at: pure fn(Size) -> Text) -> Page {
  claim result.total == total and is_page(result, start)
  claim every i, line in result.lines { line == line_at(start + i) }

  var lines = List<Text>(), size = 0
  for index in start..total {
    invariant lines.size == index - start

    line = line_at(index)
    size += line.size
    lines.push(line)
    if size >= page_size { break }
  }

  Page { total, lines }
}

// A step's number, time and party, and then the request that made it.
fn step_line(ledger: Ledger, number: Size) -> Text {
  step = ledger.step(number)
  request = match step.action {
    :register(items) => "REGISTER {step.seal}{spaced(items)}"
    :nest(outer) => "NEST {step.seal} {outer}"
    :offer(receiver) => "OFFER {step.seal} {receiver}"
    :acknowledge(handover) => "ACK {step.seal} {handover}"
    :cancel(handover) => "CANCEL {step.seal} {handover}"
    :report_broken => "BROKEN {step.seal}"
    :close => "CLOSE {step.seal}"
    :inspect(:intact) => "INSPECT {step.seal} intact"
    :inspect(:broken(missing)) => "INSPECT {step.seal} broken{spaced(missing)}"
  }

  "{number} {step.at} {step.party} {request}"
}

// A quarantined pouch's seal, its holder, the seal that was broken, and then its items.
fn quarantine_line(ledger: Ledger, seal: Seal) -> Text {
  pouch = ledger.pouch(seal) else panic("the quarantine lists registered pouches")
  :quarantined(broken_seal) = pouch.condition else panic("a quarantine never ends")
  "{seal} {pouch.holder} {broken_seal}{spaced(pouch.items)}"
}

fn spaced(items: [Item]) -> Text { items.map(item => " {item}").join("") }

fn status_line(pouch: Pouch, outer_seal: Seal?) -> Text {
  var line = match pouch.condition {
    :sealed => "sealed holder={pouch.holder}"
    :quarantined(broken_seal) => "quarantined holder={pouch.holder} broken={broken_seal}"
    :closed => "closed holder={pouch.holder}"
  }

  if outer_seal is some(outer) { line.add(" inside={outer}") }
  if pouch.offer is some(offer) { line.add(" handover={offer.handover} to={offer.receiver}") }
  if pouch.finding is some(finding) {
    verdict = if finding.verdict is :intact { "intact" } else { "broken" }
    line.add(" inspection={finding.inspection} finding={verdict}")
  }

  line
}

// Couriers may ask for a status, so it says nothing about the items.
pub proof fn status_ignores_items(pouch: Pouch, outer_seal: Seal?, items: List<Item>) {
  claim status_line(Pouch { ..pouch, items }, outer_seal) == status_line(pouch, outer_seal)
}
