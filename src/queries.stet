// Answers questions about the ledger, in the protocol's words.
import ./ledger { Ledger }
import ./names { Item, Seal }
import ./pouches { Pouch }
import ./quarantine { Stay }

// A listing is read a page at a time, so a long one neither holds up the engine nor fills the
// memory. A page ends with the line that reaches this size.
const page_size = 8 << 10

// The quarantine is read as it stood at one revision. The other listings only grow at their ends,
// and their lines never change. So a listing's pages fit together, whatever is recorded between
// them.
pub type Listing = chain(Seal) | quarantine | missing

// Where a listing goes on from, and the quarantine's revision when it began.
pub data Bookmark { position: Size, revision: Size }

// A listing's first page has no bookmark.
pub type Query = status(Seal) | page(Listing, from: Bookmark?) | last_step

// `total` is the number of lines that the whole listing has now. Any that it has gained since the
// first page come after all the others. A connection only borrows the lines, since one of them can
// be larger than all the memory that it gets once the ledger is full.
pub data Page { total: Size, lines: Frozen<List<Text>>, next: Bookmark }

pub type Answer = line(Text) | page(Page) | step_number(Size) | unknown_pouch

pub fn answer(ledger: Ledger, query: Query) -> Answer {
  // A status is just the line that `status_ignores_items` is about.
  claim if query is :status(seal) and ledger.pouch(seal) is some(pouch) {
    result is :line(line)
      and line == status_line(pouch, ledger.outer_seal(seal), ledger.resealed_as(seal))
  }

  // A page has its listing's lines from the bookmark on, in order and with none left out.
  claim if query is :page(:quarantine, from) {
    result is :page(found) and found == quarantine_page(ledger, bookmark(ledger, from))
  }

  claim if query is :page(:chain(seal), from) and ledger.pouch(seal) is some(pouch) {
    start = bookmark(ledger, from)
    result is :page(found)
      and found.total == pouch.chain.items().size
      and is_page(found, start)
      and every i, line in found.lines {
        line == step_line(ledger, pouch.chain.items()[start.position + i])
      }
  }

  claim if query is :page(:missing, from) {
    start = bookmark(ledger, from)
    result is :page(found)
      and found.total == ledger.missing.size
      and is_page(found, start)
      and every i, line in found.lines { line == missing_line(ledger, start.position + i) }
  }

  match query {
    :status(seal) => {
      pouch = ledger.pouch(seal) else return :unknown_pouch
      :line(status_line(pouch, ledger.outer_seal(seal), ledger.resealed_as(seal)))
    }
    :page(:chain(seal), from) => {
      pouch = ledger.pouch(seal) else return :unknown_pouch
      start = bookmark(ledger, from)
      :page(page(pouch.chain.size(), start, index => step_line(ledger, pouch.chain.at(index))))
    }
    :page(:quarantine, from) => :page(quarantine_page(ledger, bookmark(ledger, from)))
    :page(:missing, from) =>
      :page(page(ledger.missing.size, bookmark(ledger, from), index => missing_line(ledger, index)))
    :last_step => :step_number(ledger.last_step())
  }
}

fn bookmark(ledger: Ledger, from: Bookmark?) -> Bookmark {
  from else Bookmark { position: 0, revision: ledger.quarantine.revision }
}

// The next page is of the same moment, and starts further on unless this one started past the end.
spec fn moves_on(start: Bookmark, next: Bookmark, end: Int) -> Bool {
  next.revision == start.revision
    and if start.position < end { start.position < next.position <= end } else { next == start }
}

spec fn is_page(found: Page, start: Bookmark) -> Bool {
  moves_on(start, found.next, found.total)
    and found.lines.size == found.next.position - start.position
}

fn page(total: Size, start: Bookmark, line_at: pure fn(Size) -> Text) -> Page {
  claim result.total == total and is_page(result, start)
  claim every i, line in result.lines { line == line_at(start.position + i) }

  var lines = List<Text>(), size = 0
  for index in start.position..total {
    invariant lines.size == index - start.position

    line = line_at(index)
    size += line.size
    lines.push(line)
    if size >= page_size { break }
  }

  next = Bookmark { ..start, position: start.position + lines.size }
  Page { total, lines: Frozen.of(lines), next }
}

// This skips the stays that were over when the listing began.
fn quarantine_page(ledger: Ledger, start: Bookmark) -> Page {
  claim result.total == ledger.quarantine.size
  claim moves_on(start, result.next, ledger.quarantine.stays.items().size)
  claim lists_stays(result.lines, ledger, start, result.next.position)

  stays = ledger.quarantine.stays
  var lines = List<Text>(), size = 0, position = start.position
  while position < stays.size() and size < page_size {
    if stays.at(position).shown_at(start.revision) is not none {
      line = quarantine_line(ledger, stays.at(position), start.revision)
      size += line.size
      lines.push(line)
    }

    position += 1
  }

  next = Bookmark { ..start, position }
  Page { total: ledger.quarantine.size, lines: Frozen.of(lines), next }
}

// True if there's a line for each stay from `start` to `end` that wasn't over at that revision.
spec fn lists_stays(lines: [Text], ledger: Ledger, start: Bookmark, end: Int) -> Bool {
  stays = ledger.quarantine.stays.items()
  listed = range_list(start.position, end)
    .filter(place => stays.get(place)?.shown_at(start.revision) is not none)
  lines.size == listed.size and every i, line in lines {
    line == quarantine_line(ledger, stays[listed[i]], start.revision)
  }
}

// A step's number, time and party, and then the request that made it.
fn step_line(ledger: Ledger, number: Size) -> Text {
  step = ledger.step(number)
  request = match step.action {
    :register(items) => "REGISTER {step.seal}{spaced(items)}"
    :correct(items) => "CORRECT {step.seal}{spaced(items)}"
    :nest(outer) => "NEST {step.seal} {outer}"
    :offer(receiver) => "OFFER {step.seal} {receiver}"
    :acknowledge(handover) => "ACK {step.seal} {handover}"
    :cancel(handover) => "CANCEL {step.seal} {handover}"
    :report_broken => "BROKEN {step.seal}"
    :close => "CLOSE {step.seal}"
    :inspect(:intact) => "INSPECT {step.seal} intact"
    :inspect(:broken(missing)) => "INSPECT {step.seal} broken{spaced(missing)}"
    :release(inspection) => "RELEASE {step.seal} {inspection}"
    :reseal(inspection, new_seal) => "RESEAL {step.seal} {inspection} {new_seal}"
  }

  "{number} {step.at} {step.party} {request}"
}

// A quarantined pouch's seal, its holder, the seal that was broken, and then its items.
fn quarantine_line(ledger: Ledger, stay: Stay, revision: Size) -> Text {
  pouch = ledger.pouch(stay.seal) else panic("the quarantine lists registered pouches")
  broken_seal = stay.shown_at(revision) else panic("a stay that's over isn't listed")
  holder = stay.changes?.holder else pouch.holder
  items = ledger.quarantine.former_items(stay.seal, revision) else pouch.items[..]
  "{stay.seal} {holder} {broken_seal}{spaced(items)}"
}

// A missing item, the seal that it was under, that pouch's holder and the finding's number.
fn missing_line(ledger: Ledger, index: Size) -> Text {
  loss = ledger.missing.value_at(index)
  pouch = ledger.pouch(loss.seal) else panic("an item goes missing from a registered pouch")
  "{ledger.missing.key_at(index)} {loss.seal} {pouch.holder} {loss.inspection}"
}

// A Text for each item would take a megabyte for the longest list.
fn spaced(items: [Item]) -> Text {
  var text = ""
  text.reserve(items.sum(item => item.size + 1))
  for item in items { text.add(" {item}") }
  text
}

fn status_line(pouch: Pouch, outer_seal: Seal?, resealed_as: Seal?) -> Text {
  var line = match pouch.condition {
    :sealed => "sealed holder={pouch.holder}"
    :quarantined(broken_seal) => "quarantined holder={pouch.holder} broken={broken_seal}"
    :closed => "closed holder={pouch.holder}"
  }

  if resealed_as is some(new_seal) { line.add(" resealed={new_seal}") }
  if outer_seal is some(outer) { line.add(" inside={outer}") }
  if pouch.offer is some(offer) { line.add(" handover={offer.handover} to={offer.receiver}") }
  if pouch.finding is some(finding) {
    verdict = if finding.verdict is :intact { "intact" } else { "broken" }
    line.add(" inspection={finding.inspection} finding={verdict}")
  }

  line
}

// Couriers may ask for a status, so it says nothing about the items.
pub proof fn status_ignores_items(
  pouch: Pouch,
  outer_seal: Seal?,
  resealed_as: Seal?,
  items: List<Item>,
) {
  claim status_line(Pouch { ..pouch, items }, outer_seal, resealed_as)
    == status_line(pouch, outer_seal, resealed_as)
}
