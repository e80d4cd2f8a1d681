// Compares the answers with the model's after every step, which is too slow through a server.
import bytes
import random
import ./ledger { SavedRow }
import ./model { Model, some_packing }
import ./protocol
import ./steps { Step }

fn page_of(ledger: Ledger, listing: Listing, from: Bookmark?) -> Page {
  :page(found) = answer(ledger, :page(listing, from)) else panic("a listing comes in pages")
  found
}

fn restarted(ledger: Ledger) -> Ledger {
  var loaded = Ledger.new()
  ledger.each_row(row => {
    loaded.restore(bytes.try_decode<SavedRow>(bytes.encode(row)) else panic("a row can be read"))
  })

  loaded
}

// The ledger doesn't know about roles, so it only gets the steps that the model accepts.
fn take_step(edit ledger: Ledger, edit model: Model, party: Str, request: Str) {
  if not model.apply(party, request).starts_with("OK") { return }

  :record(seal, action) = protocol.parse(request) else panic("it's a step")
  expect ledger.record(Step { at: Moment.epoch(), party, seal, action }) == model.steps
}

test "the quarantine can be read as it stood after any step, even from a snapshot" (seed: u64) {
  var ledger = Ledger.new(), model = Model {}, rng = random.new(seed)
  for request in some_packing(edit rng) { take_step(edit ledger, edit model, "ann", request) }

  var listings = List<(Size, List<Text>)>()
  for _ in 0..300 {
    (party, request) = model.invent(edit rng)
    take_step(edit ledger, edit model, party, request)
    if rng.below(20) == 0 { ledger = restarted(ledger) }
    if listings.size == model.steps { continue }

    first = page_of(ledger, :quarantine, none)
    expect first.lines.value == model.quarantine() and first.total == first.lines.size
    listings.grow_to(model.steps, (first.next.revision, first.lines.value))
    for seal in model.seals() {
      expect answer(ledger, :status(seal)) == :line(model.status(seal).trim_prefix("OK "))
    }
  }

  for (revision, lines) in listings {
    expect page_of(ledger, :quarantine, Bookmark { position: 0, revision }).lines.starts_with(lines)
  }
}
