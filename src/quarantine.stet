// The quarantine's list, as it stands and as it stood after each earlier step. A long listing is
// read a page at a time, and steps are taken between its pages.
import ./blocks { Blocks }
import ./names { Party, Seal }

// The seal that a stay showed before step number `until` changed that.
pub data Past { until: Size, broken_seal: Seal }

// `holder` had the pouch throughout its stay, and may have handed it on since. The past is oldest
// first.
pub data Changes { holder: Party, past: List<Past> }

// One pouch's time in quarantine. Reports make these when memory is short, so they're kept small.
pub data Stay {
  seal: Seal,
  broken_seal: Seal?,  // This is none once the stay is over.
  changes: Box<Changes>? = none,
}

pub fn Stay.past(self) -> [Past] {
  if @changes is some(changes) { changes.past[..] } else { [] }
}

// The broken seal that was shown just after this step, or none if the stay was over by then.
pub fn Stay.shown_after(self, step: Size) -> Seal? {
  if @past().first_where(past => step < past.until) is some(past) { return past.broken_seal }
  @broken_seal
}

// A stay keeps its place for good, and new ones go at the end. So an earlier listing is the first
// lines that `shown_after` gives.
pub type Quarantine {
  pub readonly stays: Blocks<Stay> = Blocks.new(),
  pub readonly size: Size = 0,  // How many pouches are in quarantine now.
}
  claim @size == @stays.items().count(stay => stay.broken_seal is not none)

pub fn Quarantine.new() -> Quarantine {
  claim result.stays.items().is_empty()

  Quarantine {}
}

// Returns the stay's place.
pub fn Quarantine.add(edit self, take stay: Stay) -> Size {
  claim @stays.items() == old @stays.items() + [old stay] and result == old @stays.items().size

  if stay.broken_seal is not none { @size += 1 }
  @stays.push(stay)
  @stays.size() - 1
}

// From this step on, the stay shows another broken seal, or is over if there's none.
pub fn Quarantine.amend(edit self, place: Size, holder: Party, broken_seal: Seal?, step: Size) {
  stay = @stays.at(place)
  if broken_seal == stay.broken_seal { return }

  shown = stay.broken_seal else panic("a stay that's over isn't taken up again")
  past = stay.past() + [Past { until: step, broken_seal: shown }]
  @put(place, Stay { ..stay, broken_seal, changes: Box.of(Changes { holder, past }) })
}

pub fn Quarantine.put(edit self, place: Size, take stay: Stay) {
  require place < @stays.size()
  claim @stays.items() == (old @stays.items()).with_item_at(place, old stay)

  if stay.broken_seal is not none { @size += 1 }
  if @stays.at(place).broken_seal is not none { @size -= 1 }
  @stays.put(place, stay)
}

test "a stay shows what it did after each step" {
  var quarantine = Quarantine.new()
  place = quarantine.add(Stay { seal: 3, broken_seal: 1 })
  quarantine.amend(place, "ann", 2, step: 5)
  quarantine.amend(place, "ann", 2, step: 6)
  expect quarantine.size == 1

  quarantine.amend(place, "ann", none, step: 7)
  stay = quarantine.stays.at(place)
  expect quarantine.size == 0 and stay.past().size == 2
  expect List.filled_by(5, i => stay.shown_after(4 + i)) == [1, 2, 2, none, none]
}
