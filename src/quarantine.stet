// The quarantine's list, as it stands and as it stood at each earlier revision. A long listing is
// read a page at a time, and steps are taken between its pages.
import ./blocks { Blocks }
import ./names { Item, Party, Seal }

// The seal that a stay showed before revision `until`.
pub data Past { until: Size, broken_seal: Seal }

// `holder` had the pouch throughout its stay, and may have handed it on since. The past is oldest
// first.
pub data Changes { holder: Party, past: List<Past> }

// The items that a pouch had before revision `until`, and that a correction then replaced.
pub data FormerList { until: Size, items: List<Item> }

// One pouch's time in quarantine. Reports make these when memory is short, so they're kept small.
pub data Stay {
  seal: Seal,
  broken_seal: Seal?,  // This is none once the stay is over.
  changes: Box<Changes>? = none,
}

pub fn Stay.past(self) -> [Past] {
  if @changes is some(changes) { changes.past[..] } else { [] }
}

// The revision of its latest change, or 0 if it has had none.
fn Stay.last_amended(self) -> Size { @past().map(past => past.until).max() else 0 }

// The broken seal that was shown at this revision, or none if the stay was over by then.
pub fn Stay.shown_at(self, revision: Size) -> Seal? {
  if @past().first_where(past => revision < past.until) is some(past) { return past.broken_seal }
  @broken_seal
}

// True if every line of an earlier listing can still be read as it was.
pub spec fn keeps_past(now: Quarantine, was: Quarantine) -> Bool {
  now.revision >= was.revision
    and now.stays.items().size >= was.stays.items().size
    and every place, stay in was.stays.items() {
      is_continued(now.stays.items()[place], stay, was.revision)
    }
}

pub spec fn is_continued(now: Stay, was: Stay, revision: Size) -> Bool {
  now.seal == was.seal and (was.broken_seal is not none or now == was) and every earlier: Size {
    if earlier <= revision { now.shown_at(earlier) == was.shown_at(earlier) }
  }
}

// A stay keeps its place for good, and new ones go at the end. So an earlier listing is the first
// lines that `shown_at` gives.
pub type Quarantine {
  pub readonly stays: Blocks<Stay> = Blocks.new(),
  pub readonly size: Size = 0,      // How many pouches are in quarantine now.
  pub readonly revision: Size = 0,  // How many times a stay has been amended.
  // A pouch may be released and corrected while it's still to come in a listing. Oldest first.
  pub readonly former_lists: Map<Seal, List<FormerList>> = Map(),
}
  claim @size == @stays.items().count(stay => stay.broken_seal is not none)
  claim every stay in @stays.items() {
    every past in stay.past() { past.until <= @revision }
  }
  claim every _, lists in @former_lists {
    every list in lists { list.until <= @revision }
  }

// A listing that begins now has just the stays that aren't over, and `size` is its length.
pub proof fn latest_is_current(quarantine: Quarantine) {
  claim every stay in quarantine.stays.items() {
    stay.shown_at(quarantine.revision) == stay.broken_seal
  }

  // It has the pouches' items as they are now.
  claim every seal: Seal { quarantine.former_items(seal, quarantine.revision) is none }
}

pub fn Quarantine.new() -> Quarantine {
  claim result.stays.items().is_empty()

  Quarantine {}
}

// Returns the new stay's place.
pub fn Quarantine.add(edit self, seal: Seal, broken_seal: Seal) -> Size {
  claim @stays.items() == old @stays.items() + [Stay { seal, broken_seal }]
  claim result == old @stays.items().size and @revision == old @revision

  @stays.push(Stay { seal, broken_seal })
  @size += 1
  @stays.size() - 1
}

// From now on the stay shows another broken seal, or is over if there's none.
pub fn Quarantine.amend(edit self, place: Size, holder: Party, broken_seal: Seal?) {
  proved require place < @stays.items().size and @stays.items()[place].broken_seal is not none
  spec was = (old @stays.items())[place]
  claim keeps_past(self, old self)
  claim @stays.items().size == old @stays.items().size
  claim every other, stay in @stays.items() {
    if other == place and broken_seal != was.broken_seal {
      stay.broken_seal == broken_seal and stay.changes?.holder == holder
    } else {
      stay == (old @stays.items())[other]
    }
  }

  stay = @stays.at(place)
  if broken_seal == stay.broken_seal { return }

  shown = stay.broken_seal else panic("a stay that's over isn't taken up again")
  past = stay.past() + [Past { until: @revision + 1, broken_seal: shown }]
  @put(place, Stay { ..stay, broken_seal, changes: Box.of(Changes { holder, past }) })
}

// The items that a pouch had if it was listed at this revision, or none if it still has them.
pub fn Quarantine.former_items(self, seal: Seal, revision: Size) -> [Item]? {
  lists = try @former_lists.get(seal)
  (try lists.first_where(list => revision < list.until)).items[..]
}

// Earlier revisions go on showing these items, unless they show a list that's older still.
pub fn Quarantine.keep_former(edit self, seal: Seal, take list: FormerList) {
  proved require list.until <= @revision
  claim identical(self, Quarantine { ..old self, former_lists: @former_lists })
  claim every other: Seal {
    every revision: Size {
      @former_items(other, revision) == match (old self).former_items(other, revision) {
        none if other == seal and revision < (old list).until => some((old list).items[..])
        kept => kept
      }
    }
  }

  if list.until <= (@former_lists.get(seal)?.last()?.until else 0) { return }
  @former_lists.get_or_insert(seal, []).push(list)
}

// Loads a stay that's over from a snapshot, and returns its place.
pub fn Quarantine.add_ended(edit self, take stay: Stay) -> Size {
  proved require stay.broken_seal is none
  claim @stays.items() == old @stays.items() + [old stay]
  claim result == old @stays.items().size and @revision >= old @revision

  @revision = max(@revision, stay.last_amended())
  @stays.push(stay)
  @stays.size() - 1
}

// Other modules only call this to load a snapshot.
pub fn Quarantine.put(edit self, place: Size, take stay: Stay) {
  require place < @stays.size()
  claim @stays.items() == (old @stays.items()).with_item_at(place, old stay)
  claim @revision >= old @revision

  @revision = max(@revision, stay.last_amended())
  if stay.broken_seal is not none { @size += 1 }
  if @stays.at(place).broken_seal is not none { @size -= 1 }
  @stays.put(place, stay)
}

test "a stay shows what it did at each revision" {
  var quarantine = Quarantine.new()
  place = quarantine.add(3, broken_seal: 1)
  for _ in 0..2 { quarantine.amend(place, "ann", 2) }
  expect quarantine.size == 1 and quarantine.revision == 1

  quarantine.amend(place, "ann", none)
  expect quarantine.size == 0
  expect [0, 1, 2].map(revision => quarantine.stays.at(place).shown_at(revision)) == [1, 2, none]
}

test "just the first list that's replaced at each revision is kept" {
  var quarantine = Quarantine.new()
  for until in 0..=2 {
    for item in ["A", "B"] {
      quarantine.keep_former(3, FormerList { until, items: ["{item}{until}"] })
    }

    quarantine.amend(quarantine.add(3, broken_seal: 3), "ann", none)
  }

  expect [0, 1, 2].map(revision => quarantine.former_items(3, revision)?.join(" ") else "current")
    == ["A1", "A2", "current"]
  expect quarantine.former_lists.get(3)?.size == 2
}
