// Tests of snapshots, most of them ones that no server should have written.
import bytes
import random

fn loaded(rows: [SavedRow]) -> Ledger {
  var ledger = Ledger.new()
  for row in rows { ledger.load(row) }
  ledger
}

fn plain(seal: Seal) -> SavedPouch { SavedPouch { seal, holder: "ann", items: ["ITEM-{seal}"] } }

// Pouch 1 holds 2, which holds 3, and 4 is by itself.
fn four_pouches() -> List<SavedRow> {
  [:pouch(plain(1)), :pouch(plain(2)), :pouch(plain(3)), :pouch(plain(4))]
    + [:nested(3, 2), :nested(2, 1)]
}

// What's wrong with a snapshot that has those pouches, and then these rows.
fn flaw_in(rows: List<SavedRow>) -> Flaw? {
  _ = loaded(four_pouches() + rows) catch flaw { return flaw }
  none
}

test "a snapshot can't bring in a flawed pouch" {
  offer = Offer { handover: 1, receiver: "ann" }
  expect flaw_in([:pouch(SavedPouch { ..plain(5), seal: 1 })]) == :seal_used_twice
  expect flaw_in([:pouch(SavedPouch { ..plain(5), offer })]) == :offer_to_its_maker
  expect flaw_in([:pouch(SavedPouch { ..plain(1), seal: 5 })]) == :item_in_two_pouches
  expect flaw_in([:pouch(SavedPouch { ..plain(1), seal: 5, condition: :closed })]) is none
}

test "a snapshot can't put a pouch inside itself, in two others or in an unknown one" {
  expect flaw_in([:nested(1, each(1, 2, 3))]) == :pouch_inside_itself
  expect flaw_in([:nested(3, 4)]) == :pouch_in_two_pouches
  expect flaw_in([each(:nested(4, 5), :nested(5, 4))]) == :unknown_pouch
  expect flaw_in([each(:nested(4, 3), :nested(1, 4))]) is none
}

test "a snapshot can't have a pouch that disagrees with the one around it" {
  (pouch, row) = each(
    (SavedPouch { ..plain(5), holder: "bo" }, SavedRow.nested(5, 4)),
    (
      SavedPouch { ..plain(5), offer: Offer { handover: 1, receiver: "bo" } },
      SavedRow.nested(5, 4),
    ),
    (SavedPouch { ..plain(5), condition: :closed }, SavedRow.nested(5, 4)),
    (SavedPouch { ..plain(5), condition: :closed }, SavedRow.nested(4, 5)),
    (SavedPouch { ..plain(5), condition: :quarantined(5) }, SavedRow.nested(4, 5)),
    (SavedPouch { ..plain(5), condition: :quarantined(5) }, SavedRow.nested(5, 4)),
  )
  expect flaw_in([:pouch(pouch), row]) == :pouch_unlike_its_outer
}

fn broken(seal: Seal) -> SavedRow {
  :pouch(SavedPouch { ..plain(seal), condition: :quarantined(seal) })
}

// Pouch 5, in quarantine with an open finding.
fn inspected(inspector: Party, verdict: Verdict) -> SavedPouch {
  SavedPouch {
    ..plain(5),
    condition: :quarantined(5),
    is_reported: true,
    was_found_broken: verdict is :broken(_),
    finding: Box.of(Finding { inspection: 1, inspector, verdict }),
  }
}

test "a snapshot can't bring in a report or a finding that no steps could have left" {
  sound = inspected("ida", each(:intact, :broken(["ITEM-5"])))
  expect flaw_in([:pouch(sound), :nested(5, 4)]) is none
  expect flaw_in([:pouch(sound), broken(6), :nested(5, 6)]) == :pouch_unlike_its_outer

  flawed = each(
    inspected("ann", :intact),
    inspected("ida", :broken(["ITEM-4"])),
    SavedPouch { ..sound, was_found_broken: not sound.was_found_broken },
    SavedPouch { ..sound, condition: :closed },
    SavedPouch { ..plain(5), is_reported: true },
    SavedPouch { ..plain(5), was_found_broken: true },
  )
  expect flaw_in([:pouch(flawed)]) == :impossible_report_or_finding
}

test "a snapshot's quarantine can't list a pouch twice, or one that isn't quarantined" {
  expect flaw_in([broken(5), :quarantined(5)]) is none
  expect flaw_in([broken(5), :quarantined(5), :quarantined(each(5, 4, 6))])
    == :wrongly_in_quarantine
}

test "a snapshot gives the quarantine its order, and can't leave a pouch out" (seed: u64) {
  var seals: List<Seal> = [1, 2, 3, 4, 5, 6], rng = random.new(seed)
  pouches = seals.map(seal => broken(seal))
  rng.shuffle(edit seals)
  listed = seals[..each(6, 5, 0)]

  ledger = loaded(pouches + listed.map(seal => SavedRow.quarantined(seal)))
  stays = ledger.quarantine.stays
  quarantine = List.filled_by(stays.size(), place => stays.at(place).seal)
  expect quarantine.starts_with(listed) and quarantine.sorted() == seals.sorted()
  for place, seal in quarantine { expect ledger.pouch(seal)?.place == place }
}

fn by_ann(seal: Seal, action: steps.Action) -> Step {
  Step { at: Moment.epoch(), party: "ann", seal, action }
}

test "a snapshot can't have a chain that names a step it lacks" {
  step = SavedRow.step(by_ann(5, :register([])))
  expect flaw_in([step, :pouch(SavedPouch { ..plain(5), chain: [1] })]) is none
  expect flaw_in([step, :pouch(SavedPouch { ..plain(5), chain: [1, each(0, 2)] })]) == :unknown_step
  expect flaw_in([step, :more_chain(4, [1, each(0, 2)])]) == :unknown_step
}

fn amended(seal: Seal, broken_seal: Seal?, holder: Party = "ann") -> SavedRow {
  past = quarantine.Past { until: 1, broken_seal: 1 }
  :amended_stay(Stay {
    seal,
    broken_seal,
    changes: Box.of(quarantine.Changes { holder, past: [past] }),
  })
}

test "a snapshot can't have an amended stay that disagrees with its pouch" {
  rows: List<SavedRow> = [broken(5)]
  expect flaw_in(rows + [amended(4, none), amended(5, none), amended(5, 5)]) is none
  expect flaw_in(rows + [amended(6, none)]) == :unknown_pouch
  expect flaw_in(rows + [each(amended(4, 4), amended(5, 4), amended(5, 5, holder: "bo"))])
    == :wrongly_in_quarantine
  expect flaw_in(rows + [:quarantined(5), amended(5, 5)]) == :wrongly_in_quarantine
}

test "a snapshot can't have a former list that today's quarantine would show" {
  rows: List<SavedRow> = [amended(4, none)]
  list = FormerList { until: 1, items: ["KEY"] }
  expect flaw_in(rows + [:former_list(4, list)]) is none
  expect flaw_in(rows + [:former_list(5, list)]) == :unknown_pouch
  expect flaw_in([:former_list(4, list)]) == :wrongly_in_quarantine
}

test "a snapshot can't have an item that's missing twice, or missing and in a pouch" {
  lost = SavedRow.missing("ITEM-5", Loss { seal: 4, inspection: 1 })
  expect flaw_in([lost, :pouch(SavedPouch { ..plain(5), condition: :closed })]) is none
  expect flaw_in([lost, each(copy lost, :pouch(plain(5)))]) == :wrongly_missing
  expect flaw_in([:pouch(plain(5)), lost]) == :wrongly_missing
  expect flaw_in([:missing("KEY", Loss { seal: 5, inspection: 1 })]) == :unknown_pouch
}

fn rows_of(ledger: Ledger) -> List<SavedRow> {
  var rows = List<SavedRow>()
  ledger.each_row(row => rows.push(row))
  rows
}

test "an older snapshot's reports get their numbers from the chains, however long those are" {
  var ledger = Ledger.new()
  for seal in [1, 2] { _ = ledger.record(by_ann(seal, :register([]))) }
  _ = ledger.record(by_ann(2, :nest(1)))
  for _ in 0..each(0, 1_200) {
    _ = ledger.record(by_ann(1, :cancel(ledger.record(by_ann(1, :offer("bo"))))))
  }

  reports = [1, 2].map(seal => some(ledger.record(by_ann(seal, :report_broken))))
  older = loaded(rows_of(ledger).map(row => {
    if row is :pouch(saved) {
      SavedRow.pouch(SavedPouch { ..saved, report: unnumbered })
    } else {
      copy row
    }
  }))

  expect [1, 2].map(seal => older.pouch(seal)?.report) == reports
}

test "a long chain is saved in small rows, and comes back whole" {
  var ledger = Ledger.new()
  _ = ledger.record(by_ann(1, :register(["KEY"])))
  for number in 2..=each(1_000, 1_001, 6_500) {
    _ = ledger.record(by_ann(1, if number % 2 == 0 { :offer("bo") } else { :cancel(number - 1) }))
  }

  rows = rows_of(ledger)
  expect rows.all(row => bytes.encode(row).size < 10_000)
  expect loaded(rows).pouch(1) == ledger.pouch(1)
}

test "a snapshot's chains tell which pouches have traveled, however long those are" {
  var ledger = Ledger.new()
  for seal in [1, 2, 3] { _ = ledger.record(by_ann(seal, :register([]))) }
  _ = ledger.record(by_ann(2, :nest(1)))
  (before, after) = each((0, 0), (600, 0), (0, 600))
  for round in 0..=before + after {
    handover = ledger.record(by_ann(1, :offer("bo")))
    if round != before {
      _ = ledger.record(by_ann(1, :cancel(handover)))
      continue
    }

    for action in [steps.Action.acknowledge(handover), :offer("ann")] {
      _ = ledger.record(Step { ..by_ann(1, action), party: "bo" })
    }

    _ = ledger.record(by_ann(1, :acknowledge(handover + 2)))
  }

  _ = ledger.record(by_ann(3, :nest(1)))
  for it in [loaded(rows_of(ledger)), ledger] {
    expect [1, 2, 3].map(seal => it.pouch(seal)?.has_traveled) == [true, true, false]
  }
}
