// A slow, plain ledger to compare the server with, written from README.md. It shares no code with
// the server, and works out holders and quarantine by looking outward, where the server stores
// them.
import random

data Bag {
  seal: Int,
  items: List<Text>,
  holder: Text,  // Only up to date while it's inside no other.
  outer: Int? = none,
  nested_at: Int = 0,     // The step that put it in `outer`.
  place: List<Int> = [],  // While it's quarantined, what the listing is sorted by.
  offer: (Int, Text)? = none,
  reports: List<Int> = [],             // Those on its own seal that haven't been dismissed.
  finding: (Int, List<Text>)? = none,  // Its number, and the request's words after the seal.
  // The reports that were on or around a pouch that it was in, when that was resealed.
  inherited: List<(Int, Int)> = [],
  resealed: Int? = none,
  is_closed: Bool = false,
  chain: List<Text> = [],
}

pub data Model { bags: List<Bag> = [], steps: Int = 0, missing: List<Text> = [] }

const clerks: List<Text> = ["ann", "eve"]
const inspectors: List<Text> = ["ann", "eve", "ida"]
const handlers: List<Text> = ["ann", "eve", "bo", "cy"]

fn Model.bag(self, seal: Int) -> edit Bag? { @bags.first_where(bag => bag.seal == seal) }

// The pouch, and then each that's around it.
fn Model.outward(self, bag: Bag) -> List<Bag> {
  if @bag(bag.outer else -1) is some(outer) { [copy bag] + @outward(outer) } else { [bag] }
}

fn Model.is_within(self, bag: Bag, seal: Int) -> Bool { @outward(bag).any(it => it.seal == seal) }

fn Model.holder(self, bag: Bag) -> Text { @outward(bag).reversed()[0].holder }

// The number and the seal of each undismissed report that covers the pouch, earliest first.
fn Model.covering(self, bag: Bag) -> List<(Int, Int)> {
  @outward(bag).flat_map(it => it.inherited + it.reports.map(report => (report, it.seal))).sorted()
}

fn Model.is_quarantined(self, bag: Bag) -> Bool {
  not bag.is_closed and not @covering(bag).is_empty()
}

// The pouch if it's still underway. These checks fail with the reason that the server should give.
fn Model.underway(self, seal: Int) -> Bag {
  bag = @bag(seal) else refuse("unknown_pouch")
  if bag.is_closed { refuse("closed") }
  bag
}

fn Model.check_can_move(self, bag: Bag) {
  if @is_quarantined(bag) { refuse("quarantined") }
  if @bags.any(it => @is_within(it, bag.seal) and @is_quarantined(it)) {
    refuse("encloses_quarantined")
  }
}

fn Model.check_in_hand(self, party: Str, bag: Bag) {
  if @holder(bag) != party { refuse("not_holder") }
  if bag.outer is not none { refuse("nested") }
  if bag.offer is not none { refuse("on_offer") }
}

fn Model.check_items(self, seal: Int, items: [Str]) {
  if @missing.any(line => items.any(it => line.starts_with("{it} "))) { refuse("item_missing") }
  if @bags.any(
    bag => bag.seal != seal and not bag.is_closed and items.any(it => bag.items.has(it))
  ) {
    refuse("item_in_use")
  }
}

fn receiver_of(bag: Bag, handover: Str) -> Text {
  if bag.offer is some((n, to)) and n == number(handover) { return to }
  refuse("no_such_offer")
}

// Returns the words of the finding, after its verdict.
fn found(bag: Bag, inspection: Str, verdict: Str) -> List<Text> {
  (step, words) = bag.finding else refuse("no_such_inspection")
  if step != number(inspection) { refuse("no_such_inspection") }
  if words[0] != verdict { refuse("wrong_finding") }
  words[1..]
}

data Refused { reason: Text }

fn refuse(reason: Str) -> never { fail Refused { reason } }

fn number(word: Str) -> Int { word.to_int() else panic("a test's request is well formed") }

fn Model.check(self, party: Str, words: [Str]) {
  if words[0] is not "BROKEN" | "INSPECT" and not handlers.has(party) { refuse("forbidden") }
  if words[0] == "INSPECT" and not inspectors.has(party) { refuse("forbidden") }
  if words[0] == "CLOSE" and not clerks.has(party) { refuse("forbidden") }
  if words[0] == "OFFER" and not handlers.has(words[2]) { refuse("unknown_receiver") }

  if words[0] == "REGISTER" {
    if @bag(number(words[1])) is not none { refuse("seal_used") }
    @check_items(number(words[1]), words[2..])
    return
  }

  bag = @underway(number(words[1]))
  match words {
    ["CORRECT", ..] => {
      if @holder(bag) != party { refuse("not_holder") }
      if bag.chain.any(it => it.contains(" ACK ")) { refuse("has_traveled") }
      if not bag.chain[0].contains(" {party} REGISTER ") { panic("only its maker has held it") }
      if @outward(bag).any(it => it.offer is not none) { refuse("on_offer") }
      if @is_quarantined(bag) { refuse("quarantined") }
      @check_items(bag.seal, words[2..])
    }
    ["NEST", _, word] => {
      outer = @underway(number(word))
      if bag.seal == outer.seal { refuse("same_pouch") }
      if [@holder(bag), @holder(outer)].any(holder => holder != party) { refuse("not_holder") }
      for each in [bag, outer] { @check_in_hand(party, each) }
      for each in [bag, outer] { @check_can_move(each) }
    }
    ["OFFER", _, to] => {
      @check_in_hand(party, bag)
      if to == party { refuse("same_party") }
      @check_can_move(bag)
    }
    ["ACK", _, handover] => {
      if receiver_of(bag, handover) != party { refuse("not_receiver") }
      @check_can_move(bag)
    }
    ["CANCEL", _, handover] => if receiver_of(bag, handover) != party and bag.holder != party {
      refuse("not_involved")
    }
    ["BROKEN", _] => if not bag.reports.is_empty() and bag.finding is none {
      refuse("already_reported")
    }
    ["INSPECT", _, verdict, ..] => {
      if @holder(bag) == party { refuse("same_party") }
      if not @is_quarantined(bag) { refuse("not_quarantined") }
      if @outward(bag)[1..].any(it => @is_quarantined(it)) { refuse("outer_quarantined") }
      if words[3..].any(it => not bag.items.has(it)) { refuse("unknown_item") }
      if verdict == "intact" and bag.chain.any(it => it.contains("INSPECT {bag.seal} broken")) {
        refuse("found_broken")
      }
    }
    ["RELEASE", _, inspection] => {
      if @holder(bag) != party { refuse("not_holder") }
      _ = found(bag, inspection, "intact")
    }
    ["RESEAL", _, inspection, new_seal] => {
      @check_in_hand(party, bag)
      _ = found(bag, inspection, "broken")
      if @bag(number(new_seal)) is not none { refuse("seal_used") }
    }
    ["CLOSE", _] => {
      @check_in_hand(party, bag)
      if @is_quarantined(bag) { refuse("quarantined") }
    }
    else => panic("not a step")
  }
}

// Returns the reply to a step.
pub fn Model.apply(edit self, party: Str, request: Str) -> Text {
  words = request.words().list()
  @check(party, words) catch refused { return "ERR {refused.reason}" }

  @steps += 1
  step = @steps
  seal = number(words[1])
  if words[0] == "REGISTER" {
    @bags.push(Bag { seal, items: words[2..].map(it => Text(it)), holder: party })
  }

  for index in 0..@bags.size {
    is_new_outer = words[0] == "NEST" and @bags[index].seal == number(words[2])
    if is_new_outer or @is_within(@bags[index], seal) {
      @bags[index].chain.push("{step} {party} {request}")
      if words[0] == "BROKEN" { @bags[index].finding = none }
    }
  }

  if words is ["RESEAL", _, inspection, new_seal] { @reseal(seal, inspection, number(new_seal)) }

  for edit bag in @bags {
    if words[0] == "CLOSE" and bag.outer == seal { bag = Bag { ..bag, outer: none, holder: party } }
    if bag.seal != seal { continue }
    match words[0] {
      "CORRECT" => bag.items = words[2..].map(it => Text(it))
      "NEST" => bag = Bag { ..bag, outer: number(words[2]), nested_at: step }
      "OFFER" => bag.offer = (step, words[2])
      "ACK" => bag = Bag { ..bag, offer: none, holder: party }
      "CANCEL" => bag.offer = none
      "BROKEN" => bag.reports.push(step)
      "CLOSE" => bag.is_closed = true
      "INSPECT" => bag.finding = (step, words[2..].map(it => Text(it)))
      "RELEASE" => bag = Bag { ..bag, reports: [], inherited: [], finding: none }
      "RESEAL" => bag = Bag { ..bag, is_closed: true, finding: none, resealed: number(words[3]) }
      else => {}
    }
  }

  for index in 0..@bags.size {
    if not @is_quarantined(@bags[index]) {
      @bags[index].place = []
    } else if @bags[index].place.is_empty() {
      @bags[index].place = @place_in_quarantine(@bags[index], step)
    }
  }

  "OK {step}"
}

fn Model.reseal(edit self, seal: Int, inspection: Str, new_seal: Int) {
  bag = @underway(seal)
  (holder, inherited, gone) = (@holder(bag), @covering(bag), found(bag, inspection, "broken"))
  for item in gone { @missing.push("{item} {seal} {holder} {inspection}") }
  for edit inner in @bags {
    if inner.outer == seal { inner = Bag { ..inner, outer: none, holder, inherited } }
  }

  items = bag.items.filter(item => not gone.has(item))
  @bags.push(Bag { seal: new_seal, items, holder, chain: bag.chain })
}

// Earlier reports come first. One report's pouches are listed a layer at a time from the outside,
// and those in the same pouch in the order that they were put there.
fn Model.place_in_quarantine(self, bag: Bag, report: Int) -> List<Int> {
  inward = @outward(bag).reversed()
  [report, inward.size] + inward.map(it => it.nested_at)
}

pub fn Model.seals(self) -> List<Int> { @bags.map(bag => bag.seal) }

pub fn Model.outermost_seals(self) -> List<Int> {
  @bags.filter(bag => bag.outer is none).map(bag => bag.seal)
}

pub fn Model.chain(self, seal: Int) -> List<Text> { @bag(seal)?.chain else [] }

fn Model.first_broken(self, bag: Bag) -> Int { @covering(bag)[0].1 }

pub fn Model.status(self, seal: Int) -> Text {
  bag = @bag(seal) else return "ERR unknown_pouch"
  var line = if @is_quarantined(bag) {
    "OK quarantined holder={@holder(bag)} broken={@first_broken(bag)}"
  } else {
    "OK {if bag.is_closed { "closed" } else { "sealed" }} holder={@holder(bag)}"
  }

  if bag.resealed is some(new_seal) { line.add(" resealed={new_seal}") }
  if bag.outer is some(outer) { line.add(" inside={outer}") }
  if bag.offer is some((handover, to)) { line.add(" handover={handover} to={to}") }
  if bag.finding is some((step, words)) { line.add(" inspection={step} finding={words[0]}") }
  line
}

pub fn Model.quarantine(self) -> List<Text> {
  @bags.filter(bag => @is_quarantined(bag)).sorted_by(bag => bag.place[..]).map(bag => {
    (["{bag.seal} {@holder(bag)} {@first_broken(bag)}"] + bag.items).join(" ")
  })
}

// Ann's first requests, which half the time pack a few pouches into one. Random steps seldom nest
// so deep.
pub fn some_packing(edit rng: random.Rng) -> List<Text> {
  size = if rng.below(2) == 0 { 0 } else { 3 + rng.below(5) }
  var requests = List.filled_by(size, seal => "REGISTER {seal} ITEM-{seal} A{seal} B{seal}")
  for outer in 1..size {
    requests.push("NEST {outer - 1} {min(outer + rng.below(2), size - 1)}")
  }

  requests
}

// Makes up a party and a request. Most come from a party who might make them, or few would be
// accepted.
pub fn Model.invent(self, edit rng: random.Rng) -> (Text, Text) {
  everyone = handlers + ["ida"]
  anyone = everyone[rng.below(everyone.size)]
  seal = rng.below(@bags.size + 1)
  bag = @bag(seal)
    else return (
      if rng.below(2) == 0 { "ann" } else { anyone },
      "REGISTER {seal} {@some_item(edit rng)}",
    )
  if bag.is_closed and rng.below(4) > 0 { return @invent(edit rng) }

  (handover, receiver) = bag.offer else (rng.below(@steps + 1), anyone)
  holder = @holder(bag)
  inspection = if bag.finding is some((step, _)) and rng.below(8) > 0 {
    step
  } else {
    rng.below(@steps + 1)
  }

  kinds = if bag.finding is not none { 60 } else if @is_quarantined(bag) { 36 } else { 22 }
  (party, request) = match rng.below(kinds + 3) {
    kind if kind >= kinds => (holder, "CORRECT {seal}{@some_correction(bag, edit rng)}")
    0 => (anyone, "REGISTER {seal}")
    1..=4 => (holder, "NEST {seal} {rng.below(@bags.size + 1)}")
    5..=8 => (holder, "NEST {seal} {@some_packer(edit rng)}")
    9..=11 => (holder, "OFFER {seal} {anyone}")
    12..=15 => (receiver, "ACK {seal} {handover}")
    20 => (anyone, "ACK {seal} {handover}")
    16 => (receiver, "ACK {seal} {rng.below(@steps + 1)}")
    17 => ([holder, receiver, anyone, anyone][rng.below(4)], "CANCEL {seal} {handover}")
    18 | 22..=25 => (anyone, "BROKEN {seal}")
    19 => (holder, "CLOSE {seal}")
    35..=47 => (holder, "RELEASE {seal} {inspection}")
    48..=59 =>
      (holder, "RESEAL {seal} {inspection} {if rng.below(6) == 0 { seal } else { @bags.size }}")
    else => (inspectors[rng.below(3)], "INSPECT {seal} {some_verdict(bag, edit rng)}")
  }

  (if rng.below(8) == 0 { everyone[rng.below(everyone.size)] } else { party }, request)
}

// The outermost pouch around some other, so that pouches often end up side by side.
fn Model.some_packer(self, edit rng: random.Rng) -> Int {
  @outward(@bags[rng.below(@bags.size)]).reversed()[0].seal
}

fn Model.some_item(self, edit rng: random.Rng) -> Text {
  if rng.below(4) == 0 and rng.choice(@missing) is some(line) { return line.cut(' ').0 }
  "ITEM-{rng.below(12)}"
}

fn Model.some_correction(self, bag: Bag, edit rng: random.Rng) -> Text {
  var items = bag.items.filter(_ => rng.below(4) > 0)
  for _ in 0..rng.below(3) { items.push_unique(@some_item(edit rng)) }
  rng.shuffle(edit items)
  items.map(it => " {it}").join("")
}

fn some_verdict(bag: Bag, edit rng: random.Rng) -> Text {
  if rng.below(2) == 0 { return "intact" }

  var missing = bag.items.filter(_ => rng.below(2) == 0)
  if rng.below(4) == 0 { missing.push_unique("ITEM-{rng.below(12)}") }
  rng.shuffle(edit missing)
  "broken" + missing.map(it => " {it}").join("")
}
