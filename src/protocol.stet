// Parses a line into a request. README.md lists the commands.
import ./names { Item, Party, Seal }
import ./queries { Listing }
import ./steps { Action }

pub type Request = record(Seal, Action) | status(Seal) | list(Listing)

pub type BadLine = unknown_command | bad_arguments

// Returns the token in a connection's first line.
pub fn parse_sign_in(line: [u8]) -> Str? {
  ["AUTH", token] = (try line.utf8()).words().list()[..] else return none
  token
}

pub fn parse(line: [u8]) -> Request fails BadLine {
  text = line.utf8() else fail BadLine.unknown_command
  words = text.words().list()
  match words[..] {
    ["REGISTER", seal, ..] => :record(parse_seal(seal), :register(parse_items(words[2..])))
    ["CORRECT", seal, ..] => :record(parse_seal(seal), :correct(parse_items(words[2..])))
    ["NEST", inner, outer] => :record(parse_seal(inner), :nest(parse_seal(outer)))
    ["OFFER", seal, receiver] => :record(parse_seal(seal), :offer(parse_party(receiver)))
    ["ACK", seal, handover] => :record(parse_seal(seal), :acknowledge(parse_step_number(handover)))
    ["CANCEL", seal, handover] => :record(parse_seal(seal), :cancel(parse_step_number(handover)))
    ["BROKEN", seal] => :record(parse_seal(seal), :report_broken)
    ["CLOSE", seal] => :record(parse_seal(seal), :close)
    ["INSPECT", seal, "intact"] => :record(parse_seal(seal), :inspect(:intact))
    ["INSPECT", seal, "broken", ..] =>
      :record(parse_seal(seal), :inspect(:broken(parse_items(words[3..]))))
    ["RELEASE", seal, inspection] =>
      :record(parse_seal(seal), :release(parse_step_number(inspection)))
    ["RESEAL", seal, inspection, new_seal] =>
      :record(parse_seal(seal), :reseal(parse_step_number(inspection), parse_seal(new_seal)))
    ["STATUS", seal] => :status(parse_seal(seal))
    ["CHAIN", seal] => :list(:chain(parse_seal(seal)))
    ["QUARANTINE"] => :list(:quarantine)
    ["MISSING"] => :list(:missing)
    [word, ..] if is_command(word) => fail BadLine.bad_arguments
    else => fail BadLine.unknown_command
  }
}

fn is_command(word: Str) -> Bool {
  word is "REGISTER" | "NEST" | "OFFER" | "ACK" | "CANCEL" | "BROKEN" | "CLOSE" | "INSPECT"
    | "RELEASE" | "RESEAL" | "CORRECT" | "STATUS" | "CHAIN" | "QUARANTINE" | "MISSING"
}

fn parse_seal(word: Str) -> Seal { names.parse_seal(word) else fail BadLine.bad_arguments }

fn parse_party(word: Str) -> Party { Party.of(word) else fail BadLine.bad_arguments }

fn parse_step_number(word: Str) -> Size {
  number = word.parse_digits(10) else fail BadLine.bad_arguments
  Size.of(number) else fail BadLine.bad_arguments
}

fn parse_items(words: [Str]) -> List<Item> {
  items = words.map(word => names.parse_item(word) else fail BadLine.bad_arguments)
  if Set.of(items).size != items.size { fail BadLine.bad_arguments }
  items
}

expect parse("REGISTER 07 a b") == :record(7, :register(["A", "B"]))
expect parse("REGISTER 7") == :record(7, :register([]))

expect parse(
  each("REGISTER", "REGISTER x", "REGISTER 7 a A", "REGISTER 7 a,b")
) fails :bad_arguments

expect parse("CORRECT 07 b a") == :record(7, :correct(["B", "A"]))
expect parse("CORRECT 7") == :record(7, :correct([]))
expect parse(each("CORRECT", "CORRECT x", "CORRECT 7 a A", "CORRECT 7 a,b")) fails :bad_arguments

expect parse(each("", "register 7", "AUTH again")) fails :unknown_command

expect parse(
  each(
    "OFFER 7",
    "OFFER 7 Bo",
    "ACK 7",
    "ACK 7 -1",
    "RELEASE 7",
    "RESEAL 7 8",
    "MISSING 7",
    "STATUS 7 8",
  )
) fails :bad_arguments

expect parse("INSPECT 7 broken b a") == :record(7, :inspect(:broken(["B", "A"])))

expect parse(
  each("INSPECT 7", "INSPECT 7 INTACT", "INSPECT 7 intact a", "INSPECT 7 broken a A")
) fails :bad_arguments
