// Parses a line into a request. README.md lists the commands.
import ./names { Item, Seal }
import ./steps { Action }

pub type Request = record(Seal, Action)

pub type BadLine = unknown_command | bad_arguments

// Returns the token in a connection's first line.
pub fn parse_sign_in(line: [u8]) -> Str? {
  ["AUTH", token] = (try line.utf8()).words().list()[..] else return none
  token
}

pub fn parse(line: [u8]) -> Request fails BadLine {
  text = line.utf8() else fail BadLine.unknown_command
  words = text.words().list()
  match words[..] {
    ["REGISTER", seal, ..] => :record(parse_seal(seal), :register(parse_items(words[2..])))
    ["REGISTER", ..] => fail BadLine.bad_arguments
    else => fail BadLine.unknown_command
  }
}

fn parse_seal(word: Str) -> Seal { names.parse_seal(word) else fail BadLine.bad_arguments }

fn parse_items(words: [Str]) -> List<Item> {
  items = words.map(word => names.parse_item(word) else fail BadLine.bad_arguments)
  if Set.of(items).size != items.size { fail BadLine.bad_arguments }
  items
}

expect parse("REGISTER 07 a b") == :record(7, :register(["A", "B"]))
expect parse("REGISTER 7") == :record(7, :register([]))

expect parse(
  each("REGISTER", "REGISTER x", "REGISTER 7 a A", "REGISTER 7 a,b")
) fails :bad_arguments

expect parse(each("", "register 7", "AUTH again")) fails :unknown_command
