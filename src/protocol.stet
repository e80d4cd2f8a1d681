// Parses a line into a request. README.md lists the commands.
import ./names { Item, Party, Seal }
import ./queries { Listing }
import ./steps { Action, Verdict }

pub type Request = record(Seal, Action) | status(Seal) | list(Listing)

pub type BadLine = unknown_command | bad_arguments

// Returns the token in a connection's first line.
pub fn parse_sign_in(line: [u8]) -> Str? {
  ["AUTH", token] = (try line.utf8()).words().list()[..] else return none
  token
}

pub fn parse(line: [u8]) -> Request fails BadLine {
  text = line.utf8() else fail BadLine.unknown_command
  words = text.words().list()
  command = words.first() else fail BadLine.unknown_command
  var arguments = Arguments { rest: words[1..] }
  request: Request = match command {
    "REGISTER" => :record(arguments.seal(), :register(arguments.items()))
    "CORRECT" => :record(arguments.seal(), :correct(arguments.items()))
    "NEST" => :record(arguments.seal(), :nest(arguments.seal()))
    "OFFER" => :record(arguments.seal(), :offer(arguments.party()))
    "ACK" => :record(arguments.seal(), :acknowledge(arguments.step_number()))
    "CANCEL" => :record(arguments.seal(), :cancel(arguments.step_number()))
    "BROKEN" => :record(arguments.seal(), :report_broken)
    "CLOSE" => :record(arguments.seal(), :close)
    "INSPECT" => :record(arguments.seal(), :inspect(arguments.verdict()))
    "RELEASE" => :record(arguments.seal(), :release(arguments.step_number()))
    "RESEAL" => :record(arguments.seal(), :reseal(arguments.step_number(), arguments.seal()))
    "STATUS" => :status(arguments.seal())
    "CHAIN" => :list(:chain(arguments.seal()))
    "QUARANTINE" => :list(:quarantine)
    "MISSING" => :list(:missing)
    else => fail BadLine.unknown_command
  }

  if not arguments.rest.is_empty() { fail BadLine.bad_arguments }
  request
}

// The words after a command. Each method takes the next argument off the front.
type Arguments { rest: [Str] }

fn Arguments.word(edit self) -> Str {
  word = @rest.first() else fail BadLine.bad_arguments
  @rest = @rest[1..]
  word
}

fn Arguments.seal(edit self) -> Seal { names.parse_seal(@word()) else fail BadLine.bad_arguments }

fn Arguments.party(edit self) -> Party { Party.of(@word()) else fail BadLine.bad_arguments }

fn Arguments.step_number(edit self) -> Size {
  number = @word().parse_digits(10) else fail BadLine.bad_arguments
  Size.of(number) else fail BadLine.bad_arguments
}

fn Arguments.verdict(edit self) -> Verdict {
  match @word() {
    "intact" => :intact
    "broken" => :broken(@items())
    else => fail BadLine.bad_arguments
  }
}

// A list takes all the words that are left.
fn Arguments.items(edit self) -> List<Item> {
  items = @rest.map(word => names.parse_item(word) else fail BadLine.bad_arguments)
  if Set.of(items).size != items.size { fail BadLine.bad_arguments }
  @rest = []
  items
}

expect parse("REGISTER 07 a b") == :record(7, :register(["A", "B"]))
expect parse("REGISTER 7") == :record(7, :register([]))

expect parse(
  each("REGISTER", "REGISTER x", "REGISTER 7 a A", "REGISTER 7 a,b")
) fails :bad_arguments

expect parse("CORRECT 07 b a") == :record(7, :correct(["B", "A"]))
expect parse("CORRECT 7") == :record(7, :correct([]))
expect parse(each("CORRECT", "CORRECT x", "CORRECT 7 a A", "CORRECT 7 a,b")) fails :bad_arguments

expect parse(each("", "register 7", "AUTH again")) fails :unknown_command

expect parse(
  each(
    "OFFER 7",
    "OFFER 7 Bo",
    "ACK 7",
    "ACK 7 -1",
    "RELEASE 7",
    "RESEAL 7 8",
    "MISSING 7",
    "STATUS 7 8",
  )
) fails :bad_arguments

expect parse("INSPECT 7 broken b a") == :record(7, :inspect(:broken(["B", "A"])))

expect parse(
  each("INSPECT 7", "INSPECT 7 INTACT", "INSPECT 7 intact a", "INSPECT 7 broken a A")
) fails :bad_arguments
