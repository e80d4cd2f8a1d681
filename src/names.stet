// What pouches, items and people are called. Each has one spelling here, so that a rule about "the
// same seal" or "the same item" can't be dodged by writing it another way.

// The most bytes in an item's reference or a party's name.
pub const max_size = 64

// A seal's number, which is also the name of its pouch.
pub type Seal = Int where 0 <= it <= 999_999_999_999_999_999

// An item's reference, such as MEMO-2027/14.
pub type Item = Text where is_item(it)

// A clerk, a courier or an auditor.
pub type Party = Text where is_party(it)

fn is_item(text: Str) -> Bool {
  1 <= text.size <= max_size
    and text.bytes.all(c => c is 'A'..='Z' | '0'..='9' | '-' | '_' | '.' | '/')
}

fn is_party(text: Str) -> Bool {
  1 <= text.size <= max_size and text.bytes.all(c => c is 'a'..='z' | '0'..='9' | '-' | '_' | '.')
}

pub fn parse_seal(word: Str) -> Seal? { Seal.of(try word.parse_digits(10)) }

pub fn parse_item(word: Str) -> Item? { Item.of(word.upper_ascii()) }

test parse_seal {
  "42"                  => 42
  "0042"                => 42
  "999999999999999999"  => 999_999_999_999_999_999
  "1000000000000000000" => none
  "+42"                 => none
  ""                    => none
}

test parse_item {
  "memo-2027/14" => "MEMO-2027/14"
  "mémo"         => none
  ""             => none
}
