// The limits on a line's size, and the largest findings.
import server/scenarios { start, write_bytes }
import ./helpers { ask, connect, given, with_server }
import ./story { play_story_to }

with scenarios

test "a line's limit doesn't count its line break, and the next line is read after it" {
  with_server(() => {
    (request, limit, answer) = each(
      ("STATUS 1", 65_536, "ERR unknown_pouch"),
      ("INSPECT 1 intact", 65_600, "ERR unknown_pouch"),
      ("REGISTER 2 INSPECT A", 65_536, "OK 1"),
    )
    (size, ending) = (each(256, 257, 4_096, limit, limit + 1), each("\n", "\r\n"))
    connect("ann")
    reply = write_bytes("ann", "{request.pad_end(size)}{ending}MISSING\n", 1s)
    expect reply.bytes() == if size > limit { "ERR too_long\n" } else { "{answer}\nOK 0\n" }
    expect reply.is_closed() == (size > limit)
  })
}

test "a number may have any count of leading zeros, but an item's count toward its size" {
  with_server(() => {
    play_story_to(88)
    seal = "0".repeat(5_000) + "601"
    expect ask("eve", "STATUS {seal}") == "OK sealed holder=eve"
    expect ask("eve", "CORRECT {seal} {"0".repeat(65)}") == "ERR bad_arguments"
    expect ask("eve", "CORRECT {seal} {"0".repeat(64)}") == "OK 89"
  })
}

// The numbers 0 to 1007, which fill all but a few bytes of a line.
fn padded_numbers() -> Text {
  List.filled_by(1_008, number => number.zero_pad(64)).join(" ")
}

test "an inspector can find all of the largest pouch's items missing" {
  with_server(() => {
    items = "{padded_numbers()} ABCD"
    expect "REGISTER 7 {items}".size == 65_535
    given(["ann REGISTER 7 {items}", "bo BROKEN 7"])
    expect ask("ida", "INSPECT 7 broken {items}") == "OK 3"
    expect ask("ann", "RESEAL 7 3 8") == "OK 4"
    missing = ask("ida", "MISSING")
    expect missing.starts_with("OK 1009\n") and missing.ends_with("\nABCD 7 ann 3")

    scenarios.kill()
    start([])
    expect ask("ida", "MISSING") == missing
  })
}

test "the longest list meets the longest seal" {
  with_server(() => {
    (items, seal) = ("{padded_numbers()} ABCDEF", 999_999_999_999_999_999)
    (correction, finding) = ("CORRECT 7 {items}", "INSPECT {seal} broken {items}")
    expect correction.size == 65_536 and finding.size == 65_560
    given(["ann REGISTER 7", "ann {correction}", "bo BROKEN 7", "ida INSPECT 7 broken"])
    given(["ann RESEAL 7 4 {seal}", "bo BROKEN {seal}"])
    expect ask("ida", finding) == "OK 7"

    for (party, line) in [
      ("ida", finding.pad_end(65_601, 'X')),
      ("ann", "REGISTER 8 {items}"),
      ("eve", "{correction}G"),
    ] {
      connect(party)
      reply = write_bytes(party, "{line}\n", 1s)
      expect reply.bytes() == "ERR too_long\n" and reply.is_closed()
    }
  })
}

// Different items that fill `size` bytes exactly, with the space before each.
fn list_of_size(size: Int, width: Int) -> Text {
  var items = "", number = 0
  while size - items.size > 65 {
    items.add(" {number.zero_pad(if size - items.size > 130 { width } else { 1 })}")
    number += 1
  }

  items + " ".pad_end(size - items.size, 'X')
}

// This asks the server how long the list can be. An auditor's line is read, but never recorded.
fn longest_list_after(start: Str, width: Int) -> Text {
  var fits = 1_000, too_long = 100_000
  while fits + 1 < too_long {
    size = (fits + too_long) / 2
    reply = ask("ida", start + " ".repeat(size))
    if reply == "ERR too_long" { too_long = size } else { fits = size }
  }

  list_of_size(fits, width)
}

test "whatever list a pouch can be given, one finding can name it all, under any seal" {
  set_time_limit(120s)
  with_server(() => {
    start = each("REGISTER 7", "CORRECT 7")
    items = longest_list_after(start, each(1, 64))
    if start == "CORRECT 7" { given(["ann REGISTER 7"]) }
    given(["ann {start}{items}", "bo BROKEN 7"])

    inspection = ask("ida", "INSPECT 7 broken").trim_prefix("OK ")
    seal = each(8, 999_999_999_999_999_999)
    given(["ann RESEAL 7 {inspection} {seal}", "bo BROKEN {seal}"])
    expect ask("ida", "INSPECT {seal} broken{items}").starts_with("OK ")
  })
}
