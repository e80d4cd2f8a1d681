// What's kept of a line is compared with the line itself, by what each is parsed as.
import random
import ./protocol { BadLine, Request }

type Parsed = request(Request) | bad(BadLine)

fn parsed(line: [u8]) -> Parsed {
  :request(protocol.parse(line) catch problem { return :bad(problem) })
}

fn kept(line: Str, room: Int, edit rng: random.Rng) -> Line {
  var reader = Reader { room }
  for piece in line.bytes.chunks([1, 7, 100, 4_096][rng.below(4)]) { reader.add(piece) }
  reader.line()
}

fn pick(edit rng: random.Rng, choices: [Str]) -> Str { choices[rng.below(choices.size)] }

// Most are valid. They have padding of each kind, and items that begin as others do.
fn some_line(edit rng: random.Rng) -> Text {
  start =
    pick(edit rng, ["REGISTER #", "CORRECT #", "INSPECT # broken", "RESEAL # # #", "STATUS #"])
  var words = start.words().map(word => {
    if word != "#" { return Text(word) }
    "0".repeat([0, 64, 65, 66, 9_000][rng.below(5)])
      + pick(edit rng, ["0", "7", "100", "999999999999999999"])
  })

  is_list = words[0] is not "RESEAL" | "STATUS"
  for number in 0..if is_list or rng.below(4) == 0 { rng.below(300) } else { 0 } {
    words.push("{number}".pad_start(if rng.below(10) == 0 { 64 } else { 1 }, '0'))
  }

  if rng.below(3) == 0 {
    odd = pick(edit rng, ["0", "1", "é", ","]).repeat([1, 64, 65, 66, 131, 9_000][rng.below(6)])
    words.insert(rng.below(words.size + 1), odd)
  }

  words.map(word => pick(edit rng, [" ", " ", "  ", "\t", " \r "]) + word).join("")
}

test "a line that there's room for means what it did" (seed: u64) {
  var rng = random.new(seed)
  line = some_line(edit rng)
  whole = kept(line, Int.max_value(), edit rng)
  expect not whole.is_partial and parsed(whole.text) == parsed(line)
}

test "a valid line is never taken for a malformed one, and only a list is left partial" (
  seed: u64,
) {
  var rng = random.new(seed)
  line = some_line(edit rng)
  start = kept(line, least_room + rng.below(least_room), edit rng)
  if not start.is_partial or parsed(start.text) is :bad(_) {
    expect parsed(start.text) == parsed(line)
  } else {
    expect parsed(start.text)
      is :request(:record(_, :register(_) | :correct(_) | :inspect(:broken(_))))
  }
}
