// Reads a request's line, in no more memory than its connection can have.
//
// The runtime stops a connection that takes too much, and may leave it just 64 KB once the ledger
// is full. The longest line doesn't fit in that, and its items take megabytes to parse.
import runtime
import serving
import server/listener
import ./names

pub const max_size = 64 << 10

// A finding may repeat the longest list, after a longer start than the step that gave it.
const max_inspection_size = 65_600

// There's always room for a line of this size.
const short_size = 256

// A little more than it takes to read a line, parse it and hand its step to the engine.
const memory_per_byte = 4
const memory_per_word = 160
const least_room = short_size * memory_per_byte + short_size / 2 * memory_per_word

// Only a number can be longer than an item or a name, and only by its leading zeros. This many of
// those are kept, so that the word is still too long for anything else.
const max_zeros = names.max_size + 1

// A word that's still longer than this is malformed.
const max_word_size = 2 * max_zeros

const whitespace = ascii_set_where(c => c.is_space())

// `text` means what the line did. If there was room for only the line's start, that's either
// malformed or a step with part of its list.
pub data Line { text: List<u8>, is_partial: Bool = false }

pub fn Line.is_short(self) -> Bool { @text.size <= short_size }

pub fn read(edit connection: listener.Connection) -> Line {
  text = connection.read_line(short_size) catch :too_long { return read_long(edit connection) }
  Line { text }
}

fn read_long(edit connection: listener.Connection) -> Line {
  var reader = Reader { room: room_now() }
  loop {
    _ = connection.peek(1)  // This takes in 4 KB at most, where `fill_buffer` may take 64.
    (piece, after_line) = connection.buffered().cut('\n')
    has_ended = after_line is not none
    reader.add(piece)
    if reader.is_too_long() { fail listener.EndReason.too_long }

    connection.skip(piece.size + if has_ended { 1 } else { 0 })
    if has_ended { return reader.line() }
  }
}

fn room_now() -> Int {
  limit = runtime.read(:memory_limit) else return Int.max_value()

  // The first is only a sample, which may be from before the latest step.
  in_use = max(runtime.read(:memory) else 0, runtime.read(:memory_long_lived) else 0)
  max(serving.may_hold(in_use, limit), least_room)
}

// Keeps as many of a line's words as there's `room` for, without any padding.
type Reader {
  room: Int,
  text: List<u8> = [],
  is_partial: Bool = false,
  bytes_read: Size = 0,
  last_byte: u8 = 0,
  word_size: Size = 0,  // How much of the latest word has been kept, or 0 if that has ended.
  zeros: Size = 0,      // How many zeros that begins with.
}

fn Reader.is_too_long(self) -> Bool {
  // A carriage return at the end may be part of the line break.
  size = @bytes_read - if @last_byte == '\r' { 1 } else { 0 }
  size > if @text.words().first() is some("INSPECT") { max_inspection_size } else { max_size }
}

fn Reader.add(edit self, piece: [u8]) {
  @bytes_read += piece.size
  @last_byte = piece.last() else @last_byte

  var rest = piece
  while rest.find_in(whitespace) is some(end) {
    @add_to_word(rest[..end])
    @word_size = 0
    @zeros = 0
    rest = rest[end + 1..]
  }

  @add_to_word(rest)
}

fn Reader.add_to_word(edit self, part: [u8]) {
  if part.is_empty() { return }

  // A word that has begun is finished if it may be valid, or its start could pass for another.
  if @room <= 0 and (@word_size == 0 or @word_size > max_word_size) { @is_partial = true }
  if @is_partial { return }

  if @word_size == 0 {
    @text.push(' ')
    @room -= memory_per_word
  }

  zeros = if @zeros == @word_size { part.skip(0, "0") } else { 0 }
  padding = max(@zeros + zeros - max_zeros, 0)
  kept = part[padding..]
  @text.extend(kept)
  @zeros += zeros - padding
  @word_size += kept.size
  @room -= memory_per_byte * kept.size
}

fn Reader.line(take self) -> Line {
  if @is_partial {
    return Line { text: @text.trim_partial_char(), is_partial: true }
  }

  Line { text: take @text }
}
