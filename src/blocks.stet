// A list that only grows, a small block at a time, so that the ledger's memory never jumps.
//
// A full List doubles its room. Pouches that travel together would fill their chains at the same
// step, and that one step could double the whole ledger. So could a restart, since the room that a
// List takes depends on how it was filled.

const block_size = 128

pub type Blocks<T> { full: List<List<T>> = [], last: List<T> = [] }
  claim @last.size < block_size and every block in @full { block.size == block_size }

pub fn Blocks.new<T>() -> Blocks<T> {
  claim result.items().is_empty()

  Blocks {}
}

pub spec fn Blocks.items(self) -> List<T> {
  opaque
  List.filled_by(@full.size * block_size + @last.size, index => @item(index))
}

spec fn Blocks.item(self, index: Int) -> T {
  if index / block_size < @full.size {
    @full[index / block_size][index % block_size]
  } else {
    @last[index % block_size]
  }
}

pub spec fn Blocks.begins_with(self, start: Blocks<T>) -> Bool {
  start.items().size <= @items().size and identical(@items()[..start.items().size], start.items())
}

pub fn Blocks.size(self) -> Size {
  claim result == @items().size

  @full.size * block_size + @last.size
}

pub fn Blocks.at(self, index: Size) -> read T {
  require index < @size()
  claim identical(result, @items()[index])

  number = index / block_size
  if number < @full.size { @full[number][index % block_size] } else { @last[index % block_size] }
}

pub fn Blocks.push(edit self, take item: T) {
  claim identical(@items(), old @items() + [item])

  @last.push(item)
  if @last.size == block_size { @full.push(replace(edit @last, [])) }
}

pub fn Blocks.put(edit self, index: Size, take item: T) {
  require index < @size()
  claim identical(@items(), (old @items()).with_item_at(index, old item))

  number = index / block_size
  if number < @full.size {
    @full[number][index % block_size] = item
  } else {
    @last[index % block_size] = item
  }
}

// A plain copy would take less room than the same items do after a restart.
pub fn Blocks.refilled<T: Copy>(self) -> Blocks<T> {
  claim identical(result.items(), @items())

  var blocks = Blocks.new<T>()
  for index in 0..@size() { blocks.push(@at(index)) }
  blocks
}

test "blocks keep their items in order" {
  size = each(0, 1, block_size - 1, block_size, block_size + 1, 3 * block_size + 5)
  var blocks = Blocks.new<Int>()
  for item in 0..size { blocks.push(item) }
  expect List.filled_by(blocks.size(), index => blocks.at(index)) == List.filled_by(size, it => it)

  for index in 0..size { blocks.put(index, -index) }
  expect List.filled_by(size, index => blocks.at(index)) == List.filled_by(size, it => -it)
}
