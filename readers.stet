// A list for each block, of the blocks that read it. They all share one allocation.

import ./graph { Block }

// A list's room is a power of two, and the list moves when that's full.
data Span { from: Size = 0, count: u32 = 0, room: u32 = 0 }

pub type Readers {
  spans: SideTable<Block, Span> = SideTable.new(),
  lists: List<Block> = [],
  // Where the lists that have moved used to be, by the log of their room.
  vacated: List<List<Size>> = [],
}

pub fn Readers.new() -> Readers { Readers {} }

// Makes the next block known. Nothing reads it yet.
pub fn Readers.add_block(edit self) { @spans.push(Span {}) }

// A reader that has just been added is the last.
pub inline fn Readers.of(self, input: Block) -> [Block] {
  span = @spans[input]
  @lists[span.from..span.from + span.count]
}

pub fn Readers.add(edit self, input: Block, reader: Block) {
  if @spans[input].count == @spans[input].room { @grow(input) }
  edit span = @spans[input]
  @lists[span.from + span.count] = reader
  span.count += 1
}

// Records that a block reads other inputs from now on.
pub fn Readers.move(edit self, reader: Block, from: [Block], to: [Block]) {
  if from == to { return }
  (before, after) = (Set.of(from), Set.of(to))
  for input in before {
    if not after.has(input) { @remove(input, reader) }
  }

  for input in after {
    if not before.has(input) { @add(input, reader) }
  }
}

// The list keeps its room.
fn Readers.remove(edit self, input: Block, reader: Block) {
  while @of(input).find(reader) is some(at) {
    edit span = @spans[input]
    span.count -= 1
    @lists[span.from + at] = @lists[span.from + span.count]
  }
}

fn Readers.grow(edit self, input: Block) {
  edit span = @spans[input]
  log = span.room.bit_width()
  @vacated.grow_to(log + 1, [])
  from = @vacated[log].pop() else @lists.size
  @lists.grow_to(from + (1 << log), input)
  @lists.copy_items(span.from, from, span.count)
  if span.room > 0 { @vacated[log - 1].push(span.from) }
  span = Span { from, count: span.count, room: u32(1 << log) }
}
