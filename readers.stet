// A list for each block, of the blocks that read it. They all share one allocation.

import ./graph { Block }

// A list's room is a power of two, and the list moves when that's full.
data Span { from: Size = 0, count: u32 = 0, room: u32 = 0 }

pub type Readers {
  spans: SideTable<Block, Span> = SideTable.new(),
  lists: List<Block> = [],
  // Where the lists that have moved used to be, by the log of their room.
  vacated: List<List<Size>> = [],
}
  claim every span in @spans.items {
    span.count <= span.room and span.from + span.room <= @lists.size
  }

  // No two lists overlap, and nor do the places that they could move to.
  claim every i, span in @spans.items {
    every j, other in @spans.items {
      i == j or are_apart(span.from, span.room, other.from, other.room)
    }
  }

  claim every log, places in @vacated {
    every from in places {
      from + room_for(log) <= @lists.size
        and every span in @spans.items { are_apart(from, room_for(log), span.from, span.room) }
    }
  }

  claim every log, places in @vacated {
    every i, from in places {
      every other_log, others in @vacated {
        every j, other in others {
          (log == other_log and i == j)
            or are_apart(from, room_for(log), other, room_for(other_log))
        }
      }
    }
  }

spec fn room_for(log: Int) -> Int {
  opaque

  claim result >= 0

  if 0 <= log < 64 { 1 << log } else { 0 }
}

spec fn are_apart(from: Int, size: Int, other_from: Int, other_size: Int) -> Bool {
  from + size <= other_from or other_from + other_size <= from
}

pub spec fn Readers.block_count(self) -> Int { @spans.items.size }

spec fn Readers.list(self, input: Block) -> [Block] {
  span = @spans.get(input) else return []
  @lists[span.from..span.from + span.count]
}

pub spec fn Readers.has(self, input: Block, reader: Block) -> Bool {
  opaque
  @list(input).has(reader)
}

// Whether it differs from an earlier one only in whether this block reads this input.
spec fn Readers.is_same_except(self, input: Block, reader: Block, earlier: Readers) -> Bool {
  @block_count() == earlier.block_count() and every source: Block {
    every block: Block {
      (source == input and block == reader) or @has(source, block) == earlier.has(source, block)
    }
  }
}

pub fn Readers.new() -> Readers {
  claim result.block_count() == 0
  claim every input: Block {
    every reader: Block { not result.has(input, reader) }
  }

  Readers {}
}

// Makes the next block known, as a reader of these inputs.
pub fn Readers.add_block(edit self, inputs: [Block]) {
  claim @block_count() == (old self).block_count() + 1
  claim every input: Block {
    every reader: Block {
      @has(input, reader)
        == ((old self).has(input, reader)
          or (Int(reader) == (old self).block_count() and inputs.has(input)))
    }
  }

  block = Block(@spans.items.size)
  @spans.push(Span {})
  for input in inputs {
    if @of(input).last() != block { @add(input, block) }
  }
}

pub inline fn Readers.of(self, input: Block) -> [Block] {
  claim every reader: Block { result.has(reader) == @has(input, reader) }

  span = @spans[input]
  @lists[span.from..span.from + span.count]
}

fn Readers.add(edit self, input: Block, reader: Block) {
  claim @has(input, reader) and @is_same_except(input, reader, old self)

  if @spans[input].count == @spans[input].room { @grow(input) }
  edit span = @spans[input]
  @lists[span.from + span.count] = reader
  span.count += 1
}

// Records that a block reads other inputs from now on.
pub fn Readers.move(edit self, reader: Block, from: [Block], to: [Block]) {
  proved require every input: Block { @has(input, reader) == from.has(input) }
  claim @block_count() == (old self).block_count()
  claim every input: Block {
    every block: Block {
      @has(input, block)
        == if block == reader { to.has(input) } else { (old self).has(input, block) }
    }
  }

  if from == to { return }
  (before, after) = (Set.of(from), Set.of(to))
  for input in before {
    invariant @block_count() == (old self).block_count() and every source: Block {
      every block: Block {
        @has(source, block)
          == if block == reader {
            before.has(source) and (after.has(source) or _rest.has(source))
          } else {
            (old self).has(source, block)
          }
      }
    }

    if not after.has(input) { @remove(input, reader) }
  }

  for input in after {
    invariant @block_count() == (old self).block_count() and every source: Block {
      every block: Block {
        @has(source, block)
          == if block == reader {
            after.has(source) and (before.has(source) or not _rest.has(source))
          } else {
            (old self).has(source, block)
          }
      }
    }

    if not before.has(input) { @add(input, reader) }
  }
}

// The list keeps its room.
fn Readers.remove(edit self, input: Block, reader: Block) {
  claim not @has(input, reader) and @is_same_except(input, reader, old self)

  while @of(input).find(reader) is some(at) {
    invariant @is_same_except(input, reader, old self)
    decreases @spans[input].count

    edit span = @spans[input]
    span.count -= 1
    @lists[span.from + at] = @lists[span.from + span.count]
  }
}

fn Readers.grow(edit self, input: Block) {
  claim @block_count() == (old self).block_count() and @spans[input].count < @spans[input].room
  claim every source: Block { @list(source) == (old self).list(source) }

  edit span = @spans[input]
  log = span.room.bit_width()
  @vacated.grow_to(log + 1, [])
  from = @vacated[log].pop() else @lists.size
  @lists.grow_to(from + (1 << log), input)
  @lists.copy_items(span.from, from, span.count)
  if span.room > 0 { @vacated[log - 1].push(span.from) }
  span = Span { from, count: span.count, room: u32(1 << log) }
}
