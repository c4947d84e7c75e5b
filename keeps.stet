// The blocks that the caller is coming back to, and the gaps that they leave.

import sorted { SortedMap }
import ./graph { Block, Length }
import ./region { Placement }

pub type Keeps {
  // Each one's size.
  pub readonly blocks: Map<Block, Length> = Map(),
  // Where each ends, by where it starts.
  ends: SortedMap<Int, Int> = SortedMap(),
  total_size: Int = 0,
}
  claim @ends.is_valid() and @total_size == @blocks.values().sum()

pub fn Keeps.new() -> Keeps {
  claim result.blocks.is_empty()

  Keeps {}
}

pub fn Keeps.add(edit self, place: Placement) {
  claim every block: Block {
    @blocks.has(block) == (block == place.block or (old @blocks).has(block))
  }

  if @blocks.has(place.block) { return }
  @blocks[place.block] = place.size
  _ = @ends.put(place.offset, place.end())
  @total_size += place.size
}

pub inline fn Keeps.remove(edit self, place: Placement) {
  claim never panics
  claim every block: Block {
    @blocks.has(block) == (block != place.block and (old @blocks).has(block))
  }

  size = @blocks.swap_remove(place.block) else return
  _ = @ends.remove(place.offset)
  @total_size -= size
}

// Whether the gaps come to more than `needed`, if the first `waste` of each doesn't count.
pub inline fn Keeps.leave_more_than(self, room: Size, needed: i128, waste: Int) -> Bool {
  // This is enough wherever they lie.
  if room - @total_size - i128(@blocks.size + 1) * waste > needed { return true }

  var found = 0, start = 0, places = @ends.pairs()
  for _ in 0..@ends.size {
    (offset, end) = places.next() else break
    found += max(offset - start - waste, 0)
    if found > needed { return true }
    start = end
  }

  found + max(room - start - waste, 0) > needed
}
