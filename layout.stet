// Where the calculated blocks lie in the region.

import ./graph { Block, Length }
import ./region { Placement }

pub type Layout {
  // Calculated blocks lie below this offset, and the originals lie from there on.
  pub readonly room: Size,
  // The blocks that are in memory, in order of offset. The holes are what's between them.
  pub readonly residents: List<Placement> = [],
  // The offset of each block that's among the residents.
  offsets: SideTable<Block, Size?> = SideTable.new(),
}
  claim every resident in @residents { resident.offset + resident.size <= @room }
  claim every j in 0..@residents.size {
    every i in 0..j {
      @residents[i].offset + @residents[i].size <= @residents[j].offset
    }
  }

pub fn Layout.new(room: Size) -> Layout { Layout { room } }

// Makes this many blocks known. The new ones aren't in memory.
pub fn Layout.cover(edit self, block_count: Size) { @offsets.items.grow_to(block_count, none) }

pub fn Layout.locate(self, block: Block) -> Placement? {
  claim if result is some(placement) { placement.block == block and @residents.has(placement) }

  placement = @residents[@count_below(try @offsets[block])]
  if placement.block != block { panic("a block's offset leads to its own placement") }
  placement
}

// Returns the first resident at or above an offset.
pub fn Layout.block_from(self, offset: Size) -> Block? {
  @residents.get(@count_below(offset))?.block
}

pub fn Layout.has(self, block: Block) -> Bool { @offsets[block] is not none }

// Hole i is the one just below resident i, and the last is above them all. Any may be empty.
pub fn Layout.hole_start(self, i: Size) -> Int {
  if i == 0 { 0 } else { @residents[i - 1].end() }
}

pub fn Layout.hole_end(self, i: Size) -> Size {
  if i == @residents.size { @room } else { @residents[i].offset }
}

// Returns the start of the smallest hole that fits, and the lowest if several tie.
pub fn Layout.best_hole(self, size: Length) -> Size? {
  var best: Size? = none, best_size = Int.max_value()
  for i in 0..=@residents.size {
    hole_size = @hole_end(i) - @hole_start(i)
    if size <= hole_size < best_size { (best, best_size) = (@hole_start(i), hole_size) }
  }

  best
}

pub data Gap { offset: Size, size: Size }

// Returns the holes that there would be if only some blocks were kept, in order.
pub fn Layout.gaps_between(self, is_kept: fn(Block) -> Bool) -> List<Gap> {
  var gaps = List<Gap>(), offset = 0
  for resident in @residents {
    if not is_kept(resident.block) { continue }
    gaps.push(Gap { offset, size: resident.offset - offset })
    offset = resident.end()
  }

  gaps.push(Gap { offset, size: @room - offset })
  gaps
}

pub fn Layout.overlapping(self, offset: Size, size: Size) -> List<Placement> {
  rest = @residents[@residents.partition_point(resident => resident.end() <= offset)..]
  copy rest[..rest.partition_point(resident => resident.offset < offset + size)]
}

// Drops every block that overlaps a range, and returns where they were.
pub fn Layout.clear(edit self, offset: Size, size: Size) -> List<Placement> {
  from = @residents.partition_point(resident => resident.end() <= offset)
  to = from + @residents[from..].partition_point(resident => resident.offset < offset + size)
  dropped = copy @residents[from..to]
  for victim in dropped { @offsets[victim.block] = none }
  @residents.remove_range(from, to)
  dropped
}

pub fn Layout.is_free(self, placement: Placement) -> Bool {
  at = @count_below(placement.offset)
  @hole_start(at) <= placement.offset and placement.end() <= @hole_end(at)
}

fn Layout.count_below(self, offset: Size) -> Size {
  @residents.partition_point(resident => resident.offset < offset)
}

pub fn Layout.insert(edit self, placement: Placement) {
  require not @has(placement.block), @is_free(placement)

  @residents.insert(@count_below(placement.offset), placement)
  @offsets[placement.block] = placement.offset
}

// Gives up the end of the room, and returns the blocks that were there.
pub fn Layout.shrink(edit self, size: Length) -> List<Placement> {
  require size <= @room

  dropped = @clear(@room - size, size)
  @room -= size
  dropped
}
