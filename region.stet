// Where each block is, as the caller knows it.

import ./graph { Block, Length }
import ./keeps { Keeps }

// A block, and the part of the region that it occupies.
pub data Placement { block: Block, offset: Size, size: Length }

pub fn Placement.end(self) -> Int { @offset + @size }

pub spec fn are_apart(a: Placement, b: Placement) -> Bool {
  a.offset + a.size <= b.offset or b.offset + b.size <= a.offset
}

// Where the calculated blocks are at one moment.
pub type Scene = SpecMap<Block, Placement>

pub type Region {
  pub readonly capacity: Size,
  // Calculated blocks lie below this offset, and the originals lie from there on.
  pub readonly room: Size,
  // One for each block that's in memory, in no order.
  places: List<Placement> = [],
  // The position of each block's place. A missing block's is left over, and means nothing.
  positions: SideTable<Block, u32> = SideTable.new(),
  // A block that leaves memory is no longer kept.
  pub readonly kept: Keeps = Keeps.new(),
}
  claim @room <= @capacity
  claim every at, place in @places {
    @positions.get(place.block) is some(position) and position == at
  }

  // No block lies outside the region, or across the end of the room.
  claim every place in @places {
    place.end() <= @capacity and (place.end() <= @room or @room <= place.offset)
  }

  // No two share memory.
  claim every i, first in @places {
    every j, second in @places { i == j or are_apart(first, second) }
  }

  // Only a calculated block in memory is kept.
  claim every block, _ in @kept.blocks {
    @positions.get(block) is some(at)
      and @places.get(at) is some(place)
      and place.block == block
      and place.offset < @room
  }

pub fn Region.new(capacity: Size) -> Region { Region { capacity, room: capacity } }

pub spec fn Region.block_count(self) -> Int { @positions.items.size }

// Makes the next block known. It isn't in memory yet.
pub fn Region.add_block(edit self) {
  claim @has_originals_of(old self)
  claim every block: Block { @place_of(block) == (old self).place_of(block) }

  @positions.push(0)
}

inline fn Region.position(self, block: Block) -> Size? {
  at = Int(@positions[block])
  if at < @places.size and @places[at].block == block { at } else { none }
}

pub inline fn Region.locate(self, block: Block) -> Placement? { @places[try @position(block)] }

// Lists where some blocks are. They're all in memory.
pub inline fn Region.find_all(self, blocks: [Block], edit places: List<Placement>) {
  proved require every block in blocks { @place_of(block) is not none }
  claim never panics
  claim places.size == blocks.size
  claim every i, place in places { place.block == blocks[i] and @place_of(blocks[i]) == place }

  places.clear()
  for block in blocks { places.push(@locate(block) else never) }
}

// It's like `locate`, but takes any number for a block.
pub spec fn Region.place_of(self, block: Block) -> Placement? {
  if Int(block) < @positions.items.size { @locate(block) } else { none }
}

pub spec fn Region.calculated_place(self, block: Block) -> Placement? {
  if @place_of(block) is some(place) and place.offset < @room { place } else { none }
}

pub spec fn Region.shows(self, scene: Scene) -> Bool {
  every block: Block { scene.get(block) == @calculated_place(block) }
}

// Whether the other blocks are all where they were.
spec fn Region.is_same_except(self, block: Block, earlier: Region) -> Bool {
  @capacity == earlier.capacity and @block_count() == earlier.block_count() and every other: Block {
    if other != block { @place_of(other) == earlier.place_of(other) }
  }
}

// Returns the calculated blocks that are in memory, in order of offset.
pub fn Region.residents(self) -> List<Placement> {
  claim every place in result { @place_of(place.block) == place and place.end() <= @room }
  claim every block: Block {
    if @place_of(block) is some(place) and place.offset < @room { result.has(place) }
  }

  claim every j, upper in result {
    every i in 0..j { result[i].end() <= upper.offset }
  }

  var found = @places.filter(place => place.offset < @room)
  found.sort_by_int(place => place.offset)
  found
}

pub inline fn Region.is_kept(self, block: Block) -> Bool { @kept.blocks.has(block) }

// Whether it keeps just the blocks that an earlier region did, apart from some that were dropped.
pub spec fn Region.has_keeps_of(self, earlier: Region, drops: [Block]) -> Bool {
  every block: Block {
    @is_kept(block) == (earlier.is_kept(block) and not drops.has(block))
  }
}

pub fn Region.keep(edit self, block: Block) {
  proved require @calculated_place(block) is not none
  claim every other: Block {
    @is_kept(other) == (other == block or (old self).is_kept(other))
  }

  @kept.add(@places[@positions[block]])
}

pub inline fn Region.release(edit self, block: Block) {
  proved require @calculated_place(block) is not none
  claim every other: Block {
    @is_kept(other) == (other != block and (old self).is_kept(other))
  }

  @kept.remove(@places[@positions[block]])
}

// Frees a calculated block, and returns where it was.
pub inline fn Region.remove(edit self, block: Block) -> Placement {
  proved require @calculated_place(block) is not none
  claim never panics
  claim (old self).place_of(block) == result and @place_of(block) is none
  claim @is_same_except(block, old self) and @room == old @room
  claim every other: Block {
    @is_kept(other) == (other != block and (old self).is_kept(other))
  }

  @release(block)
  at = @positions[block]
  @positions[@places[@places.size - 1].block] = at
  @places.swap_remove(at)
}

// Whether a block is missing, and a place in the room is free for it.
pub spec fn Region.can_insert(self, place: Placement) -> Bool {
  place.end() <= @room and every block: Block {
    if @place_of(block) is some(other) { block != place.block and are_apart(other, place) }
  }
}

pub inline fn Region.insert(edit self, place: Placement) {
  proved require @can_insert(place)
  claim @place_of(place.block) == place
  claim @is_same_except(place.block, old self) and @room == old @room

  @positions[place.block] = u32(@places.size)
  @places.push(place)
}

// Gives the end of the room to a missing block, for good.
pub fn Region.add_original(edit self, block: Block, size: Length) -> Placement {
  proved require size <= @room and @can_insert(Placement { block, offset: @room - size, size })
  claim result == Placement { block, offset: @room, size } and @place_of(block) == result
  claim @is_same_except(block, old self) and @room == old @room - size
  claim every other: Block {
    @is_original(other) == (other == block or (old self).is_original(other))
  }

  place = Placement { block, offset: @room - size, size }
  @insert(place)
  @room -= size
  place
}

pub spec fn Region.is_original(self, block: Block) -> Bool {
  Int(block) < @positions.items.size and @locate(block) is some(place) and place.offset >= @room
}

pub spec fn Region.has_originals_of(self, earlier: Region) -> Bool {
  @capacity == earlier.capacity and every block: Block {
    @is_original(block) == earlier.is_original(block)
      and if earlier.is_original(block) { @locate(block) == earlier.locate(block) }
  }
}
