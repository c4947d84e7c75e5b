// Where each block is, as the caller knows it. The planner proposes each change and names the
// neighbor that it needs, and this checks it in constant time.

import ./graph { Block, Length }

// A block, and the part of the region that it occupies.
pub data Placement { block: Block, offset: Size, size: Length }

pub fn Placement.end(self) -> Int { @offset + @size }

pub spec fn are_apart(a: Placement, b: Placement) -> Bool {
  a.offset + a.size <= b.offset or b.offset + b.size <= a.offset
}

// Where the calculated blocks are at one moment.
pub type Scene = SpecMap<Block, Placement>

// A block owns the hole below it, which starts at `floor` and may be empty.
data Plot { place: Placement, floor: Size }

pub type Region {
  pub readonly capacity: Size,
  // Calculated blocks lie below this offset, and the originals lie from there on.
  pub readonly room: Size,
  // The start of the hole that's above all of the calculated blocks.
  top_floor: Size = 0,
  // One for each block that's in memory, in no order.
  plots: List<Plot> = [],
  // The position of each block's plot. A missing block's is left over, and means nothing.
  positions: SideTable<Block, u32> = SideTable.new(),
}
  claim @top_floor <= @room <= @capacity
  claim every at, plot in @plots {
    @positions.get(plot.place.block) is some(position) and position == at
  }

  claim every plot in @plots {
    plot.floor <= plot.place.offset
      and plot.place.end() <= @capacity
      and (plot.place.end() <= @top_floor or @room <= plot.floor)
  }

  claim every i, first in @plots {
    every j, second in @plots {
      i == j or first.place.end() <= second.floor or second.place.end() <= first.floor
    }
  }

pub fn Region.new(capacity: Size) -> Region { Region { capacity, room: capacity } }

pub spec fn Region.block_count(self) -> Int { @positions.items.size }

// Makes the next block known. It isn't in memory yet.
pub fn Region.add_block(edit self) {
  claim @keeps_originals_of(old self)
  claim every block: Block { @place_of(block) == (old self).place_of(block) }

  @positions.push(0)
}

inline fn Region.position(self, block: Block) -> Size? {
  at = Int(@positions[block])
  if at < @plots.size and @plots[at].place.block == block { at } else { none }
}

pub inline fn Region.locate(self, block: Block) -> Placement? { @plots[try @position(block)].place }

// Lists where some blocks are. They're all in memory.
pub inline fn Region.find_all(self, blocks: [Block], edit places: List<Placement>) {
  proved require every block in blocks { @place_of(block) is not none }
  claim places.size == blocks.size
  claim every i, place in places { place.block == blocks[i] and @place_of(blocks[i]) == place }

  places.clear()
  for block in blocks {
    places.push(@locate(block) else panic("the caller proves that it's there"))
  }
}

// It's like `locate`, but takes any number for a block.
pub spec fn Region.place_of(self, block: Block) -> Placement? {
  if Int(block) < @positions.items.size { @locate(block) } else { none }
}

pub spec fn Region.calculated_place(self, block: Block) -> Placement? {
  if @place_of(block) is some(place) and place.offset < @room { place } else { none }
}

pub spec fn Region.shows(self, scene: Scene) -> Bool {
  every block: Block { scene.get(block) == @calculated_place(block) }
}

// Whether the other blocks are all where they were.
spec fn Region.keeps_all_but(self, block: Block, earlier: Region) -> Bool {
  @capacity == earlier.capacity and @block_count() == earlier.block_count() and every other: Block {
    if other != block { @place_of(other) == earlier.place_of(other) }
  }
}

// Returns the calculated blocks that are in memory, in order of offset.
pub fn Region.residents(self) -> List<Placement> {
  claim every place in result { @place_of(place.block) == place and place.end() <= @room }
  claim every block: Block {
    if @place_of(block) is some(place) and place.offset < @room { result.has(place) }
  }

  claim every j, upper in result {
    every i in 0..j { result[i].end() <= upper.offset }
  }

  var found = @plots.map(plot => plot.place).into_filtered(place => place.offset < @room)
  found.sort_by_int(place => place.offset)
  found
}

// The position of a calculated block that's in memory.
inline fn Region.resident(self, block: Block) -> Size {
  at = @position(block) else panic("a plan names only blocks that are in memory")
  if @plots[at].place.offset >= @room { panic("a plan leaves the originals alone") }
  at
}

// Frees a calculated block, and returns where it was. `above` is the next one up, if there is one.
pub inline fn Region.remove(edit self, block: Block, above: Block?) -> Placement {
  claim @keeps_originals_of(old self)
  claim (old self).place_of(block) == result and result.offset < @room == old @room
  claim @place_of(block) is none and @keeps_all_but(block, old self)

  at = @resident(block)
  plot = @plots[at]
  edit floor = if above is some(next) { @plots[@resident(next)].floor } else { @top_floor }
  if floor != plot.place.end() { panic("a block's space goes to the next one up") }
  floor = plot.floor

  @positions[@plots[@plots.size - 1].place.block] = u32(at)
  @plots.swap_remove(at)
  plot.place
}

// Whether a block is missing, and its place is in the hole below `above`, or else in the top one.
pub inline fn Region.can_insert(self, place: Placement, above: Block?) -> Bool {
  claim if result {
    place.end() <= @room and every block: Block {
      if @place_of(block) is some(other) { block != place.block and are_apart(other, place) }
    }
  }

  if @position(place.block) is not none { return false }
  next = above else return @top_floor <= place.offset and place.end() <= @room
  plot = @plots[@resident(next)]
  plot.floor <= place.offset and place.end() <= plot.place.offset
}

pub inline fn Region.insert(edit self, place: Placement, above: Block?) {
  require @can_insert(place, above)
  claim @keeps_originals_of(old self)
  claim @room == old @room
  claim @place_of(place.block) == place and @keeps_all_but(place.block, old self)

  edit floor = if above is some(next) { @plots[@resident(next)].floor } else { @top_floor }
  plot = Plot { place, floor: replace(edit floor, place.end()) }
  @positions[place.block] = u32(@plots.size)
  @plots.push(plot)
}

// Gives the end of the room to a missing block, for good. That part has to be free.
pub fn Region.add_original(edit self, block: Block, size: Length) -> Placement {
  require @position(block) is none, @top_floor + size <= @room
  claim @keeps_all_but(block, old self) and @room == old @room - size
  claim every other: Block {
    if other != block {
      @is_original(other) == (old self).is_original(other)
        and if @is_original(other) { @locate(other) == (old self).locate(other) }
    }
  }

  claim @is_original(block)
    and @locate(block) == result
    and result.block == block
    and result.size == size

  @room -= size
  place = Placement { block, offset: @room, size }
  @positions[block] = u32(@plots.size)
  @plots.push(Plot { place, floor: @room })
  place
}

pub spec fn Region.is_original(self, block: Block) -> Bool {
  Int(block) < @positions.items.size and @locate(block) is some(place) and place.offset >= @room
}

pub spec fn Region.keeps_originals_of(self, earlier: Region) -> Bool {
  @capacity == earlier.capacity and every block: Block {
    @is_original(block) == earlier.is_original(block)
      and if earlier.is_original(block) { @locate(block) == earlier.locate(block) }
  }
}
