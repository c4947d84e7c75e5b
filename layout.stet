// Where the calculated blocks lie as a plan goes along: a linked list in order of offset, and its
// holes in bins by size.

import ./bins { Bins, Entry, grade }
import ./graph { Block, Cost, Length }
import ./region { Placement }

// A block has a slot for as long as it's in memory.
pub type Slot = index of Layout.residents

pub data Resident { offset: Size, end: Size, cost: Cost, block: Block, below: Slot, above: Slot }

pub fn Resident.place(self) -> Placement {
  Placement { block: @block, offset: @offset, size: @end - @offset }
}

// The list is a ring, which this slot closes. It "ends" at 0, and "starts" where the room ends.
pub const edge = Slot(0)

// Slots are handed out in groups of this many, which is a word of any set of them.
const group_size = 64

pub type Layout {
  pub readonly residents: List<Resident>,
  pub readonly resident_count: Size = 0,
  // A missing block's is the edge.
  slots: SideTable<Block, Slot> = SideTable.new(),
  // For each group, a bit for each slot that's free.
  vacancies: List<u64> = [~u64(1)],
  // Each hole that isn't empty, under the slot that's above it.
  holes: Bins = Bins.new(),
}

pub fn Layout.new(room: Size) -> Layout {
  var layout = Layout {
    residents: [
      Resident { offset: room, end: 0, cost: 0, block: Block(0), below: edge, above: edge },
    ],
  }

  layout.holes.cover(1)
  layout.list_hole(edge)
  layout
}

// Makes this many blocks known. The new ones aren't in memory.
pub fn Layout.cover(edit self, block_count: Size) { @slots.items.grow_to(block_count, edge) }

// Calculated blocks lie below this offset, and the originals lie from there on.
pub fn Layout.room(self) -> Size { @residents[edge].offset }

pub inline fn Layout.has(self, block: Block) -> Bool { @slots[block] != edge }

pub inline fn Layout.slot_of(self, block: Block) -> Slot? {
  if @has(block) { @slots[block] } else { none }
}

pub inline fn Layout.block_in(self, slot: Slot) -> Block? {
  if slot == edge { none } else { @residents[slot].block }
}

// The start of the hole below a slot, which may be empty.
pub inline fn Layout.hole_start(self, slot: Slot) -> Size { @residents[@residents[slot].below].end }

// The end of the hole above a slot.
pub inline fn Layout.hole_end(self, slot: Slot) -> Size {
  @residents[@residents[slot].above].offset
}

// Returns the residents in order of offset.
pub fn Layout.in_order(self) -> List<Slot> {
  var slots = List<Slot>(), slot = edge
  for _ in 0..@resident_count {
    slot = @residents[slot].above
    slots.push(slot)
  }

  slots
}

// Where a block can go, and the lowest resident that ends after that offset, or else the edge.
pub data Site { offset: Size, next: Slot }

pub inline fn Layout.site_below(self, slot: Slot) -> Site {
  Site { offset: @hole_start(slot), next: slot }
}

pub fn Layout.site_at(self, offset: Size) -> Site {
  var next = edge
  for _ in 0..@resident_count {
    if @hole_start(next) <= offset { break }
    next = @residents[next].below
  }

  Site { offset, next }
}

// Returns the start of the smallest hole that fits, and the lowest if several tie.
pub inline fn Layout.best_hole(self, size: Length) -> Site? {
  bin = try @holes.first_from(grade(size))
  @best_in(bin, size) else @best_in(try @holes.first_from(bin + 1), size)
}

fn Layout.best_in(self, bin: Size, size: Length) -> Site? {
  var best = edge, best_size = Int.max_value()
  for hole in @holes.entries(bin) {
    if hole.size < size or hole.size > best_size { continue }
    if hole.size < best_size or @residents[hole.slot].offset < @residents[best].offset {
      (best, best_size) = (hole.slot, hole.size)
    }
  }

  if best_size == Int.max_value() { none } else { @site_below(best) }
}

pub data Gap { offset: Size, size: Size }

// Returns the holes that there would be if only some blocks were kept, in order.
pub fn Layout.gaps_between(self, is_kept: fn(Block) -> Bool) -> List<Gap> {
  var gaps = List<Gap>(), offset = 0
  for slot in @in_order() {
    resident = @residents[slot]
    if not is_kept(resident.block) { continue }
    gaps.push(Gap { offset, size: resident.offset - offset })
    offset = resident.end
  }

  gaps.push(Gap { offset, size: @room() - offset })
  gaps
}

// Puts a missing block in the hole below a slot, and returns its own.
pub fn Layout.insert(edit self, place: Placement, cost: Cost, above: Slot) -> Slot {
  slot = @take_slot(place.block)
  below = replace(edit @residents[above].below, slot)
  @residents[below].above = slot
  @residents[slot] = Resident {
    offset: place.offset,
    end: place.end(),
    cost,
    block: place.block,
    below,
    above,
  }

  @slots[place.block] = slot
  @list_hole(slot)
  @list_hole(above)
  slot
}

pub fn Layout.remove(edit self, slot: Slot) {
  resident = @residents[slot]
  @residents[resident.below].above = resident.above
  @residents[resident.above].below = resident.below
  @slots[resident.block] = edge
  @vacancies[Int(slot) / group_size] |= u64(1) << (Int(slot) % group_size)
  @resident_count -= 1
  @holes.remove(slot)
  @list_hole(resident.above)
}

// Gives up the end of the room, which has to be free.
pub fn Layout.shrink(edit self, size: Length) {
  @residents[edge].offset -= size
  @list_hole(edge)
}

inline fn Layout.list_hole(edit self, slot: Slot) {
  size = @residents[slot].offset - @hole_start(slot)
  @holes.remove(slot)
  if size > 0 { @holes.add(grade(size), Entry { slot, size }) }
}

// Blocks with nearby numbers tend to have the same history, so they're given slots in the same
// group if there's room. That keeps sets of slots short.
inline fn Layout.take_slot(edit self, block: Block) -> Slot {
  @resident_count += 1
  if @resident_count > @vacancies.size * (group_size * 7 / 8) { @vacancies.push(u64.max_value()) }

  var group = Int(block) * @vacancies.size / @slots.items.size
  for _ in 0..@vacancies.size {
    if @vacancies[group] != 0 { break }
    group = if group + 1 < @vacancies.size { group + 1 } else { 0 }
  }

  number = group * group_size + @vacancies[group].trailing_zeros()
  @vacancies[group] &= @vacancies[group] - 1
  if number >= @residents.size {
    @residents.grow_to(number + 1, @residents[edge])
    @holes.cover(number + 1)
  }

  Slot(number)
}
