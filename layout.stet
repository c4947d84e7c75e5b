// Where the calculated blocks lie as a plan goes along: a linked list in order of offset, and its
// holes in bins by size.

import ./bins { Bins, Entry, grade, grades_keep_order }
import ./graph { Block, Cost, Length }
import ./region { Placement, Scene }
import ./vacancies { Vacancies }

// A block has a slot for as long as it's in memory.
pub type Slot = index of Layout.residents

pub data Resident { offset: Size, end: Size, cost: Cost, block: Block, below: Slot, above: Slot }

pub fn Resident.place(self) -> Placement {
  Placement { block: @block, offset: @offset, size: @end - @offset }
}

// The list is a ring, which this slot closes. It "ends" at 0, and "starts" where the room ends.
pub const edge = Slot(0)

pub type Layout {
  pub readonly residents: List<Resident>,
  // A missing block's is the edge.
  slots: SideTable<Block, Slot> = SideTable.new(),
  // How many unfinished steps are holding each block. A held block can't be dropped, which is what
  // stops two inputs from pushing each other out forever.
  holds: SideTable<Block, u32> = SideTable.new(),
  // The blocks that the caller keeps, and whether each of them counts as held once more.
  pub readonly kept: Set<Block> = Set(),
  pub readonly holds_kept: Bool = false,
  // Whether each block is in `kept`. A search asks that of every resident, and this is quicker.
  kept_flags: SideTable<Block, Bool> = SideTable.new(),
  vacancies: Vacancies = Vacancies.new(),
  // Each hole that isn't empty, under the slot that's above it.
  holes: Bins,
  // The slots that have blocks in them.
  pub readonly live: ProofOnly<SpecSet<Slot>> = proof_only(SpecSet<Slot>()),
  // Where the blocks are.
  pub readonly scene: ProofOnly<Scene> = proof_only(Scene()),
}
  claim @residents.size > 0 and @residents[edge].end == 0
  claim not @live.has(edge) and @vacancies.is_taken(0)

  // A held or kept block is in memory.
  claim @holds.items.size == @slots.items.size
  claim every block, count in @holds.items { count == 0 or @slots.items[block] != edge }
  claim every block in @kept { @scene.has(block) }

  claim @kept_flags.items.size == @slots.items.size
  claim every block: Block { @kept.has(block) == (@kept_flags.get(block) else false) }

  // The blocks and their slots point at each other.
  claim every block, slot in @slots.items {
    slot == edge
      or (@live.has(slot) and Int(slot) < @residents.size and Int(@residents[slot].block) == block)
  }

  claim every slot: Slot {
    if @live.has(slot) {
      Int(slot) < @residents.size
        and @vacancies.is_taken(Int(slot))
        and @slots.get(@residents[slot].block) == slot
        and @residents[slot].offset < @residents[slot].end <= @residents[edge].offset
    }
  }

  claim every block: Block {
    if @slots.get(block) is some(slot) and slot != edge {
      @scene.get(block) is some(place)
        and place.block == block
        and @residents.get(Int(slot)) is some(resident)
        and place.offset == resident.offset
        and place.offset + place.size == resident.end
    } else {
      not @scene.has(block)
    }
  }

  // So do neighbors.
  claim every slot: Slot {
    if slot == edge or @live.has(slot) { is_linked(@residents, @live, slot) }
  }

  // Nothing lies in a block, or in the hole below it.
  claim every slot: Slot {
    every other: Slot {
      if (slot == edge or @live.has(slot)) and @live.has(other) and other != slot {
        @residents[other].end <= @residents[@residents[slot].below].end
          or (slot != edge and @residents[slot].end <= @residents[other].offset)
      }
    }
  }

  // The bins have the holes, and nothing else.
  claim every slot: Slot {
    if slot == edge or @live.has(slot) {
      is_filed(@holes, slot, @residents[slot].offset - @residents[@residents[slot].below].end)
    } else {
      @holes.filing(slot) is none
    }
  }

spec fn is_linked(residents: [Resident], live: SpecSet<Slot>, slot: Slot) -> Bool {
  resident = residents.get(Int(slot)) else return false
  below = residents.get(Int(resident.below)) else return false
  above = residents.get(Int(resident.above)) else return false
  (resident.below == edge or live.has(resident.below))
    and (resident.above == edge or live.has(resident.above))
    and below.above == slot
    and above.below == slot
    and below.end <= resident.offset
}

spec fn is_filed(holes: Bins, slot: Slot, size: Int) -> Bool {
  match holes.filing(slot) {
    some(filing) => filing.size == size > 0 and filing.bin == grade(filing.size)
    none => size == 0
  }
}

pub spec fn Layout.is_in_ring(self, slot: Slot) -> Bool { slot == edge or @live.has(slot) }

pub spec fn Layout.has_blocks_of(self, earlier: Layout) -> Bool {
  identical(@scene, earlier.scene)
    and identical(@live, earlier.live)
    and identical(@residents, earlier.residents)
}

// Whether the holds are the same, and the slots that are in both have the same blocks and places.
pub spec fn Layout.leaves_in_place(self, earlier: Layout) -> Bool {
  @has_holds_of(earlier) and every slot: Slot {
    if @live.has(slot) and earlier.live.has(slot) {
      @residents[slot].block == earlier.residents[slot].block
        and @residents[slot].offset == earlier.residents[slot].offset
        and @residents[slot].cost == earlier.residents[slot].cost
        and @residents[slot].end == earlier.residents[slot].end
    }
  }
}

// Whether the kept blocks are those of an earlier layout's that are still in memory.
pub spec fn Layout.keeps_survivors_of(self, earlier: Layout) -> Bool {
  every block: Block {
    @kept.has(block) == (earlier.kept.has(block) and @scene.has(block))
  }
}

pub fn Layout.new(room: Size) -> Layout {
  claim result.room() == room and result.hole_start(edge) == 0
  claim result.has_no_holds()
  claim result.scene == Scene() and result.live == SpecSet<Slot>() and result.kept.is_empty()

  var holes = Bins.new()
  holes.cover(1)
  file_hole(edit holes, edge, room)
  resident = Resident { offset: room, end: 0, cost: 0, block: Block(0), below: edge, above: edge }
  Layout { residents: [resident], holes }
}

// Makes this many blocks known. The new ones aren't in memory.
pub fn Layout.cover(edit self, block_count: Size) {
  claim @has_blocks_of(old self) and @has_holds_of(old self)

  @slots.items.grow_to(block_count, edge)
  @holds.items.grow_to(block_count, 0)
  @kept_flags.items.grow_to(block_count, false)
}

// Calculated blocks lie below this offset, and the originals lie from there on.
pub fn Layout.room(self) -> Size { @residents[edge].offset }

pub inline fn Layout.has(self, block: Block) -> Bool { @slots[block] != edge }

pub inline fn Layout.slot_of(self, block: Block) -> Slot? {
  if @has(block) { @slots[block] } else { none }
}

pub inline fn Layout.is_held(self, block: Block) -> Bool {
  @holds[block] > 0 or (@holds_kept and @is_kept(block))
}

pub spec fn Layout.hold_count(self, block: Block) -> Int {
  Int(@holds.get(block) else 0) + Int(@holds_kept and @kept.has(block))
}

pub spec fn Layout.has_no_holds(self) -> Bool {
  not @holds_kept and every block: Block { @hold_count(block) == 0 }
}

pub spec fn Layout.has_holds_of(self, earlier: Layout) -> Bool {
  @holds_kept == earlier.holds_kept
    and every block: Block { @hold_count(block) == earlier.hold_count(block) }
}

pub spec fn Layout.can_drop(self, slot: Slot) -> Bool {
  @live.has(slot) and @hold_count(@residents[slot].block) == 0
}

// Returns the block's slot.
pub inline fn Layout.hold(edit self, block: Block) -> ignorable Slot {
  proved require @scene.has(block)
  claim @live.has(result) and @residents[result].block == block
  claim @has_blocks_of(old self)
  claim every other: Block {
    @hold_count(other) == (old self).hold_count(other) + Int(other == block)
  }

  @holds[block] += 1
  @slots[block]
}

pub inline fn Layout.let_go(edit self, block: Block) {
  proved require @hold_count(block) > 0
  claim @has_blocks_of(old self)
  claim every other: Block {
    @hold_count(other) == (old self).hold_count(other) - Int(other == block)
  }

  @holds[block] -= 1
}

pub inline fn Layout.is_kept(self, block: Block) -> Bool {
  claim result == @kept.has(block)

  @kept_flags[block]
}

pub fn Layout.keep(edit self, block: Block) {
  proved require @scene.has(block)

  @kept.add(block)
  @kept_flags[block] = true
}

pub fn Layout.release(edit self, block: Block) {
  @kept.swap_remove(block)
  @kept_flags[block] = false
}

// Holds all of the kept blocks, or lets go of them.
pub inline fn Layout.hold_kept(edit self, are_held: Bool) { @holds_kept = are_held }

// The start of the hole below a slot, which may be empty.
pub inline fn Layout.hole_start(self, slot: Slot) -> Size { @residents[@residents[slot].below].end }

pub spec fn Layout.hole_size(self, slot: Slot) -> Int {
  require @is_in_ring(slot)

  @residents[slot].offset - @hole_start(slot)
}

// The end of the hole above a slot.
pub inline fn Layout.hole_end(self, slot: Slot) -> Size {
  @residents[@residents[slot].above].offset
}

// Whether each of these has a block, and is the next one up from the one before.
pub spec fn Layout.is_chain(self, slots: [Slot]) -> Bool {
  every i, slot in slots {
    @live.has(slot) and (i == 0 or @residents[slot].below == slots[i - 1])
  }
}

// Returns the residents in order of offset.
pub fn Layout.in_order(self) -> List<Slot> {
  claim @is_chain(result)
  claim (result.first() else edge) == @residents[edge].above
  claim (result.last() else edge) == @residents[edge].below

  var slots = List<Slot>(), slot = @residents[edge].above
  while slot != edge {
    invariant @is_in_ring(slot) and @is_chain(slots)
    invariant (slots.first() else slot) == @residents[edge].above
    invariant (slots.last() else edge) == @residents[slot].below
    decreases @room() - @hole_start(slot)

    slots.push(slot)
    slot = @residents[slot].above
  }

  slots
}

// Returns the chains of residents that lie between the barred ones, in order. It leaves out those
// that are too short to make room for a block of this size.
pub fn Layout.chains_between(self, size: Length, is_barred: fn(Slot) -> Bool) -> List<List<Slot>> {
  claim every chain in result {
    @is_chain(chain) and every slot in chain { not is_barred(slot) }
  }

  var chains = List<List<Slot>>(), chain = List<Slot>(), start = 0, slot = @residents[edge].above
  while slot != edge {
    invariant @is_in_ring(slot) and @is_chain(chain)
    invariant if chain.last() is some(last) { last == @residents[slot].below }
    invariant every member in chain { not is_barred(member) }
    invariant every done in chains {
      @is_chain(done) and every member in done { not is_barred(member) }
    }

    decreases @room() - @hole_start(slot)

    resident = @residents[slot]
    if is_barred(slot) {
      if resident.offset - start >= size { chains.push(chain) }
      chain.clear()
      start = resident.end
    } else {
      chain.push(slot)
    }

    slot = resident.above
  }

  if @room() - start >= size { chains.push(chain) }
  chains
}

// Where a block can go, and the lowest resident that ends after that offset, or else the edge.
pub data Site { offset: Size, next: Slot }

pub spec fn Layout.is_site(self, site: Site) -> Bool {
  @is_in_ring(site.next)
    and @hole_start(site.next) <= site.offset
    and (site.next == edge or site.offset < @residents[site.next].end)
}

// Whether a block of this size can go at a site with nothing dropped.
pub spec fn Layout.has_hole(self, site: Site, size: Int) -> Bool {
  @is_site(site) and site.offset + size <= @residents[site.next].offset
}

// Whether some offsets are all in the room, and no held block has any of them.
pub spec fn Layout.is_open(self, from: Int, to: Int) -> Bool {
  to <= @room() and every slot: Slot {
    if @live.has(slot) and not @can_drop(slot) {
      @residents[slot].end <= from or to <= @residents[slot].offset
    }
  }
}

// Whether a block of this size can go at a site, once the blocks that overlap it have gone.
pub spec fn Layout.can_clear(self, site: Site, size: Int) -> Bool {
  @is_site(site) and @is_open(site.offset, site.offset + size)
}

// A run is a chain of blocks that can all be dropped.
pub spec fn Layout.is_run(self, slots: [Slot]) -> Bool {
  @is_chain(slots) and every slot in slots { @can_drop(slot) }
}

pub proof fn run_is_open(layout: Layout, run: [Slot], first: Int, last: Int) {
  require layout.is_run(run), 0 <= first <= last < run.size
  decreases last
  claim layout.is_open(layout.hole_start(run[first]), layout.hole_end(run[last]))

  if first < last { run_is_open(layout, run, first, last - 1) }
}

// Whether a block could go at an offset with nothing dropped, by the scene alone.
pub spec fn Layout.is_free(self, offset: Int, size: Int) -> Bool {
  0 <= offset and offset + size <= @room() and every block: Block {
    if @scene.get(block) is some(place) { place.end() <= offset or offset + size <= place.offset }
  }
}

// The lowest resident from this one down that ends after an offset.
spec fn Layout.next_after(self, offset: Size, slot: Slot) -> Slot {
  require @is_in_ring(slot), slot == edge or offset < @residents[slot].end
  decreases @hole_start(slot)
  claim @is_site(Site { offset, next: result })

  if @hole_start(slot) <= offset { slot } else { @next_after(offset, @residents[slot].below) }
}

pub proof fn free_space_is_in_a_hole(layout: Layout, offset: Size, size: Length) {
  claim if layout.is_free(offset, size) {
    any slot: Slot { layout.is_in_ring(slot) and layout.hole_size(slot) >= size }
  }

  next = layout.next_after(offset, edge)
  prove next == edge or layout.scene.has(layout.residents[next].block)
  prove if layout.is_free(offset, size) { layout.hole_size(next) >= size }
}

pub inline fn Layout.site_below(self, slot: Slot) -> Site {
  Site { offset: @hole_start(slot), next: slot }
}

pub fn Layout.site_at(self, offset: Size) -> Site {
  claim @is_site(result) and result.offset == offset

  var next = edge
  while @hole_start(next) > offset {
    invariant @is_site(Site { offset, next }) or @is_in_ring(next) and @hole_start(next) > offset
    decreases @hole_start(next)

    next = @residents[next].below
  }

  Site { offset, next }
}

// Whether the hole below one slot is smaller than the one below another, or as large and no higher.
pub spec fn Layout.is_as_good(self, slot: Slot, other: Slot) -> Bool {
  @is_in_ring(slot)
    and @is_in_ring(other)
    and (@hole_size(slot) < @hole_size(other)
      or (@hole_size(slot) == @hole_size(other)
        and @residents[slot].offset <= @residents[other].offset))
}

// Returns the start of the smallest hole that fits, and the lowest if several tie.
pub inline fn Layout.best_hole(self, size: Length) -> Site? {
  claim if result is some(site) { @has_hole(site, size) }
  claim every slot: Slot {
    if @is_in_ring(slot) and @hole_size(slot) >= size {
      result is some(site)
        and @is_as_good(site.next, slot)
        and site.offset == @hole_start(site.next)
    }
  }

  proof holes_are_graded(self, size)
  bin = try @holes.first_from(grade(size))
  if @best_in(bin, size) is some(site) { return site }

  // Any hole in a later bin is large enough.
  prove every slot: Slot {
    if @is_in_ring(slot) and @hole_size(slot) >= size { @bin_of(slot) > bin }
  }

  @best_in(try @holes.first_from(bin + 1), size)
}

// The bin of the hole below a slot, or -1 if there's no hole.
spec fn Layout.bin_of(self, slot: Slot) -> Int { @holes.filing(slot)?.bin else -1 }

proof fn holes_are_graded(layout: Layout, size: Length) {
  claim every slot: Slot {
    if layout.is_in_ring(slot) and layout.hole_size(slot) >= size {
      layout.bin_of(slot) >= grade(size)
    }
  } by {
    if layout.is_in_ring(slot) and layout.hole_size(slot) >= size {
      grades_keep_order(size, Size(layout.hole_size(slot)))
    }
  }

  claim every slot: Slot {
    every other: Slot {
      if 0 <= layout.bin_of(slot) < layout.bin_of(other) { layout.is_as_good(slot, other) }
    }
  } by {
    if layout.holes.filing(slot) is some(low) and layout.holes.filing(other) is some(high) {
      grades_keep_order(min(low.size, high.size), max(low.size, high.size))
    }
  }

  claim every slot: Slot {
    if layout.holes.filing(slot) is some(filing) and filing.bin > grade(size) {
      filing.size >= size
    }
  } by {
    if layout.holes.filing(slot) is some(filing) {
      grades_keep_order(min(size, filing.size), max(size, filing.size))
    }
  }
}

fn Layout.best_in(self, bin: Size, size: Length) -> Site? {
  claim if result is some(site) {
    @has_hole(site, size) and @bin_of(site.next) == bin and site.offset == @hole_start(site.next)
  }

  claim every slot: Slot {
    if @holes.filing(slot) is some(filing) and filing.bin == bin and filing.size >= size {
      result is some(site) and @is_as_good(site.next, slot)
    }
  }

  var best = edge, best_size = Int.max_value()
  holes = @holes.entries(bin)
  for at, hole in holes {
    invariant best_size == Int.max_value()
      or (best_size >= size
        and @holes.filing(best) is some(filing)
        and filing.bin == bin
        and filing.size == best_size)
    invariant every other in holes[..at] {
      other.size < size
        or best_size < other.size
        or (best_size == other.size and @residents[best].offset <= @residents[other.slot].offset)
    }

    if hole.size < size or hole.size > best_size { continue }
    if hole.size < best_size or @residents[hole.slot].offset < @residents[best].offset {
      (best, best_size) = (hole.slot, hole.size)
    }
  }

  if best_size == Int.max_value() { none } else { @site_below(best) }
}

// Returns the lowest site that overlaps no held or spared block.
pub fn Layout.lowest_site(self, size: Length, is_spared: fn(Block) -> Bool) -> Site? {
  claim if result is some(site) { @can_clear(site, size) }

  var first = @residents[edge].above, next = first
  while @residents[next].offset - @hole_start(first) < size {
    invariant @is_in_ring(first) and @is_in_ring(next)
    invariant @is_open(@hole_start(first), @residents[next].offset)
    decreases @room() - @hole_start(next)

    if next == edge { return none }
    resident = @residents[next]
    next = resident.above
    if @is_held(resident.block) or is_spared(resident.block) { first = next }
  }

  @site_below(first)
}

// Returns the highest site that overlaps no held or spared block.
pub fn Layout.highest_site(self, size: Length, is_spared: fn(Block) -> Bool) -> Site? {
  claim if result is some(site) { @can_clear(site, size) }

  var end = @room(), slot = edge
  while end - @hole_start(slot) < size {
    invariant @is_in_ring(slot) and @is_open(@hole_start(slot), end)
    decreases @hole_start(slot)

    slot = @residents[slot].below
    if slot == edge { return none }
    resident = @residents[slot]
    if @is_held(resident.block) or is_spared(resident.block) { end = resident.offset }
  }

  @site_at(end - size)
}

// The largest hole that there would be if only the held blocks were left.
pub fn Layout.largest_gap(self) -> Size {
  var largest = 0, start = 0
  for slot in @in_order() {
    resident = @residents[slot]
    if not @is_held(resident.block) { continue }
    largest = max(largest, resident.offset - start)
    start = resident.end
  }

  max(largest, @room() - start)
}

// Puts a missing block in the hole below a slot, and returns its own.
pub fn Layout.insert(edit self, place: Placement, cost: Cost, above: Slot) -> Slot {
  proved require not @scene.has(place.block)
  proved require @has_hole(Site { offset: place.offset, next: above }, place.size)
  claim @scene == old @scene.with_entry(place.block, place)
  claim not old @live.has(result) and @live == old @live.with_key(result)
  claim @residents[result].block == place.block and @hole_start(above) == place.end()
  claim @leaves_in_place(old self) and @room() == (old self).room()

  // Blocks with nearby numbers tend to have the same history, so they're given nearby slots. That
  // keeps sets of slots short.
  slot = Slot(@vacancies.take_near(Int(place.block), @slots.items.size))
  if Int(slot) >= @residents.size {
    @residents.grow_to(Int(slot) + 1, @residents[edge])
    @holes.cover(Int(slot) + 1)
  }

  below = replace(edit @residents[above].below, slot)
  @residents[below].above = slot
  @residents[slot] = Resident {
    offset: place.offset,
    end: place.end(),
    cost,
    block: place.block,
    below,
    above,
  }

  @slots[place.block] = slot
  @live = proof_only(@live.with_key(slot))
  @scene = proof_only(@scene.with_entry(place.block, place))
  file_hole(edit @holes, slot, place.offset - @residents[below].end)
  file_hole(edit @holes, above, @residents[above].offset - place.end())
  slot
}

pub fn Layout.remove(edit self, slot: Slot) {
  proved require @can_drop(slot)
  claim @scene == (old @scene).without((old self).residents[slot].block)
    and @live == (old @live).without(slot)
  claim @keeps_survivors_of(old self)
  claim @leaves_in_place(old self) and @room() == (old self).room()

  resident = @residents[slot]
  @residents[resident.below].above = resident.above
  @residents[resident.above].below = resident.below
  @slots[resident.block] = edge
  if @kept.swap_remove(resident.block) { @kept_flags[resident.block] = false }
  @live = proof_only(@live.without(slot))
  @scene = proof_only(@scene.without(resident.block))
  @vacancies.give_back(Int(slot))
  @holes.remove(slot)
  file_hole(
    edit @holes,
    resident.above,
    @residents[resident.above].offset - @residents[resident.below].end,
  )
}

// Gives up the end of the room.
pub fn Layout.shrink(edit self, size: Length) {
  proved require @hole_start(edge) + size <= @room()
  claim @room() == (old self).room() - size and @scene == old @scene and @live == old @live
  claim @leaves_in_place(old self)

  hole_size = @room() - size - @hole_start(edge)
  @residents[edge].offset -= size
  file_hole(edit @holes, edge, hole_size)
}

inline fn file_hole(edit holes: Bins, slot: Slot, size: Size) {
  claim is_filed(holes, slot, size) and holes.is_same_except(slot, old holes)

  holes.remove(slot)
  if size > 0 { holes.add(grade(size), Entry { slot, size }) }
}
