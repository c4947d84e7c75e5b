// Keeps the cost of each resident block's history, which is the missing blocks that calculating it
// again would need.
//
// Each missing block has the set of slots that it's counted for. When it's calculated its inputs
// are all in memory, so just its own cost comes off those slots. When a block is dropped, one walk
// of its history adds that history to every slot that needs the block.
//
// A slot is *exact* if all of its history is counted. Otherwise its cost is only a floor, until
// it's measured. That's how a discard avoids a walk.
//
// The sets have a share of memory, and stop growing when it's full. A slot that's measured then is
// *loose*: the blocks that it counts are only flagged, and calculating any flagged block lowers
// every loose slot's floor.

import cpu/simd512
import ./graph { Block, Cost, Graph }
import ./layout { Layout, Slot }
import ./margins { Margins }
import ./slot_set { DenseSet, Page, SlotSets }
import ./walker { Walker }

// The slots in `needing[from..to]`, and the cost of the blocks that have been counted for just
// them.
data Gain { from: Size, to: Size, cost: Int }

// A drop's first gain has no slots, and its second has all that need the dropped block.
const nobody = u32(0)
const everybody = u32(1)

pub type Histories {
  counted_for: SlotSets = SlotSets.new(),
  // The sets stop growing when they have this many bytes for each block of the graph.
  bytes_per_block: Size,
  most_bytes: Int = 0,
  costs: Margins = Margins.new(),
  exact: DenseSet = DenseSet.new(),
  loose: DenseSet = DenseSet.new(),
  // It's empty until a slot is first loose.
  is_flagged: SideTable<Block, Bool> = SideTable.new(),
  walker: Walker = Walker.new(),
  // A search has walked enough once it has made this many visits for each block of the graph.
  visits_per_block: Size,
  visits_before_search: Int = 0,
  // The rest are scratch space for a drop.
  union: DenseSet = DenseSet.new(),
  needing: List<Page> = [],
  gains: List<Gain> = [],
}

// The default memory is enough for every block to be in the history of every one of 2,000
// residents.
pub fn Histories.new(bytes_per_block: Size = 400, visits_per_block: Size = 16) -> Histories {
  Histories { bytes_per_block, visits_per_block }
}

pub fn Histories.emptied(self) -> Histories { Histories.new(@bytes_per_block, @visits_per_block) }

// Makes this many blocks known. The new ones are missing.
pub fn Histories.cover(edit self, block_count: Size) {
  @counted_for.cover(block_count)
  @most_bytes = @bytes_per_block * block_count
  @walker.cover(block_count)
}

pub inline fn Histories.is_exact(self, slot: Slot) -> Bool { @exact.has(slot) }

// A resident's history costs at least this much, and just this much if it's exact.
pub inline fn Histories.floor(self, slot: Slot) -> Int { @costs.cost(slot) }

pub spec fn Histories.floor_of(self, slot: Slot) -> Int { @costs.cost_of(slot) }

pub spec fn Histories.has_alarm(self, slot: Slot) -> Bool { @costs.has_alarm(slot) }

pub spec fn Histories.has_no_alarms(self) -> Bool {
  every slot: Slot { not @has_alarm(slot) }
}

pub spec fn Histories.alarm_level(self, slot: Slot) -> Int { @costs.level_of(slot) }

pub spec fn Histories.has_alarms_of(self, earlier: Histories) -> Bool {
  every slot: Slot { @alarm_level(slot) == earlier.alarm_level(slot) }
}

// Asks to be told if a slot's floor falls below a level.
pub inline fn Histories.set_alarm(edit self, slot: Slot, level: Cost) {
  proved require level <= @floor_of(slot)

  @costs.set_alarm(slot, level)
}

pub inline fn Histories.is_full(self) -> Bool { @counted_for.byte_count() >= @most_bytes }

pub inline fn Histories.begin_search(edit self) { @visits_before_search = @walker.visit_count() }

// Whether this search should stop walking histories one at a time, if it has many still to price.
pub inline fn Histories.has_walked_enough(self) -> Bool {
  @walker.visit_count() - @visits_before_search >= @visits_per_block * @walker.most_visits()
}

// Records a block that's in memory and whose history is unknown.
pub inline fn Histories.note_resident(edit self, slot: Slot, block: Block) {
  if Int(slot) >= @costs.slot_count() { @cover_slots(Int(slot) + 1) }
  @walker.note_in_memory(block)
}

fn Histories.cover_slots(edit self, slot_count: Size) {
  @costs.cover(slot_count)
  @counted_for.cover_slots(slot_count)
  @exact.cover(slot_count)
  @loose.cover(slot_count)
  @union.cover(slot_count)
}

// Says that a block is about to be calculated.
pub inline fn Histories.expect_calculation(self, block: Block) { @counted_for.prefetch_set(block) }

// Records a block that has just been calculated, and so has no history. It lists the slots whose
// alarms that sets off.
pub simd fn Histories.note_calculated(
  edit self,
  graph: Graph,
  slot: Slot,
  block: Block,
  edit fallen: List<Slot>,
) {
  claim every other: Slot {
    @alarm_level(other) == (old self).alarm_level(other) or fallen.has(other)
  }

  claim every other: Slot { @alarm_level(other) <= (old self).alarm_level(other) }
  claim every other in fallen { (old fallen).has(other) or (old self).has_alarm(other) }

  simd512.enable()
  cost = graph.nodes[block].cost
  if edit @is_flagged.get(block) is some(is_flagged) and replace(edit is_flagged, false) {
    @union = @loose
    @counted_for.drain(block, page => @union.add_page(page))
    @union.drain(page => {
      invariant are_alarms_listed(old @costs, @costs, old fallen, fallen)

      @costs.subtract(page, cost, edit fallen)
    })
  } else {
    @counted_for.drain(block, page => {
      invariant are_alarms_listed(old @costs, @costs, old fallen, fallen)

      @costs.subtract(page, cost, edit fallen)
    })
  }

  @note_resident(slot, block)
  @exact.add(slot)
}

// Whether no alarm has been raised, and each that has gone off has been added to a list.
spec fn are_alarms_listed(before: Margins, after: Margins, listed: [Slot], fallen: [Slot]) -> Bool {
  every slot: Slot {
    after.level_of(slot) <= before.level_of(slot)
      and if fallen.has(slot) {
        listed.has(slot) or before.has_alarm(slot)
      } else {
        after.level_of(slot) == before.level_of(slot)
      }
  }
}

// Records a block that has just left the layout. If no search is likely soon, the slots that need
// it are left inexact, which takes no work for each block of its history.
pub simd fn Histories.note_dropped(
  edit self,
  graph: Graph,
  layout: Layout,
  slot: Slot,
  block: Block,
  is_searching: Bool,
) {
  claim every other: Slot {
    @alarm_level(other) == if other == slot { 0 } else { (old self).alarm_level(other) }
  }

  simd512.enable()
  @exact.remove(slot)
  @loose.remove(slot)
  @costs.reset(slot)
  needing_count = @find_needing(graph, layout, block)
  @gains.clear()
  @gains.push(Gain { from: 0, to: 0, cost: 0 })
  @gains.push(Gain { from: 0, to: needing_count, cost: 0 })

  // A slot that has counted a block has counted its history too, so a block's inputs are offered
  // only to the slots that it was new to. And whatever is counted for the dropped block's own slot
  // can be reached through other blocks that are.
  var is_counting = is_searching and not @is_full()
  first_gain = if is_counting and needing_count > 0 {
    @count_for(graph, block, everybody)
  } else {
    nobody
  }

  @walker.begin_at_dropped(graph, block, first_gain)
  for _ in 0..@walker.most_visits() {
    visit = @walker.next() else break
    @prefetch(graph, slot)
    was_counted = @counted_for.remove(visit.block, slot)
    if visit.tag != nobody and @is_full() { is_counting = false }
    gain = if is_counting and visit.tag != nobody {
      @count_for(graph, visit.block, visit.tag)
    } else {
      nobody
    }

    if was_counted or gain != nobody { @walker.reach_inputs(graph, visit.block, gain) }
  }

  if not is_counting {
    for page in @needing[..needing_count] { @exact.remove_page(page) }
  }

  for gain in @gains {
    if gain.cost == 0 { continue }
    for page in @needing[gain.from..gain.to] { @costs.add(page, gain.cost) }
  }
}

// Takes some residents that are about to be dropped out of every set, in one walk. Otherwise each
// drop would walk the history that they share.
pub simd fn Histories.forget(edit self, graph: Graph, layout: Layout, slots: [Slot]) {
  claim @has_alarms_of(old self)

  @walker.begin()
  for slot in slots {
    @exact.remove(slot)
    @union.add(slot)
    @walker.reach_inputs(graph, layout.residents[slot].block)
  }

  @needing.clear()
  @union.drain(page => @needing.push(page))
  for _ in 0..@walker.most_visits() {
    input = @walker.next()?.block else break
    if @counted_for.remove_all(input, @needing) { @walker.reach_inputs(graph, input) }
  }
}

// Lists the exact slots whose history a block has just joined, and returns how many pages they
// take.
inline fn Histories.find_needing(edit self, graph: Graph, layout: Layout, block: Block) -> Size {
  for reader in graph.readers(block) {
    if layout.slot_of(reader) is some(slot) {
      @union.add(slot)
    } else {
      @counted_for.each_page(reader, page => @union.add_page(page))
    }
  }

  @needing.clear()
  @union.retain(@exact)
  @union.drain(page => @needing.push(page))
  @needing.size
}

// Counts a block for the slots of one gain, and returns the gain of those that it was new to.
inline fn Histories.count_for(edit self, graph: Graph, block: Block, offer: u32) -> u32 {
  offered = @gains[offer]
  from = @gains[@gains.size - 1].to
  end = from + offered.to - offered.from
  if end > @needing.size { @needing.grow_to(end, @needing[0]) }
  fresh_count =
    @counted_for.add_all(block, @needing[..from][offered.from..offered.to], edit @needing[from..])

  cost = graph.nodes[block].cost
  count = fresh_count else {
    @gains[offer].cost += cost
    return offer
  }

  if count == 0 { return nobody }
  @gains.push(Gain { from, to: from + count, cost })
  u32(@gains.size - 1)
}

// Raises an inexact slot's floor to the cost of its history, or at least to beyond `cutoff`.
pub fn Histories.measure(edit self, graph: Graph, slot: Slot, block: Block, cutoff: Int) {
  claim @has_alarms_of(old self)

  if @floor(slot) > cutoff { return }
  is_loose = @is_full()
  if is_loose { @is_flagged.items.grow_to(graph.nodes.size, false) }

  var total = 0
  @walker.begin()
  @walker.reach_inputs(graph, block)
  for _ in 0..@walker.most_visits() {
    if total > cutoff { break }
    input = @walker.next()?.block else break
    if is_loose { @is_flagged[input] = true } else { @counted_for.add(input, slot) }
    total += graph.nodes[input].cost
    @walker.reach_inputs(graph, input)
  }

  @costs.raise_to(slot, total)
  if is_loose { @loose.add(slot) } else { @loose.remove(slot) }
  if not is_loose and total <= cutoff { @exact.add(slot) }
}

// Returns the cost of some residents' histories together, or any cost beyond `cutoff` that they
// come to. `largest` is the one whose floor is highest, and if it's exact its history isn't walked.
pub fn Histories.cost_together(
  edit self,
  graph: Graph,
  layout: Layout,
  slots: [Slot],
  largest: Slot,
  cutoff: Int,
) -> Int {
  claim @has_alarms_of(old self)

  is_known = @is_exact(largest)
  var total = if is_known { @floor(largest) } else { 0 }
  @walker.begin()
  for slot in slots {
    is_needed = not @is_exact(slot) or (slot != largest and @floor(slot) > 0)
    if is_needed { @walker.reach_inputs(graph, layout.residents[slot].block) }
  }

  for _ in 0..@walker.most_visits() {
    if total > cutoff { break }
    input = @walker.next()?.block else break
    @prefetch(graph, largest)
    if is_known and @counted_for.has(input, largest) { continue }
    total += graph.nodes[input].cost
    @walker.reach_inputs(graph, input)
  }

  total
}

// A walk mostly waits for memory, so this asks for what its next few visits will read.
inline fn Histories.prefetch(self, graph: Graph, slot: Slot) {
  far = @walker.upcoming(6)
  graph.nodes.prefetch(Int(far))
  @counted_for.prefetch_row(far)
  @counted_for.prefetch_page(@walker.upcoming(2), slot)
}
