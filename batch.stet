// Prices the histories of hundreds of windows in one walk. That's for a search in which they all
// cost about the same, where a walk for each would cover the same blocks again and again.
//
// The walk goes from later blocks to earlier ones, so it comes to a block after all of its readers,
// and knows by then which windows need it. Most blocks are needed by the same windows as a reader,
// so they join that reader's group, and a group's cost is shared out all at once.

import ./graph { Block, Graph, is_later }
import ./layout { Layout, Slot }
import ./margins { charge }
import ./slot_set { Bits, Page, page_size }

pub const batch_size = page_size

// A bit for each of some windows, and the cost of blocks that just they need, which hasn't been
// added to their totals yet. If it was made for a block, no other has it until the walk gets there.
data Group { windows: Bits, cost: Int = 0, made_for: Block? = none }

// The first group has no windows.
const nobody = u32(0)

pub type Batch {
  cutoffs: List<Int> = [],
  totals: [Int; batch_size] = [0; batch_size],
  groups: List<Group> = [Group { windows: [0; batch_size / 64] }],
  // The group of the windows that are known to have or need each block.
  needed_by: SideTable<Block, u32>,
  // A block waits here just once, however many windows and readers it has.
  waiting: Heap<Block> = Heap(),
}

pub fn Batch.new(graph: Graph) -> Batch {
  Batch { needed_by: SideTable.filled(graph.nodes, nobody) }
}

pub fn Batch.add(edit self, layout: Layout, window: [Slot], cutoff: Int) {
  require @cutoffs.size < batch_size

  var windows: Bits = [0; batch_size / 64]
  windows[@cutoffs.size / 64] = u64(1) << (@cutoffs.size % 64)
  @cutoffs.push(cutoff)
  group = @new_group(Group { windows })
  for slot in window { @need(layout.residents[slot].block, group) }
}

// Returns the cost of each window's histories together, or any cost beyond its cutoff that they
// come to.
pub simd fn Batch.costs(take self, graph: Graph, layout: Layout) -> [Int; batch_size] {
  var batch = self, undecided: Bits = [u64.max_value(); batch_size / 64]
  for visits in 1..=graph.nodes.size {
    block = batch.waiting.pop(is_later) else break
    number = batch.needed_by[block]
    edit group = batch.groups[number]
    if are_disjoint(group.windows, undecided) { continue }

    // A window's own blocks aren't part of its history.
    if not layout.has(block) { group.cost += graph.nodes[block].cost }
    for input in graph.dependencies(block) {
      if not layout.has(input) { batch.need(input, number) }
    }

    // So the walk goes no more than twice as far as it has to.
    if visits >= batch_size and visits.is_power_of_two() {
      batch.share_out()
      for at, cutoff in batch.cutoffs {
        if batch.totals[at] > cutoff { undecided[at / 64] &= ~(u64(1) << (at % 64)) }
      }
    }
  }

  batch.share_out()
  batch.totals
}

// Records that the windows of a group have or need a block, which the walk hasn't come to yet.
inline fn Batch.need(edit self, block: Block, group: u32) {
  known = @needed_by[block]
  if known == nobody {
    @needed_by[block] = group
    @waiting.push(block, is_later)
  } else if known != group {
    joined = @join(block, known, group)
    @needed_by[block] = joined
  }
}

// Returns a group for a block, with the windows of the one that it has and of another. It's the
// older of them if that will do.
inline fn Batch.join(edit self, block: Block, known: u32, other: u32) -> u32 {
  var windows = copy @groups[known].windows
  for k, word in @groups[other].windows { windows[k] |= word }
  if @groups[known].made_for == block {
    @groups[known].windows = windows
    return known
  }

  (older, newer) = (min(known, other), max(known, other))
  if windows == @groups[older].windows { return older }
  if windows == @groups[newer].windows { return newer }
  @new_group(Group { windows, made_for: block })
}

inline fn Batch.new_group(edit self, group: Group) -> u32 {
  @groups.push(group)
  u32(@groups.size - 1)
}

inline fn Batch.share_out(edit self) {
  for edit group in @groups {
    if group.cost == 0 { continue }
    page = Page { bits: group.windows, number: 0 }
    if charge(edit @totals, page, replace(edit group.cost, 0)) {
      panic("all the costs add up to an Int")
    }
  }
}

inline fn are_disjoint(a: Bits, b: Bits) -> Bool {
  var common: u64 = 0
  for k, word in a { common |= word & b[k] }
  common == 0
}
