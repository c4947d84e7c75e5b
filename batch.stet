// Prices the histories of hundreds of windows in one walk. That's for a search in which they all
// cost about the same, where a walk for each would cover the same blocks again and again.
//
// The walk goes from later blocks to earlier ones, so it comes to a block after all of its readers,
// and knows by then which windows need it. Most blocks are needed by the same windows as a reader,
// so they join that reader's group, and a group's cost is shared out all at once.

import ./graph { Block, Graph }
import ./layout { Layout, Slot }
import ./margins { charge }
import ./slot_set { Bits, Page, page_size }

pub const batch_size = page_size

// A bit for each of some windows, and the cost of blocks that just they need, which hasn't been
// added to their totals yet.
data Group { windows: Bits, cost: Int = 0 }

// The windows of a group need a missing block.
data Need { block: Block, group: u32 }

fn is_later(a: Need, b: Need) -> Bool { a.block > b.block }

pub type Batch {
  cutoffs: List<Int> = [],
  totals: [Int; batch_size] = [0; batch_size],
  groups: List<Group> = [],
  needs: Heap<Need> = Heap(),
}

pub fn Batch.new() -> Batch { Batch {} }

pub fn Batch.add(edit self, graph: Graph, layout: Layout, window: [Slot], cutoff: Int) {
  require @cutoffs.size < batch_size

  var windows: Bits = [0; batch_size / 64]
  windows[@cutoffs.size / 64] = u64(1) << (@cutoffs.size % 64)
  @cutoffs.push(cutoff)
  group = @new_group(windows)
  for slot in window {
    @need_inputs(graph, layout, layout.residents[slot].block, group)
  }
}

// Returns the cost of each window's histories together, or any cost beyond its cutoff that they
// come to.
pub simd fn Batch.costs(take self, graph: Graph, layout: Layout) -> [Int; batch_size] {
  var batch = self, undecided: Bits = [u64.max_value(); batch_size / 64]
  for visits in 1..=graph.nodes.size {
    need = batch.next_need() else break
    edit group = batch.groups[need.group]
    if are_disjoint(group.windows, undecided) { continue }
    group.cost += graph.nodes[need.block].cost
    batch.need_inputs(graph, layout, need.block, need.group)

    // So the walk goes no more than twice as far as it has to.
    if visits >= batch_size and visits.is_power_of_two() {
      batch.share_out()
      for at, cutoff in batch.cutoffs {
        if batch.totals[at] > cutoff { undecided[at / 64] &= ~(u64(1) << (at % 64)) }
      }
    }
  }

  batch.share_out()
  batch.totals
}

inline fn Batch.need_inputs(edit self, graph: Graph, layout: Layout, block: Block, group: u32) {
  for input in graph.dependencies(block) {
    if not layout.has(input) { @needs.push(Need { block: input, group }, is_later) }
  }
}

// Takes the latest block that's needed, with a group of all the windows that need it.
inline fn Batch.next_need(edit self) -> Need? {
  var need = try @needs.pop(is_later)
  while @needs.peek()?.block == need.block {
    decreases @needs.size

    other = @needs.pop(is_later) else break
    if other.group != need.group { need.group = @join(need.group, other.group) }
  }

  need
}

// Returns a group with the windows of two others. It's the older of them if that will do.
inline fn Batch.join(edit self, a: u32, b: u32) -> u32 {
  (older, newer) = (min(a, b), max(a, b))
  var windows = copy @groups[a].windows
  for k, word in @groups[b].windows { windows[k] |= word }
  if windows == @groups[older].windows { return older }
  if windows == @groups[newer].windows { return newer }
  @new_group(windows)
}

inline fn Batch.new_group(edit self, windows: Bits) -> u32 {
  @groups.push(Group { windows })
  u32(@groups.size - 1)
}

inline fn Batch.share_out(edit self) {
  for edit group in @groups {
    if group.cost == 0 { continue }
    page = Page { bits: group.windows, number: 0 }
    if charge(edit @totals, page, replace(edit group.cost, 0)) {
      panic("all the costs add up to an Int")
    }
  }
}

inline fn are_disjoint(a: Bits, b: Bits) -> Bool {
  var common: u64 = 0
  for k, word in a { common |= word & b[k] }
  common == 0
}
