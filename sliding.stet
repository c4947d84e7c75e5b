// Keeps the cost of a long window's histories as it slides. Most of them are shared with the window
// before, so only the blocks that come or go are visited.

import ./graph { Block, Graph }
import ./layout { Layout, Slot }

pub type SlidingHistory {
  // How many blocks in the window, or in its history, read each missing block.
  reads: SideTable<Block, u32> = SideTable.new(),
  waiting: List<Block> = [],
  from: Size = 0,
  to: Size = 0,
  cost: Int = 0,
}

pub fn SlidingHistory.new() -> SlidingHistory { SlidingHistory {} }

// Moves to the window `row[from..to]`, which can't be any lower at either end, and returns its
// cost.
pub fn SlidingHistory.move_to(
  edit self,
  graph: Graph,
  layout: Layout,
  row: [Slot],
  from: Size,
  to: Size,
) -> Int {
  @reads.items.grow_to(graph.nodes.size, 0)
  @change(graph, layout, row[max(from, @to)..to], 1)
  @change(graph, layout, row[@from..min(from, @to)], -1)
  (@from, @to) = (from, to)
  @cost
}

// This has to be called before the layout changes.
pub fn SlidingHistory.finish(edit self, graph: Graph, layout: Layout, row: [Slot]) {
  @change(graph, layout, row[@from..@to], -1)
  (@from, @to) = (0, 0)
}

// Brings some residents into the window if `step` is 1, and takes them out if it's -1.
inline fn SlidingHistory.change(edit self, graph: Graph, layout: Layout, slots: [Slot], step: Int) {
  for slot in slots { @waiting.push(layout.residents[slot].block) }

  // Each block comes or goes at most once.
  for _ in 0..graph.nodes.size {
    block = @waiting.pop() else break
    for input in graph.dependencies(block) {
      if layout.has(input) { continue }
      reads = Int(@reads[input])
      @reads[input] = u32(reads + step)
      if min(reads, reads + step) == 0 {
        @cost += step * graph.nodes[input].cost
        @waiting.push(input)
      }
    }
  }
}
