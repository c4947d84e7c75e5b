// Tells, without planning, that a request can't be refused, or can't pass over the kept blocks.
//
// In declared order, each missing block is calculated once, and the blocks that are spared at a
// step are the ones that it or a later step reads. Prices only decide where those lie, so a step is
// sure to fit if it would fit wherever they lay, in the gaps between the kept blocks.

import ./graph { Block, Graph }
import ./region { Region }

// The blocks that are spared at one step.
type Spared {
  count: Int = 0,
  size: i128 = 0,
  // These have been spared at this step or a later one.
  seen: Set<Block> = Set(),
  // These will have been calculated by earlier steps.
  missing: Heap<Block> = Heap(),
}

fn is_later(a: Block, b: Block) -> Bool { a > b }

fn Spared.add(edit self, graph: Graph, region: Region, blocks: [Block]) {
  for block in blocks {
    if region.is_kept(block) or not @seen.add(block) { continue }
    @count += 1
    @size += graph.size_of(block)
    if region.locate(block) is none { @missing.push(block, is_later) }
  }
}

// If this is true, the first order that the planner tries will work. If it's false, that still may.
pub fn is_sure_to_fit(graph: Graph, region: Region, goals: [Block]) -> Bool {
  // Every size and offset is a multiple of this.
  unit = graph.unit.gcd(region.capacity)
  var spared = Spared {}
  spared.add(graph, region, goals)

  // This goes back from the last step to the first.
  for _ in 0..graph.nodes.size {
    block = spared.missing.pop(is_later) else break
    size = graph.size_of(block)
    spared.count -= 1
    spared.size -= size
    spared.add(graph, region, graph.dependencies(block))

    // Each spared block makes one more gap, and each gap could be a unit too small.
    waste = size - unit
    needed = spared.size + i128(spared.count) * waste
    if not region.kept.leave_more_than(region.room, needed, waste) { return false }
  }

  true
}

// Whether the request has to calculate a block that's larger than every gap between the kept ones.
pub fn outgrows_every_gap(graph: Graph, region: Region, goals: [Block]) -> Bool {
  if region.kept.blocks.is_empty() { return false }
  var spared = Spared {}, largest = 0
  spared.add(graph, region, goals)
  for _ in 0..graph.nodes.size {
    block = spared.missing.pop(is_later) else break
    largest = max(largest, graph.size_of(block))
    spared.add(graph, region, graph.dependencies(block))
  }

  largest > 0 and not region.kept.leave_more_than(region.room, needed: 0, waste: largest - 1)
}
