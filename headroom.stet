// Tells, without planning, that a request can't be refused, or can't pass over the kept blocks.
//
// In declared order, each missing block is calculated once, and a step has to fit beside the kept
// blocks and those that it or a later step reads. Prices only decide where the latter lie, so a
// step is sure to fit if it would fit wherever they lay, in the gaps between the kept blocks.

import ./graph { Block, Graph, is_later }
import ./region { Region }

// The blocks that are in memory at one step and are still to be read, apart from the kept ones.
type ToBeRead {
  count: Int = 0,
  size: i128 = 0,
  // These are read by this step or a later one.
  seen: Set<Block> = Set(),
  // These will have been calculated by earlier steps.
  missing: Heap<Block> = Heap(),
}

fn ToBeRead.add(edit self, graph: Graph, region: Region, blocks: [Block]) {
  for block in blocks {
    if region.is_kept(block) or not @seen.add(block) { continue }
    @count += 1
    @size += graph.size_of(block)
    if region.locate(block) is none { @missing.push(block, is_later) }
  }
}

// If this is true, the first order that the planner tries will work. If it's false, that still may.
pub fn is_sure_to_fit(graph: Graph, region: Region, goals: [Block]) -> Bool {
  // Every size and offset is a multiple of this.
  unit = graph.unit.gcd(region.capacity)
  var to_be_read = ToBeRead {}
  to_be_read.add(graph, region, goals)

  // This goes back from the last step to the first.
  for _ in 0..graph.nodes.size {
    block = to_be_read.missing.pop(is_later) else break
    size = graph.size_of(block)
    to_be_read.count -= 1
    to_be_read.size -= size
    to_be_read.add(graph, region, graph.dependencies(block))

    // Each block to be read makes one more gap, and each gap could be a unit too small.
    waste = size - unit
    needed = to_be_read.size + i128(to_be_read.count) * waste
    if not region.kept.leave_more_than(region.room, needed, waste) { return false }
  }

  true
}

// Whether the request has to calculate a block that's larger than every gap between the kept ones.
pub fn outgrows_every_gap(graph: Graph, region: Region, goals: [Block]) -> Bool {
  if region.kept.blocks.is_empty() { return false }
  var to_be_read = ToBeRead {}, largest = 0
  to_be_read.add(graph, region, goals)
  for _ in 0..graph.nodes.size {
    block = to_be_read.missing.pop(is_later) else break
    largest = max(largest, graph.size_of(block))
    to_be_read.add(graph, region, graph.dependencies(block))
  }

  largest > 0 and not region.kept.leave_more_than(region.room, needed: 0, waste: largest - 1)
}
