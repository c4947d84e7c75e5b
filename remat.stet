// An allocator for intermediate results. It makes room by dropping the adjacent blocks that are
// cheapest to calculate again, and plans their reconstruction when they're needed.
//
// It only deals in offsets. The caller owns the memory, and performs the steps that it's given.

pub module

import ./graph as graphs { Graph }
import ./layout as layouts { Layout }
import ./planner
import ./pricing { Pricer }
import ./refusal

// Names a block in the heap that it came from. `Int(block)` is its number, which counts from 0 in
// the order that blocks were added.
pub type Block = graphs.Block
pub type Length = graphs.Length
pub type Cost = graphs.Cost
pub type CostOverflow = graphs.CostOverflow
pub type Placement = layouts.Placement
pub type Allocation = planner.Allocation
pub type Refusal = refusal.Refusal
pub type TooLarge = refusal.TooLarge
pub type NoGap = refusal.NoGap
pub type TooMuchWork = refusal.TooMuchWork

// Each allocation is followed by the calculation that fills it.
pub type Step = allocate(Allocation) | calculate(Calculation)

// The inputs are in the order that `define` was given them, and none overlaps the output.
pub data Calculation { output: Placement, inputs: List<Placement> }

// An original is larger than what the earlier ones have left.
pub data RegionFull { size: Length, room: Size }

RegionFull is Shown {
  fn text(self) -> Text {
    "an original needs {@size}, but the room beside the other originals is {@room}"
  }
}

pub type BlockHeap {
  graph: Graph,
  layout: Layout,
  pricer: Pricer = Pricer.new(),
  pub readonly capacity: Size,
  max_repeats: Size,
}
  claim @layout.room <= @capacity

  // The originals lie above the room, each below the ones that were added before it.
  claim every node in @graph.nodes {
    if node.fixed_offset is some(offset) {
      @layout.room <= offset and offset + node.size <= @capacity
    }
  }

  claim every j, later in @graph.nodes {
    every i in 0..j {
      if @graph.nodes[i].fixed_offset is some(above) and later.fixed_offset is some(below) {
        below + later.size <= above
      }
    }
  }

  // An original is never dropped or moved.
  claim every pub method {
    every block: Block {
      if (old self).is_original(block) {
        @is_original(block) and @locate(block) == (old self).locate(block)
      }
    }
  }

// Makes a heap for the offsets 0..capacity. In a tight region, a request may have to drop blocks
// that it will read, and calculate them again. That can grow exponentially, so a request is refused
// if it would take more than `max_repeats` such calculations.
pub fn BlockHeap.new(capacity: Size, max_repeats: Size = 100_000) -> BlockHeap {
  BlockHeap { graph: Graph.new(), layout: Layout.new(capacity), capacity, max_repeats }
}

// Sets memory aside for good, for an input that can't be calculated. The caller then fills it.
// Originals are packed at the end of the region, and any calculated blocks there are dropped.
pub fn BlockHeap.add_original(edit self, size: Length) -> Allocation fails RegionFull {
  claim fails == (size > old @layout.room)
  claim if succeeds { @locate(result.placement.block) == result.placement }
  claim if succeeds {
    result.placement.size == size and @is_original(result.placement.block)
  }

  if size > @layout.room { fail RegionFull { size, room: @layout.room } }
  dropped = @layout.shrink(size)
  block = @graph.add_original(@layout.room, size)
  @layout.add_block()
  Allocation { placement: Placement { block, offset: @layout.room, size }, dropped }
}

// Records a block that's calculated from earlier ones. It takes no memory until it's fetched.
pub fn BlockHeap.define(edit self, size: Length, cost: Cost, inputs: [Block]) -> Block
    fails CostOverflow {
  block = @graph.add_calculated(size, cost, inputs)
  @layout.add_block()
  block
}

// Returns where a block is, or none if it's missing.
pub fn BlockHeap.locate(self, block: Block) -> Placement? { find(@graph, @layout, block) }

spec fn BlockHeap.is_original(self, block: Block) -> Bool {
  Int(block) < @graph.nodes.size and @graph.nodes[block].fixed_offset is not none
}

// Makes the wanted blocks available together, and returns where they are. Those places hold until
// the heap is next changed.
//
// The whole request is planned first, so if it's refused, `perform` isn't called and nothing
// changes. If `perform` fails, the steps before that one stay done, and its block stays missing.
pub fn BlockHeap.fetch<E>(edit self, wanted: [Block], perform: fn(Step) fails E) -> List<Placement>
    fails Refusal | E {
  claim if fails Refusal(_) { identical(self, old self) }

  if wanted.any(block => @locate(block) is none) {
    plan = planner.plan(@graph, @layout, @pricer, wanted, @max_repeats)

    // If `perform` fails partway, neither the old pricer's floors nor the plan's can be trusted.
    @pricer = Pricer.new()
    carry_out(@graph, edit @layout, plan.allocations, perform)
    @pricer = take plan.pricer
  }

  find_all(@graph, @layout, wanted)
}

// Returns the steps that `fetch` would give now, and changes nothing.
pub fn BlockHeap.preview(self, wanted: [Block]) -> List<Step> fails Refusal {
  claim terminates

  plan = planner.plan(@graph, @layout, @pricer, wanted, @max_repeats)
  var layout = copy @layout, steps = List<Step>()
  carry_out(@graph, edit layout, plan.allocations, step => steps.push(step))
  steps
}

// Frees a calculated block now, and says whether it did. It can still be fetched again. An original
// is never freed.
pub fn BlockHeap.discard(edit self, block: Block) -> Bool {
  placement = @layout.locate(block) else return false
  _ = @layout.clear(placement.offset, placement.size)
  true
}

// This doesn't trust the plan. It looks up each step's inputs after that step's victims have gone,
// so a mistake in the planner would panic before the caller could touch the wrong memory.
fn carry_out<E>(
  graph: Graph,
  edit layout: Layout,
  allocations: [Allocation],
  perform: fn(Step) fails E,
) fails E {
  for allocation in allocations {
    output = allocation.placement
    for victim in allocation.dropped { _ = layout.clear(victim.offset, victim.size) }
    if not layout.is_free(output) { panic("a block is allocated only in a hole") }
    inputs = find_all(graph, layout, graph.nodes[output.block].inputs)

    perform(:allocate(allocation))
    perform(:calculate(Calculation { output, inputs }))
    layout.insert(output)
  }
}

fn find(graph: Graph, layout: Layout, block: Block) -> Placement? {
  node = graph.nodes[block]
  offset = node.fixed_offset else return layout.locate(block)
  Placement { block, offset, size: node.size }
}

fn find_all(graph: Graph, layout: Layout, blocks: [Block]) -> List<Placement> {
  blocks.map(block => find(graph, layout, block) else panic("a plan keeps what's about to be read"))
}
