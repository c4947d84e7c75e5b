// An allocator for intermediate results. It makes room by dropping the adjacent blocks that are
// cheapest to calculate again, and plans their reconstruction when they're needed.
//
// It only deals in offsets. The caller owns the memory, and performs the steps that it's given.

pub module

import ./graph as graphs { Graph }
import ./planner { Drop, Plan, Planner }
import ./refusal
import ./region as regions { Region }

// Names a block in the heap that it came from. `Int(block)` is its number, which counts from 0 in
// the order that blocks were added.
pub type Block = graphs.Block
pub type Length = graphs.Length
pub type Cost = graphs.Cost
pub type CostOverflow = graphs.CostOverflow
pub type Placement = regions.Placement
pub type Refusal = refusal.Refusal
pub type TooLarge = refusal.TooLarge
pub type NoGap = refusal.NoGap
pub type TooMuchWork = refusal.TooMuchWork

// Each allocation is followed by the calculation that fills it. If blocks are in each other's way,
// the first step is to start over, which drops those that it lists.
pub type Step = start_over(List<Placement>) | allocate(Allocation) | calculate(Calculation)

// Where a missing block goes, and the other blocks that are dropped because they overlap it.
pub data Allocation { placement: Placement, dropped: List<Placement> }

// The inputs are in the order that `define` was given them, and none overlaps the output.
pub data Calculation { output: Placement, inputs: List<Placement> }

// An original is larger than what the earlier ones have left.
pub data RegionFull { size: Length, room: Size }

RegionFull is Shown {
  fn text(self) -> Text {
    "an original needs {@size}, but the room beside the other originals is {@room}"
  }
}

pub type BlockHeap {
  graph: Graph,
  region: Region,
  // It only saves time. The answers depend on the graph and the region alone.
  planner: Planner,
  pub readonly capacity: Size,
  max_repeats: Size,
}
  claim @region.capacity == @capacity
  claim @region.block_count() == @graph.nodes.size

  claim every block: Block { @region.is_original(block) == @graph.is_original(block) }

  // A block keeps the size and the inputs that it was added with.
  claim every pub method { @graph.recipes.starts_with(old @graph.recipes) }

  // An original is never dropped or moved.
  claim every pub method {
    every block: Block {
      if (old self).is_original(block) {
        @is_original(block) and @locate(block) == (old self).locate(block)
      }
    }
  }

// Makes a heap for the offsets 0..capacity. In a tight region, a request may have to drop blocks
// that it will read, and calculate them again. That can grow exponentially, so a request is refused
// if it would take more than `max_repeats` such calculations.
pub fn BlockHeap.new(capacity: Size, max_repeats: Size = 100_000) -> BlockHeap {
  (graph, region) = (Graph.new(), Region.new(capacity))
  BlockHeap { planner: Planner.new(graph, region), graph, region, capacity, max_repeats }
}

// Sets memory aside for good, for an input that can't be calculated. The caller then fills it.
// Originals are packed at the end of the region, and any calculated blocks there are dropped.
pub fn BlockHeap.add_original(edit self, size: Length) -> Allocation fails RegionFull {
  claim fails == (size > old @region.room)
  claim if succeeds { @locate(result.placement.block) == result.placement }
  claim if succeeds {
    result.placement.size == size and @is_original(result.placement.block)
  }

  if size > @region.room { fail RegionFull { size, room: @region.room } }
  var dropped = List<Placement>()
  remove_all(edit @region, @planner.shrink(@graph, @region, size), edit dropped)
  block = @graph.add_original(size)
  @region.add_block()
  Allocation { placement: @region.add_original(block, size), dropped }
}

// Records a block that's calculated from earlier ones. It takes no memory until it's fetched.
pub fn BlockHeap.define(edit self, size: Length, cost: Cost, inputs: [Block]) -> Block
    fails CostOverflow {
  claim if succeeds {
    Int(result) == old @graph.recipes.size
      and @graph.recipes[Int(result)].size == size
      and @graph.recipes[Int(result)].inputs == inputs
  }

  for input in inputs { @check_is_known(input) }
  block = @graph.add_calculated(size, cost, inputs)
  @region.add_block()
  block
}

// Returns where a block is, or none if it's missing.
pub fn BlockHeap.locate(self, block: Block) -> Placement? {
  @check_is_known(block)
  @region.locate(block)
}

// A block is only a number, so one from another heap is caught only if this heap has fewer.
inline fn BlockHeap.check_is_known(self, block: Block) {
  if Int(block) >= @graph.nodes.size {
    panic("use a block only with the heap that it came from: this one has no block {Int(block)}")
  }
}

spec fn BlockHeap.is_original(self, block: Block) -> Bool { @region.is_original(block) }

// Makes the wanted blocks available together, and returns where they are. Those places hold until
// the heap is next changed.
//
// The whole request is planned first, so if it's refused, `perform` isn't called and nothing
// changes. If `perform` fails, the steps before that one stay done, and its block stays missing.
pub fn BlockHeap.fetch<E>(edit self, wanted: [Block], perform: fn(Step) fails E) -> List<Placement>
    fails Refusal | E {
  claim if fails Refusal(_) { identical(self, old self) }

  for block in wanted { @check_is_known(block) }
  if wanted.any(block => @locate(block) is none) {
    plan = @planner.plan(@graph, @region, wanted, @max_repeats)
    carry_out(@graph, edit @region, plan, perform)
    @planner.note_done()
  }

  wanted.map(block => find(@region, block))
}

// Returns the steps that `fetch` would give now, and changes nothing.
pub fn BlockHeap.preview(self, wanted: [Block]) -> List<Step> fails Refusal {
  claim terminates

  for block in wanted { @check_is_known(block) }
  var region = copy @region, steps = List<Step>()
  plan = @planner.preview(@graph, @region, wanted, @max_repeats)
  carry_out(@graph, edit region, plan, step => steps.push(step))
  steps
}

// Frees a calculated block now, and says whether it did. It can still be fetched again. An original
// is never freed.
pub fn BlockHeap.discard(edit self, block: Block) -> Bool {
  place = @locate(block) else return false
  if place.offset >= @region.room { return false }
  _ = @region.remove(block, @planner.discard(@graph, @region, block).above)
  true
}

// This doesn't trust the plan. It looks up each step's inputs after that step's victims have gone,
// so a mistake in the planner would panic before the caller could touch the wrong memory.
fn carry_out<E>(graph: Graph, edit region: Region, plan: Plan, perform: fn(Step) fails E) fails E {
  claim region.keeps_originals_of(old region)
  claim region.block_count() == (old region).block_count()

  // The steps are only lent to the caller, so their lists are used again.
  var dropped = List<Placement>(), inputs = List<Placement>(), drops_done = plan.cleared_count
  remove_all(edit region, plan.drops[..drops_done], edit dropped)
  if not dropped.is_empty() { perform(:start_over(dropped.take())) }

  for move in plan.moves {
    dropped.clear()
    remove_all(edit region, plan.drops[drops_done..move.drops_end], edit dropped)
    drops_done = move.drops_end
    output = Placement { block: move.block, offset: move.offset, size: graph.size_of(move.block) }

    if not region.can_insert(output, move.above) { panic("a block is allocated only in a hole") }
    inputs.clear()
    for input in graph.inputs(move.block) { inputs.push(find(region, input)) }

    var allocate = Step.allocate(Allocation { placement: output, dropped: dropped.take() })
    var calculate = Step.calculate(Calculation { output, inputs: inputs.take() })
    perform(allocate)
    perform(calculate)
    if edit allocate is :allocate(allocation) { dropped = allocation.dropped.take() }
    if edit calculate is :calculate(work) { inputs = work.inputs.take() }
    region.insert(output, move.above)
  }
}

inline fn remove_all(edit region: Region, drops: [Drop], edit dropped: List<Placement>) {
  claim region.keeps_originals_of(old region)

  for drop in drops { dropped.push(region.remove(drop.block, drop.above)) }
}

inline fn find(region: Region, block: Block) -> Placement {
  region.locate(block) else panic("a plan keeps what's about to be read")
}
