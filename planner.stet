// Plans how to get missing blocks back. It works on a copy of the layout, so a plan that fails
// leaves nothing to undo.

import ./graph { Block, Graph, Length }
import ./layout { Layout, Placement }
import ./pricing { Pricer }
import ./refusal { NoGap, Refusal, TooLarge, TooMuchWork }
import ./victims

// Where a block goes, and the blocks that are dropped to make room for it.
pub data Allocation { placement: Placement, dropped: List<Placement> }

// Returns an allocation for each calculation, in order, that leaves the wanted blocks in memory.
pub fn plan(graph: Graph, layout: Layout, wanted: [Block], max_repeats: Size) -> List<Allocation>
    fails Refusal {
  goals = graph.droppable(wanted)
  if goals.all(goal => layout.has(goal)) { return [] }
  check_fits_together(graph, layout.room, none, goals)

  var planner = Planner {
    graph,
    layout,
    pricer: Pricer.new(graph),
    readers: SideTable.filled(graph.nodes, 0),
    holds: SideTable.filled(graph.nodes, 0),
    max_repeats,
  }

  missing = planner.expect_reads(goals)
  for block in missing {
    check_fits_together(graph, layout.room, block, graph.nodes[block].dependencies)
  }

  planner.calculations_left = missing.size + max_repeats
  for goal in goals {
    planner.restore(goal)
    planner.holds[goal] += 1
  }

  take planner.allocations
}

fn check_fits_together(graph: Graph, room: Size, output: Block?, inputs: [Block]) fails Refusal {
  var needed: i128 = 0
  if output is some(block) { needed += graph.nodes[block].size }
  for input in inputs { needed += graph.nodes[input].size }
  if needed > room { fail :too_large(TooLarge { block: output, needed, room }) }
}

type Planner {
  graph: read Graph,
  layout: Layout,
  pricer: Pricer,
  // How many reads of each block are still to come. A missing block that has any will be
  // calculated, so it's counted among the readers of its own inputs.
  readers: SideTable<Block, u32>,
  // How many unfinished steps are holding each block. A held block can't be dropped, which is what
  // stops two inputs from pushing each other out forever.
  holds: SideTable<Block, u32>,
  max_repeats: Size,
  calculations_left: Int = 0,
  allocations: List<Allocation> = [],
}

// A step that holds its first few dependencies, and is waiting for the rest.
data Waiting { block: Block, held_count: Size = 0 }

// Counts one more read of each block. Returns the missing blocks that this adds to the work.
fn Planner.expect_reads(edit self, blocks: [Block]) -> List<Block> {
  var uncounted = copy blocks, missing = List<Block>()
  while uncounted.pop() is some(block) {
    @readers[block] += 1
    if @readers[block] == 1 and not @layout.has(block) {
      missing.push(block)
      uncounted.extend(@graph.nodes[block].dependencies)
    }
  }

  missing
}

// Calculates a block if it's missing, after any missing inputs. A model's history can be far deeper
// than the call stack, so this keeps a stack of its own.
fn Planner.restore(edit self, goal: Block) fails Refusal {
  if @layout.has(goal) { return }
  var stack: List<Waiting> = [Waiting { block: goal }]
  while stack.last() is some(step) {
    if @graph.nodes[step.block].dependencies.get(step.held_count) is some(input) {
      if @layout.has(input) {
        @holds[input] += 1
        stack[stack.size - 1].held_count += 1
      } else {
        stack.push(Waiting { block: input })
      }
    } else {
      if @calculations_left == 0 {
        fail :too_much_work(TooMuchWork { max_repeats: @max_repeats })
      }

      @calculations_left -= 1
      @calculate(step.block)
      _ = stack.pop()
    }
  }
}

// Places a block whose inputs are all held, and then lets go of them.
fn Planner.calculate(edit self, block: Block) fails Refusal {
  size = @graph.nodes[block].size
  offset = @find_place(size) else fail :no_gap(@describe_gaps(block))
  placement = Placement { block, offset, size }
  dropped = @layout.clear(offset, size)
  @layout.insert(placement)

  for input in @graph.nodes[block].dependencies {
    @holds[input] -= 1
    @readers[input] -= 1
  }

  // The filter has to come first, or a victim that another one reads would be counted twice.
  for victim in dropped.filter(victim => @readers[victim.block] > 0) {
    _ = @expect_reads(@graph.nodes[victim.block].dependencies)
  }

  @allocations.push(Allocation { placement, dropped })
}

fn Planner.find_place(edit self, size: Length) -> Size? {
  if @layout.best_hole(size) is some(offset) { return offset }

  // A block that has reads to come is sure to be calculated again if it's dropped, so it's spared
  // if possible.
  window = victims.cheapest_window(@graph, @layout, edit @pricer, size, b => @readers[b] > 0)
    else try victims.cheapest_window(@graph, @layout, edit @pricer, size, b => @holds[b] > 0)
  @layout.hole_start(window.from)
}

fn Planner.describe_gaps(self, block: Block) -> NoGap {
  held = @layout.residents.filter(resident => @holds[resident.block] > 0)
  var largest_gap = 0, gap_start = 0
  for placement in held {
    largest_gap = max(largest_gap, placement.offset - gap_start)
    gap_start = placement.end()
  }

  largest_gap = max(largest_gap, @layout.room - gap_start)
  NoGap { block, size: @graph.nodes[block].size, largest_gap, held }
}
