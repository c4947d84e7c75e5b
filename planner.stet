// Plans how to get missing blocks back. It works on a copy of the layout, so a plan that fails
// leaves nothing to undo.

import ./graph { Block, Graph, Length }
import ./layout { Layout, Placement }
import ./pricing { Pricer }
import ./refusal { NoGap, Refusal, TooLarge, TooMuchWork }
import ./victims

// Where a block goes, and the blocks that are dropped to make room for it.
pub data Allocation { placement: Placement, dropped: List<Placement> }

// The pricer is the one to use once all of the allocations have been carried out.
pub data Plan { allocations: List<Allocation>, pricer: Pricer }

// Deciding whether any order fits is PSPACE-hard, so a few are tried, and the first that works is
// the plan. Declared order suits a model that moves forward a month at a time, and depth-first
// order suits a tree of totals. Starting over gets past blocks that are in each other's way.
table Strategy          | in_declared_order: Bool | may_repeat: Bool | starts_over: Bool {
  declared              | true                    | false            | false
  depth_first           | false                   | false            | false
  depth_first_repeating | false                   | true             | false
  declared_afresh       | true                    | false            | true
  depth_first_afresh    | false                   | true             | true
}

// Returns an allocation for each calculation, in order, that leaves the wanted blocks in memory.
pub fn plan(
  graph: Graph,
  layout: Layout,
  pricer: Pricer,
  wanted: [Block],
  max_repeats: Size,
) -> Plan fails Refusal {
  goals = graph.droppable(wanted)
  check_fits_together(graph, layout.room, none, goals)

  var latest: Refusal? = none
  for strategy in Strategy.all {
    return attempt(graph, layout, pricer, goals, strategy, max_repeats) catch why {
      // No later strategy can avoid a step that's too large. If only starting over has run into
      // one, it isn't the reason that the request is stuck.
      if why is :too_large(_) { fail latest else why }
      latest = why
      continue
    }
  }

  fail latest else panic("there's at least one strategy")
}

fn attempt(
  graph: Graph,
  layout: Layout,
  pricer: Pricer,
  goals: [Block],
  strategy: Strategy,
  max_repeats: Size,
) -> Plan fails Refusal {
  var planner = Planner {
    graph,
    layout,
    strategy,
    pricer,
    readers: SideTable.filled(graph.nodes, 0),
    holds: SideTable.filled(graph.nodes, 0),
    // Past this many repeats, it's less work to start over.
    max_repeats: if strategy.starts_over {
      max_repeats
    } else {
      min(max_repeats, graph.nodes.size)
    },
  }

  planner.pricer.cover(graph)
  cleared = if strategy.starts_over { planner.drop_ancestors(goals) } else { List<Placement>() }
  missing = planner.expect_reads(goals)
  for block in missing {
    check_fits_together(graph, layout.room, block, graph.nodes[block].dependencies)
  }

  planner.calculations_left = missing.size + planner.max_repeats
  if strategy.in_declared_order {
    for block in missing.sorted() { planner.restore(block) }
  }

  for goal in goals {
    planner.restore(goal)
    planner.holds[goal] += 1
  }

  if not cleared.is_empty() { planner.allocations[0].dropped.append(cleared) }
  Plan { allocations: take planner.allocations, pricer: take planner.pricer }
}

fn check_fits_together(graph: Graph, room: Size, output: Block?, inputs: [Block]) fails Refusal {
  var needed: i128 = 0
  if output is some(block) { needed += graph.nodes[block].size }
  for input in inputs { needed += graph.nodes[input].size }
  if needed > room { fail :too_large(TooLarge { block: output, needed, room }) }
}

type Planner {
  graph: read Graph,
  layout: Layout,
  strategy: Strategy,
  pricer: Pricer,
  // How many reads of each block are still to come. A missing block that has any will be
  // calculated, so it's counted among the readers of its own inputs.
  readers: SideTable<Block, u32>,
  // How many unfinished steps are holding each block. A held block can't be dropped, which is what
  // stops two inputs from pushing each other out forever.
  holds: SideTable<Block, u32>,
  max_repeats: Size,
  calculations_left: Int = 0,
  allocations: List<Allocation> = [],
}

// A step that holds its first few dependencies, and is waiting for the rest.
data Unfinished { block: Block, held_count: Size = 0 }

spec fn Unfinished.inputs_to_hold(self, graph: Graph) -> Int {
  node = graph.nodes.get(Int(@block)) else return 0
  max(node.dependencies.size - @held_count, 0)
}

// After starting over, a block goes to the opposite end of the room from its inputs. The held
// blocks of a tree then form two stacks, and all the other space is one gap between them.
type Side = low | high

// Drops the goals and all that they're calculated from, and returns where they were.
fn Planner.drop_ancestors(edit self, goals: [Block]) -> List<Placement> {
  var is_ancestor = SideTable<Block, Bool>.filled(@graph.nodes, false), dropped = List<Placement>()
  for goal in goals { is_ancestor[goal] = true }
  for block: Block, node in reverse @graph.nodes {
    if not is_ancestor[block] { continue }
    for input in node.dependencies { is_ancestor[input] = true }
    if @layout.locate(block) is some(at) { dropped.append(@layout.clear(at.offset, at.size)) }
  }

  dropped
}

// Counts one more read of each block. Returns the missing blocks that this adds to the work.
fn Planner.expect_reads(edit self, blocks: [Block]) -> List<Block> {
  var uncounted = copy blocks, missing = List<Block>()
  while uncounted.pop() is some(block) {
    decreases (@readers.items.count(reads => reads == 0), uncounted.size)

    @readers[block] += 1
    if @readers[block] == 1 and not @layout.has(block) {
      missing.push(block)
      uncounted.extend(@graph.nodes[block].dependencies)
    }
  }

  missing
}

// Calculates a block if it's missing, after any missing inputs. A model's history can be far deeper
// than the call stack, so this keeps a stack of its own.
fn Planner.restore(edit self, goal: Block) fails Refusal {
  if @layout.has(goal) { return }
  var step = Unfinished { block: goal }, waiting = List<Unfinished>()
  loop {
    // Each pass calculates a block, moves on to an earlier block, or holds one more input.
    decreases (@calculations_left, Int(step.block), step.inputs_to_hold(@graph))

    if @graph.nodes[step.block].dependencies.get(step.held_count) is some(input) {
      if @layout.has(input) {
        @holds[input] += 1
        step.held_count += 1
      } else {
        waiting.push(step)
        step = Unfinished { block: input }
      }
    } else {
      if @calculations_left <= 0 {
        fail :too_much_work(TooMuchWork { max_repeats: @max_repeats })
      }

      @calculations_left -= 1
      @calculate(step.block, if waiting.size % 2 == 0 { :low } else { :high })
      step = waiting.pop() else return
    }
  }
}

// Places a block whose inputs are all held, and then lets go of them.
fn Planner.calculate(edit self, block: Block, side: Side) fails Refusal {
  size = @graph.nodes[block].size
  offset = @find_place(size, side) else fail :no_gap(@describe_gaps(block))
  placement = Placement { block, offset, size }
  dropped = @layout.clear(offset, size)
  @layout.insert(placement)  // allow(slow-guard): its check is only a binary search.
  @pricer.note_calculated(@graph, block)

  for input in @graph.nodes[block].dependencies {
    @holds[input] -= 1
    @readers[input] -= 1
  }

  // The filter has to come first, or a victim that another one reads would be counted twice.
  for victim in dropped.filter(victim => @readers[victim.block] > 0) {
    _ = @expect_reads(@graph.nodes[victim.block].dependencies)
  }

  @allocations.push(Allocation { placement, dropped })
}

// A block that has reads to come is sure to be calculated again if it's dropped, so it's spared if
// possible.
fn Planner.find_place(edit self, size: Length, side: Side) -> Size? {
  harmless = if @strategy.starts_over {
    @outermost_place(size, side)
  } else {
    @layout.best_hole(size)
      else victims.cheapest_place(@graph, @layout, edit @pricer, size, block => @readers[block] > 0)
  }

  if harmless is not none or not @strategy.may_repeat { return harmless }
  victims.cheapest_place(@graph, @layout, edit @pricer, size, block => @holds[block] > 0)
}

fn Planner.outermost_place(self, size: Length, side: Side) -> Size? {
  gaps = @layout.gaps_between(block => @readers[block] > 0).filter(gap => gap.size >= size)
  match side {
    :low => gaps.first()?.offset
    :high => gaps.last().map(gap => gap.offset + gap.size - size)
  }
}

fn Planner.describe_gaps(self, block: Block) -> NoGap {
  gap_sizes = @layout.gaps_between(other => @holds[other] > 0).map(gap => gap.size)
  NoGap {
    block,
    size: @graph.nodes[block].size,
    largest_gap: gap_sizes.max() else panic("there's a gap at the end, even if it's empty"),
    held: @layout.residents.filter(resident => @holds[resident.block] > 0),
  }
}
