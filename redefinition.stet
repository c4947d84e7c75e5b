// Decides whether a block may be given a new definition, before anything is changed.

import ./graph { Block, Cost, CostOverflow, Graph, Length, order_leaves_size }
import ./lineage { comes_from, comes_from_input, inputs_lead_to, uncounted_history }
import ./reserve { Reserve }

// Only a calculated block can be redefined. An original is overwritten in place, and revised.
pub data IsOriginal { block: Block }

IsOriginal is Shown {
  fn text(self) -> Text {
    "block {Int(@block)} is an original, so it has no definition to change"
  }
}

// The first input that's neither an original nor lower-numbered, and so could make a cycle.
pub data LaterInput { block: Block, input: Block }

LaterInput is Shown {
  fn text(self) -> Text {
    "block {Int(@block)} can't read block {Int(@input)}, "
      + "which is neither an original nor an earlier block"
  }
}

// A block that would count as calculated wouldn't fit beside the originals. This is the one that
// would need the most, and the lowest-numbered if several tie.
pub data NeedTooLarge { block: Block, needed: i128, room: Size }

NeedTooLarge is Shown {
  fn text(self) -> Text {
    "block {Int(@block)} and its inputs would need {@needed}, "
      + "but the room beside the originals is {@room}"
  }
}

pub data Redefinition { block: Block, size: Length, cost: Cost, inputs: [Block] }

// The first input that it may not read.
pub spec fn Redefinition.later_input(self, graph: Graph) -> Block? {
  @inputs[try @inputs.find_where(input => not graph.may_read(@block, input))]
}

pub spec fn Redefinition.is_too_costly(self, graph: Graph) -> Bool {
  graph.nodes.sum(node => node.cost) - (graph.nodes.get(Int(@block))?.cost else 0) + @cost
    > Int.max_value()
}

pub spec fn Redefinition.leaves_room(
  self,
  graph: Graph,
  calculated: SpecSet<Block>,
  room: Int,
) -> Bool {
  every block: Block {
    if @would_count(graph, calculated, block) { @would_need(graph, block) <= room }
  }
}

// Whether a block would count as having been calculated.
pub spec fn Redefinition.would_count(
  self,
  graph: Graph,
  calculated: SpecSet<Block>,
  block: Block,
) -> Bool {
  calculated.has(block)
    or (calculated.has(@block)
      and graph.is_calculated(block)
      and any input in @inputs { comes_from(graph, input, block) })
}

pub spec fn Redefinition.would_need(self, graph: Graph, block: Block) -> Int {
  graph.need_if(@block, @size, @inputs, block)
}

// Whether no block that would count would need more than this one, and no earlier one as much.
pub spec fn Redefinition.would_be_neediest(
  self,
  graph: Graph,
  calculated: SpecSet<Block>,
  block: Block,
) -> Bool {
  @would_count(graph, calculated, block) and every other: Block {
    if @would_count(graph, calculated, other) {
      @would_need(graph, other) <= @would_need(graph, block)
        and if other < block { @would_need(graph, other) < @would_need(graph, block) }
    }
  }
}

// Fails for the first reason that applies. Otherwise it returns the blocks whose needs the reserve
// has to be given, once the graph has the new definition.
pub fn Redefinition.check(
  self,
  graph: Graph,
  reserve: Reserve,
  room: Size,
  calculated: ProofOnly<SpecSet<Block>>,
) -> List<Block> fails IsOriginal | LaterInput | CostOverflow | NeedTooLarge {
  spec is_well_formed = graph.is_calculated(@block) and @later_input(graph) is none
  proved require reserve.is_for(graph, calculated) and graph.all_fit(calculated, room)
  claim succeeds
    == (is_well_formed and not @is_too_costly(graph) and @leaves_room(graph, calculated, room))
  claim (fails IsOriginal(_)) == graph.is_original(@block)
  claim (fails LaterInput(_)) == (graph.is_calculated(@block) and not is_well_formed)
  claim (fails CostOverflow(_)) == (is_well_formed and @is_too_costly(graph))
  claim if fails IsOriginal(why) { why.block == @block }
  claim if fails LaterInput(why) { why.block == @block and why.input == @later_input(graph) }
  claim if fails NeedTooLarge(why) {
    room == why.room < why.needed
      and why.needed == @would_need(graph, why.block)
      and @would_be_neediest(graph, calculated, why.block)
  }

  claim if succeeds {
    every block: Block {
      @would_count(graph, calculated, block) == (calculated.has(block) or result.has(block))
        and if calculated.has(block) and not result.has(block) {
          @would_need(graph, block) == graph.need_of(block)
        }
    }
  }

  if not graph.has_definition(@block) { fail IsOriginal { block: @block } }
  if @inputs.first_where(input => input >= @block and graph.has_definition(input)) is some(input) {
    fail LaterInput { block: @block, input }
  }

  if graph.total_cost_with(@block, @cost) is none { fail CostOverflow {} }

  // If it hasn't been calculated, then neither has any block that reads it.
  if not reserve.has(@block) { return [] }
  readers = graph.readers(@block).filter(reader => reserve.has(reader))
  history = uncounted_history(graph, reserve, @inputs)
  spec counted = calculated.union(SpecSet.of(history))
  prove every block: Block {
    every input in @inputs {
      if graph.is_calculated(block) and comes_from(graph, input, block) { counted.has(block) }
    }
  } by {
    inputs_lead_to(graph, counted, input, block)
  }

  affected = history + [@block] + readers
  prove every block: Block {
    @would_count(graph, calculated, block) == (calculated.has(block) or affected.has(block))
  }

  prove every block: Block {
    if calculated.has(block) and not affected.has(block) {
      @would_need(graph, block) == graph.need_of(block)
    }
  }

  neediest = affected.min_by(block => (-@need(graph, block), block)) else never
  needed = @need(graph, neediest)
  prove every block in affected {
    @would_need(graph, block) <= needed
      and if block < neediest { @would_need(graph, block) < needed }
  }

  if needed > room { fail NeedTooLarge { block: neediest, needed, room } }
  affected
}

// What any block's need would be.
fn Redefinition.need(self, graph: Graph, block: Block) -> i128 {
  claim if graph.is_calculated(@block) { result == @would_need(graph, block) }

  if block == @block {
    dependencies = graph.droppable(@inputs)
    proof order_leaves_size(graph, @inputs, dependencies)
    return graph.size_together(dependencies) + @size
  }

  growth = if graph.dependencies(block).has(@block) { @size - graph.size_of(@block) } else { 0 }
  graph.need(block) + growth
}

pub proof fn still_fits(
  change: Redefinition,
  before: Graph,
  after: Graph,
  calculated: SpecSet<Block>,
  counted: SpecSet<Block>,
  room: Int,
) {
  require after.is_redefined(before, change.block, change.size, change.inputs)
  require before.all_fit(calculated, room) and change.leaves_room(before, calculated, room)
  require every block: Block {
    counted.has(block) == change.would_count(before, calculated, block)
  }

  claim after.all_fit(counted, room)

  prove every input in change.inputs {
    every block: Block {
      every source: Block {
        if comes_from(before, input, block) and before.reads(block, source) {
          comes_from(before, input, source)
        }
      }
    }
  } by {
    comes_from_input(before, input, block, source)
  }
}
