// Decides whether a block may be given a new definition, before anything is changed.

import ./graph { Block, Cost, CostOverflow, Graph, Length }
import ./lineage { uncounted_history }
import ./reserve { Reserve }

// Only a calculated block can be redefined. An original is overwritten in place, and revised.
pub data IsOriginal { block: Block }

IsOriginal is Shown {
  fn text(self) -> Text {
    "block {Int(@block)} is an original, so it has no definition to change"
  }
}

// The first input that's neither an original nor lower-numbered, and so could make a cycle.
pub data LaterInput { block: Block, input: Block }

LaterInput is Shown {
  fn text(self) -> Text {
    "block {Int(@block)} can't read block {Int(@input)}, "
      + "which is neither an original nor an earlier block"
  }
}

// A block that would count as calculated wouldn't fit beside the originals. This is the one that
// would need the most, and the lowest-numbered if several tie.
pub data NeedTooLarge { block: Block, needed: i128, room: Size }

NeedTooLarge is Shown {
  fn text(self) -> Text {
    "block {Int(@block)} and its inputs would need {@needed}, "
      + "but the room beside the originals is {@room}"
  }
}

pub data Redefinition { block: Block, size: Length, cost: Cost, inputs: [Block] }

// Fails for the first reason that applies. Otherwise it returns the blocks whose needs the reserve
// has to be given, once the graph has the new definition.
pub fn Redefinition.check(self, graph: Graph, reserve: Reserve, room: Size) -> List<Block>
    fails IsOriginal | LaterInput | CostOverflow | NeedTooLarge {
  if not graph.has_definition(@block) { fail IsOriginal { block: @block } }
  if @inputs.first_where(input => input >= @block and graph.has_definition(input)) is some(input) {
    fail LaterInput { block: @block, input }
  }

  if graph.total_cost_with(@block, @cost) is none { fail CostOverflow {} }

  // If it hasn't been calculated, then neither has any block that reads it.
  if not reserve.has(@block) { return [] }
  readers = graph.readers(@block).filter(reader => reserve.has(reader))
  affected = uncounted_history(graph, reserve, @inputs) + [@block] + readers
  neediest = affected.min_by(block => (-@need(graph, block), block)) else never
  needed = @need(graph, neediest)
  if needed > room { fail NeedTooLarge { block: neediest, needed, room } }
  affected
}

// What any block's need would be.
fn Redefinition.need(self, graph: Graph, block: Block) -> i128 {
  if block == @block { return graph.size_together(graph.droppable(@inputs)) + @size }
  growth = if graph.dependencies(block).has(@block) { @size - graph.size_of(@block) } else { 0 }
  graph.need(block) + growth
}
