// The room that originals have to leave, so that what has been calculated can be calculated again.

import ./graph { Block, Graph }

// How much room a block takes together with its dependencies.
pub data Need { block: Block, size: Size }

// It's the greatest need of any block that has been calculated, and none until there is one.
pub type Reserve { pub readonly greatest: Need? = none }

pub fn Reserve.new() -> Reserve { Reserve {} }

// Whether no block of a set needs more than this one, and no earlier one needs as much.
pub spec fn is_neediest(graph: Graph, blocks: SpecSet<Block>, block: Block) -> Bool {
  blocks.has(block) and every other: Block {
    if blocks.has(other) {
      graph.need_of(other) <= graph.need_of(block)
        and if other < block { graph.need_of(other) < graph.need_of(block) }
    }
  }
}

pub spec fn Reserve.is_for(self, graph: Graph, calculated: SpecSet<Block>) -> Bool {
  need = @greatest else return every block: Block { not calculated.has(block) }
  is_neediest(graph, calculated, need.block)
    and need.size == graph.need_of(need.block)
    and every block: Block {
      if calculated.has(block) { graph.is_calculated(block) }
    }
}

// Ties go to the lowest-numbered block.
fn Need.outranks(self, other: Need) -> Bool {
  @size > other.size or (@size == other.size and @block < other.block)
}

pub inline fn Reserve.note_calculated(edit self, graph: Graph, block: Block) {
  // It has just been in the region with its dependencies, so their total is a Size.
  need = Need { block, size: Size(graph.need(block)) }
  if @greatest is some(greatest) and not need.outranks(greatest) { return }
  @greatest = need
}
