// What a caller knows about its memory if it believes all that it's told, and which steps are safe
// for it to perform. This file is only here for the proofs, and knows nothing about planning.

import ./graph { Block, Graph }
import ./lineage { is_stale }
import ./region { Placement, are_apart }
import ./remat { Allocation, Calculation, Step }

pub spec data Books {
  // The blocks that have been filled in, and haven't been reported as dropped since.
  filled: SpecMap<Block, Placement> = SpecMap<Block, Placement>(),
  // The place that the last step allocated, which is waiting to be filled.
  allocated: Placement? = none,
  // The blocks whose calculation has ever been performed without failing, and all that a
  // redefinition has since had one of them calculated from.
  calculated: SpecSet<Block> = SpecSet<Block>(),
  // The blocks that have been kept, and haven't been released or reported as dropped since.
  kept: SpecSet<Block> = SpecSet<Block>(),
}

pub spec fn Books.without(self, dropped: [Placement]) -> Books {
  filled = @filled.filter((block, _) => not dropped.any(victim => victim.block == block))
  kept = @kept.filter(block => not dropped.any(victim => victim.block == block))
  Books { filled, calculated: @calculated, kept }
}

pub spec fn Books.with(self, place: Placement) -> Books {
  Books { filled: @filled.with_entry(place.block, place), calculated: @calculated, kept: @kept }
}

// A step's drops count as soon as it's given, even if the caller then fails.
pub spec fn Books.on_hearing(self, step: Step) -> Books {
  match step {
    :start_over(dropped) => @without(dropped)
    :allocate(allocation) => Books {
      ..@without(allocation.dropped),
      allocated: allocation.placement,
    }
    :calculate(_) => Books { ..self, allocated: none }
  }
}

// A calculation counts only once the caller has performed it.
pub spec fn Books.on_performing(self, step: Step) -> Books {
  :calculate(work) = step else return self
  Books { ..@with(work.output), calculated: @calculated.with_key(work.output.block) }
}

pub spec fn Books.allows(self, graph: Graph, capacity: Int, step: Step) -> Bool {
  match step {
    :start_over(dropped) => @can_drop(graph, dropped)
    :allocate(allocation) => @can_allocate(graph, capacity, allocation)
    :calculate(work) => @can_calculate(graph, work)
  }
}

// Each is a calculated block, is where it's said to be, and is listed once.
pub spec fn Books.can_drop(self, graph: Graph, dropped: [Placement]) -> Bool {
  every i, victim in dropped {
    @filled.get(victim.block) == victim
      and graph.is_calculated(victim.block)
      and every j in 0..i { dropped[j].block != victim.block }
  }
}

// They're just the blocks in memory that a change makes stale, lowest-numbered first.
pub spec fn Books.are_stale(self, graph: Graph, changed: [Block], dropped: [Placement]) -> Bool {
  @can_drop(graph, dropped)
    and (every i in 1..dropped.size { dropped[i - 1].block < dropped[i].block })
    and every block: Block {
      dropped.any(victim => victim.block == block)
        == (@filled.has(block) and is_stale(graph, changed, block))
    }
}

// The block is missing, the victims overlap its place, and once they've gone that place is free and
// inside the region.
pub spec fn Books.can_allocate(self, graph: Graph, capacity: Int, allocation: Allocation) -> Bool {
  place = allocation.placement
  @can_drop(graph, allocation.dropped)
    and not @filled.has(place.block)
    and (every victim in allocation.dropped { not are_apart(victim, place) })
    and graph.recipes.get(Int(place.block))?.size == place.size
    and place.offset + place.size <= capacity
    and every _, other in @without(allocation.dropped).filled { are_apart(other, place) }
}

// The output has just been allocated, and each input that it was defined with is there to be read.
pub spec fn Books.can_calculate(self, graph: Graph, work: Calculation) -> Bool {
  @allocated == work.output
    and graph.is_calculated(work.output.block)
    and @has_all(graph.recipes[Int(work.output.block)].inputs, work.inputs)
    and every input in work.inputs { are_apart(input, work.output) }
}

// Whether these are the places of those blocks, in order.
pub spec fn Books.has_all(self, blocks: [Block], places: [Placement]) -> Bool {
  places.size == blocks.size
    and every i, place in places { place.block == blocks[i] and @filled.get(blocks[i]) == place }
}
