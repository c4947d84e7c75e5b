// Follows what is calculated from what, however indirectly, and whether or not it's in memory.

import ./graph { Block, Graph }
import ./reserve { Reserve }

// Whether a block is the source itself, or is calculated from it.
pub spec fn comes_from(graph: Graph, block: Block, source: Block) -> Bool {
  decreases Int(block)

  if block == source or graph.reads(block, source) { return true }
  recipe = graph.recipes.get(Int(block)) else return false
  any input in recipe.dependencies { comes_from(graph, input, source) }
}

pub spec fn is_stale(graph: Graph, named: [Block], block: Block) -> Bool {
  graph.is_calculated(block) and any source in named { comes_from(graph, block, source) }
}

// Returns the blocks that a change to the named ones makes stale, lowest-numbered first.
pub fn stale_blocks(graph: Graph, named: [Block]) -> List<Block> {
  claim every block: Block { result.has(block) == is_stale(graph, named, block) }
  claim every j, block in result {
    every i in 0..j { result[i] < block }
  }

  var reached = Set<Block>(), waiting = copy named
  while waiting.pop() is some(block) {
    invariant every other: Block {
      if reached.has(other) or waiting.has(other) {
        any source in named { comes_from(graph, other, source) }
      }
    }

    invariant every source in named { reached.has(source) or waiting.has(source) }
    invariant every input in reached {
      every reader: Block {
        if graph.reads(reader, input) { reached.has(reader) or waiting.has(reader) }
      }
    }

    prove every reader: Block {
      every source: Block {
        if graph.reads(reader, block) and comes_from(graph, block, source) {
          comes_from(graph, reader, source)
        }
      }
    }

    if reached.add(block) { waiting.extend(graph.readers(block)) }
  }

  prove every block: Block {
    every source in named {
      if comes_from(graph, block, source) { reached.has(block) }
    }
  } by {
    readers_lead_to(graph, reached, block, source)
  }

  var stale = reached.keys().filter(block => graph.has_definition(block))
  stale.sort_by_int(block => Int(block))
  stale
}

// Returns some inputs and all that they're calculated from, apart from the originals and the blocks
// that count as calculated already. The whole history of such a block counts too.
pub fn uncounted_history(graph: Graph, reserve: Reserve, inputs: [Block]) -> List<Block> {
  claim every block in result {
    graph.is_calculated(block) and any input in inputs { comes_from(graph, input, block) }
  }

  claim every input in inputs {
    if graph.is_calculated(input) { result.has(input) or reserve.need_of(input) > 0 }
  }

  claim every block in result {
    every input: Block {
      if graph.reads(block, input) and graph.is_calculated(input) {
        result.has(input) or reserve.need_of(input) > 0
      }
    }
  }

  var reached = Set<Block>(), waiting = graph.droppable(inputs)
  while waiting.pop() is some(block) {
    invariant every other: Block {
      if reached.has(other) or waiting.has(other) {
        graph.is_calculated(other) and any input in inputs { comes_from(graph, input, other) }
      }
    }

    invariant every input: Block {
      if graph.is_calculated(input)
          and (inputs.has(input) or any other in reached { graph.reads(other, input) }) {
        reached.has(input) or waiting.has(input) or reserve.need_of(input) > 0
      }
    }

    prove every input in inputs {
      every source: Block {
        if comes_from(graph, input, block) and graph.reads(block, source) {
          comes_from(graph, input, source)
        }
      }
    } by {
      comes_from_input(graph, input, block, source)
    }

    if not reserve.has(block) and reached.add(block) { waiting.extend(graph.dependencies(block)) }
  }

  reached.keys()
}

proof fn readers_lead_to(graph: Graph, reached: Set<Block>, block: Block, source: Block) {
  require reached.has(source) and every input in reached {
    every reader: Block {
      if graph.reads(reader, input) { reached.has(reader) }
    }
  }

  decreases Int(block)
  claim if comes_from(graph, block, source) { reached.has(block) }

  recipe = graph.recipes.get(Int(block)) else return
  if recipe.dependencies.first_where(input => comes_from(graph, input, source)) is some(input) {
    readers_lead_to(graph, reached, input, source)
  }
}

// A set that has its blocks' dependencies has their whole histories.
pub proof fn inputs_lead_to(graph: Graph, known: SpecSet<Block>, block: Block, source: Block) {
  require every reader: Block {
    every input: Block {
      if known.has(reader) and graph.reads(reader, input) and graph.is_calculated(input) {
        known.has(input)
      }
    }
  }

  require known.has(block) or not graph.is_calculated(block)
  decreases Int(block)
  claim if graph.is_calculated(source) and comes_from(graph, block, source) { known.has(source) }

  recipe = graph.recipes.get(Int(block)) else return
  if recipe.dependencies.first_where(input => comes_from(graph, input, source)) is some(input) {
    inputs_lead_to(graph, known, input, source)
  }
}

pub proof fn comes_from_input(graph: Graph, block: Block, reader: Block, source: Block) {
  decreases Int(block)
  claim if comes_from(graph, block, reader) and graph.reads(reader, source) {
    comes_from(graph, block, source)
  }

  recipe = graph.recipes.get(Int(block)) else return
  if recipe.dependencies.first_where(input => comes_from(graph, input, reader)) is some(input) {
    comes_from_input(graph, input, reader, source)
  }
}
