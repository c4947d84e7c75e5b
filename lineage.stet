// Follows what is calculated from what, however indirectly, and whether or not it's in memory.

import ./graph { Block, Graph }
import ./reserve { Reserve }

// Returns the blocks that a change to the named ones makes stale, lowest-numbered first.
pub fn stale_blocks(graph: Graph, named: [Block]) -> List<Block> {
  var reached = Set<Block>(), waiting = copy named
  while waiting.pop() is some(block) {
    if reached.add(block) { waiting.extend(graph.readers(block)) }
  }

  var stale = reached.keys().filter(block => graph.has_definition(block))
  stale.sort_by_int(block => Int(block))
  stale
}

// Returns some inputs and all that they're calculated from, apart from the originals and the blocks
// that count as calculated already. The whole history of such a block counts too.
pub fn uncounted_history(graph: Graph, reserve: Reserve, inputs: [Block]) -> List<Block> {
  var reached = Set<Block>(), waiting = graph.droppable(inputs)
  while waiting.pop() is some(block) {
    if not reserve.has(block) and reached.add(block) { waiting.extend(graph.dependencies(block)) }
  }

  reached.keys()
}
