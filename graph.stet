// What is known about each block wherever it is: its size, its cost and what it's calculated from.

// Blocks are numbered from 0, in the order that they were added.
pub type Block = index of Graph.nodes

// A number of bytes, or of whatever unit the region is measured in.
pub type Length = Size where it >= 1

// What one calculation costs, in any unit.
pub type Cost = Int where it >= 0

pub data Node {
  size: Length,
  cost: Cost,
  is_original: Bool,
  // As the caller gave them.
  inputs: List<Block>,
  // The inputs that can be dropped, each once, in the order that it's best to calculate them.
  dependencies: List<Block>,
  // The most memory that's held at once to calculate it from the originals, if nothing is shared.
  peak: i128,
}

// A block's inputs were all added before it, so there are no cycles.
pub type Graph { pub readonly nodes: List<Node> = [], total_cost: Cost = 0 }
  claim every i, node in @nodes {
    every input in node.dependencies { Int(input) < i }
  }

// The costs of all the blocks have to add up to an Int, so that any part of them does too.
pub data CostOverflow {}

CostOverflow is Shown {
  fn text(self) -> Text {
    "the blocks' costs add up to more than an Int holds: use a larger unit"
  }
}

pub fn Graph.new() -> Graph { Graph {} }

pub fn Graph.add_original(edit self, size: Length) -> Block {
  block = Block(@nodes.size)
  @nodes.push(Node { size, cost: 0, is_original: true, inputs: [], dependencies: [], peak: 0 })
  block
}

pub fn Graph.add_calculated(edit self, size: Length, cost: Cost, inputs: [Block]) -> Block {
  require inputs.all(input => Int(input) < @nodes.size)

  block = Block(@nodes.size)
  dependencies = @droppable(inputs)
  @total_cost = @total_cost.checked_add(cost) else fail CostOverflow {}

  var peak: i128 = 0, held: i128 = 0
  for input in dependencies {
    peak = max(peak, held + @nodes[input].peak)
    held += @nodes[input].size
  }

  peak = max(peak, held + size)
  @nodes.push(Node { size, cost, is_original: false, inputs, dependencies, peak })
  block
}

// Returns the blocks that aren't originals, each once. Those that need the most scratch space come
// first, while the least is held, as in Sethi and Ullman's allocation of registers.
pub fn Graph.droppable(self, blocks: [Block]) -> List<Block> {
  var found = blocks.filter(block => not @nodes[block].is_original)
  found.sort_by(block => (@nodes[block].size - @nodes[block].peak, block))
  found.dedup()
  found
}
