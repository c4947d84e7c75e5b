// What is known about each block wherever it is: its size, its cost and what it's calculated from.

// Blocks are numbered from 0, in the order that they were added.
pub type Block = index of Graph.nodes

// A number of bytes, or of whatever unit the region is measured in.
pub type Length = Size where it >= 1

// What one calculation costs, in any unit.
pub type Cost = Int where it >= 0

// Its lists are ranges of the graph's, so that a block needs no allocation of its own.
pub data Node {
  size: Length,
  cost: Cost,
  // Its links are its dependencies and then its inputs, and end where the next block's begin.
  links_from: Size,
  readers_from: Size = 0,
  dependency_count: u32,
  reader_count: u32 = 0,
}

// A block's inputs were all added before it, so there are no cycles.
pub type Graph {
  pub readonly nodes: List<Node> = [],
  links: List<Block> = [],
  // Each block's readers have room for the next power of two, and move to the end when it's full.
  reader_lists: List<Block> = [],
  // The most memory that's held at once to calculate each block from the originals, if nothing is
  // shared. Only an original's is 0.
  peaks: SideTable<Block, i128> = SideTable.new(),
  // The most that any block needs together with its dependencies.
  pub readonly largest_step: i128 = 0,
  total_cost: Cost = 0,
}

// The costs of all the blocks have to add up to an Int, so that any part of them does too.
pub data CostOverflow {}

CostOverflow is Shown {
  fn text(self) -> Text {
    "the blocks' costs add up to more than an Int holds: use a larger unit"
  }
}

pub fn Graph.new() -> Graph { Graph {} }

// The inputs that can be dropped, each once, in the order that it's best to calculate them.
pub inline fn Graph.dependencies(self, block: Block) -> [Block] {
  node = @nodes[block]
  @links[node.links_from..node.links_from + node.dependency_count]
}

// The inputs as the caller gave them.
pub inline fn Graph.inputs(self, block: Block) -> [Block] {
  node = @nodes[block]
  end = @nodes.get(Int(block) + 1)?.links_from else @links.size
  @links[node.links_from + node.dependency_count..end]
}

// The blocks that have this one among their dependencies.
pub inline fn Graph.readers(self, block: Block) -> [Block] {
  node = @nodes[block]
  @reader_lists[node.readers_from..node.readers_from + node.reader_count]
}

pub fn Graph.add_original(edit self, size: Length) -> Block {
  block = Block(@nodes.size)
  @nodes.push(Node { size, cost: 0, links_from: @links.size, dependency_count: 0 })
  @peaks.push(0)
  block
}

pub fn Graph.add_calculated(edit self, size: Length, cost: Cost, inputs: [Block]) -> Block {
  require inputs.all(input => Int(input) < @nodes.size)

  block = Block(@nodes.size)
  dependencies = @droppable(inputs)
  @total_cost = @total_cost.checked_add(cost) else fail CostOverflow {}

  var peak: i128 = 0, held: i128 = 0
  for input in dependencies {
    peak = max(peak, held + @peaks[input])
    held += @nodes[input].size
    @add_reader(input, block)
  }

  @largest_step = max(@largest_step, held + size)
  @peaks.push(max(peak, held + size))
  @nodes.push(Node {
    size,
    cost,
    links_from: @links.size,
    dependency_count: u32(dependencies.size),
  })

  @links.extend(dependencies)
  @links.extend(inputs)
  block
}

fn Graph.add_reader(edit self, input: Block, reader: Block) {
  edit node = @nodes[input]
  count = Int(node.reader_count)
  if count == 0 or count.is_power_of_two() {
    moved_to = @reader_lists.size
    @reader_lists.grow_by(max(2 * count, 1), reader)
    @reader_lists.copy_items(node.readers_from, moved_to, count)
    node.readers_from = moved_to
  }

  @reader_lists[node.readers_from + count] = reader
  node.reader_count += 1
}

// Returns the blocks that aren't originals, each once. Those that need the most scratch space come
// first, while the least is held, as in Sethi and Ullman's allocation of registers.
pub fn Graph.droppable(self, blocks: [Block]) -> List<Block> {
  var found = blocks.filter(block => @peaks[block] > 0)
  found.sort_by(block => (@nodes[block].size - @peaks[block], block))
  found.dedup()
  found
}
