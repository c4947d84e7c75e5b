// Walks a history, which is a block's missing inputs, and their missing inputs, and so on.

import ./graph { Block, Graph, inline_count }

// A walk can pass a number of its own from each block to the inputs that are reached through it.
pub data Visit { block: Block, tag: u32 }

pub type Walker {
  // The last walk that reached each missing block. One that's in memory is never reached.
  marks: SideTable<Block, u32> = SideTable.new(),
  walk_number: u32 = 0,
  // The blocks that this walk has reached. Those from `visited` on are waiting.
  queue: List<Visit> = [],
  reached: Size = 0,
  visited: Size = 0,
  // How many visits the walks before this one made, and the extra ones for blocks of many inputs.
  earlier_visits: Int = 0,
}

const in_memory = u32.max_value()

pub fn Walker.new() -> Walker { Walker {} }

// Makes this many blocks known. The new ones are missing.
pub fn Walker.cover(edit self, block_count: Size) { @marks.items.grow_to(block_count, 0) }

pub inline fn Walker.note_in_memory(edit self, block: Block) { @marks[block] = in_memory }

// Begins a walk from a block that has just been dropped.
pub inline fn Walker.begin_at_dropped(edit self, graph: Graph, block: Block, tag: u32) {
  @begin()
  @marks[block] = @walk_number
  @reach_inputs(graph, block, tag)
}

// Begins a walk, which has reached nothing yet.
pub inline fn Walker.begin(edit self) {
  if @walk_number == in_memory - 1 { @restart_numbers() }
  @walk_number += 1
  @earlier_visits += @visited
  (@reached, @visited) = (0, 0)
}

fn Walker.restart_numbers(edit self) {
  for edit mark in @marks.items {
    if mark != in_memory { mark = 0 }
  }

  @walk_number = 0
}

// Queues the missing inputs of a block that this walk hasn't reached yet. The block itself has to
// be in memory, or marked. Neither its number of inputs nor which are missing can be predicted, so
// this doesn't branch on them.
pub inline fn Walker.reach_inputs(edit self, graph: Graph, block: Block, tag: u32 = 0) {
  node = graph.nodes[block]
  if node.dependency_count <= inline_count {
    @reach(node.first, tag)
  } else {
    @earlier_visits += node.dependency_count / inline_count - 1
    @reach(graph.dependencies(block), tag)
  }
}

inline fn Walker.reach(edit self, inputs: [Block], tag: u32) {
  end = @reached + inputs.size
  if end > @queue.size { @queue.grow_to(2 * end, Visit { block: inputs[0], tag }) }
  edit waiting = @queue[@reached..end]
  edit marks = @marks.items[..]
  number = @walk_number
  var count = 0
  for block in inputs {
    mark = marks[Int(block)]
    marks[Int(block)] = max(mark, number)
    waiting[count] = Visit { block, tag }
    count += Int(mark < number)
  }

  @reached += count
}

// How many visits all the walks so far have made. A block that has many inputs counts as several.
pub inline fn Walker.visit_count(self) -> Int { @earlier_visits + @visited }

// A walk visits each block at most once.
pub inline fn Walker.most_visits(self) -> Size { @marks.items.size }

pub inline fn Walker.next(edit self) -> Visit? {
  if @visited == @reached { return none }
  @visited += 1
  @queue[@visited - 1]
}

// Returns a block that will be visited soon, or else the last that was reached.
pub inline fn Walker.upcoming(self, distance: Size) -> Block {
  @queue[min(@visited + distance, @reached - 1)].block
}
