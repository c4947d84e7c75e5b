// Works out what it would cost to calculate a window's blocks again.
//
// That's their own costs, and the cost of each dropped block that they'd need, counted once. Many
// windows can lead to the same long history of dropped blocks, so up to 64 are priced in one walk
// of the graph. Each has a lane, which is one bit of a mask that's passed from a block to its
// inputs.
//
// Once a model is much larger than its region, nearly every window has a long history, and walking
// them all for each allocation would be slow. So a pricer remembers a floor under the cost of each
// block's dropped inputs, which rules most windows out with no walk.

import ./graph { Block, Cost, Graph }
import ./layout { Layout }
import ./region { Placement }

pub const lane_count = 64

// A layout with its residents in an array, in order of offset.
pub data Row { layout: read Layout, residents: List<Placement> }

pub fn Row.of(layout: Layout) -> Row {
  Row { layout, residents: layout.in_order().map(slot => layout.residents[slot].place()) }
}

// The residents from..to of a layout, and what it costs to calculate them again.
pub data Window { from: Size, to: Size, cost: Cost }

pub type Pricer {
  // Each block's floor when it was last measured, plus the credit at that time.
  floors: SideTable<Block, i128> = SideTable.new(),
  // The most that any floor could have fallen by, since the pricer was made.
  credit: i128 = 0,
  // Whether a walk has counted a dropped block since it was last calculated.
  is_counted: SideTable<Block, Bool> = SideTable.new(),
  // During a walk, the windows that need each dropped block. It's all zeros between walks.
  lanes: SideTable<Block, u64> = SideTable.new(),
  // During a walk, a bit for each block that it has reached and has yet to visit.
  reached: List<u64> = [],
}

// A new pricer remembers nothing, which is true of any layout.
pub fn Pricer.new() -> Pricer { Pricer {} }

// This has to be called before the pricer is used with blocks that are new to it.
pub fn Pricer.cover(edit self, graph: Graph) {
  @floors.items.grow_to(graph.nodes.size, 0)
  @is_counted.items.grow_to(graph.nodes.size, false)
  @lanes.items.grow_to(graph.nodes.size, 0)
  @reached.grow_to(graph.nodes.size.ceil_div(64), 0)
}

// A block's dropped inputs cost at least this much.
pub fn Pricer.floor(self, block: Block) -> Cost { Int(max(@floors[block] - @credit, 0)) }

// This has to be called for every calculation. The block's inputs are all in memory by then, so it
// takes no more than its own cost off any floor. Drops can only raise a price, so they don't
// matter.
pub fn Pricer.note_calculated(edit self, graph: Graph, block: Block) {
  if replace(edit @is_counted[block], false) { @credit += graph.nodes[block].cost }
}

// Brings the floors of some residents up to date, as far as `cutoff`. Their positions have to rise.
pub fn Pricer.measure(edit self, graph: Graph, layout: Row, positions: [Size], cutoff: Cost) {
  for chunk in positions.chunks(lane_count) {
    var singles = chunk.map(at => Window { from: at, to: at + 1, cost: 0 })
    @add_dropped_inputs(graph, layout, edit singles, cutoff)
    for single in singles {
      @floors[layout.residents[single.from].block] = @credit + single.cost
    }
  }
}

// Adds the cost of its dropped inputs to each window's cost. The windows have to rise, at both
// ends. Work on one stops once it's above `cutoff`, so such a cost may be too low.
pub fn Pricer.add_dropped_inputs(
  edit self,
  graph: Graph,
  layout: Row,
  edit windows: [Window],
  cutoff: Cost,
) {
  require 1 <= windows.size <= lane_count

  @reach_from_windows(graph, layout, windows)

  // Inputs come before their readers, so on the way down a block's mask is complete at its visit.
  var live = u64.max_value()
  for word in reverse 0..@reached.size {
    // Each of a word's 64 blocks is visited at most once.
    for _ in 0..64 {
      if @reached[word] == 0 { break }
      highest = @reached[word].bit_width() - 1
      @reached[word] ^= bit(highest)
      block = Block(word * 64 + highest)
      lanes = replace(edit @lanes[block], 0) & live
      if lanes == 0 { continue }
      @is_counted[block] = true
      live ^= charge(edit windows, lanes, graph.nodes[block].cost, cutoff)
      @reach_inputs(graph, layout, block, lanes)
    }
  }
}

// Starts the walk from each window's blocks.
fn Pricer.reach_from_windows(edit self, graph: Graph, layout: Row, windows: [Window]) {
  var covering: u64 = 0, opened = 0, closed = 0
  for at in windows[0].from..windows[windows.size - 1].to {
    if opened < windows.size and windows[opened].from == at {
      covering ^= bit(opened)
      opened += 1
    }

    if windows[closed].to == at {
      covering ^= bit(closed)
      closed += 1
    }

    if covering != 0 {
      @reach_inputs(graph, layout, layout.residents[at].block, covering)
    }
  }
}

// Passes lanes on to a block's dropped inputs.
fn Pricer.reach_inputs(edit self, graph: Graph, layout: Row, block: Block, lanes: u64) {
  for input in graph.dependencies(block) {
    if layout.layout.has(input) { continue }
    @lanes[input] |= lanes
    @reached[Int(input) / 64] |= bit(Int(input) % 64)
  }
}

// Adds a cost to some of the windows, and returns the lanes of those that then exceed the cutoff.
fn charge(edit windows: [Window], lanes: u64, cost: Cost, cutoff: Cost) -> u64 {
  var left = lanes, exceeded: u64 = 0
  while left != 0 {
    lane = left.trailing_zeros()
    left &= left - 1
    windows[lane].cost += cost
    if windows[lane].cost > cutoff { exceeded |= bit(lane) }
  }

  exceeded
}

fn bit(position: Int) -> u64 {
  require 0 <= position < 64

  u64(1) << position
}
