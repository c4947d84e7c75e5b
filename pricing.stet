// Works out what it would cost to calculate a window's blocks again.
//
// That's their own costs, and the cost of each dropped block that they'd need, counted once. Many
// windows can lead to the same long history of dropped blocks, so up to 64 are priced in one walk
// of the graph. Each has a lane, which is one bit of a mask that's passed from a block to its
// inputs.

import ./graph { Block, Cost, Graph }
import ./layout { Layout }

pub const lane_count = 64

// The residents from..to of a layout, and what it costs to calculate them again.
pub data Window { from: Size, to: Size, cost: Cost }

// Scratch space, which is all zeros between calls.
pub type Pricer {
  // The windows that need each dropped block.
  lanes: SideTable<Block, u64>,
  // A bit for each block that the walk has reached, and has yet to visit.
  reached: List<u64>,
}

pub fn Pricer.new(graph: Graph) -> Pricer {
  Pricer {
    lanes: SideTable.filled(graph.nodes, 0),
    reached: List.filled(graph.nodes.size.ceil_div(64), 0),
  }
}

// Adds the cost of its dropped inputs to each window's own cost. The windows have to be in order,
// at both ends. Work on a window stops once it's known to cost more than `limit` or than another
// window. Its cost is then too low, but still more than that.
pub fn Pricer.add_dropped_inputs(
  edit self,
  graph: Graph,
  layout: Layout,
  edit windows: [Window],
  limit: Cost,
) {
  require 1 <= windows.size <= lane_count

  var live = @reach_from_windows(graph, layout, windows), bound = limit
  for lane, window in windows {
    if (live & bit(lane)) == 0 { bound = min(bound, window.cost) }
  }

  // Inputs come before their readers, so on the way down a block's mask is complete at its visit.
  for word in reverse 0..@reached.size {
    while @reached[word] != 0 {
      highest = @reached[word].bit_width() - 1
      @reached[word] ^= bit(highest)
      block = Block(word * 64 + highest)
      lanes = replace(edit @lanes[block], 0) & live
      if lanes == 0 { continue }
      live ^= charge(edit windows, lanes, graph.nodes[block].cost, bound)
      _ = @reach_inputs(graph, layout, block, lanes)
    }
  }
}

// Starts the walk from each window's blocks. Returns the lanes that have any dropped input.
fn Pricer.reach_from_windows(edit self, graph: Graph, layout: Layout, windows: [Window]) -> u64 {
  var covering: u64 = 0, found: u64 = 0, opened = 0, closed = 0
  for at in windows[0].from..windows[windows.size - 1].to {
    if opened < windows.size and windows[opened].from == at {
      covering ^= bit(opened)
      opened += 1
    }

    if windows[closed].to == at {
      covering ^= bit(closed)
      closed += 1
    }

    if covering != 0 and @reach_inputs(graph, layout, layout.residents[at].block, covering) {
      found |= covering
    }
  }

  found
}

// Passes lanes on to a block's dropped inputs, and says whether it has any.
fn Pricer.reach_inputs(edit self, graph: Graph, layout: Layout, block: Block, lanes: u64) -> Bool {
  var has_dropped_input = false
  for input in graph.nodes[block].dependencies {
    if layout.has(input) { continue }
    @lanes[input] |= lanes
    @reached[Int(input) / 64] |= bit(Int(input) % 64)
    has_dropped_input = true
  }

  has_dropped_input
}

// Adds a cost to some of the windows, and returns the lanes of those that then exceed the bound.
fn charge(edit windows: [Window], lanes: u64, cost: Cost, bound: Cost) -> u64 {
  var left = lanes, exceeded: u64 = 0
  while left != 0 {
    lane = left.trailing_zeros()
    left &= left - 1
    windows[lane].cost += cost
    if windows[lane].cost > bound { exceeded |= bit(lane) }
  }

  exceeded
}

fn bit(position: Int) -> u64 {
  require 0 <= position < 64

  u64(1) << position
}
