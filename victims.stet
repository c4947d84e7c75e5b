// Chooses the adjacent blocks to drop when no hole fits.

import ./graph { Block, Graph, Length }
import ./layout { Layout }
import ./pricing { Pricer, Window, lane_count }

// Returns the offset at which a new block would overlap just the cheapest window's blocks.
pub fn cheapest_place(
  graph: Graph,
  layout: Layout,
  edit pricer: Pricer,
  size: Length,
  is_kept: fn(Block) -> Bool,
) -> Size? {
  window = try cheapest_window(graph, layout, edit pricer, size, is_kept)
  layout.hole_start(window.from)
}

// Returns the cheapest run of residents that makes room for `size`, along with the holes between
// and beside them. It has no block that `is_kept`, and none that it could do without. If several
// tie, it's the lowest. No hole may fit by itself.
fn cheapest_window(
  graph: Graph,
  layout: Layout,
  edit pricer: Pricer,
  size: Length,
  is_kept: fn(Block) -> Bool,
) -> Window? {
  var best: Window? = none, batch = List<Window>(), from = 0, own_cost = 0
  for last, resident in layout.residents {
    to = last + 1
    if is_kept(resident.block) {
      (from, own_cost) = (to, 0)
      continue
    }

    own_cost += graph.nodes[resident.block].cost
    while from < last and span(layout, from + 1, to) >= size {
      own_cost -= graph.nodes[layout.residents[from].block].cost
      from += 1
    }

    // Dropped inputs only add to a window's cost, so most windows never need to be priced.
    if best is some(rival) and rival.cost <= own_cost { continue }
    if span(layout, from, last) < size <= span(layout, from, to) {
      batch.push(Window { from, to, cost: own_cost })
      if batch.size == lane_count {
        best = cheapest_of(graph, layout, edit pricer, edit batch, best)
      }
    }
  }

  cheapest_of(graph, layout, edit pricer, edit batch, best)
}

// The size of the hole that dropping the residents from..to would leave.
fn span(layout: Layout, from: Size, to: Size) -> Int {
  layout.hole_end(to) - layout.hole_start(from)
}

// Prices and empties a batch, and returns its first cheapest window if that beats the best so far.
fn cheapest_of(
  graph: Graph,
  layout: Layout,
  edit pricer: Pricer,
  edit batch: List<Window>,
  best_so_far: Window?,
) -> Window? {
  if batch.is_empty() { return best_so_far }
  pricer.add_dropped_inputs(graph, layout, edit batch, best_so_far?.cost else Int.max_value())

  var best = best_so_far
  for window in batch {
    if best is some(rival) and rival.cost <= window.cost { continue }
    best = window
  }

  batch.clear()
  best
}
