// Chooses the adjacent blocks to drop when no hole fits.

import ./graph { Block, Cost, Graph, Length }
import ./layout { Layout, Site }
import ./pricing { Pricer, Row, Window, lane_count }

// Returns the offset at which a new block would overlap just the cheapest window's blocks.
pub fn cheapest_place(
  graph: Graph,
  layout: Layout,
  edit pricer: Pricer,
  size: Length,
  is_kept: fn(Block) -> Bool,
) -> Site? {
  row = Row.of(layout)
  window = try cheapest_window(graph, row, edit pricer, size, is_kept)
  layout.site_below(try layout.slot_of(row.residents[window.from].block))
}

// Returns the cheapest run of residents that makes room for `size`, along with the holes between
// and beside them. It has no block that `is_kept`, and none that it could do without. If several
// tie, it's the lowest. No hole may fit by itself.
fn cheapest_window(
  graph: Graph,
  layout: Row,
  edit pricer: Pricer,
  size: Length,
  is_kept: fn(Block) -> Bool,
) -> Window? {
  var candidates = Heap.of(slide(graph, layout, pricer, size, is_kept), is_more_promising)
  var best: Window? = none, batch_size = 1, is_measured = List.filled(layout.residents.size, false)
  loop {
    decreases candidates.size

    var batch = take_batch(edit candidates, batch_size, best)
    if batch.is_empty() { return best }

    // Pricing goes well past the best so far, so that the floors will last for many searches.
    cutoff = best.map(window => window.cost.saturating_mul(4)) else Int.max_value()
    pricer.measure(graph, layout, newly_covered(batch, edit is_measured), cutoff)
    pricer.add_dropped_inputs(graph, layout, edit batch, cutoff)
    for window in batch {
      if beats(window.cost, window.from, best) { best = window }
    }

    batch_size = min(batch_size * 8, lane_count)
  }
}

// A window whose cost is only its blocks' own so far, and a floor under its full cost.
data Candidate { window: Window, floor: Cost }

fn is_more_promising(a: Candidate, b: Candidate) -> Bool {
  (a.floor, a.window.from) < (b.floor, b.window.from)
}

fn beats(cost: Cost, from: Size, best: Window?) -> Bool {
  rival = best else return true
  (cost, from) < (rival.cost, rival.from)
}

// Lists the windows that are large enough, and wouldn't be without their first or last block.
fn slide(
  graph: Graph,
  layout: Row,
  pricer: Pricer,
  size: Length,
  is_kept: fn(Block) -> Bool,
) -> List<Candidate> {
  var candidates = List<Candidate>(), from = 0, own_cost = 0

  // The window's residents that have a higher floor than all those after them, with those floors.
  var peaks = Deque<(Size, Cost)>()
  for last, resident in layout.residents {
    to = last + 1
    if is_kept(resident.block) {
      (from, own_cost) = (to, 0)
      continue
    }

    own_cost += graph.nodes[resident.block].cost
    while from < last and span(layout, from + 1, to) >= size {
      own_cost -= graph.nodes[layout.residents[from].block].cost
      from += 1
    }

    floor = pricer.floor(resident.block)
    while peaks.last() is some(peak) and peak.1 <= floor { _ = peaks.pop_back() }
    peaks.push_back((last, floor))
    while peaks[0].0 < from { _ = peaks.pop_front() }

    // The blocks may share dropped inputs, so only the highest of their floors counts.
    if span(layout, from, last) < size <= span(layout, from, to) {
      window = Window { from, to, cost: own_cost }
      candidates.push(Candidate { window, floor: own_cost + peaks[0].1 })
    }
  }

  candidates
}

// The size of the hole that dropping the residents from..to would leave.
fn span(layout: Row, from: Size, to: Size) -> Int {
  start = if from == 0 { 0 } else { layout.residents[from - 1].end() }
  (layout.residents.get(to)?.offset else layout.layout.room()) - start
}

// Takes the most promising windows that could still beat the best, and returns them in order.
fn take_batch(edit candidates: Heap<Candidate>, most: Size, best: Window?) -> List<Window> {
  var batch = List<Window>()
  while batch.size < most and candidates.pop(is_more_promising) is some(next) {
    if not beats(next.floor, next.window.from, best) { break }
    batch.push(next.window)
  }

  batch.sort_by(window => window.from)
  batch
}

// Marks the residents that some windows cover, and returns the positions that weren't marked yet.
fn newly_covered(windows: [Window], edit is_marked: [Bool]) -> List<Size> {
  var positions = List<Size>(), done = 0
  for window in windows {
    for at in max(done, window.from)..window.to {
      if not replace(edit is_marked[at], true) { positions.push(at) }
    }

    done = window.to
  }

  positions
}
