// Chooses the adjacent blocks to drop when no hole fits.
//
// A window is a run of residents that makes room, along with the holes between and beside them, and
// has none that it could do without. Its price is its blocks' own costs, and the cost of each
// missing block that they'd need, counted once. The cheapest is chosen, and the lowest if several
// tie.

import ./bins { Entry, grade, lowest_of }
import ./graph { Block, Cost, Graph, Length }
import ./histories { Histories }
import ./layout { Layout, Site, Slot, edge }
import ./ranking { Ranking }
import ./sliding { SlidingHistory }

// The best window so far in a search. Its first slot is the edge if there's none yet.
pub data Choice { first: Slot = edge, offset: Int = Int.max_value(), price: Int = Int.max_value() }

// The highest price at which a window that starts at this offset would be better.
inline fn Choice.limit(self, offset: Size) -> Int { @price - Int(offset >= @offset) }

pub fn Choice.site(self) -> Site? {
  if @first == edge { none } else { Site { offset: Size(@offset), next: @first } }
}

// A window of more blocks than this is priced by sliding, and a shorter one by itself.
const longest_short_window = 24

pub type Chooser {
  histories: Histories,
  ranking: Ranking = Ranking.new(),
  // These are only scratch space.
  sliding: SlidingHistory = SlidingHistory.new(),
  drawn: List<Entry> = [],
  slots: List<Slot> = [],
}

// Makes a chooser for the blocks that are in a layout now. None is kept.
pub fn Chooser.new(graph: Graph, layout: Layout, take histories: Histories) -> Chooser {
  var chooser = Chooser { histories }
  chooser.cover(graph)
  chooser.ranking.cover(layout.residents.size)
  for slot in layout.in_order() {
    chooser.histories.note_resident(slot, layout.residents[slot].block)
    chooser.release(graph, layout, slot)
  }

  chooser
}

pub fn Chooser.empty_histories(self) -> Histories { @histories.emptied() }

// This has to be called before the chooser is used with blocks that are new to it.
pub fn Chooser.cover(edit self, graph: Graph) { @histories.cover(graph.nodes.size) }

// Stops `cheapest` from choosing a block, until it's released.
pub inline fn Chooser.keep(edit self, slot: Slot) {
  @ranking.unrank(slot)
  @histories.set_alarm(slot, 0)
}

pub inline fn Chooser.release(edit self, graph: Graph, layout: Layout, slot: Slot) {
  cost = graph.nodes[layout.residents[slot].block].cost
  @rank(layout, slot, cost, @grade_for(slot, cost))
}

// Histories shrink a block at a time, so a grade leaves some to spare.
inline fn Chooser.grade_for(self, slot: Slot, cost: Cost) -> Size {
  grade(cost + @histories.counted(slot) / 4 * 3)
}

inline fn Chooser.rank(edit self, layout: Layout, slot: Slot, cost: Cost, new_grade: Size) {
  @ranking.rank(layout, slot, new_grade)
  @histories.set_alarm(slot, max(lowest_of(new_grade) - cost, 0))
}

// Records a block that has just been calculated. It starts out kept.
pub inline fn Chooser.note_calculated(edit self, graph: Graph, layout: Layout, slot: Slot) {
  @ranking.cover(layout.residents.size)
  @slots.clear()
  @histories.note_calculated(graph, slot, layout.residents[slot].block, edit @slots)
  for at in 0..@slots.size { @release(graph, layout, @slots[at]) }
}

// Takes a block out of the layout. `is_searching` is whether a search is likely to follow soon.
pub inline fn Chooser.drop(
  edit self,
  graph: Graph,
  edit layout: Layout,
  slot: Slot,
  is_searching: Bool,
) {
  block = layout.residents[slot].block
  @ranking.note_leaving(layout, slot)
  layout.remove(slot)
  @histories.note_dropped(graph, layout, slot, block, is_searching)
}

// Returns the best window that has no kept block. No hole may fit by itself.
pub fn Chooser.cheapest(edit self, graph: Graph, layout: Layout, size: Length) -> Choice {
  var best = Choice {}, from = 0, is_long = false
  while not is_long and @ranking.next_bin(from, size, best.price) is some(bin) {
    from = bin + 1
    @drawn.clear()
    @ranking.draw(bin, size, edit @drawn)
    for at in 0..@drawn.size {
      entry = @drawn[at]
      match if is_long { :long } else { @examine(graph, layout, entry.slot, size, edit best) } {
        :moved => {}
        :tried => @ranking.leave(bin, entry)
        :long => {
          @ranking.leave(bin, entry)
          is_long = true
        }
      }
    }
  }

  if is_long {
    row = layout.in_order()
    for run in row.split_where(slot => not @ranking.is_ranked(slot)) {
      @slide(graph, layout, run, size, edit best)
    }
  }

  best
}

// A block may be moved to another bin, or lead windows that are too long to try one at a time.
type Finding = moved | tried | long

// Tries the windows that a block leads.
inline fn Chooser.examine(
  edit self,
  graph: Graph,
  layout: Layout,
  slot: Slot,
  size: Length,
  edit best: Choice,
) -> Finding {
  resident = layout.residents[slot]
  cost = graph.nodes[resident.block].cost
  own_grade = @ranking.grade_of(slot)
  if not @histories.is_exact(slot) {
    if cost + @histories.floor(slot, resident.block) > best.price { return :tried }
    @histories.measure(
      graph,
      slot,
      resident.block,
      lowest_of(own_grade).saturating_add(1).saturating_mul(4),
    )
  }

  due_grade = @grade_for(slot, cost)
  if due_grade > own_grade {
    @rank(layout, slot, cost, due_grade)
    return :moved
  }

  floor = @histories.floor(slot, resident.block)
  own_start = layout.hole_start(slot)
  own_end = layout.residents[resident.above].offset
  if own_end - own_start >= size and @histories.is_exact(slot) {
    if cost + floor <= best.limit(own_start) {
      best = Choice { first: slot, offset: own_start, price: cost + floor }
    }

    return :tried
  }

  // The run of blocks that it could lead, as far as a window could reach on each side.
  var below = resident.below, start = own_start, count = 1
  while own_end - start < size and @ranking.grade_of(below) < own_grade {
    below = layout.residents[below].below
    start = layout.residents[below].end
    count += 1
    if count > 2 * longest_short_window { return :long }
  }

  var above = resident.above, end = own_end
  while end - own_start < size and @ranking.grade_of(above) <= own_grade {
    above = layout.residents[above].above
    end = layout.residents[above].offset
    count += 1
    if count > 2 * longest_short_window { return :long }
  }

  if end - start < size {
    @ranking.hem_in(slot, end - start, below, above)
    return :moved
  }

  if cost + floor <= best.price { @try_run(graph, layout, below, count, size, edit best) }
  :tried
}

// Tries each window among the `count` blocks that come after `below`.
fn Chooser.try_run(
  edit self,
  graph: Graph,
  layout: Layout,
  below: Slot,
  count: Size,
  size: Length,
  edit best: Choice,
) {
  var row = @slots.take(), slot = below
  row.clear()
  for _ in 0..count {
    slot = layout.residents[slot].above
    row.push(slot)
  }

  @slide(graph, layout, row, size, edit best)
  @slots = row
}

// Slides a window over all of the residents, and returns the best that has no block that `is_kept`.
// No hole may fit by itself.
pub fn Chooser.sweep(
  edit self,
  graph: Graph,
  layout: Layout,
  size: Length,
  is_kept: fn(Block) -> Bool,
) -> Choice {
  var best = Choice {}
  row = layout.in_order()
  for run in row.split_where(slot => is_kept(layout.residents[slot].block)) {
    @slide(graph, layout, run, size, edit best)
  }

  best
}

// Tries each window in a run of residents.
fn Chooser.slide(
  edit self,
  graph: Graph,
  layout: Layout,
  row: [Slot],
  size: Length,
  edit best: Choice,
) {
  var from = 0, own_cost = 0
  for last, slot in row {
    resident = layout.residents[slot]
    cost = graph.nodes[resident.block].cost
    if cost + @histories.floor(slot, resident.block) > best.price {
      (from, own_cost) = (last + 1, 0)
      continue
    }

    own_cost += cost
    end = layout.residents[resident.above].offset
    while from < last and end - layout.residents[row[from]].end >= size {
      own_cost -= graph.nodes[layout.residents[row[from]].block].cost
      from += 1
    }

    offset = layout.hole_start(row[from])
    if not resident.offset - offset < size <= end - offset { continue }
    limit = best.limit(offset)
    if own_cost > limit { continue }
    price = own_cost
      + if last - from < longest_short_window {
        @history_cost(graph, layout, row[from..last + 1], limit - own_cost)
      } else {
        @sliding.move_to(graph, layout, row, from, last + 1)
      }

    if price <= limit { best = Choice { first: row[from], offset, price } }
  }

  @sliding.finish(graph, layout, row)
}

// Returns the cost of a window's histories together, or any cost beyond `limit` that they come to.
fn Chooser.history_cost(
  edit self,
  graph: Graph,
  layout: Layout,
  window: [Slot],
  limit: Int,
) -> Int {
  var largest = window[0], highest = 0, sum: i128 = 0, are_exact = true
  for slot in window {
    block = layout.residents[slot].block
    var floor = @histories.floor(slot, block)
    if floor <= limit and not @histories.is_exact(slot) {
      // Measuring goes well past the limit, so that the floor will last for many searches.
      @histories.measure(
        graph,
        slot,
        block,
        limit.saturating_add(graph.nodes[block].cost).saturating_mul(4),
      )
      floor = @histories.floor(slot, block)
      are_exact = are_exact and @histories.is_exact(slot)
    }

    if floor > limit { return floor }
    if floor > highest { (largest, highest) = (slot, floor) }
    sum += floor
  }

  if are_exact and sum == highest { return highest }
  @histories.cost_together(graph, layout, window, largest, limit)
}
