// Chooses the adjacent blocks to drop when no hole fits.
//
// A window is a run of residents that makes room, along with the holes between and beside them, and
// has none that it could do without. Its price is its blocks' own costs, and the cost of each
// missing block that they'd need, counted once. The cheapest is chosen, and the lowest if several
// tie.

import ./graph { Block, Graph, Length }
import ./histories { Histories }
import ./layout { Layout, Site, Slot, edge }
import ./sliding { SlidingHistory }

// The best window so far in a search. Its first slot is the edge if there's none yet.
pub data Choice { first: Slot = edge, offset: Int = Int.max_value(), price: Int = Int.max_value() }

// The highest price at which a window that starts at this offset would be better.
inline fn Choice.limit(self, offset: Size) -> Int { @price - Int(offset >= @offset) }

pub fn Choice.site(self) -> Site? {
  if @first == edge { none } else { Site { offset: Size(@offset), next: @first } }
}

// A window of more blocks than this is priced by sliding, and a shorter one by itself.
const longest_short_window = 24

pub type Chooser { pub histories: Histories, sliding: SlidingHistory = SlidingHistory.new() }

pub fn Chooser.new(take histories: Histories) -> Chooser { Chooser { histories } }

// Slides a window over all of the residents, and returns the best that has no block that `is_kept`.
// No hole may fit by itself.
pub fn Chooser.sweep(
  edit self,
  graph: Graph,
  layout: Layout,
  size: Length,
  is_kept: fn(Block) -> Bool,
) -> Choice {
  row = layout.in_order()
  var best = Choice {}, from = 0, own_cost = 0
  for last, slot in row {
    resident = layout.residents[slot]
    cost = graph.nodes[resident.block].cost
    if is_kept(resident.block) or cost + @histories.floor(slot, resident.block) > best.price {
      (from, own_cost) = (last + 1, 0)
      continue
    }

    own_cost += cost
    end = layout.residents[resident.above].offset
    while from < last and end - layout.residents[row[from]].end >= size {
      own_cost -= graph.nodes[layout.residents[row[from]].block].cost
      from += 1
    }

    offset = layout.hole_start(row[from])
    if not resident.offset - offset < size <= end - offset { continue }
    limit = best.limit(offset)
    if own_cost > limit { continue }
    price = own_cost
      + if last - from < longest_short_window {
        @history_cost(graph, layout, row[from..last + 1], limit - own_cost)
      } else {
        @sliding.move_to(graph, layout, row, from, last + 1)
      }

    if price <= limit { best = Choice { first: row[from], offset, price } }
  }

  @sliding.finish(graph, layout, row)
  best
}

// Returns the cost of a window's histories together, or any cost beyond `limit` that they come to.
fn Chooser.history_cost(
  edit self,
  graph: Graph,
  layout: Layout,
  window: [Slot],
  limit: Int,
) -> Int {
  var largest = window[0], highest = 0, sum: i128 = 0, are_exact = true
  for slot in window {
    block = layout.residents[slot].block
    var floor = @histories.floor(slot, block)
    if floor <= limit and not @histories.is_exact(slot) {
      // Measuring goes well past the limit, so that the floor will last for many searches.
      @histories.measure(
        graph,
        slot,
        block,
        limit.saturating_add(graph.nodes[block].cost).saturating_mul(4),
      )
      floor = @histories.floor(slot, block)
      are_exact = are_exact and @histories.is_exact(slot)
    }

    if floor > limit { return floor }
    if floor > highest { (largest, highest) = (slot, floor) }
    sum += floor
  }

  if are_exact and sum == highest { return highest }
  @histories.cost_together(graph, layout, window, largest, limit)
}
