// Chooses the adjacent blocks to drop when no hole fits.
//
// A window is a run of residents that makes room, along with the holes between and beside them, and
// has none that it could do without. Its price is its blocks' own costs, and the cost of each
// missing block that they'd need, counted once. The cheapest is chosen, and the lowest if several
// tie.

import ./bins { Entry, grade, grade_count, lowest_of }
import ./graph { Block, Cost, Graph, Length }
import ./histories { Histories }
import ./layout { Layout, Slot, edge }
import ./pricer { Choice, Pricer, Scan }
import ./ranking { Ranking, bin_count, lowest_price_from }

// If a block leads a longer run than this on either side, every run in the region is scanned.
const longest_run = 48

pub type Chooser {
  pricer: Pricer,
  ranking: Ranking = Ranking.new(),
  // These are only scratch space.
  drawn: List<Entry> = [],
  fallen: List<Slot> = [],
  run: [Slot; 2 * longest_run + 1] = [edge; 2 * longest_run + 1],
}
  // So an alarm never brings back a block that's spared.
  claim every slot: Slot {
    if @pricer.histories.has_alarm(slot) { @ranking.is_ranked(slot) }
  }

// Whether it offers this slot to a search.
pub spec fn Chooser.offers(self, slot: Slot) -> Bool { @ranking.is_ranked(slot) }

// Whether it offers only blocks that can be dropped and aren't kept, and would notice if one fell
// below its grade.
pub spec fn Chooser.suits(self, layout: Layout) -> Bool {
  every slot: Slot {
    if @offers(slot) {
      layout.can_drop(slot)
        and not layout.is_kept(layout.residents[slot].block)
        and @is_watched(layout, slot)
    }
  }
}

// Whether a block's alarm goes off before its price can fall below its grade.
pub spec fn Chooser.is_watched(self, layout: Layout, slot: Slot) -> Bool {
  @ranking.grade_if_any(slot) is some(number)
    and 0 <= number < grade_count
    and Int(slot) < layout.residents.size
    and lowest_of(Size(number)) <= layout.residents[slot].cost + @pricer.histories.alarm_level(slot)
}

// So a search that stops at a grade passes over no block that's known to be cheaper.
pub proof fn grades_are_no_higher_than_prices(chooser: Chooser, layout: Layout, slot: Slot) {
  require chooser.suits(layout), chooser.offers(slot)
  claim lowest_of(Size(chooser.ranking.grade_of(slot)))
    <= layout.residents[slot].cost + chooser.pricer.histories.floor_of(slot)
}

// Whether no search is under way.
pub spec fn Chooser.is_idle(self) -> Bool { @pricer.is_idle() }

// Makes a chooser for the blocks that are in a layout now. Only the kept ones are spared.
pub fn Chooser.new(graph: Graph, layout: Layout, take histories: Histories) -> Chooser {
  proved require histories.has_no_alarms()
  claim result.is_idle() and every slot: Slot {
    if result.offers(slot) {
      layout.live.has(slot)
        and not layout.is_kept(layout.residents[slot].block)
        and result.is_watched(layout, slot)
    }
  }

  var chooser = Chooser { pricer: Pricer.new(histories) }
  chooser.cover(graph)
  chooser.ranking.cover(layout.residents.size)
  for slot in layout.in_order() {
    chooser.pricer.histories.note_resident(slot, layout.residents[slot].block)
    if not layout.is_kept(layout.residents[slot].block) { chooser.offer(layout, slot) }
  }

  chooser
}

pub fn Chooser.empty_histories(self) -> Histories { @pricer.histories.emptied() }

// This has to be called before the chooser is used with blocks that are new to it.
pub fn Chooser.cover(edit self, graph: Graph) { @pricer.histories.cover(graph.nodes.size) }

// Stops `cheapest` from choosing a block, until it's offered again.
pub inline fn Chooser.spare(edit self, slot: Slot) {
  @ranking.unrank(slot)
  @pricer.histories.set_alarm(slot, 0)
}

pub inline fn Chooser.offer(edit self, layout: Layout, slot: Slot) {
  cost = layout.residents[slot].cost
  @rank(layout, slot, cost, @grade_for(slot, cost))
}

// Histories shrink a block at a time, so a grade leaves some slack.
inline fn Chooser.grade_for(self, slot: Slot, cost: Cost) -> Size {
  grade(cost + @pricer.histories.floor(slot) / 8 * 7)
}

inline fn Chooser.rank(edit self, layout: Layout, slot: Slot, cost: Cost, new_grade: Size) {
  proved require new_grade < grade_count
    and lowest_of(new_grade) <= cost + @pricer.histories.floor_of(slot)

  @ranking.rank(layout, slot, new_grade)
  @pricer.histories.set_alarm(slot, max(lowest_of(new_grade) - cost, 0))
}

// Says that a block is about to be calculated, which only saves time.
pub inline fn Chooser.expect_calculation(self, block: Block) {
  @pricer.histories.expect_calculation(block)
}

// Records a block that has just been calculated. It starts out spared.
pub inline fn Chooser.note_calculated(edit self, graph: Graph, layout: Layout, slot: Slot) {
  proved require @suits(layout)
  claim @suits(layout) and @is_idle() == (old self).is_idle()

  @ranking.cover(layout.residents.size)
  @fallen.clear()
  @pricer.histories.note_calculated(graph, slot, layout.residents[slot].block, edit @fallen)
  spec fallen = @fallen
  for at in 0..@fallen.size {
    invariant every other: Slot {
      if @offers(other) { @is_watched(layout, other) or fallen[at..].has(other) }
    }

    invariant @ranking.has_slots_of(old @ranking)

    @offer(layout, @fallen[at])
  }
}

// Says that some blocks are all about to be dropped, which saves time if there are several.
pub inline fn Chooser.expect_drops(edit self, graph: Graph, layout: Layout, slots: [Slot]) {
  if slots.size > 2 { @pricer.histories.forget(graph, layout, slots) }
}

// Takes a block out of the layout. `is_searching` is whether a search is likely to follow soon.
pub inline fn Chooser.drop(
  edit self,
  graph: Graph,
  edit layout: Layout,
  slot: Slot,
  is_searching: Bool,
) {
  proved require layout.can_drop(slot)

  block = layout.residents[slot].block
  @ranking.note_leaving(layout, slot)
  layout.remove(slot)
  @pricer.histories.note_dropped(graph, layout, slot, block, is_searching)
}

// Returns the best window that has no spared block. No hole may fit by itself.
pub simd fn Chooser.cheapest(edit self, graph: Graph, layout: Layout, size: Length) -> Choice {
  proved require @suits(layout) and @is_idle()
  claim result.is_safe(layout, size)
  claim @suits(layout) and @is_idle()

  @pricer.histories.begin_search()
  var best = Choice {}, from = 0, is_long = false
  while not is_long and @ranking.next_bin(from, size, best.price) is some(bin) {
    invariant @suits(layout) and @ranking.has_slots_of(old @ranking)
    invariant @pricer.is_safe(layout, size) and best.is_safe(layout, size)
    decreases bin_count - from

    from = bin + 1
    lowest_price = lowest_price_from(bin)
    @pricer.settle(graph, layout, lowest_price, edit best)
    if lowest_price > best.price { break }
    for at in 0..@ranking.draw(bin, size, edit @drawn) {
      entry = @drawn[at]
      match if is_long { :long } else { @examine(graph, layout, entry.slot, size, edit best) } {
        :moved => {}
        :tried => @ranking.leave(bin, entry)
        :long => {
          @ranking.leave(bin, entry)
          is_long = true
        }
      }
    }
  }

  @pricer.settle(graph, layout, Int.max_value(), edit best)
  if is_long {
    runs = layout.chains_between(size, slot => not @ranking.is_ranked(slot))
    @pricer.scan(graph, layout, runs, size, :ordinary, edit best)
  }

  best
}

// A block may be moved to another bin, or lead windows that are too long to try one at a time.
type Finding = moved | tried | long

// Brings a block's grade up to date, and if it's still where the search is, tries its windows.
inline fn Chooser.examine(
  edit self,
  graph: Graph,
  layout: Layout,
  slot: Slot,
  size: Length,
  edit best: Choice,
) -> Finding {
  proved require @suits(layout) and @ranking.is_ranked(slot)
  proved require @pricer.is_safe(layout, size) and best.is_safe(layout, size)
  claim @suits(layout) and @ranking.has_slots_of(old @ranking)
  claim @pricer.is_safe(layout, size) and best.is_safe(layout, size)

  claim @drawn == old @drawn

  resident = layout.residents[slot]
  old_grade = @ranking.grade_of(slot)
  if not @pricer.histories.is_exact(slot)
      and not @pricer.histories.is_full()
      and not @pricer.histories.has_walked_enough() {
    // This is far enough to raise its grade, so a long history is only walked if the search gets
    // there.
    cutoff = lowest_of(old_grade).saturating_add(1).saturating_mul(4)
    @pricer.histories.measure(graph, slot, resident.block, cutoff)
  }

  new_grade = @grade_for(slot, resident.cost)
  if new_grade > old_grade {
    @rank(layout, slot, resident.cost, new_grade)
    return :moved
  }

  offset = layout.hole_start(slot)
  if layout.hole_end(slot) - offset < size or not @pricer.histories.is_exact(slot) {
    return @try_leading(layout, slot, size, edit best)
  }

  price = resident.cost + @pricer.histories.floor(slot)
  if price <= best.limit(offset) { best = Choice { first: slot, offset, price } }
  :tried
}

// Finds the run of blocks that one could lead, as far as a window could reach or afford on each
// side, and tries the windows in it.
inline fn Chooser.try_leading(
  edit self,
  layout: Layout,
  slot: Slot,
  size: Length,
  edit best: Choice,
) -> Finding {
  proved require @suits(layout) and @ranking.is_ranked(slot)
  proved require @pricer.is_safe(layout, size) and best.is_safe(layout, size)
  claim @suits(layout) and @ranking.has_slots_of(old @ranking)
  claim @pricer.is_safe(layout, size) and best.is_safe(layout, size)

  claim @drawn == old @drawn

  resident = layout.residents[slot]
  own_grade = @ranking.grade_of(slot)
  (own_start, own_end) = (layout.hole_start(slot), layout.hole_end(slot))
  budget = best.price - resident.cost - @pricer.histories.floor(slot)
  @run[longest_run] = slot

  var below = resident.below, start = own_start, from = longest_run, spent_below = 0
  while own_end - start < size and @ranking.grade_of(below) < own_grade {
    invariant 0 <= from <= longest_run and @run[longest_run] == slot
    invariant layout.is_run(@run[from..longest_run + 1])
      and below == layout.residents[@run[from]].below

    spent_below += layout.residents[below].cost
    if spent_below > budget { break }
    if from == 0 { return :long }
    from -= 1
    @run[from] = below
    below = layout.residents[below].below
    start = layout.residents[below].end
  }

  var above = resident.above, end = own_end, last = longest_run, spent_above = 0
  while end - own_start < size and @ranking.grade_of(above) <= own_grade {
    invariant layout.is_run(@run[from..last + 1]) and above == layout.residents[@run[last]].above

    spent_above += layout.residents[above].cost
    if spent_above > budget { break }
    if last == 2 * longest_run { return :long }
    last += 1
    @run[last] = above
    above = layout.residents[above].above
    end = layout.residents[above].offset
  }

  if end - start >= size {
    if budget >= 0 {
      @pricer.propose_around(layout, @run[from..last + 1], longest_run - from, size, edit best)
    }
  } else if @ranking.grade_of(below) >= own_grade and @ranking.grade_of(above) > own_grade {
    @ranking.hem_in(slot, end - start, below, above)
    return :moved
  }

  :tried
}

// Scans all of the residents, and returns the best window that has no held or barred block.
// It has as few kept blocks as it can, whatever the price. No hole may fit by itself.
pub fn Chooser.sweep(
  edit self,
  graph: Graph,
  layout: Layout,
  size: Length,
  is_barred: fn(Block) -> Bool,
) -> Choice {
  proved require @is_idle()
  claim result.is_safe(layout, size) and @is_idle()
  claim if (old self).suits(layout) { @suits(layout) }

  @pricer.histories.begin_search()
  var best = Choice {}
  runs = layout.chains_between(size, slot => {
    block = layout.residents[slot].block
    layout.is_held(block) or is_barred(block)
  })

  scan = Scan.for_sweep(layout, runs, size) else return best
  @pricer.scan(graph, layout, runs, size, scan, edit best)
  best
}
