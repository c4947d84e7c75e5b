// Prices windows, as far as it takes to tell whether they beat the best so far.

import ./batch { Batch, batch_size }
import ./graph { Graph, Length }
import ./histories { Histories }
import ./layout { Layout, Site, Slot, edge, run_is_open }
import ./sliding { SlidingHistory }

// The best window so far in a search. Its first slot is the edge if there's none yet.
pub data Choice { first: Slot = edge, offset: Int = Int.max_value(), price: Int = Int.max_value() }

// The highest price at which a window that starts at this offset would be better.
pub inline fn Choice.limit(self, offset: Size) -> Int { @price - Int(offset >= @offset) }

pub fn Choice.site(self) -> Site? {
  if @first == edge { none } else { Site { offset: Size(@offset), next: @first } }
}

// Whether a window starts at the hole below its first block, and takes in no held block.
spec fn is_safe_window(layout: Layout, size: Int, first: Slot, offset: Int) -> Bool {
  layout.live.has(first)
    and offset == layout.hole_start(first)
    and layout.is_open(offset, offset + size)
}

pub spec fn Choice.is_safe(self, layout: Layout, size: Int) -> Bool {
  @first == edge or is_safe_window(layout, size, @first, @offset)
}

// Which windows a scan along runs of residents tries, and how it prices them. An ordinary scan's
// runs have no kept block. Among kept blocks, it tries the windows that have no more than this
// many.
pub type Scan = ordinary | among_kept(Int)

// A sweep takes in as few kept blocks as it can. This may be none if no run has a window.
pub fn Scan.for_sweep(layout: Layout, runs: [List<Slot>], size: Length) -> Scan? {
  if layout.kept.is_empty() { return :ordinary }
  :among_kept(try runs.filter_map(run => fewest_kept(layout, run, size)).min())
}

// The fewest kept blocks in any window of a run, or none if the run is too short to have one.
fn fewest_kept(layout: Layout, run: [Slot], size: Length) -> Int? {
  var fewest: Int? = none, from = 0, count = 0
  for last, slot in run {
    count += Int(layout.is_kept(layout.residents[slot].block))
    while from <= last and layout.hole_end(slot) - layout.hole_start(run[from]) >= size {
      fewest = min(fewest else count, count)
      count -= Int(layout.is_kept(layout.residents[run[from]].block))
      from += 1
    }
  }

  fewest
}

inline fn Scan.allows(self, kept_count: Int) -> Bool {
  match self {
    :ordinary => kept_count == 0
    :among_kept(most) => kept_count <= most
  }
}

// A window of no more blocks than this is always priced by a walk.
const longest_short_window = 24

// Sliding walks a history on the way into a run and again on the way out, and learns no floor. That
// doesn't pay where kept blocks cut the region into runs of fewer blocks than this.
const shortest_slide_among_kept = 256

// Whether a window is priced by sliding, and not by a walk. The sizes are numbers of blocks.
inline fn Scan.slides(self, window_size: Int, run_size: Size) -> Bool {
  window_size > longest_short_window
    and (self is :ordinary or run_size >= shortest_slide_among_kept)
}

// Fewer windows than this are quicker to price one at a time than as a batch.
const smallest_batch = 32

// A window of the slots `members[from..to]`, which is waiting to be priced.
data Candidate { floor: Int, own_cost: Int, offset: Size, from: Size, to: Size }

fn is_more_promising(a: Candidate, b: Candidate) -> Bool {
  (a.floor, a.offset) < (b.floor, b.offset)
}

pub type Pricer {
  pub histories: Histories,
  // These are only scratch space.
  sliding: SlidingHistory = SlidingHistory.new(),
  candidates: Heap<Candidate> = Heap(),
  members: List<Slot> = [],
}

pub spec fn Pricer.is_idle(self) -> Bool { @candidates.items().is_empty() }

// Whether the windows that are waiting are all safe.
pub spec fn Pricer.is_safe(self, layout: Layout, size: Int) -> Bool {
  are_safe(@candidates.items(), @members, layout, size)
}

spec fn are_safe(candidates: [Candidate], members: [Slot], layout: Layout, size: Int) -> Bool {
  every candidate in candidates {
    members.get(candidate.from) is some(first)
      and is_safe_window(layout, size, first, candidate.offset)
  }
}

pub fn Pricer.new(take histories: Histories) -> Pricer { Pricer { histories } }

// Proposes each window in a short run that has the block at `leader`.
pub inline fn Pricer.propose_around(
  edit self,
  layout: Layout,
  run: [Slot],
  leader: Size,
  size: Length,
  edit best: Choice,
) {
  proved require layout.is_run(run) and @is_safe(layout, size) and best.is_safe(layout, size)
  claim @is_safe(layout, size) and best.is_safe(layout, size)
  claim @histories.has_alarms_of(old @histories)

  floor = @histories.floor(run[leader])
  var from = 0, own_cost = 0, start = layout.hole_start(run[0])
  for last, slot in run {
    invariant 0 <= from <= last and from < run.size and start == layout.hole_start(run[from])

    own_cost += layout.residents[slot].cost
    end = layout.hole_end(slot)
    while from < last and end - layout.residents[run[from]].end >= size {
      invariant 0 <= from <= last and start == layout.hole_start(run[from])

      own_cost -= layout.residents[run[from]].cost
      start = layout.residents[run[from]].end
      from += 1
    }

    is_window = layout.residents[slot].offset - start < size <= end - start
    if is_window and from <= leader <= last and own_cost + floor <= best.price {
      proof run_is_open(layout, run, from, last)
      @propose(run[from..last + 1], own_cost, start, edit best)
    }
  }
}

// Tries a window at once if that takes no walk. Otherwise it waits for `settle`, by which time a
// cheaper one may have ruled it out.
inline fn Pricer.propose(
  edit self,
  window: [Slot],
  own_cost: Int,
  offset: Size,
  edit best: Choice,
) {
  limit = best.limit(offset) - own_cost
  var highest = 0, sum: i128 = 0, are_exact = true
  for slot in window {
    floor = @histories.floor(slot)
    highest = max(highest, floor)
    sum += floor
    are_exact = are_exact and @histories.is_exact(slot)
  }

  if highest > limit { return }

  // The histories can't cost more than they would with nothing shared.
  if are_exact and sum <= limit {
    best = Choice { first: window[0], offset, price: own_cost + Int(sum) }
  }

  if are_exact and sum == highest { return }

  from = @members.size
  @members.extend(window)
  @candidates.push(
    Candidate { floor: own_cost + highest, own_cost, offset, from, to: @members.size },
    is_more_promising,
  )
}

// Prices the waiting windows that may cost no more than `price`, most promising first. A search has
// to end with a call for every price, since until then the best's price may be too high.
pub inline fn Pricer.settle(
  edit self,
  graph: Graph,
  layout: Layout,
  price: Int,
  edit best: Choice,
) {
  claim every size: Int {
    if (old self).is_safe(layout, size) and (old best).is_safe(layout, size) {
      @is_safe(layout, size) and best.is_safe(layout, size)
    }
  }

  claim if price == Int.max_value() { @is_idle() }
  claim @histories.has_alarms_of(old @histories)

  if @candidates.peek() is some(next) and next.floor <= price {
    @price_candidates(graph, layout, price, edit best)
  }
}

fn Pricer.price_candidates(edit self, graph: Graph, layout: Layout, price: Int, edit best: Choice) {
  claim every size: Int {
    if (old self).is_safe(layout, size) and (old best).is_safe(layout, size) {
      @is_safe(layout, size) and best.is_safe(layout, size)
    }
  }

  claim if price == Int.max_value() { @is_idle() }
  claim @histories.has_alarms_of(old @histories)

  var members = @members.take()
  while @candidates.peek() is some(top) and top.floor <= min(price, best.price) {
    if @candidates.size >= smallest_batch and @histories.has_walked_enough() {
      @price_batch(graph, layout, members, edit best)
      continue
    }

    next = @candidates.pop(is_more_promising) else break
    limit = best.limit(next.offset)
    if next.floor > limit { continue }
    window = members[next.from..next.to]
    total = next.own_cost + @history_cost(graph, layout, window, limit - next.own_cost)
    if total <= limit {
      best = Choice { first: window[0], offset: next.offset, price: total }
    }
  }

  if price >= best.price { @candidates.clear() }
  if @candidates.is_empty() { members.clear() }
  @members = members
}

// Prices the most promising windows that are waiting, in one walk.
fn Pricer.price_batch(edit self, graph: Graph, layout: Layout, members: [Slot], edit best: Choice) {
  claim every size: Int {
    if are_safe((old @candidates).items(), members, layout, size)
        and (old best).is_safe(layout, size) {
      are_safe(@candidates.items(), members, layout, size) and best.is_safe(layout, size)
    }
  }

  claim identical(@histories, old @histories)
  claim @candidates.size < old @candidates.size or @is_idle()

  var batch = Batch.new(graph), chosen = List<Candidate>()
  while chosen.size < batch_size and @candidates.pop(is_more_promising) is some(next) {
    invariant every size: Int {
      if are_safe((old @candidates).items(), members, layout, size) {
        are_safe(@candidates.items(), members, layout, size)
          and are_safe(chosen, members, layout, size)
      }
    }

    limit = best.limit(next.offset)
    if next.floor > limit { continue }
    batch.add(layout, members[next.from..next.to], limit - next.own_cost)
    chosen.push(next)
  }

  costs = batch.costs(graph, layout)
  for at, next in chosen {
    total = next.own_cost + costs[at]
    if total <= best.limit(next.offset) {
      best = Choice { first: members[next.from], offset: next.offset, price: total }
    }
  }
}

// Tries the windows in some runs of residents, however long.
pub fn Pricer.scan(
  edit self,
  graph: Graph,
  layout: Layout,
  runs: [List<Slot>],
  size: Length,
  scan: Scan,
  edit best: Choice,
) {
  proved require every run in runs { layout.is_run(run) }
  proved require @is_idle() and best.is_safe(layout, size)
  claim @is_idle() and best.is_safe(layout, size)
  claim @histories.has_alarms_of(old @histories)

  for run in runs { @scan_run(graph, layout, run, size, scan, edit best) }

  @settle(graph, layout, Int.max_value(), edit best)
}

// Prices the windows that it slides along, and proposes any others.
fn Pricer.scan_run(
  edit self,
  graph: Graph,
  layout: Layout,
  row: [Slot],
  size: Length,
  scan: Scan,
  edit best: Choice,
) {
  proved require layout.is_run(row) and @is_safe(layout, size) and best.is_safe(layout, size)
  claim @is_safe(layout, size) and best.is_safe(layout, size)
  claim @histories.has_alarms_of(old @histories)

  var from = 0, own_cost = 0, kept_count = 0
  for last, slot in row {
    resident = layout.residents[slot]
    if resident.cost + @histories.floor(slot) > best.price {
      (from, own_cost, kept_count) = (last + 1, 0, 0)
      continue
    }

    own_cost += resident.cost
    kept_count += Int(layout.is_kept(resident.block))
    end = layout.hole_end(slot)
    while from < last and end - layout.residents[row[from]].end >= size {
      own_cost -= layout.residents[row[from]].cost
      kept_count -= Int(layout.is_kept(layout.residents[row[from]].block))
      from += 1
    }

    offset = layout.hole_start(row[from])
    if not resident.offset - offset < size <= end - offset { continue }
    limit = best.limit(offset)
    if own_cost > limit or not scan.allows(kept_count) { continue }
    proof run_is_open(layout, row, from, last)
    if not scan.slides(last + 1 - from, row.size) {
      @propose(row[from..last + 1], own_cost, offset, edit best)
      continue
    }

    price = own_cost + @sliding.move_to(graph, layout, row, from, last + 1)
    if price <= limit { best = Choice { first: row[from], offset, price } }
  }

  @sliding.finish(graph, layout, row)
}

// Returns the cost of a window's histories together, or any cost beyond `limit` that they come to.
fn Pricer.history_cost(edit self, graph: Graph, layout: Layout, window: [Slot], limit: Int) -> Int {
  claim @histories.has_alarms_of(old @histories)
  claim identical(@candidates, old @candidates)

  // Neighbors share much of their history, and once the sets are full a floor soon wears away. So
  // then, of more than a few blocks, only the likeliest to rule the window out gets its own walk.
  likeliest: Slot? = if window.size > 3 and @histories.is_full() {
    window.max_by(slot => {
      (not @histories.is_exact(slot), @histories.floor(slot), layout.residents[slot].block)
    })
  } else {
    none
  }

  var largest = window[0], highest = 0
  for slot in window {
    block = layout.residents[slot].block
    is_worthwhile = likeliest is none or slot == likeliest
    if is_worthwhile and not @histories.is_exact(slot) and @histories.floor(slot) <= limit {
      // Measuring goes well past the limit, so that the floor will last for many searches.
      price = limit.saturating_add(graph.nodes[block].cost)
      @histories.measure(graph, slot, block, price.saturating_mul(4))
    }

    floor = @histories.floor(slot)
    if floor > limit { return floor }
    if floor > highest { (largest, highest) = (slot, floor) }
  }

  @histories.cost_together(graph, layout, window, largest, limit)
}
