// Plans how to get missing blocks back. The planner has a layout of its own, which runs ahead of
// the region. If an attempt fails or a plan isn't carried out, the planner is made again from the
// region.

import ./graph { Block, Graph, Length }
import ./headroom { is_sure_to_fit }
import ./histories { Histories }
import ./layout { Layout, Site, Slot, edge }
import ./refusal { NoGap, Refusal, TooLarge, TooMuchWork }
import ./region { Placement, Region }
import ./victims { Chooser }

// In these, `above` is the next calculated block up at the time, which the region needs.
pub data Drop { block: Block, above: Block? }

// Where a block is calculated, once the plan's drops before `drops_end` have been made.
pub data Move { block: Block, offset: Size, above: Block?, drops_end: Size }

pub data Plan {
  moves: List<Move> = [],
  drops: List<Drop> = [],
  // How many of the first drops are there to start over, and not to make room.
  cleared_count: Size = 0,
}

// Deciding whether any order fits is PSPACE-hard, so a few are tried, and the first that works is
// the plan. Declared order suits a model that moves forward a month at a time, and depth-first
// order suits a tree of totals. Starting over gets past blocks that are in each other's way.
table Strategy          | in_declared_order: Bool | may_repeat: Bool | starts_over: Bool {
  declared              | true                    | false            | false
  depth_first           | false                   | false            | false
  depth_first_repeating | false                   | true             | false
  declared_afresh       | true                    | false            | true
  depth_first_afresh    | false                   | true             | true
}

pub type Planner {
  layout: Layout,
  chooser: Chooser,
  // How many reads of each block are still to come. A missing block that has any will be
  // calculated, so it's counted among the readers of its own inputs.
  readers: SideTable<Block, u32> = SideTable.new(),
  // Whether it has begun a plan that the region hasn't carried out.
  is_ahead: Bool = false,
  // This is only scratch space.
  victims: List<Slot> = [],
}
  claim @chooser.suits(@layout) and @chooser.is_idle()

pub fn Planner.new(
  graph: Graph,
  region: Region,
  take histories: Histories = Histories.new(),
) -> Planner {
  proved require histories.has_no_alarms()
  claim result.layout.has_no_holds()

  var layout = Layout.new(region.room)
  layout.cover(graph.nodes.size)
  places = region.residents()
  for at, place in places {
    invariant layout.has_no_holds() and layout.room() == region.room
    invariant layout.hole_start(edge) == (places[..at].last()?.end() else 0)
    invariant every block: Block {
      if layout.scene.has(block) {
        any earlier in places[..at] { earlier.block == block }
      }
    }

    _ = layout.insert(place, graph.nodes[place.block].cost, edge)
  }

  var planner = Planner { chooser: Chooser.new(graph, layout, histories), layout }
  planner.cover(graph)
  planner
}

// Whether it holds nothing, or else will be made again.
pub spec fn Planner.is_ready(self) -> Bool { @is_ahead or @is_done() }

pub spec fn Planner.is_done(self) -> Bool { @layout.has_no_holds() }

fn Planner.cover(edit self, graph: Graph) {
  @layout.cover(graph.nodes.size)
  @chooser.cover(graph)
  @readers.items.grow_to(graph.nodes.size, 0)
}

fn Planner.match_up(edit self, graph: Graph, region: Region) {
  proved require @is_ready()
  claim @is_done()

  if @is_ahead {
    self = Planner.new(graph, region, @chooser.empty_histories())
  } else {
    @cover(graph)
  }
}

// Says that the region has carried out the whole of the last plan.
pub fn Planner.note_done(edit self) { @is_ahead = false }

// Drops a calculated block that's in memory. The region has to do the same.
pub fn Planner.discard(edit self, graph: Graph, region: Region, block: Block) -> Drop {
  proved require @is_ready()
  claim @is_done()

  @match_up(graph, region)
  slot = @layout.slot_of(block) else panic("the planner has the region's blocks")
  above = @layout.block_in(@layout.residents[slot].above)
  @chooser.drop(graph, edit @layout, slot, is_searching: false)
  Drop { block, above }
}

// Gives up the end of the room, and drops the blocks there. The region has to do the same.
pub fn Planner.shrink(edit self, graph: Graph, region: Region, size: Length) -> List<Drop> {
  proved require @is_ready()
  claim @is_done()

  @match_up(graph, region)
  var drops = List<Drop>()
  _ = @clear(graph, @layout.site_at(@layout.room() - size), size, edit drops, is_searching: false)
  @layout.shrink(size)
  drops
}

// Drops the blocks that overlap a site, and returns the slot that's then above it.
inline fn Planner.clear(
  edit self,
  graph: Graph,
  site: Site,
  size: Length,
  edit drops: List<Drop>,
  is_searching: Bool,
) -> Slot {
  proved require @layout.can_clear(site, size)
  claim @layout.has_hole(Site { offset: site.offset, next: result }, size)
  claim @layout.has_holds_of(old @layout) and @layout.room() == (old @layout).room()
  claim every block: Block {
    if @layout.scene.has(block) { (old @layout).scene.has(block) }
  }

  var next = site.next
  @victims.clear()
  while @layout.residents[next].offset < site.offset + size {
    invariant @layout.is_in_ring(next)
      and (next == edge or site.offset < @layout.residents[next].end)
    invariant every i, slot in @victims {
      @layout.can_drop(slot)
        and @layout.residents[slot].end <= @layout.hole_start(next)
        and every j in 0..i { @victims[j] != slot }
    }

    invariant every slot: Slot {
      if @layout.live.has(slot)
          and site.offset < @layout.residents[slot].end <= @layout.hole_start(next) {
        @victims.has(slot)
      }
    }

    decreases @layout.room() - @layout.hole_start(next)

    @victims.push(replace(edit next, @layout.residents[next].above))
  }

  @drop_victims(graph, edit drops, is_searching)
  next
}

inline fn Planner.drop_victims(
  edit self,
  graph: Graph,
  edit drops: List<Drop>,
  is_searching: Bool,
) {
  proved require every i, slot in @victims {
    @layout.can_drop(slot) and every j in 0..i { @victims[j] != slot }
  }

  claim @layout.leaves_in_place(old @layout) and @layout.room() == (old @layout).room()
  claim every slot: Slot {
    @layout.live.has(slot) == ((old @layout).live.has(slot) and not (old @victims).has(slot))
  }

  claim every block: Block {
    if @layout.scene.has(block) { (old @layout).scene.has(block) }
  }

  @chooser.expect_drops(graph, @layout, @victims)
  for at, slot in @victims {
    invariant @layout.leaves_in_place(old @layout) and @layout.room() == (old @layout).room()
    invariant every other: Slot {
      @layout.live.has(other) == ((old @layout).live.has(other) and not @victims[..at].has(other))
    }

    invariant every block: Block {
      if @layout.scene.has(block) { (old @layout).scene.has(block) }
    }

    resident = @layout.residents[slot]
    drops.push(Drop { block: resident.block, above: @layout.block_in(resident.above) })
    @chooser.drop(graph, edit @layout, slot, is_searching)
  }
}

// Returns the calculations, in order, that leave the wanted blocks in memory.
pub fn Planner.plan(
  edit self,
  graph: Graph,
  region: Region,
  wanted: [Block],
  max_repeats: Size,
) -> Plan fails Refusal {
  proved require @is_ready()
  claim if succeeds { @is_done() }
  claim if fails { identical(self, old self) }

  // Planning can't be undone, so a request that might be refused is tried on a copy.
  goals = graph.droppable(wanted)
  if not is_sure_to_fit(graph, region, goals) {
    var trial = copy self
    plan = trial.try_each_strategy(graph, region, goals, max_repeats)
    self = trial
    return plan
  }

  @match_up(graph, region)
  @attempt(graph, goals, :declared, max_repeats) catch _ {
    panic("a request that's sure to fit isn't refused")
  }
}

// Returns what `plan` would.
pub fn Planner.preview(
  self,
  graph: Graph,
  region: Region,
  wanted: [Block],
  max_repeats: Size,
) -> Plan fails Refusal {
  proved require @is_ready()

  var trial = copy self
  trial.try_each_strategy(graph, region, graph.droppable(wanted), max_repeats)
}

fn Planner.try_each_strategy(
  edit self,
  graph: Graph,
  region: Region,
  goals: [Block],
  max_repeats: Size,
) -> Plan fails Refusal {
  proved require @is_ready()
  claim if succeeds { @is_done() }

  check_fits_together(graph, region.room, none, goals)

  var latest: Refusal? = none
  for strategy in Strategy.all {
    invariant @is_ready()

    @match_up(graph, region)
    return @attempt(graph, goals, strategy, max_repeats) catch why {
      // No later strategy can avoid a step that's too large. If only starting over has run into
      // one, it isn't the reason that the request is stuck.
      if why is :too_large(_) { fail latest else why }
      latest = why
      continue
    }
  }

  fail latest else panic("there's at least one strategy")
}

// One try at a request.
data Attempt {
  strategy: Strategy,
  max_repeats: Size,
  calculations_left: Int = 0,
  plan: Plan = Plan {},
}

fn Planner.attempt(
  edit self,
  graph: Graph,
  goals: [Block],
  strategy: Strategy,
  max_repeats: Size,
) -> Plan fails Refusal {
  proved require @is_done()
  claim @is_ahead
  claim if succeeds { @is_done() }
  claim if succeeds {
    every goal in goals { @layout.scene.has(goal) }
  }

  var attempt = Attempt {
    strategy,
    // Past this many repeats, it's less work to start over.
    max_repeats: if strategy.starts_over {
      max_repeats
    } else {
      min(max_repeats, graph.nodes.size)
    },
  }

  @is_ahead = true
  if strategy.starts_over {
    @drop_ancestors(graph, goals, edit attempt.plan.drops)
    attempt.plan.cleared_count = attempt.plan.drops.size
  }

  missing = @expect_reads(graph, goals)
  if graph.largest_step > @layout.room() {
    for block in missing {
      check_fits_together(graph, @layout.room(), block, graph.dependencies(block))
    }
  }

  attempt.calculations_left = missing.size + attempt.max_repeats
  if strategy.in_declared_order {
    for block in missing.sorted() {
      invariant @layout.has_holds_of(old @layout)

      @restore(graph, edit attempt, block)
    }
  }

  for at, goal in goals {
    invariant every block: Block {
      @layout.hold_count(block) == (old @layout).hold_count(block) + times_in(goals[..at], block)
    }

    @restore(graph, edit attempt, goal)
    @hold(goal)
  }

  @finish_reads(goals)
  take attempt.plan
}

fn check_fits_together(graph: Graph, room: Size, output: Block?, inputs: [Block]) fails Refusal {
  var needed: i128 = 0
  if output is some(block) { needed += graph.size_of(block) }
  for input in inputs { needed += graph.size_of(input) }
  if needed > room { fail :too_large(TooLarge { block: output, needed, room }) }
}

// A step that holds its first few dependencies, and is waiting for the rest.
data Unfinished { block: Block, held_count: Size = 0 }

spec fn Unfinished.holds_on(self, graph: Graph, block: Block) -> Int {
  claim result >= 0

  recipe = graph.recipes.get(Int(@block)) else return 0
  times_in(recipe.dependencies[..min(@held_count, recipe.dependencies.size)], block)
}

spec fn holds_of(steps: [Unfinished], graph: Graph, block: Block) -> Int {
  claim result >= 0

  last = steps.last() else return 0
  holds_of(steps[..steps.size - 1], graph, block) + last.holds_on(graph, block)
}

spec fn Unfinished.inputs_to_hold(self, graph: Graph) -> Int {
  node = graph.nodes.get(Int(@block)) else return 0
  max(node.dependency_count - @held_count, 0)
}

// After starting over, a block goes to the opposite end of the room from its inputs. The held
// blocks of a tree then form two stacks, and all the other space is one gap between them.
type Side = low | high

// Drops the goals and all that they're calculated from.
fn Planner.drop_ancestors(edit self, graph: Graph, goals: [Block], edit drops: List<Drop>) {
  proved require @is_done()
  claim @is_done() and @is_ahead == old @is_ahead

  var is_ancestor = SideTable<Block, Bool>.filled(graph.nodes, false)
  for goal in goals { is_ancestor[goal] = true }
  @victims.clear()
  for block: Block, _ in reverse graph.nodes {
    invariant every i, slot in @victims {
      @layout.live.has(slot)
        and Int(@layout.residents[slot].block) >= Int(block)
        and every j in 0..i { @victims[j] != slot }
    }

    if not is_ancestor[block] { continue }
    for input in graph.dependencies(block) { is_ancestor[input] = true }
    if @layout.slot_of(block) is some(slot) { @victims.push(slot) }
  }

  @drop_victims(graph, edit drops, is_searching: false)
}

// Counts one more read of each block. Returns the missing blocks that this adds to the work.
fn Planner.expect_reads(edit self, graph: Graph, blocks: [Block]) -> List<Block> {
  claim identical(@layout, old @layout) and @is_ahead == old @is_ahead

  var uncounted = copy blocks, missing = List<Block>()
  while uncounted.pop() is some(block) {
    decreases (@readers.items.count(reads => reads == 0), uncounted.size)

    @readers[block] += 1
    if @readers[block] > 1 { continue }
    if @layout.slot_of(block) is some(slot) {
      @chooser.keep(slot)
    } else {
      missing.push(block)
      uncounted.extend(graph.dependencies(block))
    }
  }

  missing
}

// Calculates a block if it's missing, after any missing inputs. A model's history can be far deeper
// than the call stack, so this keeps a stack of its own.
fn Planner.restore(edit self, graph: Graph, edit attempt: Attempt, goal: Block) fails Refusal {
  claim if succeeds {
    @layout.scene.has(goal) and @layout.has_holds_of(old @layout)
  }

  if @layout.has(goal) { return }
  var step = Unfinished { block: goal }, waiting = List<Unfinished>()
  loop {
    invariant (waiting.first() else step).block == goal and not @layout.scene.has(step.block)
    invariant every i, other in waiting {
      not @layout.scene.has(other.block)
        and other.block > step.block
        and every j in 0..i { waiting[j].block > other.block }
    }

    invariant every block: Block {
      @layout.hold_count(block)
        == (old @layout).hold_count(block)
          + step.holds_on(graph, block)
          + holds_of(waiting, graph, block)
    }

    // Each pass calculates a block, moves on to an earlier block, or holds one more input.
    decreases (attempt.calculations_left, Int(step.block), step.inputs_to_hold(graph))

    if graph.dependencies(step.block).get(step.held_count) is some(input) {
      if @layout.has(input) {
        @hold(input)
        spec before = step
        step.held_count += 1
        prove every block: Block {
          step.holds_on(graph, block) == before.holds_on(graph, block) + Int(block == input)
        }
      } else {
        spec before = waiting
        waiting.push(step)
        prove every block: Block {
          holds_of(waiting, graph, block)
            == holds_of(before, graph, block) + step.holds_on(graph, block)
        }

        step = Unfinished { block: input }
        prove every block: Block { step.holds_on(graph, block) == 0 }
      }
    } else {
      if attempt.calculations_left <= 0 {
        fail :too_much_work(TooMuchWork { max_repeats: attempt.max_repeats })
      }

      attempt.calculations_left -= 1
      @calculate(graph, edit attempt, step.block, if waiting.size % 2 == 0 { :low } else { :high })
      prove every block: Block {
        @layout.hold_count(block)
          == (old @layout).hold_count(block) + holds_of(waiting, graph, block)
      }

      spec before = waiting
      step = waiting.pop() else return
      prove every block: Block {
        holds_of(before, graph, block)
          == holds_of(waiting, graph, block) + step.holds_on(graph, block)
      }
    }
  }
}

// Places a block whose inputs are all held, and then lets go of them.
fn Planner.calculate(edit self, graph: Graph, edit attempt: Attempt, block: Block, side: Side)
    fails Refusal {
  spec inputs = graph.recipes[Int(block)].dependencies
  proved require Int(block) < graph.recipes.size and not @layout.scene.has(block)
  claim every other: Block {
    if @layout.scene.has(other) { other == block or (old @layout).scene.has(other) }
  }

  proved require every other: Block { @layout.hold_count(other) >= times_in(inputs, other) }
  claim if succeeds {
    @layout.scene.has(block) and every other: Block {
      @layout.hold_count(other) == (old @layout).hold_count(other) - times_in(inputs, other)
    }
  }

  @chooser.expect_calculation(block)
  size = graph.size_of(block)
  site =
    @find_place(graph, attempt.strategy, size, side) else fail :no_gap(@describe_gaps(graph, block))
  edit plan = attempt.plan
  first_drop = plan.drops.size
  above = @clear(graph, site, size, edit plan.drops, is_searching: not attempt.strategy.starts_over)
  offset = site.offset
  plan.moves.push(Move {
    block,
    offset,
    above: @layout.block_in(above),
    drops_end: plan.drops.size,
  })

  slot = @layout.insert(Placement { block, offset, size }, graph.nodes[block].cost, above)
  @chooser.note_calculated(graph, @layout, slot)
  @finish_reads(graph.dependencies(block))

  // The filter has to come first, or a victim that another one reads would be counted twice.
  for victim in plan.drops[first_drop..].filter(victim => @readers[victim.block] > 0) {
    _ = @expect_reads(graph, graph.dependencies(victim.block))
  }
}

// A held block has a read to come, so it's kept already. But it's safe however those are counted.
inline fn Planner.hold(edit self, block: Block) {
  proved require @layout.scene.has(block)

  @chooser.keep(@layout.hold(block))
}

inline fn Planner.finish_reads(edit self, blocks: [Block]) {
  proved require every block: Block { @layout.hold_count(block) >= times_in(blocks, block) }
  claim every block: Block {
    @layout.hold_count(block) == (old @layout).hold_count(block) - times_in(blocks, block)
  }

  claim @layout.has_blocks_of(old @layout) and @is_ahead == old @is_ahead

  for at, block in blocks {
    invariant every other: Block {
      @layout.hold_count(other) == (old @layout).hold_count(other) - times_in(blocks[..at], other)
    }

    prove times_in(blocks, block) > times_in(blocks[..at], block)
    @layout.let_go(block)
    @readers[block] -= 1
    if @readers[block] == 0
        and not @layout.is_held(block)
        and @layout.slot_of(block) is some(slot) {
      @chooser.release(@layout, slot)
    }
  }
}

spec fn times_in(blocks: [Block], block: Block) -> Int { blocks.count(other => other == block) }

// A block that has reads to come is sure to be calculated again if it's dropped, so it's spared if
// possible.
fn Planner.find_place(
  edit self,
  graph: Graph,
  strategy: Strategy,
  size: Length,
  side: Side,
) -> Site? {
  claim identical(@layout, old @layout) and @is_ahead == old @is_ahead
  claim if result is some(site) { @layout.can_clear(site, size) }

  harmless = if strategy.starts_over {
    @outermost_place(size, side)
  } else {
    @layout.best_hole(size) else @chooser.cheapest(graph, @layout, size).site()
  }

  if harmless is not none or not strategy.may_repeat { return harmless }
  @chooser.sweep(graph, @layout, size).site()
}

fn Planner.outermost_place(self, size: Length, side: Side) -> Site? {
  claim if result is some(site) { @layout.can_clear(site, size) }

  gaps = @layout.gaps_between(block => @readers[block] > 0).filter(gap => gap.size >= size)
  offset = match side {
    :low => gaps.first()?.offset
    :high => gaps.last().map(gap => gap.offset + gap.size - size)
  }

  @layout.site_at(try offset)
}

fn Planner.describe_gaps(self, graph: Graph, block: Block) -> NoGap {
  gap_sizes = @layout.gaps_between(_ => false).map(gap => gap.size)
  residents = @layout.in_order().map(slot => @layout.residents[slot].place())
  NoGap {
    block,
    size: graph.size_of(block),
    largest_gap: gap_sizes.max() else panic("there's a gap at the end, even if it's empty"),
    held: residents.filter(resident => @layout.is_held(resident.block)),
  }
}
