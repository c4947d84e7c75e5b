// Plans how to get missing blocks back. The planner has a layout of its own, which runs ahead of
// the region. If an attempt fails or a plan isn't carried out, the planner is made again from the
// region.

import ./graph { Block, Graph, Length, are_distinct, total_size }
import ./headroom { is_sure_to_fit, outgrows_every_gap }
import ./histories { Histories }
import ./layout { Layout, Site, Slot, edge, free_space_is_in_a_hole }
import ./plan { Plan, are_dropped, is_safe_move }
import ./refusal { NoGap, Refusal, TooLarge, TooMuchWork }
import ./region { Placement, Region, Scene, are_apart }
import ./victims { Chooser }

// Deciding whether any order fits is PSPACE-hard, so a few are tried, and the first that works is
// usually the plan. Declared order suits a model that moves forward a month at a time, and
// depth-first order suits a tree of totals. Starting over gets past blocks that are in each other's
// way.
table Strategy          | in_declared_order: Bool | may_repeat: Bool | starts_over: Bool {
  declared              | true                    | false            | false
  depth_first           | false                   | false            | false
  depth_first_repeating | false                   | true             | false
  declared_afresh       | true                    | false            | true
  depth_first_afresh    | false                   | true             | true
}

// Past one repeat for each block, it's less work to start over.
fn Strategy.most_repeats(self, graph: Graph, max_repeats: Size) -> Size {
  if @starts_over { max_repeats } else { min(max_repeats, graph.nodes.size) }
}

// What becomes of the kept blocks. If they're giving way, a step drops one only if it has to.
type Keeping = held | giving_way | given_up

// Holding them, or having them give way only where they must, is worth this many repeated
// calculations.
const worth_of_keeps = 5000

// Every strategy is tried at one resort before any is tried at the next. The last two resorts do
// just what an empty heap would, and what one with nothing kept would. So neither the blocks that
// earlier requests have left nor their keeps are ever the reason for a refusal.
table Resort      | keeping: Keeping | drops_all: Bool {
  pass_over_kept  | :held            | false
  leave_only_kept | :held            | true
  give_way        | :giving_way      | false
  leave_nothing   | :given_up        | true
  ignore_keeps    | :given_up        | false
}

fn Resort.holds_kept(self) -> Bool { @keeping is :held }

// Whether it could find a plan that the earlier resorts haven't.
fn Resort.may_help(self, region: Region) -> Bool {
  match self {
    :pass_over_kept => true
    :leave_only_kept => region.residents().size > region.kept.blocks.size
    :give_way | :leave_nothing | :ignore_keeps => not region.kept.blocks.is_empty()
  }
}

// One way to try a request.
data Approach { resort: Resort, strategy: Strategy }

// Returns those that may help, in order of preference.
fn approaches(graph: Graph, region: Region, goals: [Block]) -> List<Approach> {
  // Otherwise the planner might only find this out by repeating the whole history, several times.
  must_give_way = outgrows_every_gap(graph, region, goals)
  resorts = Resort.all.filter(resort => {
    resort.may_help(region) and not (resort.holds_kept() and must_give_way)
  })

  resorts.flat_map(resort => resort.approaches())
}

// An order that may repeat takes the same steps as one that may not, for as long as that one finds
// room. They only part if a step has to choose between a repeat and a kept block.
fn Resort.approaches(self) -> List<Approach> {
  strategies =
    Strategy.all.filter(strategy => strategy is not :depth_first or @keeping is :giving_way)
  strategies.map(strategy => Approach { resort: self, strategy })
}

pub type Planner {
  layout: Layout,
  chooser: Chooser,
  // How many reads of each block are still to come. A missing block that has any will be
  // calculated, so its reads of its own inputs count too.
  reads_to_come: SideTable<Block, u32> = SideTable.new(),
  // Whether it has begun a plan that the region hasn't carried out.
  is_ahead: Bool = false,
  // These are only scratch space: the slots that are about to be cleared, and then their blocks.
  victims: List<Slot> = [],
  drops: List<Block> = [],
}
  claim @chooser.suits(@layout) and @chooser.is_idle()

pub fn Planner.new(
  graph: Graph,
  region: Region,
  take histories: Histories = Histories.new(),
) -> Planner {
  proved require histories.has_no_alarms()
  claim result.is_level_with(region)

  var layout = Layout.new(region.room)
  layout.cover(graph.nodes.size)
  places = region.residents()
  for at, place in places {
    invariant layout.has_no_holds() and layout.room() == region.room
    invariant layout.hole_start(edge) == (places[..at].last()?.end() else 0)
    invariant every earlier in places[..at] { layout.scene.get(earlier.block) == earlier }
    invariant every block: Block {
      if layout.scene.get(block) is some(there) { places[..at].has(there) }
    }

    _ = layout.insert(place, graph.nodes[place.block].cost, edge)
  }

  kept = region.kept.blocks.keys()
  for at, block in kept {
    invariant layout.has_no_holds() and layout.room() == region.room and region.shows(layout.scene)
    invariant every other: Block { layout.kept.has(other) == kept[..at].has(other) }

    layout.keep(block)
  }

  var planner = Planner { chooser: Chooser.new(graph, layout, histories), layout }
  planner.cover(graph)
  planner
}

// Whether it has the region's blocks, or else will be made again.
pub spec fn Planner.is_ready(self, region: Region) -> Bool { @is_ahead or @is_level_with(region) }

spec fn Planner.is_level_with(self, region: Region) -> Bool {
  @layout.has_no_holds()
    and @layout.room() == region.room
    and region.shows(@layout.scene)
    and @has_keeps_of(region, [])
}

// Whether it keeps just the blocks that a region does, apart from some.
pub spec fn Planner.has_keeps_of(self, region: Region, blocks: [Block]) -> Bool {
  every block: Block {
    @layout.kept.has(block) == (region.is_kept(block) and not blocks.has(block))
  }
}

// Whether it's between plans, with its blocks where a scene has them.
pub spec fn Planner.is_at(self, scene: Scene, room: Int) -> Bool {
  @layout.has_no_holds() and @layout.room() == room and @layout.scene == scene
}

fn Planner.cover(edit self, graph: Graph) {
  @layout.cover(graph.nodes.size)
  @chooser.cover(graph)
  @reads_to_come.items.grow_to(graph.nodes.size, 0)
}

fn Planner.match_up(edit self, graph: Graph, region: Region) {
  proved require @is_ready(region)
  claim @is_level_with(region)

  if @is_ahead {
    self = Planner.new(graph, region, @chooser.empty_histories())
  } else {
    @cover(graph)
  }
}

// Says that the region has carried out the whole of the last plan.
pub fn Planner.note_done(edit self) { @is_ahead = false }

// Keeps a calculated block that's in memory. The region has to do the same.
pub fn Planner.keep(edit self, graph: Graph, region: Region, block: Block) {
  proved require @is_ready(region) and region.calculated_place(block) is not none
  claim @is_at(@layout.scene, region.room) and region.shows(@layout.scene)
  claim every other: Block {
    @layout.kept.has(other) == (other == block or region.is_kept(other))
  }

  @match_up(graph, region)
  @chooser.spare(@layout.slot_of(block) else panic("the planner has the region's blocks"))
  @layout.keep(block)
}

// Releases a kept block. The region has to do the same.
pub fn Planner.release(edit self, graph: Graph, region: Region, block: Block) {
  proved require @is_ready(region) and region.is_kept(block)
  claim @is_at(@layout.scene, region.room) and region.shows(@layout.scene)
  claim @has_keeps_of(region, [block])

  @match_up(graph, region)
  @layout.release(block)
  @chooser.offer(@layout, @layout.slot_of(block) else panic("the planner has the region's blocks"))
}

// Drops a calculated block that's in memory. The region has to do the same.
pub fn Planner.discard(edit self, graph: Graph, region: Region, block: Block) {
  proved require @is_ready(region) and region.calculated_place(block) is not none
  claim @is_at(@layout.scene, region.room) and every other: Block {
    @layout.scene.get(other) == if other == block { none } else { region.calculated_place(other) }
  }

  claim @has_keeps_of(region, [block])

  @match_up(graph, region)
  slot = @layout.slot_of(block) else panic("the planner has the region's blocks")
  @chooser.drop(graph, edit @layout, slot, is_searching: false)
}

// Drops some calculated blocks that are in memory. The region has to do the same.
pub fn Planner.discard_all(edit self, graph: Graph, region: Region, blocks: [Block]) {
  proved require @is_ready(region) and are_distinct(blocks)
  proved require every block in blocks { region.calculated_place(block) is not none }
  claim @is_at(@layout.scene, region.room) and every other: Block {
    @layout.scene.get(other)
      == if blocks.has(other) { none } else { region.calculated_place(other) }
  }

  claim @has_keeps_of(region, blocks)

  @match_up(graph, region)
  @victims.clear()
  for at, block in blocks {
    invariant @victims.size == at and every i, slot in @victims {
      @layout.live.has(slot) and @layout.residents[slot].block == blocks[i]
    }

    @victims.push(@layout.slot_of(block) else panic("the planner has the region's blocks"))
  }

  @drop_victims(graph, is_searching: false)
}

// Gives up the end of the room, and drops the blocks there. The region has to do the same.
pub fn Planner.shrink(edit self, graph: Graph, region: Region, size: Length) -> List<Block> {
  proved require @is_ready(region)
  claim @is_at(@layout.scene, region.room - size) and every i, block in result {
    every j in 0..i { result[j] != block }
  }

  claim every block: Block {
    place = region.calculated_place(block)
    is_over = place is some(there) and there.end() > region.room - size
    result.has(block) == is_over and @layout.scene.get(block) == if is_over { none } else { place }
  }

  claim @has_keeps_of(region, result)

  @match_up(graph, region)
  _ = @clear(graph, @layout.site_at(@layout.room() - size), size, is_searching: false)
  @layout.shrink(size)
  @drops.take()
}

// Drops the blocks that overlap a site, and returns the slot that's then above it.
inline fn Planner.clear(
  edit self,
  graph: Graph,
  site: Site,
  size: Length,
  is_searching: Bool,
) -> Slot {
  proved require @layout.can_clear(site, size)
  claim @layout.has_hole(Site { offset: site.offset, next: result }, size)
  claim @layout.has_holds_of(old @layout) and @layout.room() == (old @layout).room()
  claim are_dropped((old @layout).scene, @drops, @layout.scene) and @is_ahead == old @is_ahead

  claim every block: Block {
    if (old @layout).scene.get(block) is some(place) {
      @drops.has(block) == (place.offset < site.offset + size and site.offset < place.end())
    }
  }

  claim if (old @layout).has_hole(site, size) { @drops.is_empty() }
  claim @layout.keeps_survivors_of(old @layout)

  var next = site.next
  @victims.clear()
  while @layout.residents[next].offset < site.offset + size {
    invariant @layout.is_in_ring(next)
      and (next == edge or site.offset < @layout.residents[next].end)
    invariant every i, slot in @victims {
      @layout.can_drop(slot)
        and site.offset < @layout.residents[slot].end <= @layout.hole_start(next)
        and @layout.residents[slot].offset < site.offset + size
        and every j in 0..i { @victims[j] != slot }
    }

    invariant every slot: Slot {
      if @layout.live.has(slot)
          and site.offset < @layout.residents[slot].end <= @layout.hole_start(next) {
        @victims.has(slot)
      }
    }

    decreases @layout.room() - @layout.hole_start(next)

    @victims.push(replace(edit next, @layout.residents[next].above))
  }

  @drop_victims(graph, is_searching)
  next
}

inline fn Planner.drop_victims(edit self, graph: Graph, is_searching: Bool) {
  proved require every i, slot in @victims {
    @layout.can_drop(slot) and every j in 0..i { @victims[j] != slot }
  }

  claim @layout.leaves_in_place(old @layout) and @layout.room() == (old @layout).room()
  claim every slot: Slot {
    @layout.live.has(slot) == ((old @layout).live.has(slot) and not (old @victims).has(slot))
  }

  claim are_dropped((old @layout).scene, @drops, @layout.scene) and @is_ahead == old @is_ahead

  claim @layout.keeps_survivors_of(old @layout)
  claim @drops.size == old @victims.size
    and every i, slot in old @victims { @drops[i] == (old @layout).residents[slot].block }

  @drops.clear()
  @chooser.expect_drops(graph, @layout, @victims)
  for at, slot in @victims {
    invariant every other: Slot {
      @layout.live.has(other) == ((old @layout).live.has(other) and not @victims[..at].has(other))
    }

    invariant are_dropped((old @layout).scene, @drops, @layout.scene)

    @drops.push(@layout.residents[slot].block)
    @chooser.drop(graph, edit @layout, slot, is_searching)
  }
}

// Whether these blocks, or some that they're calculated from, include one that needs more room. Any
// set that has their whole history then has that block too.
spec fn has_step_over(graph: Graph, goals: [Block], room: Int) -> Bool {
  every known: SpecSet<Block> {
    if every goal in goals { known.has(goal) } { not graph.all_fit(known, room) }
  }
}

// Returns the calculations, in order, that leave the wanted blocks in memory.
pub fn Planner.plan(
  edit self,
  graph: Graph,
  region: Region,
  wanted: [Block],
  max_repeats: Size,
) -> Plan fails Refusal {
  proved require @is_ready(region)
  claim if succeeds {
    result.is_safe(graph, region.room) and region.shows(result.start)
  }

  claim if succeeds { @is_ahead and @is_at(result.end(), region.room) }
  claim if succeeds {
    every block in wanted { graph.is_original(block) or result.end().has(block) }
  }

  claim if succeeds { @has_keeps_of(region, result.drops) }
  claim if fails { identical(self, old self) }
  claim if fails :too_much_work(why) { why.max_repeats == max_repeats }
  claim if fails :too_large(_) and wanted.size == 1 { has_step_over(graph, wanted, region.room) }

  // Planning can't be undone, so a request that might be refused is tried on a copy.
  goals = graph.droppable(wanted)
  if not is_sure_to_fit(graph, region, goals) {
    var trial = copy self
    plan = trial.find_plan(graph, region, goals, max_repeats)
    self = trial
    return plan
  }

  @match_up(graph, region)
  @attempt(graph, goals, :declared, Limits { max_repeats }) catch _ {
    panic("a request that's sure to fit isn't refused")
  }
}

// Returns what `plan` would.
pub fn Planner.preview(
  self,
  graph: Graph,
  region: Region,
  wanted: [Block],
  max_repeats: Size,
) -> Plan fails Refusal {
  proved require @is_ready(region)
  claim if succeeds {
    result.is_safe(graph, region.room) and region.shows(result.start)
  }

  claim if fails :too_much_work(why) { why.max_repeats == max_repeats }
  claim if fails :too_large(_) and wanted.size == 1 { has_step_over(graph, wanted, region.room) }

  var trial = copy self
  trial.find_plan(graph, region, graph.droppable(wanted), max_repeats)
}

// Whether a plan safely brings the goals into a region, and the planner is where it ends.
spec fn Planner.has_planned(
  self,
  graph: Graph,
  region: Region,
  goals: [Block],
  plan: Plan,
) -> Bool {
  plan.is_safe(graph, region.room)
    and region.shows(plan.start)
    and @is_ahead
    and @is_at(plan.end(), region.room)
    and @has_keeps_of(region, plan.drops)
    and every goal in goals { plan.end().has(goal) }
}

fn Planner.find_plan(
  edit self,
  graph: Graph,
  region: Region,
  goals: [Block],
  max_repeats: Size,
) -> Plan fails Refusal {
  proved require @is_ready(region)
  proved require every goal in goals { graph.is_calculated(goal) }
  claim if succeeds { @has_planned(graph, region, goals, result) }
  claim if fails :too_much_work(why) { why.max_repeats == max_repeats }
  claim if fails :too_large(_) {
    total_size(graph.recipes, goals) > region.room or has_step_over(graph, goals, region.room)
  }

  check_fits_together(graph, region.room, none, goals)

  // A refusal describes the heap as it is, and doesn't blame the kept blocks.
  explainer = Approach {
    resort: if region.kept.blocks.is_empty() { :pass_over_kept } else { :give_way },
    strategy: :depth_first_afresh,
  }

  // The first round allows only the repeats that the kept blocks are worth, for as long as they may
  // be to blame. The second goes back to the approaches that it cut short.
  var next_round = approaches(graph, region, goals), reason: Refusal? = none
  for is_rationed in [not region.kept.blocks.is_empty(), false] {
    invariant @is_ready(region) and is_fair_reason(reason, max_repeats)

    var round = next_round.take()
    for at in 0..round.size {
      approach = round[at]
      allowed = approach.strategy.most_repeats(graph, max_repeats)
      limit = if is_rationed { min(allowed, worth_of_keeps) } else { allowed }
      limits = Limits { max_repeats: limit, stops_early: approach != explainer or limit < allowed }
      plan = @try_approach(graph, region, goals, approach, limits) catch why {
        // No later approach can avoid a step that's too large.
        if why is :too_large(_) { fail why }
        if why is :too_much_work(_) and limit < allowed {
          if next_round.is_empty() and not @is_cheap_without_keeps(graph, region, goals) {
            next_round.extend(round[at..])
            break
          }

          next_round.push(approach)

          // It may only be the keeps that cost so much, which is no reason to empty the region.
          if approach == explainer { round[at + 1..].sort_by(later => later.resort.drops_all) }
        } else if approach == explainer {
          reason = why
        }

        continue
      }

      // The ration only decides what becomes of the kept blocks, so it doesn't rule out an earlier
      // approach that treats them the same.
      next_round.retain(earlier => earlier.resort.keeping == approach.resort.keeping)
      if next_round.is_empty() { return @lose_fewer(graph, region, goals, approach, plan) }
      next_round.push(approach)
      break
    }
  }

  fail reason else panic("the heap is always tried as it is")
}

spec fn is_fair_reason(reason: Refusal?, max_repeats: Int) -> Bool {
  reason is not some(:too_large(_))
    and if reason is some(:too_much_work(why)) { why.max_repeats == max_repeats }
}

// Whether a request would be within the ration of repeats if nothing were kept.
fn Planner.is_cheap_without_keeps(edit self, graph: Graph, region: Region, goals: [Block]) -> Bool {
  proved require @is_ready(region)
  proved require every goal in goals { graph.is_calculated(goal) }
  claim @is_ready(region)

  for approach in Resort.ignore_keeps.approaches() {
    limits = Limits { max_repeats: approach.strategy.most_repeats(graph, worth_of_keeps) }
    _ = @try_approach(graph, region, goals, approach, limits) catch _ { continue }
    return true
  }

  false
}

// Only declared and depth-first order neither repeat nor start over. If kept blocks give way for a
// plan in the first, and fewer would in the second, this returns that plan instead.
fn Planner.lose_fewer(
  edit self,
  graph: Graph,
  region: Region,
  goals: [Block],
  approach: Approach,
  take plan: Plan,
) -> Plan {
  proved require @has_planned(graph, region, goals, plan)
  proved require every goal in goals { graph.is_calculated(goal) }
  claim @has_planned(graph, region, goals, result)

  resort = approach.resort
  if approach.strategy is not :declared or resort.holds_kept() or resort.drops_all { return plan }

  // An order that lost none would have passed over them already.
  lost = plan.drops.count(block => region.is_kept(block))
  if lost <= 1 or plan.moves.size == 1 { return plan }

  var rival = Planner.new(graph, region, @chooser.empty_histories())
  depth_first = Approach { resort, strategy: :depth_first }
  limits = Limits { max_repeats: 0, most_lost: lost - 1 }
  other = rival.try_approach(graph, region, goals, depth_first, limits) catch _ { return plan }
  if other.drops.count(block => region.is_kept(block)) >= lost { return plan }
  self = rival
  other
}

fn Planner.try_approach(
  edit self,
  graph: Graph,
  region: Region,
  goals: [Block],
  approach: Approach,
  limits: Limits,
) -> Plan fails Refusal {
  proved require @is_ready(region)
  proved require every goal in goals { graph.is_calculated(goal) }
  claim if succeeds { @has_planned(graph, region, goals, result) }

  // No kept block is dropped until the planner resorts to giving way.
  claim if succeeds and approach.resort.holds_kept() {
    every block in result.drops { not region.is_kept(block) }
  }

  claim @is_ready(region)
  claim if fails :too_much_work(why) { why.max_repeats == limits.max_repeats }
  claim if fails :too_large(_) { has_step_over(graph, goals, region.room) }

  @match_up(graph, region)
  if approach.resort is :ignore_keeps { @release_all() }
  plan = @attempt(graph, goals, approach.strategy, limits, approach.resort)
  if approach.resort is :ignore_keeps { @keep_again(region, plan.drops) }
  plan
}

fn Planner.release_all(edit self) {
  proved require @layout.has_no_holds()
  claim @layout.has_no_holds() and @layout.has_blocks_of(old @layout)
  claim every block: Block { not @layout.kept.has(block) }

  blocks = @layout.kept.keys()
  for at, block in blocks {
    invariant @layout.has_no_holds() and @layout.has_blocks_of(old @layout)
    invariant every other in @layout.kept { blocks[at..].has(other) }

    @layout.release(block)
    @chooser.offer(@layout, @layout.slot_of(block) else panic("a kept block is in memory"))
  }
}

// Keeps the blocks that a region does, apart from those that a plan drops.
fn Planner.keep_again(edit self, region: Region, drops: [Block]) {
  proved require @layout.has_no_holds() and every block: Block { not @layout.kept.has(block) }
  claim @layout.has_no_holds() and @layout.has_blocks_of(old @layout) and @is_ahead == old @is_ahead
  claim @has_keeps_of(region, drops)

  (blocks, dropped) = (region.kept.blocks.keys(), Set.of(drops))
  for at, block in blocks {
    invariant @layout.has_no_holds() and @layout.has_blocks_of(old @layout)
    invariant every other: Block {
      @layout.kept.has(other) == (blocks[..at].has(other) and not dropped.has(other))
    }

    if dropped.has(block) { continue }
    @chooser.spare(@layout.slot_of(block) else panic("a kept block is in memory"))
    @layout.keep(block)
  }
}

// When a try gives up.
data Limits {
  max_repeats: Size,
  // Whether it fails as soon as it's bound to repeat more. If it went on, it might find no gap
  // first.
  stops_early: Bool = true,
  // How many kept blocks it may drop and still go on.
  most_lost: Int = Int.max_value(),
}

// One try at a request.
data Attempt {
  strategy: Strategy,
  limits: Limits,
  calculations_left: Int = 0,
  // How many calculations its drops have added to the work, including those that are still to come.
  repeats: Int = 0,
  plan: Plan,
  // The blocks that were kept when it began.
  kept: ProofOnly<Set<Block>>,
  kept_count: Size,
}

inline fn Attempt.may_go_on(self, layout: Layout) -> Bool {
  @calculations_left > 0
    and not (@limits.stops_early and @repeats > @limits.max_repeats)
    and @kept_count - layout.kept.size <= @limits.most_lost
}

// Whether a plan is safe so far, and leads from a scene to where the layout is now.
spec fn Planner.has_followed(self, graph: Graph, plan: Plan, start: Scene, room: Int) -> Bool {
  plan.is_safe(graph, room)
    and identical(plan.start, start)
    and identical(plan.end(), @layout.scene)
    and @layout.room() == room
}

// Whether the kept blocks are still kept unless they've been dropped, as they can't be while held.
spec fn Planner.has_tracked(self, kept: Set<Block>, drops: [Block]) -> Bool {
  every block: Block {
    @layout.kept.has(block) == (kept.has(block) and not drops.has(block))
      and if @layout.holds_kept { @layout.kept.has(block) == kept.has(block) }
  }
}

fn Planner.attempt(
  edit self,
  graph: Graph,
  goals: [Block],
  strategy: Strategy,
  limits: Limits,
  resort: Resort = :pass_over_kept,
) -> Plan fails Refusal {
  spec start = old @layout.scene
  spec room = (old @layout).room()
  spec kept = old @layout.kept
  proved require @layout.has_no_holds() and every goal in goals { graph.is_calculated(goal) }
  claim @is_ahead
  claim if succeeds { @has_tracked(kept, result.drops) }
  claim if succeeds and resort.holds_kept() {
    every block in kept { @layout.kept.has(block) }
  }

  claim if succeeds {
    @layout.has_no_holds() and @has_followed(graph, result, start, room)
  }

  claim if succeeds {
    every goal in goals { @layout.scene.has(goal) }
  }

  claim if fails :too_much_work(why) { why.max_repeats == limits.max_repeats }
  claim if fails :too_large(_) { has_step_over(graph, goals, room) }

  @is_ahead = true
  @drops.clear()
  @layout.hold_kept(resort.holds_kept())
  spec outset = @layout
  if strategy.starts_over or resort.drops_all { @start_over(graph, goals, resort.drops_all) }
  var attempt = Attempt {
    strategy,
    plan: Plan.new(proof_only(start), copy @drops, @layout.scene),
    limits,
    kept: proof_only(kept),
    kept_count: @layout.kept.size,
  }

  missing = @expect_reads(graph, goals)
  if graph.largest_step > @layout.room() {
    for block in missing {
      check_fits_together(graph, @layout.room(), block, graph.dependencies(block))
    }
  }

  attempt.calculations_left = missing.size + limits.max_repeats
  if strategy.in_declared_order {
    for block in missing.sorted() {
      invariant @layout.has_holds_of(outset) and @has_followed(graph, attempt.plan, start, room)
      invariant @has_tracked(kept, attempt.plan.drops)

      @restore(graph, edit attempt, block)
    }
  }

  for at, goal in goals {
    invariant @has_followed(graph, attempt.plan, start, room)
    invariant @has_tracked(kept, attempt.plan.drops) and @layout.holds_kept == resort.holds_kept()
    invariant every block: Block {
      @layout.hold_count(block) == outset.hold_count(block) + times_in(goals[..at], block)
    }

    @restore(graph, edit attempt, goal)
    prove every block: Block {
      @layout.hold_count(block) == outset.hold_count(block) + times_in(goals[..at], block)
    }

    @hold(goal)
    prove every block: Block {
      times_in(goals[..at + 1], block) == times_in(goals[..at], block) + Int(block == goal)
    }
  }

  prove every goal in goals { times_in(goals, goal) > 0 }
  @finish_reads(goals)
  @layout.hold_kept(false)
  take attempt.plan
}

fn check_fits_together(graph: Graph, room: Size, output: Block?, inputs: [Block]) fails Refusal {
  spec output_size = if output is some(block) { graph.size_of(block) } else { 0 }
  claim fails == (output_size + total_size(graph.recipes, inputs) > room)
  claim succeeds or fails :too_large(_)

  var needed: i128 = 0
  if output is some(block) { needed += graph.size_of(block) }
  for at, input in inputs {
    invariant needed == output_size + total_size(graph.recipes, inputs[..at])

    needed += graph.size_of(input)
  }

  if needed > room { fail :too_large(TooLarge { block: output, needed, room }) }
}

// A step that holds its first few dependencies, and is waiting for the rest.
data Unfinished { block: Block, held_count: Size = 0 }

spec fn Unfinished.holds_on(self, graph: Graph, block: Block) -> Int {
  claim result >= 0

  recipe = graph.recipes.get(Int(@block)) else return 0
  times_in(recipe.dependencies[..min(@held_count, recipe.dependencies.size)], block)
}

spec fn holds_of(steps: [Unfinished], graph: Graph, block: Block) -> Int {
  claim result >= 0

  last = steps.last() else return 0
  holds_of(steps[..steps.size - 1], graph, block) + last.holds_on(graph, block)
}

spec fn Unfinished.inputs_to_hold(self, graph: Graph) -> Int {
  node = graph.nodes.get(Int(@block)) else return 0
  max(node.dependency_count - @held_count, 0)
}

// After starting over, a block goes to the opposite end of the room from its inputs. The held
// blocks of a tree then form two stacks, and all the other space is one gap between them.
type Side = low | high

// Drops the goals and all that they're calculated from, or else every calculated block. If the
// kept blocks are held they stay, and their inputs aren't needed.
fn Planner.start_over(edit self, graph: Graph, goals: [Block], drops_all: Bool) {
  claim @layout.keeps_survivors_of(old @layout)
  claim @layout.has_holds_of(old @layout) and @layout.room() == (old @layout).room()
  claim are_dropped((old @layout).scene, @drops, @layout.scene) and @is_ahead == old @is_ahead

  var must_go = SideTable<Block, Bool>.filled(graph.nodes, drops_all)
  for goal in goals { must_go[goal] = true }
  @victims.clear()
  for block: Block, _ in reverse graph.nodes {
    invariant every i, slot in @victims {
      @layout.can_drop(slot)
        and Int(@layout.residents[slot].block) >= Int(block)
        and every j in 0..i { @victims[j] != slot }
    }

    if not must_go[block] or @layout.is_held(block) { continue }
    for input in graph.dependencies(block) { must_go[input] = true }
    if @layout.slot_of(block) is some(slot) { @victims.push(slot) }
  }

  @drop_victims(graph, is_searching: false)
}

// Counts one more read of each block. Returns the missing blocks that this adds to the work.
fn Planner.expect_reads(edit self, graph: Graph, blocks: [Block]) -> List<Block> {
  claim identical(@layout, old @layout) and @is_ahead == old @is_ahead
  claim if every block in blocks { graph.is_calculated(block) } {
    every block in result { graph.is_calculated(block) }
  }

  claim every known: SpecSet<Block> {
    if graph.all_fit(known, @layout.room()) and every block in blocks { known.has(block) } {
      every block in result { known.has(block) }
    }
  }

  var uncounted = copy blocks, missing = List<Block>()
  while uncounted.pop() is some(block) {
    invariant if every given in blocks { graph.is_calculated(given) } {
      (every other in uncounted { graph.is_calculated(other) })
        and every other in missing { graph.is_calculated(other) }
    }

    invariant every known: SpecSet<Block> {
      if graph.all_fit(known, @layout.room()) and every given in blocks { known.has(given) } {
        (every other in uncounted { known.has(other) })
          and every other in missing { known.has(other) }
      }
    }

    decreases (@reads_to_come.items.count(reads => reads == 0), uncounted.size)

    @reads_to_come[block] += 1
    if @reads_to_come[block] > 1 { continue }
    if @layout.slot_of(block) is some(slot) {
      @chooser.spare(slot)
    } else {
      missing.push(block)
      uncounted.extend(graph.dependencies(block))
    }
  }

  missing
}

// Calculates a block if it's missing, after any missing inputs. A model's history can be far deeper
// than the call stack, so this keeps a stack of its own.
fn Planner.restore(edit self, graph: Graph, edit attempt: Attempt, goal: Block) fails Refusal {
  spec start = old attempt.plan.start
  spec room = (old @layout).room()
  proved require @has_tracked(attempt.kept, attempt.plan.drops)
  proved require graph.is_calculated(goal) and @has_followed(graph, attempt.plan, start, room)
  claim @is_ahead == old @is_ahead
  claim if succeeds { @has_followed(graph, attempt.plan, start, room) }
  claim if succeeds {
    @layout.scene.has(goal) and @layout.has_holds_of(old @layout)
  }

  claim if succeeds { @has_tracked(attempt.kept, attempt.plan.drops) }
  claim attempt.limits.max_repeats == old attempt.limits.max_repeats
  claim if fails :too_much_work(why) { why.max_repeats == attempt.limits.max_repeats }
  claim never fails :too_large(_)

  if @layout.has(goal) { return }
  var step = Unfinished { block: goal }, waiting = List<Unfinished>()
  loop {
    invariant @has_followed(graph, attempt.plan, start, room) and graph.is_calculated(step.block)
    invariant (waiting.first() else step).block == goal and not @layout.scene.has(step.block)
    invariant every i, other in waiting {
      not @layout.scene.has(other.block)
        and graph.is_calculated(other.block)
        and other.block > step.block
        and every j in 0..i { waiting[j].block > other.block }
    }

    invariant every block: Block {
      @layout.hold_count(block)
        == (old @layout).hold_count(block)
          + step.holds_on(graph, block)
          + holds_of(waiting, graph, block)
    }

    // Each pass calculates a block, moves on to an earlier block, or holds one more input.
    decreases (attempt.calculations_left, Int(step.block), step.inputs_to_hold(graph))

    if graph.dependencies(step.block).get(step.held_count) is some(input) {
      if @layout.has(input) {
        @hold(input)
        spec before = step
        step.held_count += 1
        prove every block: Block {
          step.holds_on(graph, block) == before.holds_on(graph, block) + Int(block == input)
        }
      } else {
        waiting.push(step)
        step = Unfinished { block: input }
      }
    } else {
      if not attempt.may_go_on(@layout) {
        fail :too_much_work(TooMuchWork { max_repeats: attempt.limits.max_repeats })
      }

      attempt.calculations_left -= 1
      @calculate(graph, edit attempt, step.block, if waiting.size % 2 == 0 { :low } else { :high })
      prove every block: Block {
        @layout.hold_count(block)
          == (old @layout).hold_count(block) + holds_of(waiting, graph, block)
      }

      step = waiting.pop() else return
    }
  }
}

// Places a block whose inputs are all held, and then lets go of them.
fn Planner.calculate(edit self, graph: Graph, edit attempt: Attempt, block: Block, side: Side)
    fails Refusal {
  spec inputs = graph.recipes[Int(block)].dependencies
  spec start = old attempt.plan.start
  spec room = (old @layout).room()
  proved require graph.is_calculated(block) and not @layout.scene.has(block)
  proved require @has_followed(graph, attempt.plan, start, room)
  proved require @has_tracked(attempt.kept, attempt.plan.drops)
  claim if succeeds { @has_tracked(attempt.kept, attempt.plan.drops) }
  claim @is_ahead == old @is_ahead
  claim if succeeds { @has_followed(graph, attempt.plan, start, room) }
  claim every other: Block {
    if @layout.scene.has(other) { other == block or (old @layout).scene.has(other) }
  }

  proved require every other: Block { @layout.hold_count(other) >= times_in(inputs, other) }
  claim if succeeds {
    @layout.scene.has(block) and every other: Block {
      @layout.hold_count(other) == (old @layout).hold_count(other) - times_in(inputs, other)
    }
  }

  claim succeeds or fails :no_gap(_)

  // Nothing is dropped while the block would fit anywhere, unless the plan has started over.
  claim every offset: Size {
    if not old attempt.strategy.starts_over
        and (old @layout).is_free(offset, graph.size_of(block)) {
      succeeds and attempt.plan.drops == old attempt.plan.drops
    }
  }

  @chooser.expect_calculation(block)
  size = graph.size_of(block)
  site =
    @find_place(graph, attempt.strategy, size, side) else fail :no_gap(@describe_gaps(graph, block))
  above = @clear(graph, site, size, is_searching: not attempt.strategy.starts_over)
  prove every input in inputs { @layout.hold_count(input) > 0 and @layout.scene.has(input) }
  offset = site.offset
  slot = @layout.insert(Placement { block, offset, size }, graph.nodes[block].cost, above)
  prove is_safe_move(graph, room, attempt.plan.end(), @drops, block, offset, @layout.scene)
  attempt.plan.add_move(@drops, block, offset, @layout.scene)
  @chooser.note_calculated(graph, @layout, slot)
  @finish_reads(graph.dependencies(block))

  // The filter has to come first, or a victim that another one reads would be counted twice.
  for victim in @drops.filter(victim => @reads_to_come[victim] > 0) {
    attempt.repeats += 1 + @expect_reads(graph, graph.dependencies(victim)).size
  }
}

// A held block has a read to come, so it's spared already. But it's safe however those are counted.
inline fn Planner.hold(edit self, block: Block) {
  proved require @layout.scene.has(block)

  @chooser.spare(@layout.hold(block))
}

inline fn Planner.finish_reads(edit self, blocks: [Block]) {
  proved require every block: Block { @layout.hold_count(block) >= times_in(blocks, block) }
  claim every block: Block {
    @layout.hold_count(block) == (old @layout).hold_count(block) - times_in(blocks, block)
  }

  claim @layout.has_blocks_of(old @layout) and @is_ahead == old @is_ahead

  for at, block in blocks {
    invariant every other: Block {
      @layout.hold_count(other) == (old @layout).hold_count(other) - times_in(blocks[..at], other)
    }

    @layout.let_go(block)
    @reads_to_come[block] -= 1
    if not @is_spared(block)
        and not @layout.is_held(block)
        and @layout.slot_of(block) is some(slot) {
      @chooser.offer(@layout, slot)
    }
  }
}

spec fn times_in(blocks: [Block], block: Block) -> Int { blocks.count(other => other == block) }

// Prefers a place that drops no spared block.
fn Planner.find_place(
  edit self,
  graph: Graph,
  strategy: Strategy,
  size: Length,
  side: Side,
) -> Site? {
  claim identical(@layout, old @layout) and @is_ahead == old @is_ahead
  claim if result is some(site) { @layout.can_clear(site, size) }
  claim every offset: Size {
    if not strategy.starts_over and @layout.is_free(offset, size) {
      result is some(site) and @layout.has_hole(site, size)
    }
  } by {
    free_space_is_in_a_hole(@layout, offset, size)
  }

  harmless = if strategy.starts_over {
    @outermost_place(size, side)
  } else {
    @layout.best_hole(size) else @chooser.cheapest(graph, @layout, size).site()
  }

  if harmless is not none or (@layout.holds_kept and not strategy.may_repeat) { return harmless }
  choice = @chooser.sweep(
    graph,
    @layout,
    size,
    block => not strategy.may_repeat and @reads_to_come[block] > 0,
  )
  choice.site()
}

fn Planner.outermost_place(self, size: Length, side: Side) -> Site? {
  claim if result is some(site) { @layout.can_clear(site, size) }

  match side {
    :low => @layout.lowest_site(size, block => @is_spared(block))
    :high => @layout.highest_site(size, block => @is_spared(block))
  }
}

// A spared block is dropped only if nothing else makes room. One that has reads to come is sure to
// be calculated again, and the caller is coming back to a kept one.
inline fn Planner.is_spared(self, block: Block) -> Bool {
  @reads_to_come[block] > 0 or @layout.is_kept(block)
}

fn Planner.describe_gaps(self, graph: Graph, block: Block) -> NoGap {
  residents = @layout.in_order().map(slot => @layout.residents[slot].place())
  NoGap {
    block,
    size: graph.size_of(block),
    largest_gap: @layout.largest_gap(),
    held: residents.filter(resident => @layout.is_held(resident.block)),
  }
}
