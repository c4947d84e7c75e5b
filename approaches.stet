// Chooses among the ways to try a request, and says why if none of them works.
//
// The approaches are tried in order, and the first that works is used. If blocks are kept, that's
// first done with a ration of repeats, which decides what becomes of them.

part of planner

// Deciding whether any order fits is PSPACE-hard, so a few are tried, and the first that works is
// usually the plan. Declared order suits a model that moves forward a month at a time, and
// depth-first order suits a tree of totals. Starting over gets past blocks that are in each other's
// way.
table Strategy          | in_declared_order: Bool | may_repeat: Bool | starts_over: Bool {
  declared              | true                    | false            | false
  depth_first           | false                   | false            | false
  depth_first_repeating | false                   | true             | false
  declared_afresh       | true                    | false            | true
  depth_first_afresh    | false                   | true             | true
}

// Past one repeat for each block, it's less work to start over.
fn Strategy.most_repeats(self, graph: Graph, max_repeats: Size) -> Size {
  if @starts_over { max_repeats } else { min(max_repeats, graph.nodes.size) }
}

// What becomes of the kept blocks. If they're giving way, a step drops one only if it has to.
type Keeping = held | giving_way | given_up

// Holding them, or having them give way only where they must, is worth this many repeated
// calculations.
const worth_of_keeps = 5000

// Every strategy is tried at one resort before any is tried at the next. The last two resorts do
// just what an empty heap would, and what one with nothing kept would. So neither the blocks that
// earlier requests have left nor their keeps are ever the reason for a refusal.
table Resort      | keeping: Keeping | drops_all: Bool | ignores_keeps: Bool {
  pass_over_kept  | :held            | false           | false
  leave_only_kept | :held            | true            | false
  give_way        | :giving_way      | false           | false
  leave_nothing   | :given_up        | true            | false
  ignore_keeps    | :given_up        | false           | true
}

fn Resort.holds_kept(self) -> Bool { @keeping is :held }

// Whether it could find a plan that the earlier resorts haven't.
fn Resort.may_help(self, region: Region) -> Bool {
  match self {
    :pass_over_kept => true
    :leave_only_kept => region.residents().size > region.kept.blocks.size
    :give_way | :leave_nothing | :ignore_keeps => not region.kept.blocks.is_empty()
  }
}

// One way to try a request.
data Approach { resort: Resort, strategy: Strategy }

// Returns those that may help, in order of preference.
fn approaches(graph: Graph, region: Region, goals: [Block]) -> List<Approach> {
  // Otherwise the planner might only find this out by repeating the whole history, several times.
  must_give_way = outgrows_every_gap(graph, region, goals)
  resorts = Resort.all.filter(resort => {
    resort.may_help(region) and not (resort.holds_kept() and must_give_way)
  })

  resorts.flat_map(resort => resort.approaches())
}

// An order that may repeat takes the same steps as one that may not, for as long as that one finds
// room. They only part if a step has to choose between a repeat and a kept block.
fn Resort.approaches(self) -> List<Approach> {
  strategies =
    Strategy.all.filter(strategy => strategy is not :depth_first or @keeping is :giving_way)
  strategies.map(strategy => Approach { resort: self, strategy })
}

fn Resort.last_approach(self) -> Approach {
  Approach { resort: self, strategy: :depth_first_afresh }
}

// The limits that a request is tried with, and the refusal that it gets if no approach works.
type Request {
  max_repeats: Size,
  // The approach whose refusal is reported.
  explainer: Approach,
  refusal: Refusal? = none,
}
  claim @explainer.strategy.starts_over
  claim @refusal is not some(:too_large(_))
  claim if @refusal is some(:too_much_work(why)) { why.max_repeats == @max_repeats }

// A refusal describes the heap as it is, and doesn't blame the kept blocks.
fn Request.new(region: Region, max_repeats: Size) -> Request {
  resort: Resort = if region.kept.blocks.is_empty() { :pass_over_kept } else { :give_way }
  Request { max_repeats, explainer: resort.last_approach() }
}

// The explainer goes on for as long as it may, since it could still find that there's no gap.
fn Request.limits(self, graph: Graph, approach: Approach) -> Limits {
  Limits {
    max_repeats: approach.strategy.most_repeats(graph, @max_repeats),
    stops_early: approach != @explainer,
  }
}

fn Request.rationed_limits(self, graph: Graph, approach: Approach) -> Limits {
  limits = @limits(graph, approach)
  if limits.max_repeats <= worth_of_keeps {
    limits
  } else {
    Limits { ..limits, ration: worth_of_keeps }
  }
}

// Records why an approach didn't work. It fails if no other could.
fn Request.note_refusal(edit self, approach: Approach, take why: Refusal) fails Refusal {
  proved require if approach == @explainer and why is :too_much_work(work) {
    work.max_repeats == @max_repeats
  }

  claim fails == (why is :too_large(_))
  claim succeeds or fails :too_large(_)

  if why is :too_large(_) { fail why }
  if approach == @explainer { @refusal = why }
}

// Whether a plan safely brings the goals into a region, and the planner is where it ends.
spec fn Planner.has_planned(
  self,
  graph: Graph,
  region: Region,
  goals: [Block],
  plan: Plan,
) -> Bool {
  plan.is_safe(graph, region.room)
    and region.shows(plan.start)
    and @is_ahead
    and @is_at(plan.end(), region.room)
    and @has_keeps_of(region, plan.drops)
    and every goal in goals { plan.end().has(goal) }
}

fn Planner.find_plan(
  edit self,
  graph: Graph,
  region: Region,
  goals: [Block],
  max_repeats: Size,
) -> Plan fails Refusal {
  proved require @is_ready(region)
  proved require every goal in goals { graph.is_calculated(goal) }
  claim if succeeds { @has_planned(graph, region, goals, result) }
  claim if fails :too_much_work(why) { why.max_repeats == max_repeats }
  claim if fails :too_large(_) {
    total_size(graph.recipes, goals) > region.room or has_step_over(graph, goals, region.room)
  }

  check_fits_together(graph, region.room, none, goals)
  var request = Request.new(region, max_repeats), candidates = approaches(graph, region, goals)
  if not region.kept.blocks.is_empty() {
    match take @try_rationed(graph, region, goals, edit request, candidates) {
      :settled(plan) => return plan
      :unsettled(shortlist) => candidates = shortlist
    }
  }

  for approach in candidates {
    limits = request.limits(graph, approach)
    plan = @try_approach(graph, region, goals, approach, limits) catch setback {
      if setback is Refusal(why) { request.note_refusal(approach, why) }
      continue
    }

    return @lose_fewer(graph, region, goals, approach, plan)
  }

  fail request.refusal else panic("the heap is always tried as it is")
}

// The tries with a ration either find the plan, or leave some approaches to be tried without one.
type Rationed = settled(Plan) | unsettled(List<Approach>)

// Tries each approach with only the repeats that the kept blocks are worth.
fn Planner.try_rationed(
  edit self,
  graph: Graph,
  region: Region,
  goals: [Block],
  edit request: Request,
  candidates: [Approach],
) -> Rationed fails Refusal {
  proved require @is_ready(region)
  proved require every goal in goals { graph.is_calculated(goal) }
  claim @is_ready(region) and request.max_repeats == old request.max_repeats
  claim if succeeds and result is :settled(plan) { @has_planned(graph, region, goals, plan) }
  claim succeeds or (fails :too_large(_) and has_step_over(graph, goals, region.room))

  var cut_short = List<Approach>()
  for at, approach in candidates {
    // It's only the keeps that cost so much, which is no reason to empty the region. Ignoring them
    // is still to come, and is known to work.
    if approach.resort.drops_all and cut_short.has(Resort.give_way.last_approach()) { continue }

    limits = request.rationed_limits(graph, approach)
    plan = @try_approach(graph, region, goals, approach, limits) catch setback {
      match setback {
        Refusal(why) => request.note_refusal(approach, why)
        CutShort(_) => {
          // The ration doesn't apply unless the keeps are to blame. That's worked out just once.
          if cut_short.is_empty() and not @is_cheap_without_keeps(graph, region, goals) {
            return :unsettled(copy candidates[at..])
          }

          cut_short.push(approach)
        }
      }

      continue
    }

    // The ration only decides what becomes of the kept blocks, so it doesn't rule out an earlier
    // approach that treats them the same.
    alike = cut_short.filter(earlier => earlier.resort.keeping == approach.resort.keeping)
    if not alike.is_empty() { return :unsettled(alike + [approach]) }
    return :settled(@lose_fewer(graph, region, goals, approach, plan))
  }

  :unsettled(cut_short)
}

// Whether a request would be within the ration of repeats if nothing were kept.
fn Planner.is_cheap_without_keeps(edit self, graph: Graph, region: Region, goals: [Block]) -> Bool {
  proved require @is_ready(region)
  proved require every goal in goals { graph.is_calculated(goal) }
  claim @is_ready(region)

  for approach in Resort.ignore_keeps.approaches() {
    limits = Limits { max_repeats: approach.strategy.most_repeats(graph, worth_of_keeps) }
    _ = @try_approach(graph, region, goals, approach, limits) catch _ { continue }
    return true
  }

  false
}

// Only declared and depth-first order neither repeat nor start over. If kept blocks give way for a
// plan in the first, and fewer would in the second, this returns that plan instead.
fn Planner.lose_fewer(
  edit self,
  graph: Graph,
  region: Region,
  goals: [Block],
  approach: Approach,
  take plan: Plan,
) -> Plan {
  proved require @has_planned(graph, region, goals, plan)
  proved require every goal in goals { graph.is_calculated(goal) }
  claim @has_planned(graph, region, goals, result)

  resort = approach.resort
  if approach.strategy is not :declared or resort.holds_kept() or resort.drops_all { return plan }

  // An order that lost none would have passed over them already.
  lost = plan.drops.count(block => region.is_kept(block))
  if lost <= 1 or plan.moves.size == 1 { return plan }

  var rival = Planner.new(graph, region, @chooser.empty_histories())
  depth_first = Approach { resort, strategy: :depth_first }
  limits = Limits { max_repeats: 0, most_lost: lost - 1 }
  other = rival.try_approach(graph, region, goals, depth_first, limits) catch _ { return plan }
  if other.drops.count(block => region.is_kept(block)) >= lost { return plan }
  self = rival
  other
}

fn Planner.try_approach(
  edit self,
  graph: Graph,
  region: Region,
  goals: [Block],
  approach: Approach,
  limits: Limits,
) -> Plan fails Refusal | CutShort {
  proved require @is_ready(region)
  proved require every goal in goals { graph.is_calculated(goal) }
  claim if succeeds { @has_planned(graph, region, goals, result) }

  // No kept block is dropped until the planner resorts to giving way.
  claim if succeeds and approach.resort.holds_kept() {
    every block in result.drops { not region.is_kept(block) }
  }

  claim @is_ready(region)
  claim if fails Refusal(:too_much_work(why)) { why.max_repeats == limits.max_repeats }
  claim if fails Refusal(:too_large(_)) { has_step_over(graph, goals, region.room) }

  @match_up(graph, region)
  if approach.resort.ignores_keeps { @release_all() }
  plan = @attempt(graph, goals, approach.strategy, limits, approach.resort)
  if approach.resort.ignores_keeps { @keep_again(region, plan.drops) }
  plan
}

fn Planner.release_all(edit self) {
  proved require @layout.has_no_holds()
  claim @layout.has_no_holds() and @layout.has_blocks_of(old @layout)
  claim every block: Block { not @layout.kept.has(block) }

  blocks = @layout.kept.keys()
  for at, block in blocks {
    invariant @layout.has_no_holds() and @layout.has_blocks_of(old @layout)
    invariant every other in @layout.kept { blocks[at..].has(other) }

    @layout.release(block)
    @chooser.offer(@layout, @layout.slot_of(block) else panic("a kept block is in memory"))
  }
}

// Keeps the blocks that a region does, apart from those that a plan drops.
fn Planner.keep_again(edit self, region: Region, drops: [Block]) {
  proved require @layout.has_no_holds() and every block: Block { not @layout.kept.has(block) }
  claim @layout.has_no_holds() and @layout.has_blocks_of(old @layout) and @is_ahead == old @is_ahead
  claim @has_keeps_of(region, drops)

  (blocks, dropped) = (region.kept.blocks.keys(), Set.of(drops))
  for at, block in blocks {
    invariant @layout.has_no_holds() and @layout.has_blocks_of(old @layout)
    invariant every other: Block {
      @layout.kept.has(other) == (blocks[..at].has(other) and not dropped.has(other))
    }

    if dropped.has(block) { continue }
    @chooser.spare(@layout.slot_of(block) else panic("a kept block is in memory"))
    @layout.keep(block)
  }
}
