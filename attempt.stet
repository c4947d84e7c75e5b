// Makes one attempt at a request, in one order of calculation.

part of planner

// When a try gives up.
data Limits {
  // It's refused as too much work if it would repeat more calculations than this.
  max_repeats: Size,
  // Whether that's as soon as it's bound to. If it went on, it might find no gap first.
  stops_early: Bool = true,
  // It's cut short once it's bound to repeat more calculations than this.
  ration: Int = Int.max_value(),
  // It's cut short once it has dropped more kept blocks than this.
  most_lost: Int = Int.max_value(),
}

// A try was stopped because the planner would rather have another plan. It might have worked.
data CutShort {}

// One try at a request.
data Attempt {
  strategy: Strategy,
  limits: Limits,
  calculations_left: Int = 0,
  // How many calculations its drops have added to the work, including those that are still to come.
  repeats: Int = 0,
  plan: Plan,
  // The blocks that were kept when it began.
  kept: ProofOnly<Set<Block>>,
  kept_count: Size,
}

inline fn Attempt.check_limits(self, layout: Layout) fails Refusal | CutShort {
  lost = @kept_count - layout.kept.size
  if @repeats > @limits.ration or lost > @limits.most_lost { fail CutShort {} }
  if @calculations_left <= 0 or (@limits.stops_early and @repeats > @limits.max_repeats) {
    fail Refusal.too_much_work(TooMuchWork { max_repeats: @limits.max_repeats })
  }
}

// Whether a plan is safe so far, and leads from a scene to where the layout is now.
spec fn Planner.has_followed(self, graph: Graph, plan: Plan, start: Scene, room: Int) -> Bool {
  plan.is_safe(graph, room)
    and identical(plan.start, start)
    and identical(plan.end(), @layout.scene)
    and @layout.room() == room
}

// Whether the kept blocks are still kept unless they've been dropped, as they can't be while held.
spec fn Planner.has_tracked(self, kept: Set<Block>, drops: [Block]) -> Bool {
  every block: Block {
    @layout.kept.has(block) == (kept.has(block) and not drops.has(block))
      and if @layout.holds_kept { @layout.kept.has(block) == kept.has(block) }
  }
}

fn Planner.attempt(
  edit self,
  graph: Graph,
  goals: [Block],
  strategy: Strategy,
  limits: Limits,
  resort: Resort = :pass_over_kept,
) -> Plan fails Refusal | CutShort {
  spec start = old @layout.scene
  spec room = (old @layout).room()
  spec kept = old @layout.kept
  proved require @layout.has_no_holds() and every goal in goals { graph.is_calculated(goal) }
  claim @is_ahead
  claim if succeeds { @has_tracked(kept, result.drops) }
  claim if succeeds and resort.holds_kept() {
    every block in kept { @layout.kept.has(block) }
  }

  claim if succeeds {
    @layout.has_no_holds() and @has_followed(graph, result, start, room)
  }

  claim if succeeds {
    every goal in goals { @layout.scene.has(goal) }
  }

  claim if fails Refusal(:too_much_work(why)) { why.max_repeats == limits.max_repeats }
  claim if fails Refusal(:too_large(_)) { has_step_over(graph, goals, room) }

  @is_ahead = true
  @drops.clear()
  @layout.hold_kept(resort.holds_kept())
  spec outset = @layout
  if strategy.starts_over or resort.drops_all { @start_over(graph, goals, resort.drops_all) }
  var attempt = Attempt {
    strategy,
    plan: Plan.new(proof_only(start), copy @drops, @layout.scene),
    limits,
    kept: proof_only(kept),
    kept_count: @layout.kept.size,
  }

  missing = @expect_reads(graph, goals)
  if graph.largest_step > @layout.room() {
    for block in missing {
      check_fits_together(graph, @layout.room(), block, graph.dependencies(block))
    }
  }

  attempt.calculations_left = missing.size + limits.max_repeats
  if strategy.in_declared_order {
    for block in missing.sorted() {
      invariant @layout.has_holds_of(outset) and @has_followed(graph, attempt.plan, start, room)
      invariant @has_tracked(kept, attempt.plan.drops)

      @restore(graph, edit attempt, block)
    }
  }

  for at, goal in goals {
    invariant @has_followed(graph, attempt.plan, start, room)
    invariant @has_tracked(kept, attempt.plan.drops) and @layout.holds_kept == resort.holds_kept()
    invariant every block: Block {
      @layout.hold_count(block) == outset.hold_count(block) + times_in(goals[..at], block)
    }

    @restore(graph, edit attempt, goal)
    prove every block: Block {
      @layout.hold_count(block) == outset.hold_count(block) + times_in(goals[..at], block)
    }

    @hold(goal)
    prove every block: Block {
      times_in(goals[..at + 1], block) == times_in(goals[..at], block) + Int(block == goal)
    }
  }

  prove every goal in goals { times_in(goals, goal) > 0 }
  @finish_reads(goals)
  @layout.hold_kept(false)
  take attempt.plan
}

fn check_fits_together(graph: Graph, room: Size, output: Block?, inputs: [Block]) fails Refusal {
  spec output_size = if output is some(block) { graph.size_of(block) } else { 0 }
  claim fails == (output_size + total_size(graph.recipes, inputs) > room)
  claim succeeds or fails :too_large(_)

  var needed: i128 = 0
  if output is some(block) { needed += graph.size_of(block) }
  for at, input in inputs {
    invariant needed == output_size + total_size(graph.recipes, inputs[..at])

    needed += graph.size_of(input)
  }

  if needed > room { fail :too_large(TooLarge { block: output, needed, room }) }
}

// A step that holds its first few dependencies, and is waiting for the rest.
data Unfinished { block: Block, held_count: Size = 0 }

spec fn Unfinished.holds_on(self, graph: Graph, block: Block) -> Int {
  claim result >= 0

  recipe = graph.recipes.get(Int(@block)) else return 0
  times_in(recipe.dependencies[..min(@held_count, recipe.dependencies.size)], block)
}

spec fn holds_of(steps: [Unfinished], graph: Graph, block: Block) -> Int {
  claim result >= 0

  last = steps.last() else return 0
  holds_of(steps[..steps.size - 1], graph, block) + last.holds_on(graph, block)
}

spec fn Unfinished.inputs_to_hold(self, graph: Graph) -> Int {
  node = graph.nodes.get(Int(@block)) else return 0
  max(node.dependency_count - @held_count, 0)
}

// After starting over, a block goes to the opposite end of the room from its inputs. The held
// blocks of a tree then form two stacks, and all the other space is one gap between them.
type Side = low | high

// Drops the goals and all that they're calculated from, or else every calculated block. If the
// kept blocks are held they stay, and their inputs aren't needed.
fn Planner.start_over(edit self, graph: Graph, goals: [Block], drops_all: Bool) {
  claim @layout.keeps_survivors_of(old @layout)
  claim @layout.has_holds_of(old @layout) and @layout.room() == (old @layout).room()
  claim are_dropped((old @layout).scene, @drops, @layout.scene) and @is_ahead == old @is_ahead

  var must_go = SideTable<Block, Bool>.filled(graph.nodes, drops_all)
  for goal in goals { must_go[goal] = true }
  @victims.clear()
  for block: Block, _ in reverse graph.nodes {
    invariant every i, slot in @victims {
      @layout.can_drop(slot)
        and Int(@layout.residents[slot].block) >= Int(block)
        and every j in 0..i { @victims[j] != slot }
    }

    if not must_go[block] or @layout.is_held(block) { continue }
    for input in graph.dependencies(block) { must_go[input] = true }
    if @layout.slot_of(block) is some(slot) { @victims.push(slot) }
  }

  @drop_victims(graph, is_searching: false)
}

// Counts one more read of each block. Returns the missing blocks that this adds to the work.
fn Planner.expect_reads(edit self, graph: Graph, blocks: [Block]) -> List<Block> {
  claim identical(@layout, old @layout) and @is_ahead == old @is_ahead
  claim if every block in blocks { graph.is_calculated(block) } {
    every block in result { graph.is_calculated(block) }
  }

  claim every known: SpecSet<Block> {
    if graph.all_fit(known, @layout.room()) and every block in blocks { known.has(block) } {
      every block in result { known.has(block) }
    }
  }

  var uncounted = copy blocks, missing = List<Block>()
  while uncounted.pop() is some(block) {
    invariant if every given in blocks { graph.is_calculated(given) } {
      (every other in uncounted { graph.is_calculated(other) })
        and every other in missing { graph.is_calculated(other) }
    }

    invariant every known: SpecSet<Block> {
      if graph.all_fit(known, @layout.room()) and every given in blocks { known.has(given) } {
        (every other in uncounted { known.has(other) })
          and every other in missing { known.has(other) }
      }
    }

    decreases (@reads_to_come.items.count(reads => reads == 0), uncounted.size)

    @reads_to_come[block] += 1
    if @reads_to_come[block] > 1 { continue }
    if @layout.slot_of(block) is some(slot) {
      @chooser.spare(slot)
    } else {
      missing.push(block)
      uncounted.extend(graph.dependencies(block))
    }
  }

  missing
}

// Calculates a block if it's missing, after any missing inputs. A model's history can be far deeper
// than the call stack, so this keeps a stack of its own.
fn Planner.restore(edit self, graph: Graph, edit attempt: Attempt, goal: Block)
    fails Refusal | CutShort {
  spec start = old attempt.plan.start
  spec room = (old @layout).room()
  proved require @has_tracked(attempt.kept, attempt.plan.drops)
  proved require graph.is_calculated(goal) and @has_followed(graph, attempt.plan, start, room)
  claim @is_ahead == old @is_ahead
  claim if succeeds { @has_followed(graph, attempt.plan, start, room) }
  claim if succeeds {
    @layout.scene.has(goal) and @layout.has_holds_of(old @layout)
  }

  claim if succeeds { @has_tracked(attempt.kept, attempt.plan.drops) }
  claim attempt.limits.max_repeats == old attempt.limits.max_repeats
  claim if fails Refusal(:too_much_work(why)) { why.max_repeats == attempt.limits.max_repeats }
  claim never fails Refusal(:too_large(_))

  if @layout.has(goal) { return }
  var step = Unfinished { block: goal }, waiting = List<Unfinished>()
  loop {
    invariant @has_followed(graph, attempt.plan, start, room) and graph.is_calculated(step.block)
    invariant (waiting.first() else step).block == goal and not @layout.scene.has(step.block)
    invariant every i, other in waiting {
      not @layout.scene.has(other.block)
        and graph.is_calculated(other.block)
        and other.block > step.block
        and every j in 0..i { waiting[j].block > other.block }
    }

    invariant every block: Block {
      @layout.hold_count(block)
        == (old @layout).hold_count(block)
          + step.holds_on(graph, block)
          + holds_of(waiting, graph, block)
    }

    // Each pass calculates a block, moves on to an earlier block, or holds one more input.
    decreases (attempt.calculations_left, Int(step.block), step.inputs_to_hold(graph))

    if graph.dependencies(step.block).get(step.held_count) is some(input) {
      if @layout.has(input) {
        @hold(input)
        spec before = step
        step.held_count += 1
        prove every block: Block {
          step.holds_on(graph, block) == before.holds_on(graph, block) + Int(block == input)
        }
      } else {
        waiting.push(step)
        step = Unfinished { block: input }
      }
    } else {
      attempt.check_limits(@layout)
      attempt.calculations_left -= 1
      @calculate(graph, edit attempt, step.block, if waiting.size % 2 == 0 { :low } else { :high })
      prove every block: Block {
        @layout.hold_count(block)
          == (old @layout).hold_count(block) + holds_of(waiting, graph, block)
      }

      step = waiting.pop() else return
    }
  }
}

// Places a block whose inputs are all held, and then lets go of them.
fn Planner.calculate(edit self, graph: Graph, edit attempt: Attempt, block: Block, side: Side)
    fails Refusal {
  spec inputs = graph.recipes[Int(block)].dependencies
  spec start = old attempt.plan.start
  spec room = (old @layout).room()
  proved require graph.is_calculated(block) and not @layout.scene.has(block)
  proved require @has_followed(graph, attempt.plan, start, room)
  proved require @has_tracked(attempt.kept, attempt.plan.drops)
  claim if succeeds { @has_tracked(attempt.kept, attempt.plan.drops) }
  claim @is_ahead == old @is_ahead
  claim if succeeds { @has_followed(graph, attempt.plan, start, room) }
  claim every other: Block {
    if @layout.scene.has(other) { other == block or (old @layout).scene.has(other) }
  }

  proved require every other: Block { @layout.hold_count(other) >= times_in(inputs, other) }
  claim if succeeds {
    @layout.scene.has(block) and every other: Block {
      @layout.hold_count(other) == (old @layout).hold_count(other) - times_in(inputs, other)
    }
  }

  claim succeeds or fails :no_gap(_)

  // Nothing is dropped while the block would fit anywhere, unless the plan has started over.
  claim every offset: Size {
    if not old attempt.strategy.starts_over
        and (old @layout).is_free(offset, graph.size_of(block)) {
      succeeds and attempt.plan.drops == old attempt.plan.drops
    }
  }

  @chooser.expect_calculation(block)
  size = graph.size_of(block)
  site =
    @find_place(graph, attempt.strategy, size, side) else fail :no_gap(@describe_gaps(graph, block))
  above = @clear(graph, site, size, is_searching: not attempt.strategy.starts_over)
  prove every input in inputs { @layout.hold_count(input) > 0 and @layout.scene.has(input) }
  offset = site.offset
  slot = @layout.insert(Placement { block, offset, size }, graph.nodes[block].cost, above)
  prove is_safe_move(graph, room, attempt.plan.end(), @drops, block, offset, @layout.scene)
  attempt.plan.add_move(@drops, block, offset, @layout.scene)
  @chooser.note_calculated(graph, @layout, slot)
  @finish_reads(graph.dependencies(block))

  // The filter has to come first, or a victim that another one reads would be counted twice.
  for victim in @drops.filter(victim => @reads_to_come[victim] > 0) {
    attempt.repeats += 1 + @expect_reads(graph, graph.dependencies(victim)).size
  }
}

// A held block has a read to come, so it's spared already. But it's safe however those are counted.
inline fn Planner.hold(edit self, block: Block) {
  proved require @layout.scene.has(block)

  @chooser.spare(@layout.hold(block))
}

inline fn Planner.finish_reads(edit self, blocks: [Block]) {
  proved require every block: Block { @layout.hold_count(block) >= times_in(blocks, block) }
  claim every block: Block {
    @layout.hold_count(block) == (old @layout).hold_count(block) - times_in(blocks, block)
  }

  claim @layout.has_blocks_of(old @layout) and @is_ahead == old @is_ahead

  for at, block in blocks {
    invariant every other: Block {
      @layout.hold_count(other) == (old @layout).hold_count(other) - times_in(blocks[..at], other)
    }

    @layout.let_go(block)
    @reads_to_come[block] -= 1
    if not @is_spared(block)
        and not @layout.is_held(block)
        and @layout.slot_of(block) is some(slot) {
      @chooser.offer(@layout, slot)
    }
  }
}

spec fn times_in(blocks: [Block], block: Block) -> Int { blocks.count(other => other == block) }

// Prefers a place that drops no spared block.
fn Planner.find_place(
  edit self,
  graph: Graph,
  strategy: Strategy,
  size: Length,
  side: Side,
) -> Site? {
  claim identical(@layout, old @layout) and @is_ahead == old @is_ahead
  claim if result is some(site) { @layout.can_clear(site, size) }
  claim every offset: Size {
    if not strategy.starts_over and @layout.is_free(offset, size) {
      result is some(site) and @layout.has_hole(site, size)
    }
  } by {
    free_space_is_in_a_hole(@layout, offset, size)
  }

  harmless = if strategy.starts_over {
    @outermost_place(size, side)
  } else {
    @layout.best_hole(size) else @chooser.cheapest(graph, @layout, size).site()
  }

  if harmless is not none or (@layout.holds_kept and not strategy.may_repeat) { return harmless }
  choice = @chooser.sweep(
    graph,
    @layout,
    size,
    block => not strategy.may_repeat and @reads_to_come[block] > 0,
  )
  choice.site()
}

fn Planner.outermost_place(self, size: Length, side: Side) -> Site? {
  claim if result is some(site) { @layout.can_clear(site, size) }

  match side {
    :low => @layout.lowest_site(size, block => @is_spared(block))
    :high => @layout.highest_site(size, block => @is_spared(block))
  }
}

// A spared block is dropped only if nothing else makes room. One that has reads to come is sure to
// be calculated again, and the caller is coming back to a kept one.
inline fn Planner.is_spared(self, block: Block) -> Bool {
  @reads_to_come[block] > 0 or @layout.is_kept(block)
}

fn Planner.describe_gaps(self, graph: Graph, block: Block) -> NoGap {
  residents = @layout.in_order().map(slot => @layout.residents[slot].place())
  NoGap {
    block,
    size: graph.size_of(block),
    largest_gap: @layout.largest_gap(),
    held: residents.filter(resident => @layout.is_held(resident.block)),
  }
}
