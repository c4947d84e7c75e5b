// A plain heap, which gives the answers that the real one has to. It keeps no index and remembers
// no price, and it shares no code with the real one.

import ./remat { Allocation, Block, Calculation, NoGap, Placement, Refusal, Step }
import ./remat { CostOverflow, IsOriginal, LaterInput, NeedTooLarge }
import ./remat { RegionFull, TooLarge, TooLittleLeft, TooMuchWork }

data Recipe { size: Int, cost: Int, inputs: List<Block>, dependencies: List<Block>, peak: i128 }

pub type PlainHeap {
  pub readonly room: Size,
  max_repeats: Size,
  recipes: List<Recipe> = [],
  places: List<Placement?> = [],
  // The calculated blocks that are in memory, in order of offset.
  residents: List<Placement> = [],
  ever_calculated: Set<Block> = Set(),
  pub readonly kept: Set<Block> = Set(),
  // Whether an attempt fails once it's bound to repeat more than the ration.
  is_rationed: Bool = false,
}

const ration = 5000

pub fn PlainHeap.new(capacity: Size, max_repeats: Size) -> PlainHeap {
  PlainHeap { room: capacity, max_repeats }
}

pub fn PlainHeap.locate(self, block: Block) -> Placement? { @places[Int(block)] }

fn PlainHeap.recipe(self, block: Block) -> read Recipe { @recipes[Int(block)] }

fn PlainHeap.is_missing(self, block: Block) -> Bool { @locate(block) is none }

fn PlainHeap.droppable(self, blocks: [Block]) -> List<Block> {
  calculated = Set.of(blocks).keys().filter(block => @recipe(block).peak > 0)
  calculated.sorted_by(block => (@recipe(block).size - @recipe(block).peak, block))
}

fn PlainHeap.need(self, block: Block) -> Int {
  @recipe(block).size + @recipe(block).dependencies.sum(input => @recipe(input).size)
}

pub fn PlainHeap.add_original(edit self, size: Int) -> Allocation fails RegionFull | TooLittleLeft {
  if size > @room { fail RegionFull { size, room: @room } }
  room_left = @room - size
  stranded = @ever_calculated.keys().filter(block => @need(block) > room_left)
  if stranded.min_by(block => (-@need(block), block)) is some(block) {
    fail TooLittleLeft { size, room_left, needed: @need(block), block }
  }

  @room = room_left
  placement = Placement { block: Block(@recipes.size), offset: @room, size }
  @recipes.push(Recipe { size, cost: 0, inputs: [], dependencies: [], peak: 0 })
  @places.push(placement)
  Allocation { placement, dropped: @clear(placement) }
}

pub fn PlainHeap.define(edit self, size: Int, cost: Int, inputs: [Block]) {
  @recipes.push(@new_recipe(size, cost, inputs))
  @places.push(none)
}

fn PlainHeap.new_recipe(self, size: Int, cost: Int, inputs: [Block]) -> Recipe {
  dependencies = @droppable(inputs)
  var peak: i128 = 0, held: i128 = 0
  for input in dependencies {
    peak = max(peak, held + @recipe(input).peak)
    held += @recipe(input).size
  }

  Recipe { size, cost, inputs, dependencies, peak: max(peak, held + size) }
}

pub fn PlainHeap.discard(edit self, block: Block) -> Bool {
  place = @locate(block) else return false
  not @clear(place).is_empty()
}

pub fn PlainHeap.keep(edit self, block: Block) -> Bool {
  if @residents.any(place => place.block == block) { @kept.add(block) }
  @kept.has(block)
}

pub fn PlainHeap.release(edit self, block: Block) -> Bool { @kept.swap_remove(block) }

pub fn PlainHeap.revise(edit self, named: [Block]) -> List<Placement> {
  var changed = Set.of(named)
  for number, recipe in @recipes {
    if recipe.inputs.any(input => changed.has(input)) { changed.add(Block(number)) }
  }

  dropped = @residents.filter(place => changed.has(place.block)).sorted_by(place => place.block)
  for victim in dropped { _ = @clear(victim) }
  dropped
}

// Defines every block again in a copy, and keeps the copy if nothing is wrong with it.
pub fn PlainHeap.redefine(
  edit self,
  block: Block,
  size: Int,
  cost: Int,
  inputs: [Block],
) -> List<Placement> fails IsOriginal | LaterInput | CostOverflow | NeedTooLarge {
  if @recipe(block).peak == 0 { fail IsOriginal { block } }
  for input in inputs {
    if not (@recipe(input).peak == 0 or input < block) { fail LaterInput { block, input } }
  }

  var trial = copy self, total_cost: i128 = 0
  trial.recipes[Int(block)] = @new_recipe(size, cost, inputs)
  for number, recipe in copy trial.recipes {
    if recipe.peak == 0 { continue }
    trial.recipes[number] = trial.new_recipe(recipe.size, recipe.cost, recipe.inputs)
    total_cost += recipe.cost
  }

  if total_cost > Int.max_value() { fail CostOverflow {} }
  for number, recipe in reverse trial.recipes {
    if trial.ever_calculated.has(Block(number)) {
      trial.ever_calculated.extend(recipe.dependencies)
    }
  }

  stranded = trial.ever_calculated.keys().filter(other => trial.need(other) > @room)
  if stranded.min_by(other => (-trial.need(other), other)) is some(neediest) {
    fail NeedTooLarge { block: neediest, needed: trial.need(neediest), room: @room }
  }

  self = trial
  @revise([block])
}

fn PlainHeap.clear(edit self, range: Placement) -> List<Placement> {
  dropped = @residents.filter(other => other.offset < range.end() and range.offset < other.end())
  for victim in dropped {
    @places[Int(victim.block)] = none
    @kept.swap_remove(victim.block)
  }

  @residents = @residents.filter(other => not dropped.has(other))
  dropped
}

fn PlainHeap.insert(edit self, placement: Placement) {
  @places[Int(placement.block)] = placement
  @residents.insert(@residents.count(other => other.offset < placement.offset), placement)
}

// Carries out some steps. An allocation with no calculation after it only drops its victims.
pub fn PlainHeap.perform(edit self, steps: [Step]) {
  for step in steps {
    match step {
      :start_over(dropped) => for victim in dropped { _ = @clear(victim) }
      :allocate(allocation) => for victim in allocation.dropped { _ = @clear(victim) }
      :calculate(work) => {
        @insert(work.output)
        @ever_calculated.add(work.output.block)
      }
    }
  }
}

data Gap { offset: Int, size: Int }

// The spaces between the blocks that are barred, including empty ones.
fn PlainHeap.gaps(self, is_barred: fn(Block) -> Bool) -> List<Gap> {
  var gaps = List<Gap>(), offset = 0
  for resident in @residents.filter(resident => is_barred(resident.block)) {
    gaps.push(Gap { offset, size: resident.offset - offset })
    offset = resident.end()
  }

  gaps + [Gap { offset, size: @room - offset }]
}

// The cost of every block that would be calculated to get the victims back.
fn PlainHeap.price(self, victims: [Placement]) -> Int {
  var is_counted = List.filled(@recipes.size, false), total = 0
  var waiting = victims.map(victim => victim.block)
  while waiting.pop() is some(block) {
    if replace(edit is_counted[Int(block)], true) { continue }
    total += @recipe(block).cost
    for input in @recipe(block).inputs {
      if @is_missing(input) { waiting.push(input) }
    }
  }

  total
}

// Prices every window that's large enough, and wouldn't be without its first or last block. Those
// with the fewest kept blocks come first.
fn PlainHeap.cheapest_place(self, size: Int, is_barred: fn(Block) -> Bool) -> Int? {
  holes = @gaps(_ => true)
  var priced = List<(Int, Int, Int)>()
  for from in 0..@residents.size {
    start = holes[from].offset
    length = holes[from..].find_where(hole => hole.offset + hole.size - start >= size) else break
    end = holes[from + length].offset + holes[from + length].size
    victims = @residents[from..from + length]
    if end - holes[from + 1].offset >= size or victims.any(v => is_barred(v.block)) { continue }
    priced.push((victims.count(v => @kept.has(v.block)), @price(victims), start))
  }

  priced.min()?.2
}

fn PlainHeap.check_fits(self, output: Block?, inputs: [Block]) fails Refusal {
  var needed: i128 = output.map(block => @recipe(block).size) else 0
  for input in inputs { needed += @recipe(input).size }
  if needed > @room {
    fail :too_large(TooLarge { block: output, needed, room: @room })
  }
}

table Strategy          | in_declared_order: Bool | may_repeat: Bool | starts_over: Bool {
  declared              | true                    | false            | false
  depth_first           | false                   | false            | false
  depth_first_repeating | false                   | true             | false
  declared_afresh       | true                    | false            | true
  depth_first_afresh    | false                   | true             | true
}

pub fn PlainHeap.preview(self, wanted: [Block]) -> List<Step> fails Refusal {
  goals = @droppable(wanted)
  @check_fits(none, goals)
  if @kept.is_empty() { return @plan_around(goals, Set()) }

  // The ration only applies if the request would be within it with nothing kept.
  released = PlainHeap { ..self, kept: Set(), is_rationed: true }
  is_rationed = @max_repeats > ration and works(() => released.try_each_strategy(goals, Set()))
  trial = PlainHeap { ..self, is_rationed }
  if works(() => trial.plan_around(goals, @kept)) { return @plan_around(goals, @kept) }
  _ = trial.try_each_strategy(goals, Set()) catch why {
    if is_rationed and why is :too_much_work(_) { return @ignore_keeps(goals) }
    return @plan_emptied(goals, Set()) catch _ {
      @ignore_keeps(goals) catch _ { fail why }
    }
  }

  @try_each_strategy(goals, Set())
}

fn works(plan: fn() -> List<Step> fails Refusal) -> Bool {
  _ = plan() catch _ { return false }
  true
}

// No step drops a fixed block.
fn PlainHeap.plan_around(self, goals: [Block], fixed: Set<Block>) -> List<Step> fails Refusal {
  @try_each_strategy(goals, fixed) catch why {
    @plan_emptied(goals, fixed) catch _ { fail why }
  }
}

fn PlainHeap.plan_emptied(self, goals: [Block], fixed: Set<Block>) -> List<Step> fails Refusal {
  var emptied = copy self
  dropped =
    @residents.filter(place => not fixed.has(place.block)).sorted_by(place => -Int(place.block))
  emptied.perform([:start_over(dropped)])
  [Step.start_over(dropped)] + emptied.try_each_strategy(goals, fixed)
}

fn PlainHeap.ignore_keeps(self, goals: [Block]) -> List<Step> fails Refusal {
  released = PlainHeap { ..self, kept: Set() }
  @losing_fewest(goals, released) else released.try_each_strategy(goals, Set())
}

fn PlainHeap.try_each_strategy(self, goals: [Block], fixed: Set<Block>) -> List<Step>
    fails Refusal {
  if fixed.size < @kept.size and @losing_fewest(goals, self) is some(steps) { return steps }

  var latest: Refusal? = none
  for strategy in Strategy.all {
    limit = if strategy.starts_over { @max_repeats } else { min(@max_repeats, @recipes.size) }
    return @attempt(goals, fixed, strategy, limit) catch why {
      if why is :too_large(_) {
        // Starting over only adds blocks that have been calculated, and those always fit.
        expect latest is none
        fail why
      }

      latest = why
      continue
    }
  }

  fail latest else panic("there's at least one strategy")
}

// Of the orders that work without repeating or starting over, the first that loses fewest.
fn PlainHeap.losing_fewest(self, goals: [Block], planner: PlainHeap) -> List<Step>? {
  var plans = List<List<Step>>()
  for strategy in Strategy.all {
    if strategy.may_repeat or strategy.starts_over { continue }
    plans.push(planner.attempt(goals, Set(), strategy, 0) catch _ { continue })
  }

  plans.sort_by(steps => {
    var after = copy self
    after.perform(steps)
    @kept.size - after.kept.size
  })

  plans.first()
}

fn PlainHeap.attempt(
  self,
  goals: [Block],
  fixed: Set<Block>,
  strategy: Strategy,
  max_repeats: Size,
) -> List<Step> fails Refusal {
  var attempt = Attempt {
    heap: self,
    fixed,
    strategy,
    reads_to_come: List.filled(@recipes.size, 0),
    holds: List.filled(@recipes.size, 0),
    max_repeats,
  }

  attempt.run(goals)
  attempt.steps
}

type Attempt {
  heap: PlainHeap,
  fixed: Set<Block>,
  strategy: Strategy,
  reads_to_come: List<Int>,
  holds: List<Int>,
  max_repeats: Size,
  calculations_left: Int = 0,
  steps: List<Step> = [],
}

fn Attempt.run(edit self, goals: [Block]) fails Refusal {
  if @strategy.starts_over {
    var ancestors = Set.of(goals), cleared = List<Placement>()
    for block in reverse List.filled_by(@heap.recipes.size, number => Block(number)) {
      if not ancestors.has(block) or @fixed.has(block) { continue }
      ancestors.extend(@heap.recipe(block).dependencies)
      if @heap.locate(block) is some(place) { cleared.append(@heap.clear(place)) }
    }

    if not cleared.is_empty() { @steps.push(:start_over(cleared)) }
  }

  missing = @expect_reads(goals)
  for block in missing { @heap.check_fits(block, @heap.recipe(block).dependencies) }
  @calculations_left = missing.size + @max_repeats
  if @strategy.in_declared_order {
    for block in missing.sorted() { @restore(block, 0) }
  }

  for goal in goals { @hold(goal, 0) }
}

fn Attempt.expect_reads(edit self, blocks: [Block]) -> List<Block> {
  var missing = List<Block>()
  for block in reverse blocks {
    @reads_to_come[Int(block)] += 1
    if @reads_to_come[Int(block)] > 1 or not @heap.is_missing(block) { continue }
    missing.push(block)
    missing.append(@expect_reads(@heap.recipe(block).dependencies))
  }

  missing
}

fn Attempt.repeats_at_least(self) -> Int {
  var to_come = 0
  for number, reads in @reads_to_come {
    to_come += Int(reads > 0 and @heap.is_missing(Block(number)))
  }

  @max_repeats - (@calculations_left - to_come)
}

fn Attempt.hold(edit self, block: Block, depth: Int) fails Refusal {
  @restore(block, depth)
  @holds[Int(block)] += 1
}

fn Attempt.restore(edit self, block: Block, depth: Int) fails Refusal {
  if not @heap.is_missing(block) { return }
  recipe = copy @heap.recipe(block)
  for input in recipe.dependencies { @hold(input, depth + 1) }
  if @calculations_left == 0 or (@heap.is_rationed and @repeats_at_least() > ration) {
    fail :too_much_work(TooMuchWork { max_repeats: @max_repeats })
  }

  @calculations_left -= 1

  size = recipe.size
  offset = @find_place(size, depth) else fail :no_gap(NoGap {
    block,
    size,
    largest_gap: @heap.gaps(other => @holds[Int(other)] > 0).map(gap => gap.size).max() else 0,
    held: @heap.residents.filter(other => @holds[Int(other.block)] > 0),
  })

  output = Placement { block, offset, size }
  dropped = @heap.clear(output)
  @heap.insert(output)
  inputs = recipe.inputs.map(input => @heap.locate(input) else panic("the inputs are held"))
  @steps.push(:allocate(Allocation { placement: output, dropped }))
  @steps.push(:calculate(Calculation { output, inputs }))

  for input in recipe.dependencies {
    @holds[Int(input)] -= 1
    @reads_to_come[Int(input)] -= 1
  }

  for victim in dropped.filter(victim => @reads_to_come[Int(victim.block)] > 0) {
    _ = @expect_reads(@heap.recipe(victim.block).dependencies)
  }
}

fn Attempt.is_spared(self, block: Block) -> Bool {
  @reads_to_come[Int(block)] > 0 or @heap.kept.has(block)
}

fn Attempt.find_place(self, size: Int, depth: Int) -> Int? {
  harmless = if @strategy.starts_over {
    gaps = @heap.gaps(block => @is_spared(block)).filter(gap => gap.size >= size)
    if depth % 2 == 0 {
      gaps.first()?.offset
    } else {
      gaps.last().map(g => g.offset + g.size - size)
    }
  } else {
    @heap.gaps(_ => true).filter(hole => hole.size >= size).min_by(hole => hole.size)?.offset
      else @heap.cheapest_place(size, block => @is_spared(block))
  }

  if harmless is not none { return harmless }
  uses = if @strategy.may_repeat { @holds } else { @reads_to_come }
  @heap.cheapest_place(size, block => uses[Int(block)] > 0 or @fixed.has(block))
}
