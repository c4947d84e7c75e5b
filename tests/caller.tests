// A caller that keeps its own books and its own memory, from the steps alone, and checks each step
// against them. It sees only what a user of the package does.

import random
import remat { Allocation, Block, BlockHeap, Calculation, Placement }
import ./helpers { Interrupted }

// The figure stands for an original's contents, or for a calculated block's arithmetic.
data Recipe { size: Int, inputs: List<Block>, is_original: Bool, figure: u64 = 0 }

fn Recipe.apply(self, values: [u64]) -> u64 {
  var value = @figure +% u64(@size)
  for input in values {
    value = (value.rotate_left(5) ^ input) *% 0x517c_c1b7_2722_0a95
  }

  value
}

type Caller {
  heap: BlockHeap,
  recipes: Map<Block, Recipe> = Map(),
  // The block that owns each cell of memory.
  cells: List<Block?>,
  // What was last written to each cell.
  values: List<u64>,
  // The blocks that have been filled in, and haven't been dropped since.
  filled: Map<Block, Placement> = Map(),
  allocated: Placement? = none,
  // The blocks that it has ever finished calculating.
  calculated: Set<Block> = Set(),
  kept: Set<Block> = Set(),
}

fn Caller.forget(edit self, placement: Placement) {
  expect not @recipes[placement.block].is_original
  expect @filled.swap_remove(placement.block) == placement
  @kept.swap_remove(placement.block)
  @cells[placement.offset..placement.offset + placement.size].fill(none)
}

fn Caller.allocate(edit self, allocation: Allocation) {
  place = allocation.placement
  expect @allocated is none and not @filled.has(place.block)
  for victim in allocation.dropped {
    expect victim.offset < place.end() and place.offset < victim.end()
    @forget(victim)
  }

  expect place.size == @recipes[place.block].size
  expect @cells[place.offset..place.offset + place.size].all(cell => cell is none)
  @allocated = place
}

fn Caller.fill(edit self, place: Placement, inputs: [Placement]) {
  expect @allocated.take() == place
  @cells[place.offset..place.offset + place.size].fill(place.block)
  value = @recipes[place.block].apply(inputs.map(input => @values[input.offset]))
  @values[place.offset..place.offset + place.size].fill(value)
  @filled[place.block] = place
}

// What a block comes to, from the originals and the definitions as they are now.
fn Caller.afresh(self, block: Block, edit known: Map<Block, u64>) -> u64 {
  if known.get(block) is some(value) { return value }
  value = @recipes[block].apply(@recipes[block].inputs.map(input => @afresh(input, edit known)))
  known[block] = value
  value
}

fn Caller.read(self, blocks: [Block], places: [Placement]) {
  expect places.map(place => place.block) == blocks
  var known = Map<Block, u64>()
  for place in places {
    expect @values[place.offset] == @afresh(place.block, edit known)
    expect @filled.get(place.block) == place
    expect @cells[place.offset..place.offset + place.size].all(cell => cell == place.block)
  }
}

fn Caller.calculate(edit self, work: Calculation) {
  @read(@recipes[work.output.block].inputs, work.inputs)
  @fill(work.output, work.inputs)
  @calculated.add(work.output.block)
}

fn Caller.need(self, block: Block) -> Int {
  inputs = Set.of(@recipes[block].inputs).keys().filter(input => not @recipes[input].is_original)
  @recipes[block].size + inputs.sum(input => @recipes[input].size)
}

fn Caller.add_original(edit self, size: Int) {
  room =
    @cells.size - @recipes.values().sum(recipe => if recipe.is_original { recipe.size } else { 0 })
  fits = size <= room and @calculated.all(block => @need(block) <= room - size)
  allocation = @heap.add_original(size) catch _ {
    expect not fits
    return
  }

  expect fits
  @recipes[allocation.placement.block] = Recipe { size, inputs: [], is_original: true }
  @allocate(allocation)
  @fill(allocation.placement, [])
}

// Each of them has to hold a figure that's now wrong, or it was dropped for nothing.
fn Caller.forget_stale(edit self, dropped: [Placement]) {
  expect dropped.map(victim => victim.block).is_sorted()
  var known = Map<Block, u64>()
  for victim in dropped {
    expect @values[victim.offset] != @afresh(victim.block, edit known)
    @forget(victim)
  }
}

fn Caller.revise(edit self, changed: [Block], figure: u64) {
  for block in changed {
    @recipes[block].figure = figure
    if @recipes[block].is_original {
      @allocated = @filled[block]
      @fill(@filled[block], [])
    }
  }

  @forget_stale(@heap.revise(changed))
}

fn Caller.redefine(edit self, block: Block, take recipe: Recipe, cost: Int) {
  dropped = @heap.redefine(block, recipe.size, cost, recipe.inputs) catch _ { return }
  @recipes[block] = recipe
  @forget_stale(dropped)
  if @calculated.has(block) { @count_history(block) }
}

fn Caller.count_history(edit self, block: Block) {
  for input in copy @recipes[block].inputs {
    if not @recipes[input].is_original and @calculated.add(input) { @count_history(input) }
  }
}

// The caller gives up instead of performing step number `interrupt_at`.
fn Caller.fetch(edit self, wanted: [Block], interrupt_at: Int) {
  var heap = copy @heap, steps = List<remat.Step>()
  places = heap.fetch(wanted, step => {
    steps.push(step)
    if step is :start_over(dropped) {
      expect steps.size == 1 and not dropped.is_empty()
      for victim in dropped { @forget(victim) }
    }

    if step is :allocate(allocation) { @allocate(allocation) }
    if steps.size > interrupt_at { fail Interrupted {} }
    if step is :calculate(work) { @calculate(work) }
  }) catch problem {
    match problem {
      Interrupted(_) => expect @heap.preview(wanted).starts_with(steps)
      remat.Refusal(_) => expect steps.is_empty() and wanted.any(block => not @filled.has(block))
    }

    (@heap, @allocated) = (heap, none)
    return
  }

  expect @heap.preview(wanted) == steps
  @read(wanted, places)
  @heap = heap
}

// Mostly recent blocks, which makes long chains, and perhaps the same one twice.
fn Caller.pick(self, edit rng: random.Rng, count: Int) -> List<Block> {
  blocks = @recipes.keys()
  candidates = blocks.last_items(if rng.chance(0.7) { 5 } else { blocks.size })
  List.filled_by(count, _ => rng.choice(candidates)).filter_map(block => block)
}

fn Caller.new(capacity: Size) -> Caller {
  Caller {
    heap: BlockHeap.new(capacity, 200),
    cells: List.filled(capacity, none),
    values: List.filled(capacity, 0),
  }
}

fn Caller.call_at_random(edit self, edit rng: random.Rng) {
  size = 1 + rng.below(6)
  match rng.below(50) {
    0 => @add_original(size)
    1..=20 => {
      inputs = @pick(edit rng, rng.below(4))
      block = @heap.define(size, rng.below(9), inputs)
      @recipes[block] = Recipe { size, inputs, is_original: false }
    }
    21..=23 => for block in @pick(edit rng, 1) {
      if @heap.discard(block) { @forget(@filled[block]) }
    }
    24..=28 => @fetch(@pick(edit rng, 2), rng.below(8))
    else => @fetch(@pick(edit rng, 1 + rng.below(3)), Int.max_value())
  }

  for block, _ in @recipes { expect @heap.locate(block) == @filled.get(block) }
}

test "every step is safe to perform, whatever the caller does" (seed: u32) {
  var rng = random.new(seed)
  var caller = Caller.new(rng.below(50))
  for _ in 0..150 { caller.call_at_random(edit rng) }
}

fn Caller.change_at_random(edit self, edit rng: random.Rng) {
  figure = u64(rng.below(1 << 60))
  blocks = @pick(edit rng, rng.below(4))
  if rng.chance(0.3) { return @revise(blocks, figure) }
  for block in @pick(edit rng, 1) {
    inputs = blocks.filter(input => input < block or @recipes[input].is_original or rng.chance(0.2))
    size = rng.between(1, if rng.chance(0.2) { 40 } else { 6 })
    @redefine(block, Recipe { size, inputs, is_original: false, figure }, rng.below(9))
  }
}

test "no figure is stale, and none is dropped for nothing, whatever is changed" (seed: u32) {
  var rng = random.new(seed)
  var caller = Caller.new(rng.below(60))
  for _ in 0..200 {
    if rng.chance(0.03) { caller.add_original(1) }
    if rng.chance(0.2) { caller.change_at_random(edit rng) }
    caller.call_at_random(edit rng)
  }
}

test "steps are safe, figures fresh and previews right, whatever is kept" (seed: u32) {
  var rng = random.new(seed)
  var caller = Caller.new(rng.below(60))
  for _ in 0..200 {
    for block in caller.pick(edit rng, 2) {
      if caller.heap.keep(block) { caller.kept.add(block) }
    }

    for block in caller.pick(edit rng, 1) {
      expect caller.heap.release(block) == caller.kept.swap_remove(block)
    }

    if rng.chance(0.1) { caller.change_at_random(edit rng) }
    caller.call_at_random(edit rng)
    for block, _ in caller.recipes { expect caller.heap.is_kept(block) == caller.kept.has(block) }
  }
}

fn is_too_large(heap: BlockHeap, block: Block) -> Bool {
  var trial = copy heap
  _ = trial.fetch([block], _ => {}) catch why { return why is :too_large(_) }
  false
}

test "a block that has been calculated is never too large, whatever originals come" (seed: u32) {
  var rng = random.new(seed)
  var caller = Caller.new(rng.below(50))
  for _ in 0..20 {
    for _ in 0..rng.below(12) { caller.call_at_random(edit rng) }
    caller.add_original(rng.between(1, 6))
    for block in caller.calculated { expect not is_too_large(caller.heap, block) }
  }
}

test "a block that counts as calculated is never too large, whatever is changed" (seed: u32) {
  var rng = random.new(seed)
  var caller = Caller.new(rng.below(50))
  for _ in 0..20 {
    for _ in 0..rng.below(12) { caller.call_at_random(edit rng) }
    for _ in 0..2 { caller.change_at_random(edit rng) }
    caller.add_original(rng.between(1, 3))
    for block in caller.calculated { expect not is_too_large(caller.heap, block) }
  }
}
