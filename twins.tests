// Gives the same calls to the real heap and the plain one, and expects the same answers.

import random
import ./plain { PlainHeap }
import ./remat { Block, BlockHeap, Refusal, RegionFull, Step, TooLittleLeft }
import ./tests/helpers { Interrupted }

pub type Upset = discard | late_original | failed_step | refusal

pub data Twins {
  real: BlockHeap,
  plain: PlainHeap,
  blocks: List<Block> = [],
  upsets_seen: Set<Upset> = Set(),
}

pub fn Twins.new(capacity: Size, max_repeats: Size = 30) -> Twins {
  Twins { real: BlockHeap.new(capacity, max_repeats), plain: PlainHeap.new(capacity, max_repeats) }
}

fn Twins.add_original(edit self, size: Int) {
  expected = @plain.add_original(size) catch problem {
    match problem {
      RegionFull(why) =>
        expect @real.add_original(size) fails RegionFull(real_why) and real_why == why
      TooLittleLeft(why) =>
        expect @real.add_original(size) fails TooLittleLeft(real_why) and real_why == why
    }

    return
  }

  allocation = @real.add_original(size)
  expect expected == allocation
  if not allocation.dropped.is_empty() { @upsets_seen.add(:late_original) }
  @blocks.push(allocation.placement.block)
}

fn Twins.define(edit self, size: Int, cost: Int, inputs: [Block]) -> Block {
  @plain.define(size, cost, inputs)
  block = @real.define(size, cost, inputs)
  @blocks.push(block)
  block
}

fn Twins.discard(edit self, block: Block) {
  is_freed = @plain.discard(block)
  expect @real.discard(block) == is_freed
  if is_freed { @upsets_seen.add(:discard) }
}

fn Twins.revise(edit self, changed: [Block]) {
  expected = @plain.revise(changed)
  expect @real.revise(changed) == expected
}

// A failure's words have all of its figures.
fn Twins.redefine(edit self, block: Block, size: Int, cost: Int, inputs: [Block]) {
  expected = @plain.redefine(block, size, cost, inputs) catch why {
    expect @real.redefine(block, size, cost, inputs) fails real_why and "{real_why}" == "{why}"
    return
  }

  expect @real.redefine(block, size, cost, inputs) == expected
}

// An original that takes all of the room is told the greatest need.
fn Twins.compare_needs(self) {
  var trial = copy self
  trial.add_original(max(@plain.room, 1))
}

// The caller gives up instead of performing step number `interrupt_at`.
fn Twins.fetch(edit self, wanted: [Block], interrupt_at: Int = Int.max_value()) {
  expected = @plain.preview(wanted) catch why {
    _ = @real.fetch(wanted, _ => panic("a refused request has no steps")) catch real_why {
      expect real_why == why
      @upsets_seen.add(:refusal)
      return
    }

    panic("the request should be refused")
  }

  var steps = List<Step>()
  _ = @real.fetch(wanted, step => {
    if steps.size == interrupt_at { fail Interrupted {} }
    steps.push(step)
  }) catch Interrupted(_) {
    @upsets_seen.add(:failed_step)
    []
  }

  expect steps == expected.first_items(min(interrupt_at, expected.size))

  // A step that fails has still dropped the blocks that it lists.
  if expected.get(interrupt_at) is some(step) and step is not :calculate(_) { steps.push(step) }
  @plain.perform(steps)
}

fn Twins.compare_places(self) {
  for block in @blocks {
    expect @real.locate(block) == @plain.locate(block)
    expect @real.is_kept(block) == @plain.kept.has(block)
  }
}

fn Twins.pick(self, edit rng: random.Rng, reach: Size, count: Int) -> List<Block> {
  List.filled_by(count, _ => rng.choice(@blocks.last_items(reach))).filter_map(block => block)
}

// Each run has its own spread of sizes and costs, so some are full of ties.
data Mix {
  largest: Int,
  dearest: Int,
  reach: Size,
  most_inputs: Int,
  // With 1 there are discards and late originals, and with 2 failed steps and stuck requests too.
  upsets: Int,
  // A few blocks are as large as this.
  outsize: Int,
}

fn random_mix(edit rng: random.Rng, capacity: Size) -> Mix {
  Mix {
    largest: [1, 3, 8, 8][rng.below(4)],
    dearest: [0, 2, 50, 10_000, 1 << 50][rng.below(5)],
    reach: [2, 6, 40][rng.below(3)],
    most_inputs: [3, 3, 3, 7][rng.below(4)],
    upsets: rng.below(3),
    outsize: 1 + capacity / 2,
  }
}

fn Twins.define_at_random(edit self, edit rng: random.Rng, mix: Mix, size: Int) -> Block {
  inputs = @pick(edit rng, mix.reach, rng.below(mix.most_inputs + 1))
  @define(size, rng.between(0, mix.dearest), inputs)
}

// Asks for two blocks that push each other out, which is only refused after every order has been
// tried. They aren't picked again, since all that read them would be refused too.
fn Twins.get_stuck(edit self, edit rng: random.Rng) {
  others = @pick(edit rng, 1000, 1)
  size = max(@plain.room - 1, 1)
  rivals = List.filled_by(2, _ => @define(1, 1, [@define(size, 1, [])]))
  @fetch(rivals + others)
  @blocks.truncate(@blocks.size - 4)
}

fn Twins.call(edit self, edit rng: random.Rng, mix: Mix, call_count: Int) {
  for _ in 0..call_count {
    size = rng.between(1, if rng.chance(0.03) { mix.outsize } else { mix.largest })
    match rng.below(61) {
      0 if mix.upsets > 0 => @add_original(rng.between(1, mix.largest))
      1..=4 if mix.upsets > 0 => for block in @pick(edit rng, [30, 1000][rng.below(2)], 2) {
        @discard(block)
      }
      5..=6 if mix.upsets > 1 => @fetch(@pick(edit rng, 1000, 2), rng.below(8))
      7..=12 => @fetch(@pick(edit rng, 1000, rng.below(4)))
      13..=24 => @fetch(@pick(edit rng, 4, 2))
      25 if mix.upsets > 1 => @get_stuck(edit rng)
      else => _ = @define_at_random(edit rng, mix, size)
    }

    if rng.chance(0.1) { @compare_places() }
  }

  @compare_places()
}

pub fn Twins.call_at_random(edit self, edit rng: random.Rng, call_count: Int) {
  @call(edit rng, random_mix(edit rng, @real.capacity), call_count)
}

fn Twins.change_at_random(edit self, edit rng: random.Rng, mix: Mix) {
  changed = @pick(edit rng, [10, 10_000][rng.below(2)], rng.below(4))
  if rng.chance(0.3) { return @revise(changed) }
  for block in changed {
    earlier = @blocks.filter(other => other < block)
    nearby = earlier.last_items(mix.reach)
    var inputs = rng.sample(nearby, min(rng.below(mix.most_inputs + 1), nearby.size))
    originals =
      @blocks.filter(other => @plain.locate(other) is some(at) and at.offset >= @plain.room)
    if rng.chance(0.3) { inputs.extend(originals.last_items(1)) }
    if rng.chance(0.2) { inputs.extend(@pick(edit rng, 10_000, 2)) }
    size = rng.between(1, if rng.chance(0.15) { 2 * mix.outsize } else { mix.largest })
    @redefine(block, size, rng.between(0, mix.dearest), inputs)
  }

  @compare_needs()
}

// Each change is followed by a few calls of the other kinds.
fn Twins.try_what_ifs(edit self, edit rng: random.Rng, mix: Mix, change_count: Int) {
  for _ in 0..change_count {
    @change_at_random(edit rng, mix)
    @call(edit rng, mix, rng.below(8))
  }
}

pub fn Twins.what_if_at_random(edit self, edit rng: random.Rng, change_count: Int) {
  mix = random_mix(edit rng, @real.capacity)
  @add_original(1)
  @call(edit rng, mix, rng.below(200))
  @try_what_ifs(edit rng, mix, change_count)
}

fn Twins.keep(edit self, block: Block) {
  is_kept = @plain.keep(block)
  expect @real.keep(block) == is_kept
}

fn Twins.release(edit self, block: Block) {
  was_kept = @plain.release(block)
  expect @real.release(block) == was_kept
}

// Each round leaves about this share of the blocks in memory kept, and then makes other calls.
fn Twins.keep_at_random(edit self, edit rng: random.Rng, mix: Mix, share: F64, rounds: Int) {
  for _ in 0..rounds {
    for block in rng.sample(@blocks, @blocks.size / 2) {
      if rng.chance(share) { @keep(block) } else { @release(block) }
    }

    if rng.chance(0.2) { @change_at_random(edit rng, mix) }
    @call(edit rng, mix, rng.below(16))
  }
}

// Defines and fetches blocks until a few have had to be dropped.
fn Twins.fill(edit self, edit rng: random.Rng, mix: Mix) {
  while @blocks.all(block => @plain.locate(block) is not none) {
    @fetch(List.filled_by(40, _ => @define_at_random(edit rng, mix, rng.between(1, mix.largest))))
  }
}

fn Twins.resident_count(self) -> Int { @blocks.count(block => @plain.locate(block) is not none) }

test "the heap gives the plain one's answers in a tight region" (seed: u32) {
  var rng = random.new(seed)
  var twins = Twins.new(rng.below(40))
  twins.call_at_random(edit rng, 120)
}

test "the heap gives the plain one's answers with many blocks in memory" (seed: u32) {
  var rng = random.new(seed)
  var twins = Twins.new(rng.between(60, 300))
  twins.call_at_random(edit rng, 400)
}

test "the heap gives the plain one's answers as figures and formulas change" (seed: u32) {
  var rng = random.new(seed)
  var twins = Twins.new(rng.below([40, 200][rng.below(2)]))
  twins.what_if_at_random(edit rng, 60)
}

test "the heap gives the plain one's answers as blocks are kept and released" (seed: u32) {
  set_time_limit(120s)
  var rng = random.new(seed)
  var twins = Twins.new(rng.below([40, 200][rng.below(2)]))
  mix = random_mix(edit rng, twins.real.capacity)
  twins.keep_at_random(edit rng, mix, [0.1, 0.5, 1.0][rng.below(3)], 40)
}

test "the heap gives the plain one's answers with hundreds of blocks kept" {
  set_time_limit(120s)
  var rng = random.new(each(1..=4)), twins = Twins.new(1800)
  mix = Mix { largest: 2, dearest: 50, reach: 200, most_inputs: 2, upsets: 2, outsize: 60 }
  twins.fill(edit rng, mix)
  for _ in 0..10 {
    twins.keep_at_random(edit rng, mix, 0.3, 3)
    twins.fetch(List.filled_by(20, _ => twins.define_at_random(edit rng, mix, 2)))
    twins.fetch([twins.define_at_random(edit rng, mix, rng.between(10, 200))])
  }

  expect twins.plain.kept.size >= 150
}

// Few requests get as far as the last resorts, so this tries every room that's near the edge.
test "the heap gives the plain one's answers when requests barely fit beside kept blocks" (
  seed: u32,
) {
  set_time_limit(120s)
  var rng = random.new(seed)
  for room in 12..30 {
    var twins = Twins.new(room)
    for _ in 0..rng.between(5, 20) {
      _ = twins.define(rng.between(1, 8), rng.below(9), twins.pick(edit rng, 5, rng.below(4)))
    }

    for _ in 0..20 {
      for block in twins.pick(edit rng, 100, rng.below(15)) { twins.keep(block) }
      twins.fetch(twins.pick(edit rng, 100, rng.between(1, 3)))
      twins.compare_places()
    }
  }
}

// Some of these pass over the kept blocks with a few thousand repeats, and some would need more.
// The limit doesn't apply to the last, which would be over it with nothing kept too.
test "the heap gives the plain one's answers when keeps cost thousands of repeats" {
  set_time_limit(120s)
  var rng = random.new(each(1..=21)), twins = Twins.new(rng.between(30, 44), max_repeats: 8000)
  for _ in 0..twins.real.capacity { twins.fetch([twins.define(1, rng.below(9), [])]) }
  for block in rng.sample(twins.blocks, rng.between(4, 12)) { twins.keep(block) }
  var month = List.filled_by(20, _ => twins.define(2, 1, []))
  for _ in 0..rng.between(11, 14) {
    month = List.filled_by(20, line => twins.define(2, 1, [
      month[2 * line % 20],
      month[(2 * line + 1) % 20],
    ]))
  }

  twins.fetch([month[0]])
  twins.compare_places()
}

// Each run ends by offering every size from the largest down, so it finds the exact limit.
test "the heap gives the plain one's answers as late originals use up the room" {
  var rng = random.new(each(1..=40))
  mix = Mix { ..random_mix(edit rng, 0), upsets: 2 }
  var twins = Twins.new(60 * mix.largest)
  twins.fill(edit rng, mix)
  for _ in 0..40 {
    twins.add_original(rng.between(1, 3 * mix.largest))
    twins.call(edit rng, mix, 5)
  }

  for size in reverse 1..twins.plain.room + 2 { twins.add_original(size) }
  twins.call(edit rng, mix, 50)
  expect twins.upsets_seen.has(:late_original)
  expect twins.real.add_original(1) fails TooLittleLeft { .. }
}

// The real heap keeps its prices in pages of 512 slots.
test "the heap gives the plain one's answers with several pages of blocks in memory" {
  set_time_limit(120s)
  var rng = random.new(each(1..=12))
  mix = Mix { ..random_mix(edit rng, 0), upsets: 2, outsize: 200 }
  var twins = Twins.new(600 * (1 + mix.largest))
  twins.fill(edit rng, mix)
  expect twins.resident_count() > 2 * 512
  twins.call(edit rng, mix, 500)
  expect twins.upsets_seen == Set.of(Upset.all)
}

test "the heap gives the plain one's answers as several pages of blocks are changed" {
  set_time_limit(120s)
  var rng = random.new(each(1..=4))
  mix = Mix { largest: 2, dearest: 50, reach: 200, most_inputs: 2, upsets: 1, outsize: 60 }
  var twins = Twins.new(1800)
  twins.fill(edit rng, mix)
  for _ in 0..20 {
    twins.try_what_ifs(edit rng, mix, 3)
    twins.fetch(List.filled_by(40, _ => twins.define_at_random(edit rng, mix, 2)))
  }

  expect twins.resident_count() > 512
}

// Its table of pages is made wider at the ninth, and here that happens while prices are in use.
test "the heap gives the plain one's answers as a full region comes to hold more blocks" {
  set_time_limit(120s)
  var rng = random.new(1), twins = Twins.new(4400)
  mix = Mix { largest: 1, dearest: 50, reach: 40, most_inputs: 2, upsets: 2, outsize: 30 }
  filler = twins.define(1000, 1 << 40, [])
  twins.fetch([filler])
  twins.blocks.clear()
  twins.fill(edit rng, mix)
  twins.call(edit rng, Mix { ..mix, upsets: 0 }, 50)

  twins.discard(filler)
  while twins.resident_count() < 4400 {
    twins.fetch(List.filled_by(40, _ => twins.define_at_random(edit rng, mix, 1)))
  }

  twins.call(edit rng, mix, 150)
}

// This is the ten-year model and its requests, in small.
test "the heap gives the plain one's answers on a monthly plan" {
  set_time_limit(120s)
  var rng = random.new(1), twins = Twins.new(each(2000, 6000)), previous = List<Block>()
  sizes = List.filled_by(40, _ => rng.between(1, 128))
  costs = List.filled_by(40, _ => rng.between(1, 10_000))
  reads = List.filled_by(40, line => List.filled_by(min(line, 2), _ => rng.below(line)))
  twins.add_original(50)
  for _ in 0..24 {
    var month = List<Block>()
    for line in 0..40 {
      var inputs = reads[line].map(other => month[other]) + [twins.blocks[0]]
      if line % 3 == 0 and previous.get(line) is some(before) { inputs.push(before) }
      month.push(twins.define(sizes[line], costs[line], inputs))
    }

    for block in month.last_items(4) { twins.fetch([block]) }
    previous = month
  }

  for _ in 0..20 { twins.fetch(twins.pick(edit rng, 1000, 1)) }
  twins.fetch([twins.define(twins.real.capacity / 2, 1, [])])
  twins.compare_places()
}
