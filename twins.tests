// Gives the same calls to the real heap and the plain one, and expects the same answers.

import random
import ./plain { PlainHeap }
import ./remat { Block, BlockHeap, Refusal, Step }

pub data Twins { real: BlockHeap, plain: PlainHeap, blocks: List<Block> = [] }

pub fn Twins.new(capacity: Size, max_repeats: Size = 30) -> Twins {
  Twins { real: BlockHeap.new(capacity, max_repeats), plain: PlainHeap.new(capacity, max_repeats) }
}

fn Twins.add_original(edit self, size: Int) {
  expected = @plain.add_original(size)
  allocation = @real.add_original(size) catch _ {
    expect expected is none
    return
  }

  expect expected == allocation
  @blocks.push(allocation.placement.block)
}

fn Twins.define(edit self, size: Int, cost: Int, inputs: [Block]) -> Block {
  @plain.define(size, cost, inputs)
  block = @real.define(size, cost, inputs)
  @blocks.push(block)
  block
}

data Interrupted {}

// The caller gives up instead of performing step number `interrupt_at`.
fn Twins.fetch(edit self, wanted: [Block], interrupt_at: Int = Int.max_value()) {
  expected = @plain.preview(wanted) catch why {
    _ = @real.fetch(wanted, _ => panic("a refused request has no steps")) catch real_why {
      expect real_why == why
      return
    }

    panic("the request should be refused")
  }

  var steps = List<Step>()
  _ = @real.fetch(wanted, step => {
    if steps.size == interrupt_at { fail Interrupted {} }
    steps.push(step)
  }) catch Interrupted(_) {
    []
  }

  expect steps == expected.first_items(min(interrupt_at, expected.size))

  // A step that fails has still dropped the blocks that it lists.
  if expected.get(interrupt_at) is some(step) and step is not :calculate(_) { steps.push(step) }
  @plain.perform(steps)
}

fn Twins.compare_places(self) {
  for block in @blocks { expect @real.locate(block) == @plain.locate(block) }
}

fn Twins.pick(self, edit rng: random.Rng, reach: Size, count: Int) -> List<Block> {
  List.filled_by(count, _ => rng.choice(@blocks.last_items(reach))).filter_map(block => block)
}

// Each run has its own spread of sizes and costs, so some are full of ties.
pub fn Twins.call_at_random(edit self, edit rng: random.Rng, call_count: Int) {
  largest = [1, 3, 8, 8][rng.below(4)]
  dearest = [0, 2, 50, 10_000, 1 << 50][rng.below(5)]
  reach = [2, 6, 40][rng.below(3)]
  most_inputs = [3, 3, 3, 7][rng.below(4)]
  upsets = rng.below(3)
  for _ in 0..call_count {
    size = rng.between(1, if rng.chance(0.03) { 1 + @real.capacity / 2 } else { largest })
    match rng.below(60) {
      0 if upsets > 0 => @add_original(rng.between(1, largest))
      1..=4 if upsets > 0 => for block in @pick(edit rng, 30, 2) {
        expect @real.discard(block) == @plain.discard(block)
      }
      5..=6 if upsets > 1 => @fetch(@pick(edit rng, 1000, 2), rng.below(8))
      7..=12 => @fetch(@pick(edit rng, 1000, rng.below(4)))
      13..=24 => @fetch(@pick(edit rng, 4, 2))
      else => _ =
        @define(size, rng.between(0, dearest), @pick(edit rng, reach, rng.below(most_inputs + 1)))
    }

    if rng.chance(0.1) { @compare_places() }
  }

  @compare_places()
}

test "the heap gives the plain one's answers in a tight region" (seed: u32) {
  var rng = random.new(seed)
  var twins = Twins.new(rng.below(40))
  twins.call_at_random(edit rng, 120)
}

test "the heap gives the plain one's answers with many blocks in memory" (seed: u32) {
  var rng = random.new(seed)
  var twins = Twins.new(rng.between(60, 300))
  twins.call_at_random(edit rng, 400)
}

// This is the ticket's model and its requests, in small.
test "the heap gives the plain one's answers on a monthly plan" {
  set_time_limit(120s)
  var rng = random.new(1), twins = Twins.new(each(2000, 6000)), previous = List<Block>()
  sizes = List.filled_by(40, _ => rng.between(1, 128))
  costs = List.filled_by(40, _ => rng.between(1, 10_000))
  reads = List.filled_by(40, line => List.filled_by(min(line, 2), _ => rng.below(line)))
  twins.add_original(50)
  for _ in 0..24 {
    var month = List<Block>()
    for line in 0..40 {
      var inputs = reads[line].map(other => month[other]) + [twins.blocks[0]]
      if line % 3 == 0 and previous.get(line) is some(before) { inputs.push(before) }
      month.push(twins.define(sizes[line], costs[line], inputs))
    }

    for block in month.last_items(4) { twins.fetch([block]) }
    previous = month
  }

  for _ in 0..20 { twins.fetch(twins.pick(edit rng, 1000, 1)) }
  twins.fetch([twins.define(twins.real.capacity / 2, 1, [])])
  twins.compare_places()
}
