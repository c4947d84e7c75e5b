// Work that fits in a tight region has to be done, and work that doesn't has to stop.

import random
import remat { Block, BlockHeap }
import ./helpers { calculation_count }

// Returns the last month's lines. Each line reads every line of the month before.
fn add_months(edit heap: BlockHeap, months: Size, lines: Size) -> List<Block> {
  var previous = List<Block>()
  for _ in 0..months {
    previous = List.filled_by(lines, _ => heap.define(1, 1, previous))
  }

  previous
}

test "a long history is calculated once, in the room for two of its months" {
  var heap = BlockHeap.new(8)
  last_month = add_months(edit heap, 200, 4)
  expect calculation_count(edit heap, last_month[0]) == 199 * 4 + 1
}

test "a tree that's declared a level at a time is calculated once, in the room for one path" {
  var heap = BlockHeap.new(10)
  var level = List.filled_by(256, _ => heap.define(1, 1, []))
  while level.size > 1 { level = level.chunks(2).map(pair => heap.define(1, 1, pair)) }
  expect calculation_count(edit heap, level[0]) == 511
}

test "an input in the middle of the region is calculated again at its edge" {
  var heap = BlockHeap.new(12)
  first = heap.define(4, 1, [])
  input = heap.define(2, 1, [first])
  _ = heap.fetch([input], _ => {})
  expect heap.locate(input)?.offset == 4
  expect calculation_count(edit heap, heap.define(10, 1, [input])) == 3
}

data Subtree { root: Block, size: Int, least_room: Int }

// The least room for a step, over every order of its inputs.
fn least_room(inputs: [Subtree], size: Int) -> Int {
  rooms = List.filled_by(inputs.size, at => {
    rest = inputs[..at] + inputs[at + 1..]
    max(inputs[at].least_room, inputs[at].size + least_room(rest, size))
  })

  rooms.min() else size
}

fn random_tree(edit heap: BlockHeap, edit rng: random.Rng, depth: Int) -> Subtree {
  input_count = if depth == 0 { 0 } else { rng.below(4) }
  inputs = List.filled_by(input_count, _ => random_tree(edit heap, edit rng, depth - 1))
  size = 1 + rng.below(20)
  root = heap.define(size, rng.below(9), inputs.map(input => input.root))
  Subtree { root, size, least_room: least_room(inputs, size) }
}

test "a tree needs no spare room, whatever was fetched before" (seed: u32) {
  var heap = BlockHeap.new(1000), rng = random.new(seed)
  tree = random_tree(edit heap, edit rng, 5)
  _ = heap.add_original(1000 - tree.least_room)
  for _ in 0..rng.below(10) {
    _ = heap.fetch([Block(rng.below(Int(tree.root) + 1))], _ => {})
  }

  expect heap.fetch([tree.root], _ => {}) succeeds
}

test "a request succeeds if all that it's calculated from fits at once" (seed: u32) {
  var heap = BlockHeap.new(1000), rng = random.new(seed), blocks = List<Block>(), total = 0
  for _ in 0..8 {
    size = 1 + rng.below(20)
    blocks.push(heap.define(size, rng.below(9), rng.sample(blocks, rng.below(blocks.size + 1))))
    total += size
  }

  _ = heap.add_original(1000 - total)
  for _ in 0..10 {
    clutter = heap.define(1 + rng.below(total), rng.below(9), [])
    expect heap.fetch([clutter], _ => {}) succeeds
    expect heap.fetch(rng.sample(blocks, 3), _ => {}) succeeds
  }
}

// It only just fits, and only if the blocks come to lie as they do in an empty region.
test "a result that the heap dropped can be fetched again" {
  var heap = BlockHeap.new(9)
  sales = heap.define(4, 1, [heap.define(3, 1, [])])
  tax = heap.define(1, 1, [sales])
  profit = heap.define(3, 1, [tax, sales])
  report = heap.define(5, 1, [profit])
  for block in [report, tax] {
    _ = heap.fetch([block], _ => {})
  }

  expect heap.locate(report) is none
  expect heap.fetch([report], _ => {}) succeeds
}

fn is_met(edit heap: BlockHeap, wanted: [Block]) -> Bool {
  _ = heap.fetch(wanted, _ => {}) catch _ { return false }
  true
}

// A small random model, and an empty heap of it for each room from 12 to 29. Few requests are near
// the edge in any one room, so the tests try them all.
data TightModel { blocks: List<Block>, empty_heaps: List<BlockHeap> }

fn TightModel.at_random(edit rng: random.Rng) -> TightModel {
  var roomy = BlockHeap.new(40, [0, 3, 100][rng.below(3)]), blocks = List<Block>()
  for _ in 0..rng.between(5, 20) {
    inputs = rng.sample(blocks.last_items(5), min(rng.below(4), blocks.size))
    blocks.push(roomy.define(rng.between(1, 8), rng.below(9), inputs))
  }

  var empty_heaps = List<BlockHeap>()
  for room in 12..30 {
    var heap = copy roomy
    _ = heap.add_original(40 - room)
    empty_heaps.push(heap)
  }

  TightModel { blocks, empty_heaps }
}

fn keep_some(edit heap: BlockHeap, edit rng: random.Rng, blocks: [Block]) {
  for block in rng.sample(blocks, rng.below(blocks.size + 1)) { _ = heap.keep(block) }
}

// Fetches some blocks, which may only be refused if another heap would refuse them too.
fn expect_met_as_by(edit heap: BlockHeap, wanted: [Block], take other: BlockHeap) {
  expect is_met(edit heap, wanted) or not is_met(edit other, wanted)
}

test "a request that an empty heap would meet is met, whatever was fetched before" (seed: u32) {
  var rng = random.new(seed)
  model = TightModel.at_random(edit rng)
  for empty in model.empty_heaps {
    var used = copy empty
    for _ in 0..12 {
      expect_met_as_by(edit used, rng.sample(model.blocks, rng.between(1, 2)), empty)
    }
  }
}

test "a request that an empty heap would meet is met, whatever is kept" (seed: u32) {
  var rng = random.new(seed)
  model = TightModel.at_random(edit rng)
  for empty in model.empty_heaps {
    var used = copy empty
    for _ in 0..12 {
      keep_some(edit used, edit rng, model.blocks)
      expect_met_as_by(edit used, rng.sample(model.blocks, rng.between(1, 2)), empty)
    }
  }
}

test "a request that would be met after releasing every block is met" (seed: u32) {
  set_time_limit(120s)
  var rng = random.new(seed)
  model = TightModel.at_random(edit rng)
  for empty in model.empty_heaps {
    var used = copy empty
    for _ in 0..30 {
      keep_some(edit used, edit rng, model.blocks)
      var released = copy used
      for block in model.blocks { _ = released.release(block) }
      expect_met_as_by(edit used, rng.sample(model.blocks, rng.between(1, 3)), released)
    }
  }
}

// How many of some kept blocks a request loses, or none if it's refused or starts over.
fn losses(take heap: BlockHeap, wanted: [Block], kept: [Block]) -> Int? {
  var starts_over = false
  _ = heap.fetch(wanted, step => if step is :start_over(_) { starts_over = true }) catch _ {
    return none
  }

  if starts_over { none } else { kept.count(block => not heap.is_kept(block)) }
}

// Every size is 1, so one place is as good as another, and nothing may be repeated.
test "a request loses no more kept blocks than it would have been enough to release" (seed: u32) {
  var rng = random.new(seed), heap = BlockHeap.new(20, max_repeats: 0), blocks = List<Block>()
  kept = List.filled_by(rng.between(15, 20), _ => heap.define(1, rng.below(9), []))
  _ = heap.fetch(kept, _ => {})
  for block in kept { expect heap.keep(block) }

  item_count = rng.between(1, 12)
  for at in 0..item_count + rng.between(1, 25) {
    input_count = if at < item_count { 0 } else { min(rng.between(1, 3), at) }
    blocks.push(heap.define(1, rng.below(9), rng.sample(blocks, input_count)))
  }

  wanted = blocks.last_items(rng.between(1, 3))
  lost = losses(heap, wanted, kept) else kept.size
  for at, block in kept {
    expect heap.release(block)
    if losses(heap, wanted, kept[at + 1..]) == 0 { expect lost <= at + 1 }
  }
}

// A large result has two summaries, and working out either one pushes the result out of memory.
fn add_one_repeat(edit heap: BlockHeap) -> Block {
  large = heap.define(100, 1, [])
  summaries = List.filled_by(2, _ => {
    heap.define(1, 1, [heap.define(100, 1, [heap.define(100, 1, [large])])])
  })

  heap.define(1, 1, summaries)
}

test "a calculation is repeated if it has to be, and the limit allows it" {
  var heap = BlockHeap.new(250, max_repeats: 1), strict = BlockHeap.new(250, max_repeats: 0)
  expect calculation_count(edit heap, add_one_repeat(edit heap)) == 9
  report = add_one_repeat(edit strict)
  expect strict.fetch([report], _ => {}) fails :too_much_work(_)
}

// One path through the months fits, but one whole month doesn't.
test "work that grows exponentially is stopped and explained" {
  var heap = BlockHeap.new(45, max_repeats: 500), rng = random.new(1)
  var month = List.filled_by(100, _ => heap.define(1, 1, []))
  for _ in 0..40 {
    month = List.filled_by(100, _ => heap.define(1, 1, rng.sample(month, 2)))
  }

  _ = heap.preview([month[0]]) catch why {
    expect "{why}"
      == "no plan was found that repeats at most 500 calculations: "
        + "use a larger region, or raise max_repeats"
    return
  }

  panic("the request should be refused")
}

// Returns a line of the last month. Each line reads two of the month before.
fn add_tangled_months(
  edit heap: BlockHeap,
  edit rng: random.Rng,
  months: Size,
  opening: [Block],
) -> Block {
  var month = List.filled_by(16, _ => heap.define(1, 1, opening))
  for _ in 0..months {
    month = List.filled_by(16, _ => heap.define(1, 1, rng.sample(month, 2)))
  }

  month[0]
}

test "a request may repeat as much as the caller allows, even more than there are blocks" {
  var heap = BlockHeap.new(15), rng = random.new(1)
  opening = heap.define(1, 1_000_000, [])
  report = add_tangled_months(edit heap, edit rng, 12, [opening])
  block_count = Int(heap.define(1, 1, []))
  expect calculation_count(edit heap, report) > 2 * block_count
}
