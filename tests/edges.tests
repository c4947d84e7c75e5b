// Requests at the edges of what the planner does, with every step written out.

import remat { Block, BlockHeap }
import ./helpers { Interrupted, blocks, fetch, full_heap, keep, kept_among, shown, shown_steps }

test "a heap of no room meets an empty request, and explains the rest" {
  var heap = BlockHeap.new(0)
  expect fetch(edit heap, []) == "" and heap.fetch([], _ => {}).is_empty()
  expect heap.add_original(1) fails full
    and "{full}" == "an original needs 1, but the room beside the other originals is 0"

  block = heap.define(1, 0, [])
  words = "the requested blocks need 1 together, but the room beside the originals is 0"
  expect heap.preview([block]) fails previewed and "{previewed}" == words
  expect heap.fetch([block], _ => {}) fails why and "{why}" == words
  expect not heap.keep(block) and not heap.discard(block)
}

test "a block can be read twice, and asked for twice" {
  var heap = BlockHeap.new(4)
  original = heap.add_original(1).placement.block
  double = heap.define(2, 1, [original, original])
  wanted = [double, original, double]
  var twin = copy heap
  expect fetch(edit heap, wanted) == "1@0..2 = 0@3..4 0@3..4"
  expect fetch(edit heap, wanted) == ""
  for _ in 0..2 {
    expect shown(twin.fetch(wanted, _ => {})) == "1@0..2 0@3..4 1@0..2"
  }
}

test "a kept block that's asked for can give way, and comes back as an ordinary one" {
  var heap = full_heap([1, 1, 1])
  keep(edit heap, [1])
  wide = heap.define(2, 1, [])
  expect fetch(edit heap, [Block(1), wide])
    == "start over 1@1..2, drop 0@0..1, 1@0..1, drop 2@2..3, 3@1..3"
  expect heap.locate(Block(1))?.offset == 0 and not heap.is_kept(Block(1))
}

test "a caller that fails on starting over loses just the blocks that the step lists" {
  var heap = full_heap([1, 1, 1])
  keep(edit heap, [0, 1])
  wide = heap.define(2, 1, [Block(1)])
  expect shown_steps(heap.preview([wide])[..1]) == "start over 1@1..2"
  expect heap.fetch([wide], _ => fail Interrupted {}) fails Interrupted {}
  expect [0, 1, 2].map(number => heap.locate(Block(number))?.offset) == [0, none, 2]
  expect kept_among(heap, [0, 1, 2]) == [0]
}

test "a preview in which kept blocks give way leaves them kept" {
  var heap = full_heap([1, 5, 9])
  keep(edit heap, [0, 1, 2])
  wide = heap.define(2, 1, [])
  expect shown_steps(heap.preview([wide])) == "drop 0@0..1, drop 1@1..2, 3@0..2"
  expect kept_among(heap, [0, 1, 2]) == [0, 1, 2]
  expect blocks([0, 1]).all(block => heap.locate(block) is not none)
  expect heap.release(Block(2))
  expect fetch(edit heap, [wide]) == "drop 1@1..2, drop 2@2..3, 3@1..3"
  expect kept_among(heap, [0, 1, 2]) == [0]
}

test "declared order is used if depth-first order would lose as many kept blocks" {
  var heap = full_heap([1, 2, 3, 4])
  keep(edit heap, [0, 1, 2, 3])
  (left, input) = (heap.define(1, 1, []), heap.define(1, 1, []))
  total = heap.define(1, 1, [left, heap.define(1, 1, [input])])
  expect fetch(edit heap, [total])
    == "drop 0@0..1, 4@0..1, drop 1@1..2, 5@1..2, drop 2@2..3, 6@2..3 = 5@1..2, "
      + "drop 5@1..2, 7@1..2 = 4@0..1 6@2..3"
  expect kept_among(heap, [0, 1, 2, 3]) == [3]
}

test "a kept block is passed over at the price of a repeat, if the caller allows one" {
  max_repeats = each(0, 1)
  var heap = BlockHeap.new(350, max_repeats)
  (figure, large) = (heap.define(100, 1, []), heap.define(100, 1, []))
  summaries = List.filled_by(2, _ => {
    heap.define(1, 1, [heap.define(100, 1, [heap.define(100, 1, [large])])])
  })

  sum = heap.define(1, 1, summaries)
  fetch(edit heap, [figure])
  keep(edit heap, [0])

  outputs = heap.preview([sum]).filter_map(step => {
    if step is :calculate(work) { work.output } else { none }
  })

  steps = fetch(edit heap, [sum])
  expect outputs.size == 8 + max_repeats
  expect outputs.count(output => output.block == large) == 1 + max_repeats
  expect heap.is_kept(figure) == (max_repeats == 1)
  expect steps.contains("drop 0@0..100, 3@0..100") == (max_repeats == 0)
  expect heap.locate(sum)?.offset == 302
}
