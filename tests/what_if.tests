// Changing a figure or a formula drops just the blocks that it makes stale.

import remat { Block, BlockHeap, CostOverflow, IsOriginal, LaterInput, NeedTooLarge, TooLittleLeft }
import ./helpers { blocks, fetch, shown }

fn in_memory(heap: BlockHeap) -> Text {
  shown(blocks([0, 1, 2, 3, 4, 5]).filter_map(block => heap.locate(block)))
}

fn revise(edit heap: BlockHeap, numbers: [Int]) -> Text { shown(heap.revise(blocks(numbers))) }

fn redefine(edit heap: BlockHeap, number: Int, size: Int, inputs: [Int], cost: Int = 1) -> Text {
  shown(heap.redefine(Block(number), size, cost, blocks(inputs)))
}

const everything = "0@9..10 1@8..9 2@0..2 3@2..4 4@4..6 5@6..8"

// Blocks 0 and 1 are originals. Block 5 reads 3, which comes from 0 through 2, and 4, which
// reads 1.
fn heap_of_ten() -> BlockHeap {
  var heap = BlockHeap.new(10)
  for _ in 0..2 { _ = heap.add_original(1) }
  for input in [0, 2, 1] { _ = heap.define(2, 1, blocks([input])) }
  _ = heap.define(2, 1, blocks([3, 4]))
  fetch(edit heap, [Block(5)])
  expect in_memory(heap) == everything
  heap
}

test "revising an original drops what's calculated from it, and only that is calculated again" {
  var heap = heap_of_ten()
  expect revise(edit heap, [0]) == "2@0..2 3@2..4 5@6..8"
  expect in_memory(heap) == "0@9..10 1@8..9 4@4..6"
  expect revise(edit heap, [0]) == ""
  expect fetch(edit heap, [Block(5)]) == "2@6..8 = 0@9..10, 3@0..2 = 2@6..8, 5@2..4 = 3@0..2 4@4..6"
}

test "a change reaches through a block that's missing" {
  var heap = heap_of_ten()
  expect heap.discard(Block(3))
  expect revise(edit heap, []) == ""
  expect revise(edit heap, [0]) == "2@0..2 5@6..8"
}

test "a calculated block that's named is stale itself, and is reported once and in order" {
  var heap = heap_of_ten()
  expect revise(edit heap, [4, 3, 4]) == "3@2..4 4@4..6 5@6..8"
  expect in_memory(heap) == "0@9..10 1@8..9 2@0..2"
}

test "a block can read a late original, and then goes stale with that one alone" {
  var heap = heap_of_ten()
  actuals = heap.add_original(1)
  expect shown([actuals.placement]) == "6@7..8" and shown(actuals.dropped) == "5@6..8"
  expect redefine(edit heap, 3, 2, [6]) == "3@2..4"
  expect fetch(edit heap, [Block(5)]) == "3@2..4 = 6@7..8, drop 2@0..2, 5@0..2 = 3@2..4 4@4..6"
  expect revise(edit heap, [0]) == ""
  expect revise(edit heap, [6]) == "3@2..4 5@0..2"
}

test "a redefinition drops what revising would, even if it's the same" {
  var heap = heap_of_ten()
  expect redefine(edit heap, 2, 2, [0]) == "2@0..2 3@2..4 5@6..8"
}

test "a refused redefinition gives its first reason, and drops nothing" {
  var heap = heap_of_ten()
  original = IsOriginal { block: Block(0) }
  expect redefine(edit heap, 0, 9, [5], Int.max_value()) fails IsOriginal(why) and why == original
  expect "{original}" == "block 0 is an original, so it has no definition to change"

  later = LaterInput { block: Block(3), input: Block(4) }
  cost = each(1, Int.max_value())
  expect redefine(edit heap, 3, 9, [2, 4, 3], cost) fails LaterInput(second) and second == later
  expect "{later}"
    == "block 3 can't read block 4, which is neither an original nor an earlier block"
  expect redefine(edit heap, 3, 2, [3]) fails LaterInput { .. }

  expect redefine(edit heap, 3, 9, [2], Int.max_value()) fails CostOverflow {}

  large = NeedTooLarge { block: Block(5), needed: 9, room: 8 }
  expect redefine(edit heap, 3, 5, [2]) fails NeedTooLarge(third) and third == large
  expect "{large}" == "block 5 and its inputs would need 9, but the room beside the originals is 8"
  expect in_memory(heap) == everything
}

test "a larger definition leaves less for originals" {
  var heap = heap_of_ten()
  expect redefine(edit heap, 3, 4, [2]) == "3@2..4 5@6..8"
  expect heap.add_original(1) fails TooLittleLeft(why)
    and why == TooLittleLeft { size: 1, room_left: 7, needed: 8, block: Block(5) }
}

test "a smaller definition makes room for originals" {
  var heap = heap_of_ten()
  expect heap.add_original(3) fails TooLittleLeft(before)
    and before == TooLittleLeft { size: 3, room_left: 5, needed: 6, block: Block(5) }
  expect redefine(edit heap, 5, 1, [4]) == "5@6..8"
  original = heap.add_original(3)
  expect shown([original.placement]) == "6@5..8" and shown(original.dropped) == "4@4..6"
  expect heap.add_original(2) fails TooLittleLeft(after)
    and after == TooLittleLeft { size: 2, room_left: 3, needed: 4, block: Block(3) }
}

test "all that a calculated block comes to read counts as calculated, for good" {
  var heap = BlockHeap.new(10)
  for size in [7, 11] { _ = heap.define(size, 1, []) }
  _ = heap.define(2, 1, blocks([0]))
  fetch(edit heap, [heap.define(1, 1, [])])
  expect redefine(edit heap, 3, 1, [1]) fails NeedTooLarge(why)
    and why == NeedTooLarge { block: Block(3), needed: 12, room: 10 }
  expect redefine(edit heap, 3, 1, [2]) == "3@0..1"
  if each(false, true) { expect redefine(edit heap, 3, 1, []) == "" }
  expect heap.add_original(2) fails TooLittleLeft(left)
    and left == TooLittleLeft { size: 2, room_left: 8, needed: 9, block: Block(2) }
  expect redefine(edit heap, 1, 50, []) == ""
}

test "a need that's too large for an Int is still given exactly" {
  var heap = BlockHeap.new(10)
  giants = List.filled_by(200, _ => heap.define(1 << 56, 1, []))
  total = heap.define(1, 1, [])
  fetch(edit heap, [total])
  expect heap.redefine(total, 1, 1, giants) fails NeedTooLarge(why)
    and why.needed == 200 * i128(1 << 56) + 1
}

// Leaves blocks 1 and 2 in memory, and returns the one that block 3 would displace.
fn next_victim(edit heap: BlockHeap) -> Int {
  fetch(edit heap, [Block(1)])
  expect heap.discard(Block(0))
  fetch(edit heap, [Block(2)])
  [:allocate(allocation), _] = heap.preview([Block(3)]) else panic("one block is missing")
  Int(allocation.dropped[0].block)
}

test "prices go by the new cost" {
  var heap = BlockHeap.new(2)
  _ = heap.define(1, 1, [heap.define(1, 1, [])])
  for cost in [5, 1] { _ = heap.define(1, cost, []) }
  expect next_victim(edit heap) == 1
  expect redefine(edit heap, 0, 1, [], cost: 9) == "1@1..2"
  expect next_victim(edit heap) == 2
}

test "the total of the costs leaves out the block's old cost" {
  var heap = BlockHeap.new(2)
  for cost in [Int.max_value(), 0] { _ = heap.define(1, cost, []) }
  expect redefine(edit heap, 0, 1, [], cost: Int.max_value()) == ""
  expect redefine(edit heap, 1, 1, [], cost: 1) fails CostOverflow {}
  expect redefine(edit heap, 0, 1, [], cost: 5) == ""
  expect redefine(edit heap, 1, 1, [], cost: 1) == ""
}
