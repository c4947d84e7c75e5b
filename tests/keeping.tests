// Keeping the blocks that a caller is coming back to.

import remat { Block, BlockHeap, Placement }
import ./helpers { Interrupted, blocks, calculation_count, fetch, shown_steps }
import ./helpers { full_heap, keep, kept_among }

fn numbers_of(places: [Placement]) -> List<Int> { places.map(place => Int(place.block)) }

// Block 3 is missing.
fn heap_of_three() -> BlockHeap {
  var heap = full_heap([1, 5, 9])
  _ = heap.define(1, 7, [])
  heap
}

test "a fetch passes over a kept block, however cheap it is" {
  var heap = heap_of_three()
  keep(edit heap, [0])
  expect fetch(edit heap, [Block(3)]) == "drop 1@1..2, 3@1..2"
  expect fetch(edit heap, [Block(1)]) == "drop 3@1..2, 1@1..2"
  expect fetch(edit heap, [Block(0)]) == ""
  expect heap.is_kept(Block(0))
}

test "a block that's kept twice is released once, and is then ordinary" {
  var heap = heap_of_three()
  keep(edit heap, [0, 0])
  expect kept_among(heap, [0, 1, 2, 3]) == [0]
  expect heap.release(Block(0))
  expect not heap.release(Block(0))
  expect heap.locate(Block(0))?.offset == 0
  expect fetch(edit heap, [Block(3)]) == "drop 0@0..1, 3@0..1"
}

test "keeping a missing block does nothing" {
  var heap = heap_of_three()
  expect not heap.keep(Block(3))
  expect fetch(edit heap, [Block(3)]) == "drop 0@0..1, 3@0..1"
  expect not heap.is_kept(Block(3))
  keep(edit heap, [1])
  expect fetch(edit heap, [Block(0)]) == "drop 3@0..1, 0@0..1"
}

test "a kept block that's discarded comes back as an ordinary one" {
  var heap = heap_of_three()
  keep(edit heap, [0])
  expect heap.discard(Block(0))
  expect not heap.is_kept(Block(0))
  expect fetch(edit heap, [Block(0)]) == "0@0..1"
  expect fetch(edit heap, [Block(3)]) == "drop 0@0..1, 3@0..1"
}

test "a window doesn't take in a kept block" {
  var heap = full_heap([1, 1, 5, 9])
  wide = heap.define(2, 1, [])
  expect shown_steps(heap.preview([wide])) == "drop 0@0..1, drop 1@1..2, 4@0..2"
  keep(edit heap, [1])
  expect fetch(edit heap, [Block(4)]) == "drop 2@2..3, drop 3@3..4, 4@2..4"
}

test "a kept block is read where it lies, and is still passed over after that" {
  var heap = BlockHeap.new(4)
  var last = heap.add_original(1).placement.block
  for cost in [1, 5, 5, 5] { last = heap.define(1, cost, [last]) }
  expect not heap.keep(Block(0)) and not heap.is_kept(Block(0))
  expect fetch(edit heap, [Block(1)]) == "1@0..1 = 0@3..4"
  keep(edit heap, [1])
  expect fetch(edit heap, [Block(4)])
    == "2@1..2 = 1@0..1, 3@2..3 = 2@1..2, drop 2@1..2, 4@1..2 = 3@2..3"
  expect heap.locate(Block(1))?.offset == 0
}

test "a kept block is dropped when it's stale" {
  var heap = heap_of_three()
  keep(edit heap, [0, 1, 2])
  expect numbers_of(heap.revise([Block(0)])) == [0]
  expect numbers_of(heap.redefine(Block(1), 1, 5, [])) == [1]
  expect heap.redefine(Block(2), 4, 1, []) fails remat.NeedTooLarge { .. }
  for number in [0, 1] { fetch(edit heap, [Block(number)]) }
  expect kept_among(heap, [0, 1, 2]) == [2]
}

test "a late original drops the kept block that lies in its place" {
  var heap = heap_of_three()
  keep(edit heap, [1, 2])
  expect numbers_of(heap.add_original(1).dropped) == [2]
  expect kept_among(heap, [1, 2]) == [1]
}

test "starting over leaves a kept input, and doesn't go back through it" {
  var heap = BlockHeap.new(6)
  total = heap.define(1, 1, [heap.define(1, 1, [])])
  _ = heap.define(1, 1, [])
  share = heap.define(1, 1, [total])
  _ = heap.define(3, 1, [share])
  for number in [1, 2, 3] { fetch(edit heap, [Block(number)]) }
  keep(edit heap, [1])
  expect fetch(edit heap, [Block(4)])
    == "start over 3@3..4, drop 0@0..1, 3@0..1 = 1@1..2, drop 2@2..3, 4@2..5 = 3@0..1"
  expect heap.is_kept(total)
}

test "a kept block gives way if the request would otherwise be refused" {
  var heap = full_heap([5, 1, 9])
  _ = heap.define(1, 7, [])
  keep(edit heap, [0, 1, 2])
  expect fetch(edit heap, [Block(3)]) == "drop 1@1..2, 3@1..2"
  expect fetch(edit heap, [Block(1)]) == "drop 3@1..2, 1@1..2"
  expect kept_among(heap, [0, 1, 2, 3]) == [0, 2]
}

test "a step drops as few kept blocks as it can, and only then goes by price" {
  var heap = full_heap([1, 1, 90, 1, 50])
  _ = heap.define(2, 1, [])
  keep(edit heap, [0, 1, 3])
  expect fetch(edit heap, [Block(5)]) == "drop 3@3..4, drop 4@4..5, 5@3..5"
  expect kept_among(heap, [0, 1, 3]) == [0, 1]
}

test "a kept input that's in its reader's way is calculated again, as an ordinary block" {
  var heap = full_heap([1, 1, 1])
  _ = heap.define(2, 1, [Block(1)])
  keep(edit heap, [1])
  expect fetch(edit heap, [Block(3)])
    == "start over 1@1..2, drop 0@0..1, 1@0..1, drop 2@2..3, 3@1..3 = 1@0..1"
  expect not heap.is_kept(Block(1))
}

test "a refused request leaves every block kept, and doesn't blame them" {
  var heap = full_heap([1, 5, 9])
  rivals = List.filled_by(2, _ => heap.define(1, 1, [heap.define(2, 1, [])]))
  keep(edit heap, [0, 1, 2])
  expect heap.fetch(rivals, _ => {}) fails :no_gap(why) and numbers_of(why.held) == [5, 4]
  expect kept_among(heap, [0, 1, 2]) == [0, 1, 2]
}

// Defines a block of cost 1.
fn define(edit heap: BlockHeap, size: Int, inputs: [Int] = []) {
  _ = heap.define(size, 1, blocks(inputs))
}

fn offsets(heap: BlockHeap, numbers: [Int]) -> List<Int> {
  blocks(numbers).filter_map(block => heap.locate(block)).map(place => place.offset)
}

test "a keep isn't the reason for a refusal, even one that an empty heap would give" {
  var heap = BlockHeap.new(19)
  define(edit heap, 3)
  define(edit heap, 4)
  define(edit heap, 5, [1])
  define(edit heap, 2, [2])
  define(edit heap, 5, [3, 0])
  define(edit heap, 6, [3, 2, 4])
  define(edit heap, 6, [1, 0])
  expect heap.preview(blocks([5, 1])) fails :no_gap(_)
  expect fetch(edit heap, [Block(6)]) == "0@0..3, 1@3..7, 6@7..13 = 1@3..7 0@0..3"
  keep(edit heap, [6])
  expect fetch(edit heap, blocks([5, 1])).contains("drop 6@7..13")
  expect offsets(heap, [5, 1]) == [0, 9] and not heap.is_kept(Block(6))
}

test "a kept input isn't the reason for a refusal" {
  var heap = BlockHeap.new(16)
  define(edit heap, 3)
  define(edit heap, 4)
  define(edit heap, 6, [0, 1])
  define(edit heap, 3, [2, 1])
  define(edit heap, 3)
  define(edit heap, 3, [3, 4, 0])
  for number in [0, 4, 1] { fetch(edit heap, [Block(number)]) }
  expect offsets(heap, [0, 4, 1]) == [0, 3, 6]
  keep(edit heap, [1])
  fetch(edit heap, blocks([5, 2, 4]))
  expect offsets(heap, [5, 2, 4]) == [9, 0, 6]
}

test "a request that's refused with nothing kept doesn't end a keep" {
  var heap = BlockHeap.new(3)
  for _ in 0..=4 { define(edit heap, 1) }
  for first in [1, 3, 5] { define(edit heap, 1, [first, first + 1]) }
  fetch(edit heap, [Block(0)])
  expect heap.preview([Block(7)]) fails :no_gap(_)
  keep(edit heap, [0])
  expect heap.preview([Block(7)]) fails :no_gap(_)
  expect heap.fetch([Block(7)], _ => panic("a refused request has no steps")) fails :no_gap(_)
  expect offsets(heap, [0]) == [0] and heap.is_kept(Block(0))
}

test "a fetch that's short of one place loses one kept block" {
  (kept_count, item_count) = each((5, 4), (500, 400))
  var heap = BlockHeap.new(kept_count + 2)
  on_screen = List.filled_by(kept_count, number => number)
  for number in on_screen {
    define(edit heap, 1)
    fetch(edit heap, [Block(number)])
    keep(edit heap, [number])
  }

  items = List.filled_by(item_count, _ => heap.define(1, 1, []))
  var total = items[0]
  for item in items[1..] { total = heap.define(1, 1, [total, item]) }
  expect calculation_count(edit heap, total) == 2 * item_count - 1
  expect kept_among(heap, on_screen) == on_screen[1..]
  expect heap.locate(Block(0)) is none
  if kept_count == 5 { expect heap.locate(total)?.offset == 0 }
}

test "a block stays kept if the caller fails before the step that would drop it" {
  var heap = heap_of_three()
  report = heap.define(1, 1, [Block(3)])
  keep(edit heap, [0, 1, 2])
  expect shown_steps(heap.preview([report])) == "drop 0@0..1, 3@0..1, drop 1@1..2, 4@1..2 = 3@0..1"
  expect heap.fetch([report], _ => fail Interrupted {}) fails Interrupted {}
  expect kept_among(heap, [0, 1, 2]) == [1, 2]
  expect heap.release(Block(2))
  expect fetch(edit heap, [Block(4)]) == "3@0..1, drop 2@2..3, 4@2..3 = 3@0..1"
}
