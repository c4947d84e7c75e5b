// A late original has to leave room for every block that has been calculated.

import remat { Block, BlockHeap, RegionFull, TooLittleLeft }
import ./helpers { Interrupted, fetch }

const sales = Block(0)
const total = Block(1)

// The sales need 6, and the total needs 8.
fn heap_of_ten() -> BlockHeap {
  var heap = BlockHeap.new(10)
  expect heap.define(6, 1, []) == sales
  expect heap.define(2, 1, [sales]) == total
  heap
}

// Adds an original, and says where it went and which blocks it dropped, or why it was refused.
fn offer(edit heap: BlockHeap, size: Size) -> Text {
  allocation = heap.add_original(size) catch why { return "{why}" }
  "at {allocation.placement.offset}, drops {allocation.dropped.map(place => Int(place.block))}"
}

const no_room_for_three =
  "an original of 3 would leave 7, but block 1 and its inputs need 8 to be calculated again"

test "an original that would cost us a result is refused, and changes nothing" {
  var heap = heap_of_ten()
  fetch(edit heap, [total])
  expect offer(edit heap, 3) == no_room_for_three
  expect heap.locate(sales)?.offset == 0 and heap.locate(total)?.offset == 6
  expect Int(heap.define(1, 1, [])) == 2
}

test "leaving exactly the need is enough" {
  var heap = heap_of_ten()
  fetch(edit heap, [total])
  expect offer(edit heap, 2) == "at 8, drops []"
  expect heap.add_original(1) fails TooLittleLeft { size: 1, room_left: 7, needed: 8, block: total }
  expect heap.add_original(8) fails TooLittleLeft { size: 8, room_left: 0, needed: 8, block: total }
  expect heap.add_original(9) fails RegionFull { size: 9, room: 8 }
  expect offer(edit heap, 9) == "an original needs 9, but the room beside the other originals is 8"
  expect heap.discard(sales) and heap.discard(total)
  expect heap.fetch([total], _ => {})[0].offset == 6
}

test "a block that has been discarded still counts" {
  var heap = heap_of_ten()
  fetch(edit heap, [total])
  expect heap.discard(sales) and heap.discard(total)
  expect offer(edit heap, 3) == no_room_for_three
}

test "a block that has only been defined, previewed or refused doesn't count" {
  var heap = heap_of_ten()
  _ = heap.preview([total])
  expect offer(edit heap, 3) == "at 7, drops []"
  expect heap.fetch([total], _ => {}) fails :too_large(_)
  expect offer(edit heap, 7) == "at 0, drops []"
}

test "a calculation that failed doesn't count, but those before it do" {
  var heap = heap_of_ten()
  expect heap.fetch([total], step => {
    if step is :calculate(work) and work.output.block == total { fail Interrupted {} }
  }) fails Interrupted {}

  expect offer(edit heap, 3) == "at 7, drops []"
  expect heap.add_original(2) fails TooLittleLeft { size: 2, room_left: 5, needed: 6, block: sales }
}

test "a need leaves out originals and repeats, and a tie goes to the lowest-numbered block" {
  var heap = BlockHeap.new(20)
  prices = heap.add_original(4).placement.block
  costs = heap.define(5, 1, [prices])
  margin = heap.define(3, 1, [costs, costs, prices])
  report = heap.define(8, 1, [prices])
  for block in [report, margin] { fetch(edit heap, [block]) }
  expect offer(edit heap, 9)
    == "an original of 9 would leave 7, but block 2 and its inputs need 8 to be calculated again"
  expect offer(edit heap, 8) == "at 8, drops [1, 2]"

  fetch(edit heap, [margin])
  expect heap.locate(report) is none
  expect heap.locate(costs)?.offset == 0 and heap.locate(margin)?.offset == 5
}

// Each step needs 3, but one side is held while the other is calculated.
test "room for each step doesn't promise a plan" {
  var heap = BlockHeap.new(7)
  sides = List.filled_by(2, _ => heap.define(1, 1, [heap.define(2, 1, [])]))
  balance = heap.define(1, 1, sides)
  fetch(edit heap, [balance])
  expect offer(edit heap, 4) == "at 3, drops [2, 3, 4]"
  expect heap.fetch([balance], _ => {}) fails :no_gap(_)
}
