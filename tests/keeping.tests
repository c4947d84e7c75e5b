// Keeping the blocks that a caller is coming back to.

import remat { Block, BlockHeap, Placement, Step }

fn blocks(numbers: [Int]) -> List<Block> { numbers.map(number => Block(number)) }

fn numbers_of(places: [Placement]) -> List<Int> { places.map(place => Int(place.block)) }

// "3@1" calculates block 3 at offset 1.
fn shown(steps: [Step]) -> Text {
  var parts = List<Text>()
  for step in steps {
    match step {
      :start_over(dropped) => parts.push("start over {numbers_of(dropped)}")
      :allocate(allocation) => for number in numbers_of(allocation.dropped) {
        parts.push("drop {number}")
      }
      :calculate(work) => parts.push("{Int(work.output.block)}@{work.output.offset}")
    }
  }

  parts.join(", ")
}

// Returns the steps, which a preview has to give too.
fn fetch(edit heap: BlockHeap, number: Int) -> ignorable Text {
  previewed = heap.preview([Block(number)])
  var steps = List<Step>()
  _ = heap.fetch([Block(number)], step => steps.push(step))
  expect steps == previewed
  shown(steps)
}

fn keep(edit heap: BlockHeap, numbers: [Int]) {
  for block in blocks(numbers) { expect heap.keep(block) }
}

fn kept_among(heap: BlockHeap, numbers: [Int]) -> List<Int> {
  numbers.filter(number => heap.is_kept(Block(number)))
}

// Each block has size 1 and no inputs, and its offset is its number.
fn full_heap(costs: [Int]) -> BlockHeap {
  var heap = BlockHeap.new(costs.size)
  for cost in costs { fetch(edit heap, Int(heap.define(1, cost, []))) }
  heap
}

// Block 3 is missing.
fn heap_of_three() -> BlockHeap {
  var heap = full_heap([1, 5, 9])
  _ = heap.define(1, 7, [])
  heap
}

test "a block that's kept twice is released once, and is then ordinary" {
  var heap = heap_of_three()
  keep(edit heap, [0, 0])
  expect kept_among(heap, [0, 1, 2, 3]) == [0]
  expect heap.release(Block(0))
  expect not heap.release(Block(0))
  expect heap.locate(Block(0))?.offset == 0
  expect fetch(edit heap, 3) == "drop 0, 3@0"
}

test "a kept block that's discarded comes back as an ordinary one" {
  var heap = heap_of_three()
  keep(edit heap, [0])
  expect heap.discard(Block(0))
  expect not heap.is_kept(Block(0))
  expect fetch(edit heap, 0) == "0@0"
  expect fetch(edit heap, 3) == "drop 0, 3@0"
}

test "a kept block is dropped when it's stale" {
  var heap = heap_of_three()
  keep(edit heap, [0, 1, 2])
  expect numbers_of(heap.revise([Block(0)])) == [0]
  expect numbers_of(heap.redefine(Block(1), 1, 5, [])) == [1]
  expect heap.redefine(Block(2), 4, 1, []) fails remat.NeedTooLarge { .. }
  for number in [0, 1] { fetch(edit heap, number) }
  expect kept_among(heap, [0, 1, 2]) == [2]
}

test "a late original drops the kept block that lies in its place" {
  var heap = heap_of_three()
  keep(edit heap, [1, 2])
  expect numbers_of(heap.add_original(1).dropped) == [2]
  expect kept_among(heap, [1, 2]) == [1]
}
