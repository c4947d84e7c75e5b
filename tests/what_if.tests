// Changing a figure or a formula drops just the blocks that it makes stale.

import remat { Block, BlockHeap, Placement }

fn blocks(numbers: [Int]) -> List<Block> { numbers.map(number => Block(number)) }

// "2@0..2" is block 2, at offset 0 and of size 2.
fn shown(places: [Placement]) -> Text {
  places.map(place => "{Int(place.block)}@{place.offset}..{place.end()}").join(" ")
}

fn in_memory(heap: BlockHeap) -> Text {
  shown(blocks([0, 1, 2, 3, 4, 5]).filter_map(block => heap.locate(block)))
}

// Returns the steps.
fn fetch(edit heap: BlockHeap, number: Int) -> ignorable List<Text> {
  var lines = List<Text>()
  _ = heap.fetch([Block(number)], step => match step {
    :start_over(dropped) => lines.push("start over: {shown(dropped)}")
    :allocate(allocation) => for victim in allocation.dropped {
      lines.push("drop {shown([victim])}")
    }
    :calculate(work) => lines.push("{shown([work.output])} = {shown(work.inputs)}")
  })

  lines
}

fn revise(edit heap: BlockHeap, numbers: [Int]) -> Text { shown(heap.revise(blocks(numbers))) }

const everything = "0@9..10 1@8..9 2@0..2 3@2..4 4@4..6 5@6..8"

// Blocks 0 and 1 are originals. Block 5 reads 3, which comes from 0 through 2, and 4, which
// reads 1.
fn heap_of_ten() -> BlockHeap {
  var heap = BlockHeap.new(10)
  for _ in 0..2 { _ = heap.add_original(1) }
  for input in [0, 2, 1] { _ = heap.define(2, 1, blocks([input])) }
  _ = heap.define(2, 1, blocks([3, 4]))
  fetch(edit heap, 5)
  expect in_memory(heap) == everything
  heap
}

test "revising an original drops what's calculated from it, and only that is calculated again" {
  var heap = heap_of_ten()
  expect revise(edit heap, [0]) == "2@0..2 3@2..4 5@6..8"
  expect in_memory(heap) == "0@9..10 1@8..9 4@4..6"
  expect revise(edit heap, [0]) == ""
  expect fetch(edit heap, 5) == ["2@6..8 = 0@9..10", "3@0..2 = 2@6..8", "5@2..4 = 3@0..2 4@4..6"]
}

test "a change reaches through a block that's missing" {
  var heap = heap_of_ten()
  expect heap.discard(Block(3))
  expect revise(edit heap, []) == ""
  expect revise(edit heap, [0]) == "2@0..2 5@6..8"
}

test "a calculated block that's named is stale itself, and is reported once and in order" {
  var heap = heap_of_ten()
  expect revise(edit heap, [4, 3, 4]) == "3@2..4 4@4..6 5@6..8"
  expect in_memory(heap) == "0@9..10 1@8..9 2@0..2"
}
