// What the tests of a whole heap share, including one way to write out its steps.

import remat { Block, BlockHeap, Placement, Step }

// What a caller's `perform` fails with.
pub data Interrupted {}

pub fn blocks(numbers: [Int]) -> List<Block> { numbers.map(number => Block(number)) }

// "2@4..6" is block 2, at offset 4 and of size 2.
pub fn shown(places: [Placement]) -> Text {
  places.map(place => "{Int(place.block)}@{place.offset}..{place.end()}").join(" ")
}

// "drop 1@0..2, 3@0..1 = 2@4..6" drops block 1, and then calculates block 3 from block 2.
pub fn shown_steps(steps: [Step]) -> Text {
  var parts = List<Text>()
  for step in steps {
    match step {
      :start_over(dropped) => parts.push("start over {shown(dropped)}")
      :allocate(allocation) => for victim in allocation.dropped {
        parts.push("drop {shown([victim])}")
      }
      :calculate(work) if work.inputs.is_empty() => parts.push(shown([work.output]))
      :calculate(work) => parts.push("{shown([work.output])} = {shown(work.inputs)}")
    }
  }

  parts.join(", ")
}

// Returns the steps, which a preview has to give too.
fn fetch_steps(edit heap: BlockHeap, wanted: [Block]) -> List<Step> {
  previewed = heap.preview(wanted)
  var steps = List<Step>()
  _ = heap.fetch(wanted, step => steps.push(step))
  expect steps == previewed
  steps
}

// Fetches some blocks, and writes out the steps.
pub fn fetch(edit heap: BlockHeap, wanted: [Block]) -> ignorable Text {
  shown_steps(fetch_steps(edit heap, wanted))
}

// Fetches a block, and counts the calculations.
pub fn calculation_count(edit heap: BlockHeap, wanted: Block) -> Int {
  fetch_steps(edit heap, [wanted]).count(step => step is :calculate(_))
}

pub fn keep(edit heap: BlockHeap, numbers: [Int]) {
  for block in blocks(numbers) { expect heap.keep(block) }
}

pub fn kept_among(heap: BlockHeap, numbers: [Int]) -> List<Int> {
  numbers.filter(number => heap.is_kept(Block(number)))
}

// Each block has size 1 and no inputs, and its offset is its number.
pub fn full_heap(costs: [Int]) -> BlockHeap {
  var heap = BlockHeap.new(costs.size)
  for cost in costs { fetch(edit heap, [heap.define(1, cost, [])]) }
  heap
}
