// Models of several shapes, for timing.

import random
import remat { Block, BlockHeap }

pub data Model { heap: BlockHeap, blocks: List<Block> = [], rng: random.Rng = random.new(1) }

// Sizes run from 50 to 150, so a region holds about `slots` blocks.
fn Model.new(slots: Size) -> Model { Model { heap: BlockHeap.new(slots * 100) } }

fn Model.add(edit self, inputs: [Block]) -> Block {
  block = @heap.define(@rng.between(50, 150), @rng.between(1, 100), inputs)
  @blocks.push(block)
  block
}

// Each line of each month reads the line above it, and two lines of the month before.
pub fn ledger(slots: Size, months: Size, lines: Size) -> Model {
  var model = Model.new(slots), previous = List<Block>()
  for _ in 0..months {
    var month = List<Block>()
    for line in 0..lines {
      var inputs = copy month.last_items(1)
      if not previous.is_empty() {
        inputs.extend([previous[line], previous[model.rng.below(lines)]])
      }

      month.push(model.add(inputs))
    }

    previous = month
  }

  model
}

// Figures are added up in pairs, one level at a time.
pub fn rollup(slots: Size, leaves: Size) -> Model {
  var model = Model.new(slots)
  var level = List.filled_by(leaves, _ => model.add([]))
  while level.size > 1 { level = level.chunks(2).map(pair => model.add(pair)) }
  model
}

// Each block reads up to three of the `reach` blocks before it.
pub fn tangle(slots: Size, count: Size, reach: Size) -> Model {
  var model = Model.new(slots)
  for _ in 0..count {
    recent = model.blocks.last_items(reach)
    _ = model.add(model.rng.sample(recent, min(3, recent.size)))
  }

  model
}

// The worst case for pricing: every resident block leads to one of two long dropped histories.
pub fn two_histories(slots: Size) -> Model {
  var model = Model.new(slots)
  var ends = [model.add([]), model.add([])]
  for at in 0..slots { ends[at % 2] = model.add([ends[at % 2]]) }
  model.blocks.clear()
  for at in 0..slots { _ = model.add([ends[at % 2]]) }
  model
}

// Each block reads the one before it. They all have the same size and cost, so many windows tie.
pub fn chain(slots: Size, count: Size) -> Model {
  var model = Model.new(slots)
  for _ in 0..count {
    model.blocks.push(model.heap.define(100, 1, model.blocks.last_items(1)))
  }

  model
}
