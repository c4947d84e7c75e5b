// A ten-year monthly planning model, and the requests that a caller makes of it.

import random
import remat { Block, BlockHeap, Step }

const original_count = 100
const reported_lines = 20
const smallest = 8 * 1024
const largest = 1024 * 1024

// The region has room for about `slots` calculated blocks.
pub data Shape { slots: Size, seed: Int, years: Size = 10, lines: Size = 300 }

// What a caller was told to do. The hash covers every placement in every step.
pub data Tally { calculations: Int = 0, drops: Int = 0, refusals: Int = 0, hash: u64 = 0 }

Tally is Shown {
  fn text(self) -> Text {
    "{@calculations} calculations, {@drops} drops, {@refusals} refusals, hash {@hash}"
  }
}

fn Tally.mix(edit self, place: remat.Placement) {
  @hash = (@hash.rotate_left(5) ^ u64(place.offset + Int(place.block))) *% 0x517c_c1b7_2722_0a95
}

fn Tally.record(edit self, step: Step) {
  match step {
    :allocate(allocation) => {
      @drops += allocation.dropped.size
      for victim in allocation.dropped { @mix(victim) }
    }
    :calculate(work) => {
      @calculations += 1
      for input in work.inputs { @mix(input) }
      @mix(work.output)
    }
  }
}

fn Tally.fetch(edit self, edit heap: BlockHeap, wanted: [Block]) {
  _ = heap.fetch(wanted, step => @record(step)) catch _ {
    @refusals += 1
    return
  }
}

// A line is the same in every month.
data Line { size: Int, cost: Int, original: Int, earlier: List<Int>, carries_over: Bool }

fn random_line(edit rng: random.Rng, number: Size) -> Line {
  Line {
    size: rng.between(smallest, largest),
    cost: rng.between(1, 10_000),
    original: rng.below(original_count),
    earlier: rng.sample(List.filled_by(number, line => line), min(rng.between(1, 3), number)),
    carries_over: rng.below(3) == 0,
  }
}

data Model {
  heap: BlockHeap,
  // The last lines of each month, and their totals for each year.
  reported: List<List<Block>> = [],
  totals: List<List<Block>> = [],
  calculated: List<Block> = [],
}

fn Model.define(edit self, line: Line, inputs: [Block]) -> Block {
  block = @heap.define(line.size, line.cost, inputs)
  @calculated.push(block)
  block
}

fn Model.new(shape: Shape, edit rng: random.Rng) -> Model {
  lines = List.filled_by(shape.lines, number => random_line(edit rng, number))
  original_sizes = List.filled_by(original_count, _ => rng.between(smallest, largest))
  room = lines.sum(line => line.size) * shape.slots / lines.size
  var model = Model { heap: BlockHeap.new(original_sizes.sum() + room) }
  originals = original_sizes.map(size => model.heap.add_original(size).placement.block)

  var previous = List<Block>()
  for _ in 0..shape.years {
    for _ in 0..12 {
      var month = List<Block>()
      for number, line in lines {
        var inputs: List<Block> = [originals[line.original]]
        for other in line.earlier { inputs.push(month[other]) }
        if line.carries_over and not previous.is_empty() { inputs.push(previous[number]) }
        month.push(model.define(line, inputs))
      }

      model.reported.push(copy month.last_items(reported_lines))
      previous = month
    }

    var totals = List<Block>()
    for number, line in lines.last_items(reported_lines) {
      totals.push(model.define(line, model.reported.last_items(12).map(month => month[number])))
    }

    model.totals.push(totals)
  }

  model
}

// Makes the model and all of the requests, and reports the tally so far after each phase.
pub fn run(shape: Shape, report: fn(Str, Tally)) {
  var rng = random.new(shape.seed), tally = Tally {}
  var model = Model.new(shape, edit rng)
  report("defining", tally)

  for month in model.reported {
    for block in month { tally.fetch(edit model.heap, [block]) }
  }

  report("months", tally)

  for totals in model.totals { tally.fetch(edit model.heap, totals) }
  report("years", tally)

  for _ in 0..500 {
    tally.fetch(edit model.heap, [model.calculated[rng.below(model.calculated.size)]])
  }

  report("at random", tally)

  for _ in 0..10 {
    block = model.heap.define(model.heap.capacity / 20, rng.between(1, 10_000), [])
    tally.fetch(edit model.heap, [block])
  }

  report("large blocks", tally)
}
