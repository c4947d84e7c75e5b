// A ten-year monthly planning model, and the requests that a caller makes of it.
//
// Each of its 120 months has the same 300 lines. A line reads one of 100 originals and up to three
// earlier lines of its month, and a third of them read their own line of the month before too. The
// last 20 lines are reported each month, and totaled each year.

import random
import remat { Block, BlockHeap }
import ./tally { Tally }

const original_count = 100
const line_count = 300
const reported_lines = 20
const smallest = 8 * 1024
const largest = 1024 * 1024

pub data Shape {
  // The region has room for about this many calculated blocks.
  slots: Size,
  seed: Int = 1,
  // Whether each doubling of size is as likely as the next, so that most lines are small.
  is_skewed: Bool = false,
  // How far back in its month a line may read.
  reach: Size = 300,
}

// A line is the same in every month.
data Line { size: Int, cost: Int, original: Int, earlier: List<Int>, carries_over: Bool }

fn random_size(shape: Shape, edit rng: random.Rng) -> Int {
  if not shape.is_skewed { return rng.between(smallest, largest) }
  low = smallest << rng.below(7)
  rng.between(low, 2 * low)
}

fn random_line(shape: Shape, edit rng: random.Rng, number: Size) -> Line {
  readable = List.filled_by(min(number, shape.reach), at => max(number - shape.reach, 0) + at)
  Line {
    size: random_size(shape, edit rng),
    cost: rng.between(1, 10_000),
    original: rng.below(original_count),
    earlier: rng.sample(readable, min(rng.between(1, 3), number)),
    carries_over: rng.below(3) == 0,
  }
}

pub data TenYears {
  heap: BlockHeap,
  // The last lines of each month, and their totals for each year.
  reported: List<List<Block>> = [],
  totals: List<List<Block>> = [],
  calculated: List<Block> = [],
}

fn TenYears.define(edit self, line: Line, inputs: [Block]) -> Block {
  block = @heap.define(line.size, line.cost, inputs)
  @calculated.push(block)
  block
}

pub fn TenYears.new(shape: Shape, edit rng: random.Rng) -> TenYears {
  lines = List.filled_by(line_count, number => random_line(shape, edit rng, number))
  original_sizes = List.filled_by(original_count, _ => random_size(shape, edit rng))
  room = lines.sum(line => line.size) * shape.slots / lines.size
  var model = TenYears { heap: BlockHeap.new(original_sizes.sum() + room) }
  originals = original_sizes.map(size => model.heap.add_original(size).placement.block)

  var previous = List<Block>()
  for _ in 0..10 {
    for _ in 0..12 {
      var month = List<Block>()
      for number, line in lines {
        var inputs: List<Block> = [originals[line.original]]
        for other in line.earlier { inputs.push(month[other]) }
        if line.carries_over and not previous.is_empty() { inputs.push(previous[number]) }
        month.push(model.define(line, inputs))
      }

      model.reported.push(copy month.last_items(reported_lines))
      previous = month
    }

    var totals = List<Block>()
    for number, line in lines.last_items(reported_lines) {
      totals.push(model.define(line, model.reported.last_items(12).map(month => month[number])))
    }

    model.totals.push(totals)
  }

  model
}

// Makes the model and all of the requests, and reports the tally so far after each phase.
pub fn run(shape: Shape, report: fn(Str, Tally)) {
  var rng = random.new(shape.seed), tally = Tally {}
  var model = TenYears.new(shape, edit rng)
  report("defining", tally)

  for month in model.reported {
    for block in month { tally.fetch(edit model.heap, [block]) }
  }

  report("months", tally)

  for totals in model.totals { tally.fetch(edit model.heap, totals) }
  report("years", tally)

  for _ in 0..500 {
    tally.fetch(edit model.heap, [model.calculated[rng.below(model.calculated.size)]])
  }

  report("at random", tally)

  for _ in 0..10 {
    block = model.heap.define(model.heap.capacity / 20, rng.between(1, 10_000), [])
    tally.fetch(edit model.heap, [block])
  }

  report("large blocks", tally)
}
