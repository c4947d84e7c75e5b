// Look-ups in the ten-year model, while some of its figures are on screen.

import random
import remat { Block, BlockHeap }
import ./tally { Tally }
import ./ten_years { TenYears, Shape }

pub data Screen { heap: BlockHeap, figures: List<Block>, shown: List<Block> }

// Calculates every month, and the last year's totals.
fn calculated_model(shape: Shape, edit rng: random.Rng) -> TenYears {
  var model = TenYears.new(shape, edit rng)
  for blocks in model.reported + [model.totals[9]] {
    _ = model.heap.fetch(blocks, _ => {})
  }

  model
}

fn Screen.showing(take model: TenYears, take shown: List<Block>) -> Screen {
  for block in shown { _ = model.heap.keep(block) }
  Screen { heap: model.heap, figures: model.calculated, shown }
}

// It keeps the last year's totals, and some other blocks that are in memory.
pub fn Screen.new(shape: Shape, other_count: Size) -> Screen {
  var rng = random.new(shape.seed)
  model = calculated_model(shape, edit rng)
  in_memory = model.calculated.filter(block => model.heap.locate(block) is not none)
  shown = model.totals[9] + rng.sample(in_memory, other_count)
  Screen.showing(model, shown)
}

// It keeps the largest blocks that are in memory.
pub fn Screen.of_largest(shape: Shape, count: Size) -> Screen {
  var rng = random.new(shape.seed)
  model = calculated_model(shape, edit rng)
  places = model.calculated.filter_map(block => model.heap.locate(block))
  largest = places.sorted_by(place => place.size).last_items(count).map(place => place.block)
  Screen.showing(model, largest)
}

pub fn Screen.lost_count(self) -> Int { @shown.count(block => not @heap.is_kept(block)) }

pub fn Screen.figures_to_look_up(self, count: Size) -> List<Block> {
  var rng = random.new(2)
  rng.sample(@figures, count)
}

pub fn Screen.look_up(edit self, count: Size) -> Tally {
  var tally = Tally {}
  for block in @figures_to_look_up(count) { tally.fetch(edit @heap, [block]) }
  tally
}

// Each report reads one figure, and is drawn up in `stages`, each of which reads the one before.
pub fn Screen.report(edit self, count: Size, size: Int, stages: Size) -> Tally {
  var tally = Tally {}, rng = random.new(3)
  for figure in rng.sample(@figures, count) {
    var report = figure
    for _ in 0..stages { report = @heap.define(size, 1, [report]) }
    tally.fetch(edit @heap, [report])
  }

  tally
}

// Each chart reads a figure that's on screen, so it takes just one calculation.
pub fn Screen.chart(edit self, count: Size, size: Int) -> Tally {
  var tally = Tally {}
  for at in 0..count {
    tally.fetch(edit @heap, [@heap.define(size, 1, [@shown[at % @shown.size]])])
  }

  tally
}
