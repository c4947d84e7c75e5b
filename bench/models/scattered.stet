// A monthly model, in a region that's full of small blocks, of which 500 are kept.

import random
import remat { Block, BlockHeap }
import ./kept_request { KeptRequest }

pub data Scattered {
  // How far it is from one kept block to the next.
  spacing: Size,
  months: Size,
  lines: Size,
  line_size: Size,
}

// A month takes up to half of the region.
pub fn Scattered.at_random(edit rng: random.Rng) -> Scattered {
  line_size = rng.between(4, 30)
  lines = rng.between(1000, 2500) / line_size
  Scattered { spacing: rng.between(6, 10), months: rng.between(20, 30), lines, line_size }
}

// The request is for the last month's first line. Each line reads two of the month before.
pub fn Scattered.fill(self) -> KeptRequest {
  var heap = BlockHeap.new(5000)
  for at in 0..5000 {
    _ = heap.fetch([heap.define(1, 1 + 7919 * at % 1000, [])], _ => {})
  }

  kept = List.filled_by(500, at => Block(at * @spacing))
  for block in kept { _ = heap.keep(block) }

  var month = List.filled_by(@lines, _ => heap.define(@line_size, 10, []))
  for _ in 1..@months {
    month = List.filled_by(@lines, line => {
      heap.define(@line_size, 10, [month[2 * line % @lines], month[(2 * line + 1) % @lines]])
    })
  }

  KeptRequest { heap, wanted: month[0], kept }
}
