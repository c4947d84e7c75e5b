// A region that's full of reports on a few product lines, whose long histories have all been
// dropped. Every window then costs about the same, so a search can rule few of them out.

import remat { Block, BlockHeap }
import ./tally { Tally }

const report_size = 100

pub data Reports {
  // The reports are on each line in turn.
  lines: Size,
  count: Size,
  // How many blocks the lines' histories have together.
  history: Size,
  // How many reports each new block displaces.
  window: Size,
}

// Returns a heap with just the reports in memory.
pub fn Reports.fill(self) -> BlockHeap {
  var heap = BlockHeap.new((@count + @lines) * report_size), tally = Tally {}
  var latest = List.filled_by(@lines, _ => heap.define(report_size, 1, []))
  for at in @lines..@history {
    before = latest[at % @lines]
    latest[at % @lines] = heap.define(report_size, 1, [before])
    tally.fetch(edit heap, [latest[at % @lines]])
    _ = heap.discard(before)
  }

  for at in 0..@count {
    tally.fetch(edit heap, [heap.define(report_size, 1, [latest[at % @lines]])])
  }

  for block in latest { _ = heap.discard(block) }
  heap
}

// Makes room for some new blocks, which cost too much to be dropped themselves.
pub fn Reports.displace(self, take heap: BlockHeap) -> Tally {
  var tally = Tally {}
  for _ in 0..40 {
    tally.fetch(edit heap, [heap.define(@window * report_size, 1_000_000, [])])
  }

  tally
}
