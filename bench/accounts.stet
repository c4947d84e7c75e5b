// A region that's full of reports, each of which reads many accounts.

import random
import remat { BlockHeap }
import ./tally { Tally }

const report_count = 5000

pub data Accounts {
  count: Size = 600,
  // How many of them each report reads.
  inputs: Size,
  // Whether those and the report's cost are drawn at random. Otherwise neighbors read much the
  // same.
  is_shuffled: Bool = false,
  // How many blocks each new one displaces.
  window: Size = 24,
}

pub fn Accounts.fill(self) -> BlockHeap {
  var heap = BlockHeap.new(@count + report_count), rng = random.new(1)
  accounts = List.filled_by(@count, _ => heap.define(1, 1, []))
  _ = heap.fetch(accounts, _ => {})
  for at in 0..report_count {
    report = if @is_shuffled {
      heap.define(1, rng.between(10, 109), rng.sample(accounts, @inputs))
    } else {
      heap.define(1, 10, List.filled_by(@inputs, k => accounts[(at + k) % @count]))
    }

    _ = heap.fetch([report], _ => {})
  }

  heap
}

// Makes room for 50 new blocks, which cost too much to be dropped themselves.
pub fn Accounts.displace(self, take heap: BlockHeap) -> Tally {
  var tally = Tally {}
  for _ in 0..50 {
    tally.fetch(edit heap, [heap.define(@window, 1_000_000, [])])
  }

  tally
}
