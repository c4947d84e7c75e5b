// A region that's full of reports, each of which reads many accounts.

import random
import remat { Block, BlockHeap }
import ./tally { Tally }

const report_count = 5000

// A block that costs this much is never chosen.
const dear = 1 << 40

pub data Accounts {
  count: Size = 600,
  // How many of them each report reads.
  inputs: Size,
  // Whether those and the report's cost are drawn at random. Otherwise neighbors read much the
  // same.
  is_shuffled: Bool = false,
  // How many blocks each new one displaces.
  window: Size = 24,
  // How many levels of entries lie behind the accounts. Each reads as many as a report does.
  levels: Size = 0,
  // An account's cost, and how many are discarded before the searches.
  cost: Int = 1,
  discarded: Size = 0,
}

pub fn Accounts.at_random(edit rng: random.Rng) -> Accounts {
  count = [300, 600, 2000][rng.below(3)]
  Accounts {
    count,
    inputs: rng.between(30, 300),
    is_shuffled: rng.chance(0.5),
    window: rng.between(2, [10, 48, 48, 150][rng.below(4)]),
    levels: [0, 0, 1, 3][rng.below(4)],
    cost: [1, 10_000][rng.below(2)],
    discarded: [20, count / 2, count, count][rng.below(4)],
  }
}

pub fn Accounts.fill(self) -> BlockHeap {
  var heap = BlockHeap.new(@count + report_count), rng = random.new(1)
  var accounts = List<Block>()
  for _ in 0..=@levels {
    inputs = min(@inputs, accounts.size)
    accounts = List.filled_by(@count, _ => heap.define(1, @cost, rng.sample(accounts, inputs)))
  }

  _ = heap.fetch(accounts, _ => {})
  for at in 0..report_count {
    report = if @is_shuffled {
      heap.define(1, rng.between(10, 109), rng.sample(accounts, @inputs))
    } else {
      heap.define(1, 10, List.filled_by(@inputs, k => accounts[(at + k) % @count]))
    }

    _ = heap.fetch([report], _ => {})
  }

  // Other work takes their places.
  for account in rng.sample(accounts, @discarded) {
    _ = heap.discard(account)
    _ = heap.fetch([heap.define(1, dear, [])], _ => {})
  }

  heap
}

// Makes room for 50 new blocks.
pub fn Accounts.displace(self, take heap: BlockHeap) -> Tally {
  var tally = Tally {}
  for _ in 0..50 { tally.fetch(edit heap, [heap.define(@window, dear, [])]) }

  tally
}
