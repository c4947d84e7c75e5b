// A region that's full of reports on a few product lines, whose long histories have all been
// dropped. Every window then costs about the same, so a search can rule few of them out.

import random
import remat { Block, BlockHeap }
import ./tally { Interrupted, Tally }

const report_size = 100

// What the caller does between searches. Either upset makes the heap forget the reports' prices.
pub type Upset = calm | discard | failed_step

pub data Reports {
  // The reports are on each line in turn.
  lines: Size,
  count: Size,
  // How many blocks the lines' histories have together.
  history: Size,
  // How many reports each new block displaces.
  window: Size,
  // How many months of its own line each month reads.
  reach: Size = 1,
  // Whether each report is on a later month than the last, so that no two have the same history.
  is_monthly: Bool = false,
  // Whether a long run of tiny blocks follows the reports.
  has_crumbs: Bool = false,
  upset: Upset = :calm,
}

pub fn Reports.at_random(edit rng: random.Rng) -> Reports {
  Reports {
    lines: [1, 2, 3, 7][rng.below(4)],
    count: rng.between(3000, 5000),
    history: [5000, 12_000][rng.below(2)],
    window: [1, 2, 5][rng.below(3)],
    reach: rng.between(1, 2),
    is_monthly: rng.chance(0.3),
    has_crumbs: rng.chance(0.3),
    upset: Upset.all[rng.below(Upset.all.size)],
  }
}

// Every report reads the rates too.
pub data Office { heap: BlockHeap, rates: Block, lines: List<List<Block>> }

fn Office.add(edit self, size: Int, cost: Int, inputs: [Block]) -> Block {
  block = @heap.define(size, cost, inputs)
  _ = @heap.fetch([block], _ => {})
  block
}

// Calculates a line's next month, and discards the one that's no longer read.
fn Office.advance(edit self, line: Size, reach: Size) {
  month = @add(report_size, 1, @lines[line])
  @lines[line].push(month)
  if @lines[line].size > reach { _ = @heap.discard(@lines[line].remove(0)) }
}

pub fn Reports.fill(self) -> Office {
  var heap = BlockHeap.new((@count + @lines * @reach + 2) * report_size)
  rates = heap.define(1, 1, [])
  var office = Office { heap, rates, lines: List.filled(@lines, List<Block>()) }
  for at in 0..@history { office.advance(at % @lines, @reach) }
  for at in 0..@count {
    if @is_monthly { office.advance(at % @lines, @reach) }
    _ = office.add(report_size, 1, office.lines[at % @lines] + [rates])
  }

  if @has_crumbs {
    for _ in 0..60 { _ = office.add(1, 0, []) }
  }

  // Other work takes the lines' places.
  for month in office.lines.flat_map(line => line) {
    _ = office.heap.discard(month)
    _ = office.add(report_size, 1_000_000, [])
  }

  office
}

// Makes room for some new blocks, which cost too much to be dropped themselves.
pub fn Reports.displace(self, take office: Office) -> Tally {
  var tally = Tally {}
  edit heap = office.heap
  for _ in 0..40 {
    tally.fetch(edit heap, [office.rates])
    block = heap.define(@window * report_size, 1_000_000, [])
    match @upset {
      :calm => {}
      :discard => _ = heap.discard(office.rates)
      :failed_step => _ = heap.fetch([block], _ => fail Interrupted {}) catch Interrupted(_) { [] }
    }

    tally.fetch(edit heap, [block])
  }

  tally
}
