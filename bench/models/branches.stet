// What-ifs on one branch at a time, of a firm that has many.

import random
import remat { Block, BlockHeap }
import ./tally { Tally }

// Its sales read the firm's forecast and rates, its costs read the sales, and its profit reads
// both.
data Branch { sales: Block, costs: Block, profit: Block }

pub type Firm { heap: BlockHeap, forecast: Block, rates: Block, branches: List<Branch> }

// Calculates every branch, in a region that holds about `slots` blocks.
pub fn Firm.new(slots: Size, branch_count: Size) -> Firm {
  var heap = BlockHeap.new(slots * 100), rng = random.new(1)
  forecast = heap.add_original(100).placement.block
  rates = heap.define(100, 1_000_000, [forecast])
  branches = List.filled_by(branch_count, _ => {
    sales = heap.define(rng.between(50, 150), rng.between(1, 100), [forecast, rates])
    costs = heap.define(rng.between(50, 150), rng.between(1, 100), [sales])
    profit = heap.define(rng.between(50, 150), rng.between(1, 100), [sales, costs])
    Branch { sales, costs, profit }
  })

  for branch in branches {
    _ = heap.fetch([branch.profit], _ => {})
  }

  Firm { heap, forecast, rates, branches }
}

// Each round makes three changes, and fetches after each. The first gives a block the greatest need
// in the heap, and the second takes that away.
pub fn try_what_ifs(take firm: Firm, rounds: Size) -> Tally {
  var tally = Tally {}, rng = random.new(2)
  edit heap = firm.heap
  actuals = heap.add_original(100).placement.block
  for branch in rng.sample(firm.branches, rounds) {
    tally.drop(heap.redefine(branch.sales, 200, 1, [actuals]))
    tally.fetch(edit heap, [branch.profit])
    tally.drop(heap.redefine(branch.sales, 50, 50, [firm.forecast, firm.rates]))
    tally.fetch(edit heap, [branch.profit])
    tally.drop(heap.revise([branch.costs]))
    tally.fetch(edit heap, [branch.profit])
  }

  tally
}

// Changes the forecast, and then fetches every branch.
pub fn revise_everything(take firm: Firm) -> Tally {
  var tally = Tally {}
  tally.drop(firm.heap.revise([firm.forecast]))
  for branch in firm.branches { tally.fetch(edit firm.heap, [branch.profit]) }
  tally
}
