// Times the heap on models of several shapes. An argument names the one to run.

import remat { Block, BlockHeap }
import ./models/patterns { Model, chain, ledger, rollup, tangle, two_histories }
import ./models/tally { Tally, time }

fn time_each(title: Str, edit heap: BlockHeap, requests: [Block]) {
  time(title, () => {
    var tally = Tally {}
    for block in requests { tally.fetch(edit heap, [block]) }
    tally
  })
}

fn is_chosen(name: Str) -> Bool { Env.args().all(word => word == name) }

fn run<E>(name: Str, build: fn() -> Model fails E) {
  if not is_chosen(name) { return }
  var model = build()
  var cold = copy model.heap, tidy = copy model.heap
  time_each("{name}, just the last block", edit cold, model.blocks.last_items(1))
  time_each("{name}, the first 8000 in turn", edit model.heap, model.blocks.first_items(8000))
  time_each("{name}, 20 at random", edit cold, model.rng.sample(model.blocks, 20))
  time_each("{name}, half of the region", edit cold, [cold.define(cold.capacity / 2, 1, [])])
  time("{name}, the first 8000 with discards", () => {
    var tally = Tally {}
    for at, block in model.blocks.first_items(8000) {
      tally.fetch(edit tidy, [block])
      if at >= 500 { _ = tidy.discard(model.blocks[at - 500]) }
    }

    tally
  })
}

fn run_tiny() {
  if not is_chosen("tiny") { return }
  time("tiny, 100,000 heaps of three blocks", () => {
    var tally = Tally {}
    for _ in 0..100_000 {
      var heap = BlockHeap.new(3000)
      prices = heap.add_original(1000).placement.block
      sales = heap.define(1000, 50, [prices])
      tax = heap.define(1000, 2, [prices])
      profit = heap.define(1000, 1, [sales])
      for block in [tax, profit, tax] { tally.fetch(edit heap, [block]) }
    }

    tally
  })
}

fn main() {
  run("ledger", () => ledger(5000, 200, 100))
  run("tangle", () => tangle(5000, 20_000, 500))
  run("rollup", () => rollup(5000, 8192))
  run("two_histories", () => two_histories(5000))
  run("chain", () => chain(1000, 100_000))
  run("long_ledger", () => ledger(5000, 2000, 100))
  run("wide_histories", () => two_histories(30_000))
  run("tight_ledger", () => ledger(60, 50, 20))
  run("tight_rollup", () => rollup(20, 2048))
  run_tiny()
}
