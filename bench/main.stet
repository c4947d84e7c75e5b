// Times the heap on models of several shapes. It only counts the steps, so the time is the heap's.

import remat { Block, BlockHeap }
import ./models { Model, ledger, rollup, tangle, two_histories }

// Fetches each block in turn, and prints what that took.
fn time(title: Str, edit heap: BlockHeap, requests: [Block]) {
  var calculations = 0, drops = 0
  start = Clock.monotonic()
  for block in requests {
    _ = heap.fetch([block], step => if step is :allocate(allocation) {
      calculations += 1
      drops += allocation.dropped.size
    })
  }

  micros = (Clock.monotonic() - start).micros()
  Console.print(
    "{title}: {calculations} calculations, {drops} drops, {micros / 1000} ms, "
      + "{micros / max(calculations, 1)} us a calculation"
  )
}

fn run(name: Str, take model: Model) {
  if not Env.args().all(word => word == name) { return }
  var cold = copy model.heap
  time("{name}, just the last block", edit cold, model.blocks.last_items(1))
  time("{name}, the first 8000 in turn", edit model.heap, model.blocks.first_items(8000))
  time("{name}, 20 at random", edit cold, model.rng.sample(model.blocks, 20))
  time("{name}, half of the region", edit cold, [cold.define(cold.capacity / 2, 1, [])])
}

fn main() {
  run("ledger", ledger(5000, 200, 100))
  run("tangle", tangle(5000, 20_000, 500))
  run("rollup", rollup(5000, 8192))
  run("two_histories", two_histories(5000))
  run("tight_ledger", ledger(60, 50, 20))
  run("tight_rollup", rollup(20, 2048))
}
