// Runs large models through the built package.

import remat { Block, BlockHeap }
import ../bench/models

data Failed { what: Text }

Failed is Shown {
  fn text(self) -> Text { @what }
}

// The time limit is about ten times what this takes, so that a slower machine passes.
fn check(name: Str, edit heap: BlockHeap, wanted: Block, expected_calculations: Int) {
  var calculations = 0
  start = Clock.monotonic()
  _ = heap.fetch([wanted], step => if step is :calculate(_) { calculations += 1 })
  elapsed = Clock.monotonic() - start
  summary = "{name}: {calculations} calculations in {elapsed}"
  if calculations != expected_calculations or elapsed > 40s { fail Failed { what: summary } }
  Console.print(summary)
}

fn main() {
  var ledger = models.ledger(5000, 200, 100)
  check("20,000 blocks with room for 5,000", edit ledger.heap, ledger.blocks[19_999], 20_000)
  check("one block of half the region", edit ledger.heap, ledger.heap.define(250_000, 1, []), 1)

  var chain = BlockHeap.new(1000)
  var last = chain.define(1, 1, [])
  for _ in 1..100_000 { last = chain.define(1, 1, [last]) }
  check("a chain of 100,000", edit chain, last, 100_000)
}
