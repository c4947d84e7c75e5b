// Runs large models through the built package.

import remat { Block, BlockHeap }
import ../bench/models
import ../bench/tally { Tally }
import ../bench/ten_years { Shape }

data Failed { what: Text }

Failed is Shown {
  fn text(self) -> Text { @what }
}

// The time limits are about ten times what these take, so that a slower machine passes.
fn check(name: Str, edit heap: BlockHeap, wanted: Block, expected_calculations: Int) {
  var calculations = 0
  start = Clock.monotonic()
  _ = heap.fetch([wanted], step => if step is :calculate(_) { calculations += 1 })
  elapsed = Clock.monotonic() - start
  summary = "{name}: {calculations} calculations in {elapsed}"
  if calculations != expected_calculations or elapsed > 40s { fail Failed { what: summary } }
  Console.print(summary)
}

// The hashes cover every step, and come from the package as it was before it was tuned.
fn check_ten_years(shape: Shape, expected_hash: u64) {
  var last = Tally {}
  start = Clock.monotonic()
  ten_years.run(shape, (_, tally) => last = tally)
  elapsed = Clock.monotonic() - start
  summary = "ten years with room for {shape.slots}: {last}, in {elapsed}"
  if last.hash != expected_hash or elapsed > 3m { fail Failed { what: summary } }
  Console.print(summary)
}

fn main() {
  check_ten_years(Shape { slots: 5000 }, 10560441649084118658)
  check_ten_years(Shape { slots: 1000 }, 18339749887967058342)
  check_ten_years(Shape { slots: 5000, is_skewed: true }, 3465538624130835651)
  check_ten_years(Shape { slots: 5000, reach: 10 }, 15128592055032266013)

  var ledger = models.ledger(5000, 200, 100)
  check("20,000 blocks with room for 5,000", edit ledger.heap, ledger.blocks[19_999], 20_000)
  check("one block of half the region", edit ledger.heap, ledger.heap.define(250_000, 1, []), 1)

  var chain = BlockHeap.new(1000)
  var last = chain.define(1, 1, [])
  for _ in 1..100_000 { last = chain.define(1, 1, [last]) }
  check("a chain of 100,000", edit chain, last, 100_000)
}
