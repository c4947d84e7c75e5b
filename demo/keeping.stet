import remat { Block, BlockHeap }

fn look_up(edit heap: BlockHeap, block: Block) {
  _ = heap.fetch([block], _ => {})  // Perform each step here.
}

fn main() {
  var heap = BlockHeap.new(2000)
  total = heap.define(size: 1000, cost: 1, inputs: [])
  sales = heap.define(size: 1000, cost: 50, inputs: [])
  wages = heap.define(size: 1000, cost: 20, inputs: [])
  report = heap.define(size: 2000, cost: 90, inputs: [])

  look_up(edit heap, total)
  Console.print("kept: {heap.keep(total)}")

  // The wages take the place of the sales, although the total is cheaper.
  for block in [sales, wages] { look_up(edit heap, block) }
  Console.print("kept after two look-ups: {heap.is_kept(total)}")

  // The report needs the whole region, so the total gives way.
  look_up(edit heap, report)
  Console.print("kept after the report: {heap.is_kept(total)}")

  look_up(edit heap, total)
  Console.print("kept again: {heap.keep(total)}")
  Console.print("released: {heap.release(total)}")
}
