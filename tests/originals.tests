// A late original has to leave room for every block that has been calculated.

import remat { Block, BlockHeap }

const sales = Block(0)
const total = Block(1)

// The sales need 6, and the total needs 8.
fn heap_of_ten() -> BlockHeap {
  var heap = BlockHeap.new(10)
  expect heap.define(6, 1, []) == sales
  expect heap.define(2, 1, [sales]) == total
  heap
}

fn fetch(edit heap: BlockHeap, block: Block) {
  _ = heap.fetch([block], _ => {})
}

test "an original that would cost us a result is refused, and changes nothing" {
  var heap = heap_of_ten()
  fetch(edit heap, total)
  expect heap.add_original(3) fails _
  expect heap.locate(sales)?.offset == 0 and heap.locate(total)?.offset == 6
  expect Int(heap.define(1, 1, [])) == 2
}
