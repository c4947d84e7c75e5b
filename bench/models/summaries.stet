// The sum of two summaries of a chain, beside one kept block.

import remat { BlockHeap }
import ./kept_request { KeptRequest }

// The request is for the sum. Beside the kept block, there's only room to work out a summary by
// dropping the chain's end, and then the whole chain is repeated.
pub fn fill(kept_size: Int, chain_length: Size) -> KeptRequest {
  var heap = BlockHeap.new(250 + kept_size)
  figure = heap.define(kept_size, 1, [])
  _ = heap.fetch([figure], _ => {})
  _ = heap.keep(figure)
  var end = heap.define(100, 1, [])
  for _ in 1..chain_length { end = heap.define(100, 1, [end]) }
  summaries = List.filled_by(2, _ => {
    heap.define(1, 1, [heap.define(100, 1, [heap.define(100, 1, [end])])])
  })

  sum = heap.define(1, 1, summaries)
  KeptRequest { heap, wanted: sum, kept: [figure] }
}
