// This file is only here for its proofs. The package's users can't import it.

import ./remat { Block, BlockHeap, Placement, Step }

pub proof fn blocks_stay_in_the_region(heap: BlockHeap, block: Block) {
  claim if heap.locate(block) is some(place) { place.offset + place.size <= heap.capacity }
}

pub proof fn blocks_never_share_memory(heap: BlockHeap, first: Block, second: Block) {
  claim if first != second and heap.locate(first) is some(a) and heap.locate(second) is some(b) {
    a.offset + a.size <= b.offset or b.offset + b.size <= a.offset
  }
}

pub data GaveUp {}

// `fetch` takes a closure, so its claims are proved for this one, which may fail at any step.
pub fn fetch_until(edit heap: BlockHeap, wanted: [Block], fatal: Step) -> List<Placement> {
  claim terminates

  heap.fetch(wanted, step => if step == fatal { fail GaveUp {} })
}
