// One request, of a heap in which some blocks are kept.

import remat { Block, BlockHeap }
import ./tally { Tally }

pub data KeptRequest { heap: BlockHeap, wanted: Block, kept: List<Block> }

pub fn KeptRequest.fetch(edit self) -> Tally {
  var tally = Tally {}
  tally.fetch(edit @heap, [@wanted])
  tally
}

// The same request, with nothing kept.
pub fn KeptRequest.released(self) -> KeptRequest {
  var heap = copy @heap
  for block in @kept { _ = heap.release(block) }
  KeptRequest { heap, wanted: @wanted, kept: [] }
}

pub fn KeptRequest.has_lost_any(self) -> Bool { @kept.any(block => not @heap.is_kept(block)) }
