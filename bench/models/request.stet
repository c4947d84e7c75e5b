// One request, of a heap in which some blocks are kept.

import remat { Block, BlockHeap }
import ./tally { Tally }

pub data Request { heap: BlockHeap, wanted: Block, kept: List<Block> }

pub fn Request.fetch(edit self) -> Tally {
  var tally = Tally {}
  tally.fetch(edit @heap, [@wanted])
  tally
}

// The same request, with nothing kept.
pub fn Request.released(self) -> Request {
  var heap = copy @heap
  for block in @kept { _ = heap.release(block) }
  Request { heap, wanted: @wanted, kept: [] }
}

pub fn Request.has_lost_any(self) -> Bool { @kept.any(block => not @heap.is_kept(block)) }
