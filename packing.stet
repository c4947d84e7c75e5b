// Blocks that are in the room together add up to no more than the room. This file is only here for
// the proofs.

import ./graph { Block, Graph, are_distinct, total_size }
import ./region { Region }

// A block's size if it lies between two offsets, and otherwise 0.
spec fn size_between(region: Region, block: Block, from: Int, to: Int) -> Int {
  place = region.place_of(block) else return 0
  if from <= place.offset and place.offset + place.size <= to { place.size } else { 0 }
}

spec fn total_between(region: Region, blocks: [Block], from: Int, to: Int) -> Int {
  blocks.sum(block => size_between(region, block, from, to))
}

// Each of the other blocks lies wholly below this one or wholly above it.
proof fn split_around(region: Region, others: [Block], block: Block, from: Int, to: Int) {
  require not others.has(block) and size_between(region, block, from, to) > 0
  claim region.place_of(block) is some(place)
    and total_between(region, others, from, to)
      == total_between(region, others, from, place.offset)
        + total_between(region, others, place.offset + place.size, to)

  if others.size > 0 {
    split_around(region, others[..others.size - 1], block, from, to)
  }
}

proof fn blocks_fit_between(region: Region, blocks: [Block], from: Int, to: Int) {
  require are_distinct(blocks) and from <= to
  claim total_between(region, blocks, from, to) <= to - from

  last = blocks.last() else return
  others = blocks[..blocks.size - 1]
  if region.place_of(last) is some(place) and size_between(region, last, from, to) > 0 {
    split_around(region, others, last, from, to)
    blocks_fit_between(region, others, from, place.offset)
    blocks_fit_between(region, others, place.offset + place.size, to)
  } else {
    blocks_fit_between(region, others, from, to)
  }
}

pub proof fn blocks_fit_in_room(graph: Graph, region: Region, blocks: [Block]) {
  require are_distinct(blocks)
  require every block in blocks {
    region.calculated_place(block) is some(place)
      and graph.recipes.get(Int(block))?.size == place.size
  }

  claim total_size(graph.recipes, blocks) <= region.room

  blocks_fit_between(region, blocks, 0, region.room)
}
