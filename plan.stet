// The drops and calculations that meet a request, and what makes them safe to carry out.

import ./graph { Block, Graph }
import ./region { Placement, Scene, are_apart }

// Where a block is calculated, once the plan's drops before `drops_end` have been made.
pub data Move { block: Block, offset: Size, drops_end: Size }

pub type Plan {
  pub readonly moves: List<Move> = [],
  pub readonly drops: List<Block> = [],
  // How many of the first drops are there to start over, and not to make room.
  pub readonly cleared_count: Size = 0,
  // The scene that it was made for.
  pub readonly start: ProofOnly<Scene>,
  // The scene before each move's drops, and then the one after the last move.
  pub readonly scenes: ProofOnly<List<Scene>>,
}
  claim @scenes.size == @moves.size + 1

pub spec fn Plan.end(self) -> Scene { @scenes[@moves.size] }

// Where a move's drops begin.
pub spec fn Plan.drops_before(self, at: Int) -> Int {
  require 0 <= at <= @moves.size

  if at == 0 { @cleared_count } else { @moves[at - 1].drops_end }
}

pub spec fn Plan.is_safe(self, graph: Graph, room: Int) -> Bool {
  @drops_before(@moves.size) == @drops.size
    and @cleared_count <= @drops.size
    and are_dropped(@start, @drops[..@cleared_count], @scenes[0])
    and every at, move in @moves {
      @drops_before(at) <= move.drops_end <= @drops.size
        and is_safe_move(
          graph,
          room,
          @scenes[at],
          @drops[@drops_before(at)..move.drops_end],
          move.block,
          move.offset,
          @scenes[at + 1],
        )
    }
}

// Whether each block is there to be dropped, and is dropped once.
pub spec fn can_drop(scene: Scene, drops: [Block]) -> Bool {
  every i, block in drops {
    scene.has(block) and every j in 0..i { drops[j] != block }
  }
}

pub spec fn are_dropped(before: Scene, drops: [Block], after: Scene) -> Bool {
  can_drop(before, drops) and every block: Block {
    after.get(block) == if drops.has(block) { none } else { before.get(block) }
  }
}

// A missing block is put in the room. Just the blocks that overlap it are dropped, and its
// dependencies are all among the rest.
pub spec fn is_safe_move(
  graph: Graph,
  room: Int,
  before: Scene,
  drops: [Block],
  block: Block,
  offset: Size,
  after: Scene,
) -> Bool {
  opaque
  if not graph.is_calculated(block) { return false }
  recipe = graph.recipes[Int(block)]
  place = Placement { block, offset, size: recipe.size }
  offset + recipe.size <= room
    and not before.has(block)
    and can_drop(before, drops)
    and (every input in recipe.dependencies { before.has(input) and not drops.has(input) })
    and every other: Block {
      (if before.get(other) is some(there) { drops.has(other) != are_apart(there, place) })
        and after.get(other)
          == if other == block {
            place
          } else if drops.has(other) {
            none
          } else {
            before.get(other)
          }
    }
}

// Makes a plan that has only the drops, if any, that start over.
pub fn Plan.new(start: ProofOnly<Scene>, take drops: List<Block>, after: ProofOnly<Scene>) -> Plan {
  Plan { cleared_count: drops.size, drops, start, scenes: proof_only([after]) }
}

pub inline fn Plan.add_move(
  edit self,
  drops: [Block],
  block: Block,
  offset: Size,
  after: ProofOnly<Scene>,
) {
  claim @drops == old @drops + drops
  claim identical(@start, old @start) and identical(@end(), after)
  claim every graph: Graph {
    every room: Size {
      if (old self).is_safe(graph, room)
          and is_safe_move(graph, room, (old self).end(), drops, block, offset, after) {
        @is_safe(graph, room)
      }
    }
  }

  @drops.extend(drops)
  @moves.push(Move { block, offset, drops_end: @drops.size })
  @scenes = proof_only(@scenes + [after])
}
