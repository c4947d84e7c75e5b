// The room that originals have to leave, so that what has been calculated can be calculated again.

import ./graph { Block, Graph, Length }

// How much room a block takes together with its dependencies.
pub data Need { block: Block, size: Length }

const group_size = 128

// The needs of some consecutive blocks, with 0 for one that hasn't been calculated. When the
// greatest need falls, the next is found by looking into just one group.
type Group { needs: List<Size> = [], greatest: Size = 0 }
  claim @needs.size <= group_size and every need in @needs { need <= @greatest }
  claim @greatest == 0 or @needs.has(@greatest)

spec fn Group.need_at(self, at: Int) -> Int { @needs.get(at) else 0 }

fn Group.put(edit self, at: Size, need: Size) {
  claim every other: Int {
    @need_at(other) == if other == at { need } else { (old self).need_at(other) }
  }

  @needs.grow_to(group_size, 0)
  has_fallen = replace(edit @needs[at], need) > need
  @greatest = if has_fallen { @needs.max() else never } else { max(@greatest, need) }
}

// It has the need of each block that has been calculated.
pub type Reserve { groups: List<Group> = [], pub readonly greatest: Need? = none }
  claim is_greatest(@groups, @greatest)

spec fn need_in(groups: [Group], block: Block) -> Int {
  opaque
  group = groups.get(Int(block) / group_size) else return 0
  group.need_at(Int(block) % group_size)
}

spec fn is_greatest(groups: [Group], greatest: Need?) -> Bool {
  need = greatest else return every block: Block { need_in(groups, block) == 0 }
  need_in(groups, need.block) == need.size and every block: Block {
    need_in(groups, block) <= need.size
      and if block < need.block { need_in(groups, block) < need.size }
  }
}

pub spec fn Reserve.need_of(self, block: Block) -> Int { need_in(@groups, block) }

pub fn Reserve.new() -> Reserve { Reserve {} }

// Whether no block of a set needs more than this one, and no earlier one needs as much.
pub spec fn is_neediest(graph: Graph, blocks: SpecSet<Block>, block: Block) -> Bool {
  blocks.has(block) and every other: Block {
    if blocks.has(other) {
      graph.need_of(other) <= graph.need_of(block)
        and if other < block { graph.need_of(other) < graph.need_of(block) }
    }
  }
}

pub spec fn Reserve.is_for(self, graph: Graph, calculated: SpecSet<Block>) -> Bool {
  every block: Block {
    @need_of(block) == (if calculated.has(block) { graph.need_of(block) } else { 0 })
      and if calculated.has(block) { graph.is_calculated(block) and graph.need_of(block) > 0 }
  }
}

// Ties go to the lowest-numbered block.
fn Need.outranks(self, other: Need) -> Bool {
  @size > other.size or (@size == other.size and @block < other.block)
}

pub inline fn Reserve.has(self, block: Block) -> Bool {
  claim result == (@need_of(block) > 0)

  @groups.get(Int(block) / group_size)?.needs.get(Int(block) % group_size) is some(need)
    and need > 0
}

// Records a block's need, in place of any that it had.
fn Reserve.put(edit self, need: Need) {
  claim every block: Block {
    @need_of(block) == if block == need.block { need.size } else { (old self).need_of(block) }
  }

  @groups.grow_to(Int(need.block) / group_size + 1, Group {})
  @groups[Int(need.block) / group_size].put(Int(need.block) % group_size, need.size)
  if @greatest is some(greatest) and not need.outranks(greatest) {
    if greatest.block == need.block { @greatest = greatest_in(@groups) }
  } else {
    @greatest = need
  }
}

fn greatest_in(groups: [Group]) -> Need? {
  claim is_greatest(groups, result)

  size = try groups.map(group => group.greatest).max()
  number = try groups.find_where(group => group.greatest == size)
  at = try groups[number].needs.find(size)
  Need { block: Block(number * group_size + at), size: try Length.of(size) }
}

pub inline fn Reserve.note_calculated(edit self, graph: Graph, block: Block) {
  // It has just been in the region with its dependencies, so their total is a Size.
  if not @has(block) { @put(Need { block, size: Length(graph.need(block)) }) }
}

// Counts some blocks as calculated, with the needs that they have now. Each has to fit in the room.
pub fn Reserve.note_needs(edit self, graph: Graph, blocks: [Block]) {
  claim every block: Block {
    @need_of(block)
      == if blocks.has(block) { graph.need_of(block) } else { (old self).need_of(block) }
  }

  for block in blocks { @put(Need { block, size: Length(graph.need(block)) }) }
}
