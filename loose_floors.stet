// Floors under the cost of blocks' histories, for when there's no room to record which history has
// which block. Calculating a block that any of them counted lowers them all.

import ./graph { Block, Cost }

// Its tables are empty until they're needed.
pub type LooseFloors {
  // Each block's floor when it was last measured, plus the credit at that time.
  floors: SideTable<Block, i128> = SideTable.new(),
  // The most that any floor could have fallen by, since these were made.
  credit: i128 = 0,
  // Whether a floor has counted a missing block since it was last calculated.
  is_counted: SideTable<Block, Bool> = SideTable.new(),
}

pub fn LooseFloors.new() -> LooseFloors { LooseFloors {} }

// This has to be called before a floor is measured.
pub fn LooseFloors.cover(edit self, block_count: Size) {
  @floors.items.grow_to(block_count, 0)
  @is_counted.items.grow_to(block_count, false)
}

pub fn LooseFloors.floor(self, block: Block) -> Cost {
  floor = @floors.get(block) else return 0
  Int(max(floor - @credit, 0))
}

pub inline fn LooseFloors.count(edit self, block: Block) { @is_counted[block] = true }

// The cost has to be that of blocks which have just been counted.
pub fn LooseFloors.set_floor(edit self, block: Block, cost: Int) { @floors[block] = @credit + cost }

// This has to be called for every calculation. Drops can only raise a cost, so they don't matter.
pub inline fn LooseFloors.note_calculated(edit self, block: Block, cost: Cost) {
  edit is_counted = @is_counted.get(block) else return
  if replace(edit is_counted, false) { @credit += cost }
}
