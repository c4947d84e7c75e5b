// A cost for each slot, and an alarm that goes off if it falls below a level. The cost is kept as
// that level plus a margin, so that a whole page of slots can be changed and tested with vectors.

import ./graph { Cost }
import ./layout { Slot }
import ./slot_set { Page, each_bit, each_word }

pub type Margins {
  levels: SideTable<Slot, Cost> = SideTable.new(),
  // None is negative between calls.
  margins: SideTable<Slot, Int> = SideTable.new(),
}

pub spec fn Margins.has_alarm(self, slot: Slot) -> Bool { (@levels.get(slot) else 0) > 0 }

pub spec fn Margins.has_no_more_alarms(self, earlier: Margins) -> Bool {
  every slot: Slot {
    if @has_alarm(slot) { earlier.has_alarm(slot) }
  }
}

pub fn Margins.new() -> Margins { Margins {} }

pub fn Margins.slot_count(self) -> Size { @margins.items.size }

// Makes at least this many slots known.
pub fn Margins.cover(edit self, slot_count: Size) {
  @levels.items.grow_to(slot_count.round_up(64), 0)
  @margins.items.grow_to(@levels.items.size, 0)
}

pub inline fn Margins.cost(self, slot: Slot) -> Int { @levels[slot] + @margins[slot] }

pub inline fn Margins.reset(edit self, slot: Slot) { (@levels[slot], @margins[slot]) = (0, 0) }

// The cost has to be at the level or above it. At 0, the alarm is off.
pub inline fn Margins.set_alarm(edit self, slot: Slot, level: Cost) {
  @margins[slot] = @cost(slot) - level
  @levels[slot] = level
}

pub fn Margins.raise_to(edit self, slot: Slot, cost: Cost) {
  @margins[slot] = max(@margins[slot], cost - @levels[slot])
}

pub inline fn Margins.add(edit self, page: Page, cost: Cost) {
  if charge(edit @margins.items, page, cost) { panic("all the costs add up to an Int") }
}

// Takes as much as it can of a cost off some slots. It lists those whose alarms go off, and turns
// the alarms off.
pub inline fn Margins.subtract(edit self, page: Page, cost: Cost, edit fallen: List<Slot>) {
  claim @has_no_more_alarms(old self)
  claim every slot in fallen { (old fallen).has(slot) or (old self).has_alarm(slot) }

  if not charge(edit @margins.items, page, -cost) { return }
  each_word(page, (first, _) => {
    margins = @margins.items[first..first + 64]
    var below: u64 = 0
    for k in 0..64 {
      below |= if margins[k] < 0 { u64(1) << k } else { 0 }
    }

    each_bit(below, k => {
      slot = Slot(first + k)
      @margins[slot] = max(@cost(slot), 0)
      if replace(edit @levels[slot], 0) > 0 { fallen.push(slot) }
    })
  })
}

// Adds to the margin of each slot in a page, and says whether any is then negative. They start out
// at 0 or more, so that one test also catches any sum that overflows, in place of a guard for each.
inline fn charge(edit all_margins: [Int], page: Page, cost: Int) -> Bool {
  var signs = [0; 8]
  each_word(page, (first, bits) => {
    edit margins = all_margins[first..first + 64]
    for row in 0..8 {
      var lanes = [0; 8]
      for k in 0..8 { lanes[k] = margins[8 * row + k] }
      for k in 0..8 {
        lanes[k] = if bits & (u64(1) << (8 * row + k)) != 0 { lanes[k] +% cost } else { lanes[k] }
      }

      for k in 0..8 { margins[8 * row + k] = lanes[k] }
      for k in 0..8 { signs[k] |= lanes[k] }
    }
  })

  var sign = 0
  for k in 0..8 { sign |= signs[k] }
  sign < 0
}
