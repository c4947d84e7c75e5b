// A cost for each slot, and an alarm that goes off if it falls below a level. The cost is kept as
// that level plus a margin, so that a whole page of slots can be changed and tested with vectors.

import ./graph { Cost }
import ./layout { Slot }
import ./slot_set { Page, each_bit, each_word }

pub type Margins {
  levels: SideTable<Slot, Cost> = SideTable.new(),
  margins: SideTable<Slot, Int> = SideTable.new(),
}
  claim @levels.items.size == @margins.items.size
  claim every margin in @margins.items { margin >= 0 }

pub spec fn Margins.level_of(self, slot: Slot) -> Int { @levels.get(slot) else 0 }

pub spec fn Margins.cost_of(self, slot: Slot) -> Int {
  claim result >= @level_of(slot)

  @level_of(slot) + (@margins.get(slot) else 0)
}

pub spec fn Margins.has_alarm(self, slot: Slot) -> Bool { @level_of(slot) > 0 }

pub fn Margins.new() -> Margins { Margins {} }

pub fn Margins.slot_count(self) -> Size { @margins.items.size }

// Makes at least this many slots known.
pub fn Margins.cover(edit self, slot_count: Size) {
  @levels.items.grow_to(slot_count.round_up(64), 0)
  @margins.items.grow_to(@levels.items.size, 0)
}

pub inline fn Margins.cost(self, slot: Slot) -> Int { @levels[slot] + @margins[slot] }

pub inline fn Margins.reset(edit self, slot: Slot) { (@levels[slot], @margins[slot]) = (0, 0) }

// At 0, the alarm is off.
pub inline fn Margins.set_alarm(edit self, slot: Slot, level: Cost) {
  proved require level <= @cost_of(slot)

  @margins[slot] = @cost(slot) - level
  @levels[slot] = level
}

pub fn Margins.raise_to(edit self, slot: Slot, cost: Cost) {
  @margins[slot] = max(@margins[slot], cost - @levels[slot])
}

pub inline fn Margins.add(edit self, page: Page, cost: Cost) {
  claim @levels == old @levels
  claim every slot: Slot {
    if Int(slot) < @slot_count() {
      @cost_of(slot) == (old self).cost_of(slot) + if page.has(Int(slot)) { cost } else { 0 }
    }
  }

  if charge(edit @margins.items, page, cost) { panic("all the costs add up to an Int") }
}

// Takes as much as it can of a cost off some slots. It lists those whose alarms go off, and turns
// the alarms off.
pub inline fn Margins.subtract(edit self, page: Page, cost: Cost, edit fallen: List<Slot>) {
  claim every slot: Slot { @level_of(slot) <= (old self).level_of(slot) }
  claim every slot in fallen { (old fallen).has(slot) or (old self).has_alarm(slot) }
  claim every slot: Slot {
    @cost_of(slot) == max((old self).cost_of(slot) - if page.has(Int(slot)) { cost } else { 0 }, 0)
  }

  // No cost falls below its level unnoticed.
  claim every slot: Slot {
    @level_of(slot) == (old self).level_of(slot) or fallen.has(slot)
  }

  claim every slot in old fallen { fallen.has(slot) }

  if not charge(edit @margins.items, page, -cost) { return }
  spec charged = @margins.items
  spec levels = @levels.items
  prove every at, margin in charged {
    margin == (old @margins).items[at] - if page.has(at) { cost } else { 0 }
  }

  each_word(page, (first, _) => {
    invariant is_settled_up_to(first, charged, levels, @margins.items, @levels.items, fallen)
    invariant every slot in old fallen { fallen.has(slot) }

    margins = @margins.items[first..first + 64]
    var below: u64 = 0
    for k in 0..64 {
      invariant every j in 0..64 { has_bit(below, j) == (j < k and margins[j] < 0) }

      below |= if margins[k] < 0 { u64(1) << k } else { 0 }
    }

    prove every at in first..first + 64 { has_bit(below, at - first) == (charged[at] < 0) }

    each_bit(below, k => {
      invariant is_settled_up_to(first + k, charged, levels, @margins.items, @levels.items, fallen)
      invariant every slot in old fallen { fallen.has(slot) }

      slot = Slot(first + k)
      @margins[slot] = max(@levels[slot] + @margins[slot], 0)
      if replace(edit @levels[slot], 0) > 0 { fallen.push(slot) }
    })
  })
}

// Whether the slots before `end` that were left with a negative margin have been dealt with.
spec fn is_settled_up_to(
  end: Int,
  old_margins: [Int],
  old_levels: [Int],
  margins: [Int],
  levels: [Int],
  fallen: [Slot],
) -> Bool {
  margins.size == old_margins.size == levels.size == old_levels.size
    and every at, margin in old_margins {
      if at < end and margin < 0 {
        margins[at] == max(old_levels[at] + margin, 0)
          and levels[at] == 0
          and (old_levels[at] == 0 or any slot in fallen { Int(slot) == at })
      } else {
        margins[at] == margin and levels[at] == old_levels[at]
      }
    }
}

// Adds to the margin of each slot in a page, and says whether any is then negative. They start out
// at 0 or more, so that one test also catches any sum that overflows, in place of a guard for each.
pub inline fn charge(edit all_margins: [Int], page: Page, cost: Int) -> Bool {
  claim all_margins.size == old all_margins.size
  claim every at, margin in all_margins {
    margin == if page.has(at) { (old all_margins)[at] +% cost } else { (old all_margins)[at] }
  }

  claim result or every at, margin in all_margins {
    if page.has(at) { margin >= 0 }
  }

  var signs = [0; 8]
  each_word(page, (first, bits) => {
    invariant every at, margin in all_margins {
      margin
        == if at < first and page.has(at) {
          (old all_margins)[at] +% cost
        } else {
          (old all_margins)[at]
        }
    }

    invariant every at, margin in all_margins {
      if at < first and page.has(at) and margin < 0 {
        any lane in signs { lane < 0 }
      }
    }

    charge_word(edit all_margins[first..first + 64], bits, cost, edit signs)
  })

  var sign = 0
  for k in 0..8 {
    invariant every done in 0..k {
      if signs[done] < 0 { sign < 0 }
    }

    sign |= signs[k]
  }

  sign < 0
}

inline fn charge_word(edit margins: [Int], bits: u64, cost: Int, edit signs: [Int; 8]) {
  require margins.size == 64
  claim every k, margin in margins {
    margin == if has_bit(bits, k) { (old margins)[k] +% cost } else { (old margins)[k] }
  }

  claim every k, margin in margins {
    if margin < 0 { signs[k % 8] < 0 }
  }

  claim every k in 0..8 {
    if (old signs)[k] < 0 { signs[k] < 0 }
  }

  for row in 0..8 {
    var lanes = [0; 8]
    for k in 0..8 { lanes[k] = margins[8 * row + k] }
    for k in 0..8 {
      lanes[k] = if bits & (u64(1) << (8 * row + k)) != 0 { lanes[k] +% cost } else { lanes[k] }
    }

    for k in 0..8 { margins[8 * row + k] = lanes[k] }
    for k in 0..8 { signs[k] |= lanes[k] }
  }
}
