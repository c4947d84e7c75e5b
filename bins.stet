// Slots that are sorted roughly, into numbered bins, so that moving one takes constant time.

import ./layout { Slot }

// The grades of Ints are all below this.
pub const grade_count = 488

// Numbers are graded on a log scale, with eight grades to each doubling.
pub inline fn grade(number: Int) -> Size {
  require number >= 0
  claim result < grade_count and lowest_of(result) <= number

  shift = max(u64(number).bit_width(), 4) - 4
  8 * shift + (number >> shift)
}

pub proof fn grades_keep_order(low: Size, high: Size) {
  require low <= high
  claim grade(low) <= grade(high)
}

// The lowest number that has a grade.
pub inline fn lowest_of(grade: Size) -> Int {
  require grade < grade_count
  claim never panics

  if grade < 8 { grade } else { (8 + grade % 8) << (grade / 8 - 1) }
}

pub data Entry { slot: Slot, size: Size }

data Position { bin: u16, at: u32 }

const nowhere = Position { bin: u16.max_value(), at: 0 }

pub type Bins {
  lists: List<List<Entry>> = [],
  positions: SideTable<Slot, Position> = SideTable.new(),
  // A bit for each bin that isn't empty.
  occupied: [u64; 16] = [0; 16],
}
  claim @lists.size <= 1024

  // The entries and the positions point at each other.
  claim every bin, list in @lists {
    every at, entry in list {
      @positions.get(entry.slot) is some(position) and position.bin == bin and position.at == at
    }
  }

  claim every slot, position in @positions.items {
    position.bin == nowhere.bin
      or (@lists.get(position.bin)?.get(position.at) is some(entry) and Int(entry.slot) == slot)
  }

  claim every bin in 0..1024 {
    has_bit(@occupied[bin / 64], bin % 64) == (bin < @lists.size and not @lists[bin].is_empty())
  }

// The bin that a slot is in, and the size that it was given.
pub data Filing { bin: Size, size: Size }

pub spec fn Bins.filing(self, slot: Slot) -> Filing? {
  position = try @positions.get(slot)
  if position.bin == nowhere.bin { return none }
  Filing { bin: position.bin, size: @lists[position.bin][position.at].size }
}

pub spec fn Bins.is_same_except(self, slot: Slot, earlier: Bins) -> Bool {
  every other: Slot {
    if other != slot { @filing(other) == earlier.filing(other) }
  }
}

pub fn Bins.new() -> Bins {
  claim every slot: Slot { result.filing(slot) is none }

  Bins {}
}

// This has to be called before a slot is first used.
pub fn Bins.cover(edit self, slot_count: Size) {
  claim every slot: Slot { @filing(slot) == (old self).filing(slot) }

  @positions.items.grow_to(slot_count, nowhere)
}

// They're in no order.
pub inline fn Bins.entries(self, bin: Size) -> [Entry] {
  claim every entry in result { @filing(entry.slot) == Filing { bin, size: entry.size } }
  claim every slot: Slot {
    if @filing(slot) is some(filing) and filing.bin == bin {
      result.has(Entry { slot, size: filing.size })
    }
  }

  @lists[bin]
}

pub inline fn Bins.size_of(self, slot: Slot) -> Size? {
  claim result == @filing(slot)?.size

  position = @positions[slot]
  if position.bin == nowhere.bin { none } else { @lists[position.bin][position.at].size }
}

// Returns the first bin from this one on that isn't empty.
pub inline fn Bins.first_from(self, bin: Size) -> Size? {
  claim if result is some(first) {
    first >= bin and any slot: Slot { @filing(slot)?.bin == first }
  }

  claim every slot: Slot {
    if @filing(slot) is some(filing) and filing.bin >= bin {
      result is some(first) and first <= filing.bin
    }
  }

  var word = bin / 64, bits = @occupied[word] & (u64.max_value() <<% (bin % 64))
  while bits == 0 {
    invariant bin / 64 <= word < 16
    invariant every k in 0..64 {
      has_bit(bits, k) == (has_bit(@occupied[word], k) and word * 64 + k >= bin)
    }

    invariant every other in bin..min(word * 64, @lists.size) { @lists[other].is_empty() }

    word += 1
    if word * 64 >= @lists.size { return none }
    bits = @occupied[word]
  }

  first = word * 64 + bits.trailing_zeros()
  prove @lists.get(first)?.first() is some(entry) and @filing(entry.slot)?.bin == first
  first
}

pub inline fn Bins.add(edit self, bin: Size, entry: Entry) {
  proved require @filing(entry.slot) is none
  claim @filing(entry.slot) == Filing { bin, size: entry.size }
  claim @is_same_except(entry.slot, old self)

  if bin >= @lists.size { @lists.grow_to(bin + 1, []) }
  @positions[entry.slot] = Position { bin: u16(bin), at: u32(@lists[bin].size) }
  @lists[bin].push(entry)
  @occupied[bin / 64] |= u64(1) << (bin % 64)
}

// Takes a slot out of its bin, if it's in one.
pub inline fn Bins.remove(edit self, slot: Slot) {
  claim @filing(slot) is none and @is_same_except(slot, old self)

  position = @positions[slot]
  if position.bin == nowhere.bin { return }
  bin = Int(position.bin)
  edit list = @lists[bin]
  @positions[list[list.size - 1].slot].at = position.at
  @positions[slot] = nowhere
  list.swap_remove(position.at)
  @occupied[bin / 64] ^= u64(Int(list.is_empty())) << (bin % 64)
}
