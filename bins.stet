// Slots that are sorted roughly, into numbered bins, so that moving one takes constant time.

import ./layout { Slot }

// Numbers are graded on a log scale, with eight grades to each doubling. An Int's is below 488.
pub inline fn grade(number: Int) -> Size {
  require number >= 0

  shift = max(u64(number).bit_width(), 4) - 4
  8 * shift + (number >> shift)
}

// The lowest number that has a grade.
pub inline fn lowest_of(grade: Size) -> Int {
  if grade < 8 { grade } else { (8 + grade % 8) << (grade / 8 - 1) }
}

pub data Entry { slot: Slot, size: Size }

data Position { bin: u16, at: u32 }

const nowhere = Position { bin: u16.max_value(), at: 0 }

pub type Bins {
  lists: List<List<Entry>> = [],
  positions: SideTable<Slot, Position> = SideTable.new(),
  // A bit for each bin that isn't empty.
  occupied: [u64; 16] = [0; 16],
}

pub fn Bins.new() -> Bins { Bins {} }

// This has to be called before a slot is first used.
pub fn Bins.cover(edit self, slot_count: Size) { @positions.items.grow_to(slot_count, nowhere) }

// They're in no order.
pub inline fn Bins.entries(self, bin: Size) -> [Entry] { @lists[bin] }

pub inline fn Bins.size_of(self, slot: Slot) -> Size? {
  position = @positions[slot]
  if position.bin == nowhere.bin { none } else { @lists[position.bin][position.at].size }
}

// Returns the first bin from this one on that isn't empty.
pub inline fn Bins.first_from(self, bin: Size) -> Size? {
  var word = bin / 64, bits = @occupied[word] & (u64.max_value() <<% (bin % 64))
  while bits == 0 {
    word += 1
    if word * 64 >= @lists.size { return none }
    bits = @occupied[word]
  }

  word * 64 + bits.trailing_zeros()
}

// The slot mustn't be in a bin already.
pub inline fn Bins.add(edit self, bin: Size, entry: Entry) {
  if bin >= @lists.size { @lists.grow_to(bin + 1, []) }
  @positions[entry.slot] = Position { bin: u16(bin), at: u32(@lists[bin].size) }
  @lists[bin].push(entry)
  @occupied[bin / 64] |= u64(1) << (bin % 64)
}

// Takes a slot out of its bin, if it's in one.
pub inline fn Bins.remove(edit self, slot: Slot) {
  position = @positions[slot]
  if position.bin == nowhere.bin { return }
  bin = Int(position.bin)
  edit list = @lists[bin]
  @positions[list[list.size - 1].slot].at = position.at
  @positions[slot] = nowhere
  list.swap_remove(position.at)
  @occupied[bin / 64] ^= u64(Int(list.is_empty())) << (bin % 64)
}
