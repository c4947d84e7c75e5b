// Ranks the residents that may be dropped, so that a search looks at only a few of them.
//
// Each has a grade, which is no higher than its price's. A window is *led* by its block of the
// highest grade, or the first of those, and costs at least as much as that block. So a search goes
// up through the grades, tries the windows that each block leads, and stops at the best so far.
//
// Most cheap blocks are too small to be of use, and lie between dearer ones. A search that finds
// this out marks the block as *hemmed in*, with the most room that it could make, and later
// searches pass it by. The blocks that hem it in are told, and reopen it if they go or get cheaper.

import masks
import ./bins { Bins, Entry, grade, grade_count, lowest_of }
import ./graph { Length }
import ./layout { Layout, Slot, edge }

// The grade of the edge, and of a block that can't be dropped.
const unranked = u16.max_value()

// The room of a block that isn't hemmed in.
const unlimited = 1 << 56

// Two for each grade.
pub const bin_count = 2 * grade_count

// No block in this bin, or in a later one, costs less than this.
pub inline fn lowest_price_from(bin: Size) -> Int { lowest_of(bin / 2) }

pub type Ranking {
  // Each grade has a bin for the blocks that are hemmed in, and then one for the rest.
  bins: Bins = Bins.new(),
  // For each bin, no block in it can make more room than this.
  most_room: List<Size> = [],
  grades: SideTable<Slot, u16> = SideTable.new(),
  // How far from each slot there may be blocks that it hems in.
  hems_within: SideTable<Slot, Size> = SideTable.new(),
}
  claim every slot: Slot {
    if @bins.filing(slot) is not none { has_grade(@grades, slot) }
  }

fn has_grade(grades: SideTable<Slot, u16>, slot: Slot) -> Bool {
  grades.get(slot) is some(number) and number != unranked
}

pub spec fn Ranking.grade_if_any(self, slot: Slot) -> Int? {
  if @is_ranked(slot) { Int(@grades[slot]) } else { none }
}

pub spec fn Ranking.has_grades_of(self, earlier: Ranking) -> Bool {
  every slot: Slot { @grade_if_any(slot) == earlier.grade_if_any(slot) }
}

pub spec fn Ranking.has_slots_of(self, earlier: Ranking) -> Bool {
  every slot: Slot { @is_ranked(slot) == earlier.is_ranked(slot) }
}

pub fn Ranking.new() -> Ranking {
  claim every slot: Slot { not result.is_ranked(slot) }

  Ranking {}
}

// Makes this many slots known. A block is unranked until it's given a price.
pub inline fn Ranking.cover(edit self, slot_count: Size) {
  claim @has_grades_of(old self)

  if slot_count <= @grades.items.size { return }
  @bins.cover(slot_count)
  @grades.items.grow_to(slot_count, unranked)
  @hems_within.items.grow_to(slot_count, 0)
}

pub inline fn Ranking.grade_of(self, slot: Slot) -> Int { @grades[slot] }

pub fn Ranking.is_ranked(self, slot: Slot) -> Bool { has_grade(@grades, slot) }

// Grades a block. This has to be done again before its price falls below that grade.
pub fn Ranking.rank(edit self, layout: Layout, slot: Slot, new_grade: Size) {
  proved require new_grade < unranked
  claim every other: Slot {
    @grade_if_any(other) == if other == slot { new_grade } else { (old self).grade_if_any(other) }
  }

  old_grade = replace(edit @grades[slot], u16(new_grade))
  @file(slot, unlimited)
  if new_grade < old_grade and @hems_within[slot] > 0 { @reopen_around(layout, slot, new_grade) }
}

pub inline fn Ranking.unrank(edit self, slot: Slot) {
  claim every other: Slot {
    @grade_if_any(other) == if other == slot { none } else { (old self).grade_if_any(other) }
  }

  @grades[slot] = unranked
  @bins.remove(slot)
}

// This has to be called just before a block leaves the layout.
pub inline fn Ranking.note_leaving(edit self, layout: Layout, slot: Slot) {
  claim every other: Slot {
    @grade_if_any(other) == if other == slot { none } else { (old self).grade_if_any(other) }
  }

  @unrank(slot)
  if @hems_within[slot] > 0 { @reopen_around(layout, slot, 0) }
}

// Records that a block leads no window that goes as far as `below` or `above`.
pub inline fn Ranking.hem_in(edit self, slot: Slot, room: Size, below: Slot, above: Slot) {
  claim @has_grades_of(old self)

  @file(slot, room)
  @hems_within[below] = max(@hems_within[below], room)
  @hems_within[above] = max(@hems_within[above], room)
}

inline fn Ranking.file(edit self, slot: Slot, room: Size) {
  claim @grades == old @grades

  bin = 2 * Int(@grades[slot]) + Int(room == unlimited)
  @bins.remove(slot)
  @bins.add(bin, Entry { slot, size: room })
  if bin >= @most_room.size { @most_room.grow_to((bin + 1).round_up(16), 0) }
  @most_room[bin] = max(@most_room[bin], room)
}

// Reopens the blocks of at least a grade that a slot may hem in.
fn Ranking.reopen_around(edit self, layout: Layout, slot: Slot, lowest_grade: Size) {
  claim @grades == old @grades

  distance = replace(edit @hems_within[slot], 0)
  center = layout.residents[slot]
  var other = center.below
  for _ in 0..layout.residents.size {
    if other == edge or center.offset - layout.residents[other].offset > distance { break }
    @reopen(other, slot, lowest_grade)
    other = layout.residents[other].below
  }

  other = center.above
  for _ in 0..layout.residents.size {
    if other == edge or layout.residents[other].end - center.end > distance { break }
    @reopen(other, slot, lowest_grade)
    other = layout.residents[other].above
  }
}

inline fn Ranking.reopen(edit self, slot: Slot, neighbor: Slot, lowest_grade: Size) {
  room = @bins.size_of(slot) else return
  if room == unlimited { return }
  if @grades[slot] >= lowest_grade {
    @file(slot, unlimited)
  } else {
    @hems_within[neighbor] = max(@hems_within[neighbor], room)
  }
}

// Returns the first bin from this one on whose blocks might make room, for no more than a price.
pub inline fn Ranking.next_bin(self, from: Size, size: Length, price: Int) -> Size? {
  claim if result is some(bin) { from <= bin < bin_count }

  end = min(2 * grade(price) + 2, @most_room.size)
  var first = from / 16 * 16, skipped = from % 16
  while first < end {
    rooms = @most_room[first..first + 16]
    found = u32(masks.bitmask_x16(k => rooms[k] >= size)) >> skipped
    if found != 0 {
      bin = first + skipped + found.trailing_zeros()
      return if bin < end { bin } else { none }
    }

    (first, skipped) = (first + 16, 0)
  }

  none
}

// Copies the blocks in a bin that might make room to the start of `drawn`, and counts them. Each
// has to be put back, by `rank`, `hem_in` or `leave`.
pub inline fn Ranking.draw(edit self, bin: Size, size: Length, edit drawn: List<Entry>) -> Size {
  claim result <= drawn.size and every at in 0..result { @is_ranked(drawn[at].slot) }

  entries = @bins.entries(bin)
  if entries.size > drawn.size { drawn.grow_to(2 * entries.size, entries[0]) }
  var most_left = 0, count = 0
  for entry in entries {
    drawn[count] = entry
    count += Int(entry.size >= size)
    most_left = max(most_left, entry.size * Int(entry.size < size))
  }

  @most_room[bin] = most_left
  count
}

pub inline fn Ranking.leave(edit self, bin: Size, entry: Entry) {
  @most_room[bin] = max(@most_room[bin], entry.size)
}
