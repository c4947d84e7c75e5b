// Sets of slots, as pages of bits.

import ./graph { Block }
import ./layout { Slot }

const words_per_page = 8
pub const page_size = 64 * words_per_page

pub type Bits = [u64; words_per_page]

// The members from `number * page_size` on.
pub data Page { bits: Bits, number: u32 }

pub spec fn Page.has(self, slot: Int) -> Bool {
  at = slot - Int(@number) * page_size
  0 <= at < page_size and has_bit(@bits[at / 64], at % 64)
}

inline fn is_zero(bits: Bits) -> Bool {
  var any_bits: u64 = 0
  for k in 0..words_per_page { any_bits |= bits[k] }
  any_bits == 0
}

// Visits the words of a page that aren't zero, each with the number of its first slot.
pub inline fn each_word(page: Page, visit: fn(Int, u64)) {
  var left: u32 = 0
  for k in 0..words_per_page {
    left |= if page.bits[k] != 0 { u32(1) << k } else { 0 }
  }

  // These steps, and those in `each_bit`, show a caller's proof that no member is passed over.
  prove every k in 0..64 {
    has_bit(u64(left), k) == (k < words_per_page and page.bits[k] != 0)
  }

  prove every slot: Int {
    if page.has(slot) {
      has_bit(u64(left), (slot - Int(page.number) * page_size) / 64)
    }
  }

  each_bit(left, word => visit(Int(page.number) * page_size + word * 64, page.bits[word]))
}

// Visits the position of each bit that's set.
pub inline fn each_bit(bits: u64, visit: fn(Int)) {
  var left = bits
  while left != 0 {
    invariant every k in 0..64 {
      has_bit(left, k) == (has_bit(bits, k) and k >= left.trailing_zeros())
    }

    visit(left.trailing_zeros())
    spec done = left.trailing_zeros()
    left &= left - 1
    prove done < left.trailing_zeros()
    prove every k in 0..64 {
      if done < k < left.trailing_zeros() { not has_bit(bits, k) }
    }
  }
}

inline fn word_of(slot: Slot) -> Int { Int(slot) / 64 % words_per_page }

inline fn bit_of(slot: Slot) -> u64 { u64(1) << (Int(slot) % 64) }

// A set for each block. One that isn't empty has a row of the table, which has a sheet for each of
// its pages that isn't all zeros. Row 0 and sheet 0 stand for the others, and are always all zeros.
pub type SlotSets {
  rows: SideTable<Block, u32> = SideTable.new(),
  table: List<u32> = List.filled(row_step, 0),
  row_size: Size = row_step,
  sheets: List<Bits> = [[0; words_per_page]],
  // Those that aren't in use.
  spare_rows: List<u32> = [],
  spare_sheets: List<u32> = [],
}

// A row's size is a multiple of this, so that it can be searched with vectors.
const row_step = 8

pub fn SlotSets.new() -> SlotSets { SlotSets {} }

// Makes this many blocks known. The new ones have empty sets.
pub fn SlotSets.cover(edit self, block_count: Size) { @rows.items.grow_to(block_count, 0) }

// Makes this many slots known.
pub fn SlotSets.cover_slots(edit self, slot_count: Size) {
  while @row_size * page_size < slot_count {
    var wider = List<u32>()
    for row in @table.chunks(@row_size) {
      wider.extend(row)
      wider.grow_by(row_step, 0)
    }

    (@table, @row_size) = (wider, @row_size + row_step)
  }
}

// The memory that's in use.
pub inline fn SlotSets.byte_count(self) -> Int {
  4 * (@table.size - @spare_rows.size * @row_size)
    + 8 * words_per_page * (@sheets.size - @spare_sheets.size)
}

inline fn SlotSets.row_start(self, block: Block) -> Int { Int(@rows[block]) * @row_size }

inline fn SlotSets.open_row(edit self, block: Block) -> Int {
  if @rows[block] == 0 {
    @rows[block] = @spare_rows.pop() else {
      @table.grow_by(@row_size, 0)
      u32(@table.size / @row_size - 1)
    }
  }

  @row_start(block)
}

inline fn SlotSets.new_sheet(edit self, bits: Bits) -> u32 {
  if @spare_sheets.pop() is some(sheet) {
    @sheets[sheet] = bits
    return sheet
  }

  @sheets.push(bits)
  u32(@sheets.size - 1)
}

// Visits the number of each page that a row has.
inline fn each_number(row: [u32], visit: fn(Size)) {
  for step in 0..row.size / row_step {
    sheets = row[step * row_step..step * row_step + row_step]
    var left: u32 = 0
    for k in 0..row_step {
      left |= if sheets[k] != 0 { u32(1) << k } else { 0 }
    }

    each_bit(left, k => visit(step * row_step + k))
  }
}

pub inline fn SlotSets.each_page(self, block: Block, visit: fn(Page)) {
  if @rows[block] == 0 { return }
  row = @table[@row_start(block)..][..@row_size]
  each_number(row, number => visit(Page { bits: @sheets[row[number]], number: u32(number) }))
}

// Empties a block's set, and visits the pages that it had.
pub inline fn SlotSets.drain(edit self, block: Block, visit: fn(Page)) {
  if @rows[block] == 0 { return }
  edit row = @table[@row_start(block)..][..@row_size]
  each_number(row, number => {
    visit(Page { bits: @sheets[row[number]], number: u32(number) })
    @spare_sheets.push(row[number])
  })

  row.fill(0)
  @spare_rows.push(replace(edit @rows[block], 0))
}

pub inline fn SlotSets.prefetch_row(self, block: Block) { @table.prefetch(@row_start(block)) }

pub inline fn SlotSets.prefetch_page(self, block: Block, slot: Slot) {
  @sheets.prefetch(@table[@row_start(block) + Int(slot) / page_size])
}

// This covers only the first few pages.
pub inline fn SlotSets.prefetch_set(self, block: Block) {
  for sheet in @table[@row_start(block)..][..row_step] { @sheets.prefetch(sheet) }
}

pub inline fn SlotSets.has(self, block: Block, slot: Slot) -> Bool {
  @sheets[@table[@row_start(block) + Int(slot) / page_size]][word_of(slot)] & bit_of(slot) != 0
}

// Says whether the slot was a member.
pub inline fn SlotSets.remove(edit self, block: Block, slot: Slot) -> Bool {
  number = Int(slot) / page_size
  sheet = @table[@row_start(block) + number]
  word = @sheets[sheet][word_of(slot)]
  @sheets[sheet][word_of(slot)] = word & ~bit_of(slot)
  if word == bit_of(slot) and is_zero(@sheets[sheet]) { @close(block, number) }
  word & bit_of(slot) != 0
}

// Removes the members that `removed` has, and says whether there were any.
pub inline fn SlotSets.remove_all(edit self, block: Block, removed: [Page]) -> Bool {
  var is_changed = false
  for page in removed {
    sheet = @table[@row_start(block) + page.number]
    var bits = @sheets[sheet], common = copy bits
    for k in 0..words_per_page { common[k] &= page.bits[k] }
    if is_zero(common) { continue }
    for k in 0..words_per_page { bits[k] ^= common[k] }
    @sheets[sheet] = bits
    is_changed = true
    if is_zero(bits) { @close(block, page.number) }
  }

  is_changed
}

// Gives up a page that has become all zeros, and its row if it was the last.
fn SlotSets.close(edit self, block: Block, number: Size) {
  edit row = @table[@row_start(block)..][..@row_size]
  @spare_sheets.push(replace(edit row[number], 0))
  if row.all(sheet => sheet == 0) { @spare_rows.push(replace(edit @rows[block], 0)) }
}

pub fn SlotSets.add(edit self, block: Block, slot: Slot) {
  at = @open_row(block) + Int(slot) / page_size
  if @table[at] == 0 { @table[at] = @new_sheet([0; words_per_page]) }
  @sheets[@table[at]][word_of(slot)] |= bit_of(slot)
}

// Adds some pages, none of them all zeros. It writes the members that are new at the start of
// `fresh`, and returns how many pages they take, or none if every member is new.
pub inline fn SlotSets.add_all(
  edit self,
  block: Block,
  added: [Page],
  edit fresh: [Page],
) -> Size? {
  require fresh.size >= added.size

  if added.is_empty() { return none }
  start = @open_row(block)
  var count = 0, overlap: Bits = [0; words_per_page]
  for page in added {
    sheet = @table[start + page.number]
    var bits = @sheets[sheet], new_bits = bits
    for k in 0..words_per_page { overlap[k] |= page.bits[k] & bits[k] }
    for k in 0..words_per_page { new_bits[k] = page.bits[k] & ~bits[k] }
    for k in 0..words_per_page { bits[k] |= new_bits[k] }
    if sheet == 0 { @table[start + page.number] = @new_sheet(bits) } else { @sheets[sheet] = bits }
    fresh[count] = Page { bits: new_bits, number: page.number }
    count += Int(not is_zero(new_bits))
  }

  if is_zero(overlap) { none } else { count }
}

// A set of slots that has every page, so that any change takes constant time.
pub type DenseSet { words: List<u64> = [] }

pub fn DenseSet.new() -> DenseSet { DenseSet {} }

pub fn DenseSet.cover(edit self, slot_count: Size) {
  @words.grow_to(slot_count.round_up(page_size) / 64, 0)
}

pub inline fn DenseSet.has(self, slot: Slot) -> Bool { @words[Int(slot) / 64] & bit_of(slot) != 0 }

pub inline fn DenseSet.add(edit self, slot: Slot) { @words[Int(slot) / 64] |= bit_of(slot) }

pub inline fn DenseSet.remove(edit self, slot: Slot) { @words[Int(slot) / 64] &= ~bit_of(slot) }

inline fn DenseSet.page(self, number: Size) -> edit [u64] {
  @words[number * words_per_page..number * words_per_page + words_per_page]
}

pub inline fn DenseSet.add_page(edit self, page: Page) {
  edit words = @page(page.number)
  var bits = page.bits
  for k in 0..words_per_page { bits[k] |= words[k] }
  for k in 0..words_per_page { words[k] = bits[k] }
}

pub fn DenseSet.remove_page(edit self, page: Page) {
  edit words = @page(page.number)
  for k in 0..words_per_page { words[k] &= ~page.bits[k] }
}

// Keeps only the members that another set has too.
pub inline fn DenseSet.retain(edit self, other: DenseSet) {
  for at, allowed in other.words[..@words.size] { @words[at] &= allowed }
}

// Empties the set, and visits its pages that aren't all zeros.
pub inline fn DenseSet.drain(edit self, visit: fn(Page)) {
  for number in 0..@words.size / words_per_page {
    edit words = @page(number)
    var bits: Bits = [0; words_per_page]
    for k in 0..words_per_page { bits[k] = words[k] }
    for k in 0..words_per_page { words[k] = 0 }
    if not is_zero(bits) { visit(Page { bits, number: u32(number) }) }
  }
}
