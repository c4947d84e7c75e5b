// Sets of slots, as pages of bits.

import ./graph { Block }
import ./layout { Slot }

const words_per_page = 8
pub const page_size = 64 * words_per_page

pub type Bits = [u64; words_per_page]

// The members from `number * page_size` on.
pub data Page { bits: Bits, number: u32 }

inline fn is_zero(bits: Bits) -> Bool {
  var any_bits: u64 = 0
  for k in 0..words_per_page { any_bits |= bits[k] }
  any_bits == 0
}

// Visits the words of a page that aren't zero, each with the number of its first slot.
pub inline fn each_word(page: Page, visit: fn(Size, u64)) {
  var left: u32 = 0
  for k in 0..words_per_page {
    left |= if page.bits[k] != 0 { u32(1) << k } else { 0 }
  }

  while left != 0 {
    word = left.trailing_zeros()
    left &= left - 1
    visit(Int(page.number) * page_size + word * 64, page.bits[word])
  }
}

inline fn word_of(slot: Slot) -> Int { Int(slot) / 64 % words_per_page }

inline fn bit_of(slot: Slot) -> u64 { u64(1) << (Int(slot) % 64) }

// The position of a page in a pool.
type Sheet = u32

// This one ends every list. Its number is above any other, so a search stops there.
const last = Sheet(0)

data Link { number: u32, next: Sheet }

// A set for each block. It's a list of the pages that aren't all zeros, in order of number. The
// links are apart from the bits, so a search stays in the cache and touches one page at most.
pub type SlotSets {
  heads: SideTable<Block, Sheet> = SideTable.new(),
  links: List<Link> = [Link { number: u32.max_value(), next: last }],
  sheets: List<Bits> = [[0; words_per_page]],
  // The list of those that aren't in use.
  spare: Sheet = last,
  pub readonly page_count: Int = 0,
}

pub fn SlotSets.new() -> SlotSets { SlotSets {} }

// Makes this many blocks known. The new ones have empty sets.
pub fn SlotSets.cover(edit self, block_count: Size) { @heads.items.grow_to(block_count, last) }

// Where a page is or would go in a list. `before` is `last` at the head.
data Cursor { before: Sheet, at: Sheet }

inline fn SlotSets.start(self, block: Block) -> Cursor {
  Cursor { before: last, at: @heads[block] }
}

inline fn SlotSets.seek(self, from: Cursor, number: Int) -> Cursor {
  var cursor = from
  while @links[cursor.at].number < number {
    cursor = Cursor { before: cursor.at, at: @links[cursor.at].next }
  }

  cursor
}

inline fn SlotSets.link_after(edit self, block: Block, before: Sheet, next: Sheet) {
  if before == last { @heads[block] = next } else { @links[before].next = next }
}

inline fn SlotSets.insert(edit self, block: Block, cursor: Cursor, page: Page) -> Sheet {
  if @spare == last {
    @spare = Sheet(@links.size)
    @links.push(Link { number: 0, next: last })
    @sheets.push(page.bits)
  }

  sheet = @spare
  @spare = @links[sheet].next
  @links[sheet] = Link { number: page.number, next: cursor.at }
  @sheets[sheet] = page.bits
  @link_after(block, cursor.before, sheet)
  @page_count += 1
  sheet
}

inline fn SlotSets.unlink(edit self, block: Block, cursor: Cursor) {
  @link_after(block, cursor.before, replace(edit @links[cursor.at].next, @spare))
  @spare = cursor.at
  @page_count -= 1
}

pub inline fn SlotSets.each_page(self, block: Block, visit: fn(Page)) {
  var at = @heads[block]
  while at != last {
    visit(Page { bits: @sheets[at], number: @links[at].number })
    at = @links[at].next
  }
}

pub inline fn SlotSets.clear(edit self, block: Block) {
  while @heads[block] != last { @unlink(block, @start(block)) }
}

pub inline fn SlotSets.has(self, block: Block, slot: Slot) -> Bool {
  number = Int(slot) / page_size
  at = @seek(@start(block), number).at
  @links[at].number == number and @sheets[at][word_of(slot)] & bit_of(slot) != 0
}

// Says whether the slot was a member.
pub inline fn SlotSets.remove(edit self, block: Block, slot: Slot) -> Bool {
  number = Int(slot) / page_size
  cursor = @seek(@start(block), number)
  if @links[cursor.at].number != number { return false }
  word = @sheets[cursor.at][word_of(slot)]
  @sheets[cursor.at][word_of(slot)] = word & ~bit_of(slot)
  if word == bit_of(slot) and is_zero(@sheets[cursor.at]) { @unlink(block, cursor) }
  word & bit_of(slot) != 0
}

// Says whether the slot is new.
pub fn SlotSets.add(edit self, block: Block, slot: Slot) -> Bool {
  number = u32(Int(slot) / page_size)
  cursor = @seek(@start(block), number)
  at = if @links[cursor.at].number == number {
    cursor.at
  } else {
    @insert(block, cursor, Page { bits: [0; words_per_page], number })
  }

  edit word = @sheets[at][word_of(slot)]
  replace(edit word, word | bit_of(slot)) & bit_of(slot) == 0
}

// Adds some pages, which are in order. It writes the members that are new at the start of `fresh`,
// and returns how many pages they take, or none if every member is new.
pub inline fn SlotSets.add_all(
  edit self,
  block: Block,
  added: [Page],
  edit fresh: [Page],
) -> Size? {
  require fresh.size >= added.size

  var cursor = @start(block), count = 0, overlap: Bits = [0; words_per_page]
  for page in added {
    cursor = @seek(cursor, page.number)
    if @links[cursor.at].number != page.number {
      cursor.before = @insert(block, cursor, page)
      fresh[count] = page
      count += 1
      continue
    }

    var bits = @sheets[cursor.at], new_bits = bits
    for k in 0..words_per_page { overlap[k] |= page.bits[k] & bits[k] }
    for k in 0..words_per_page { new_bits[k] = page.bits[k] & ~bits[k] }
    for k in 0..words_per_page { bits[k] |= new_bits[k] }
    @sheets[cursor.at] = bits
    fresh[count] = Page { bits: new_bits, number: page.number }
    count += Int(not is_zero(new_bits))
    cursor = Cursor { before: cursor.at, at: @links[cursor.at].next }
  }

  if is_zero(overlap) { none } else { count }
}

// A set of slots that has every page, so that any change takes constant time.
pub type DenseSet { words: List<u64> = [] }

pub fn DenseSet.new() -> DenseSet { DenseSet {} }

pub fn DenseSet.cover(edit self, slot_count: Size) {
  @words.grow_to(slot_count.round_up(page_size) / 64, 0)
}

pub inline fn DenseSet.has(self, slot: Slot) -> Bool { @words[Int(slot) / 64] & bit_of(slot) != 0 }

pub inline fn DenseSet.add(edit self, slot: Slot) { @words[Int(slot) / 64] |= bit_of(slot) }

pub inline fn DenseSet.remove(edit self, slot: Slot) { @words[Int(slot) / 64] &= ~bit_of(slot) }

inline fn DenseSet.page(self, number: Size) -> edit [u64] {
  @words[number * words_per_page..number * words_per_page + words_per_page]
}

pub inline fn DenseSet.add_page(edit self, page: Page) {
  edit words = @page(page.number)
  var bits = page.bits
  for k in 0..words_per_page { bits[k] |= words[k] }
  for k in 0..words_per_page { words[k] = bits[k] }
}

pub fn DenseSet.remove_page(edit self, page: Page) {
  edit words = @page(page.number)
  for k in 0..words_per_page { words[k] &= ~page.bits[k] }
}

// Empties the set, and lists the members that `filter` has too.
pub inline fn DenseSet.drain(edit self, filter: DenseSet, edit out: List<Page>) {
  for number in 0..@words.size / words_per_page {
    edit words = @page(number)
    allowed = filter.page(number)
    var bits: Bits = [0; words_per_page]
    for k in 0..words_per_page { bits[k] = words[k] & allowed[k] }
    for k in 0..words_per_page { words[k] = 0 }
    if not is_zero(bits) { out.push(Page { bits, number: u32(number) }) }
  }
}
