// A set of slots, as the pages of a bit set that aren't all zeros.

import ./layout { Slot }

const words_per_page = 8
pub const page_size = 64 * words_per_page

pub type Bits = [u64; words_per_page]

// The members from `number * page_size` on.
pub data Page { bits: Bits, number: u32 }

inline fn is_zero(bits: Bits) -> Bool {
  var any_bits: u64 = 0
  for k in 0..words_per_page { any_bits |= bits[k] }
  any_bits == 0
}

// Visits the words of a page that aren't zero, each with the number of its first slot.
pub inline fn each_word(page: Page, visit: fn(Size, u64)) {
  var left: u32 = 0
  for k in 0..words_per_page {
    left |= if page.bits[k] != 0 { u32(1) << k } else { 0 }
  }

  while left != 0 {
    word = left.trailing_zeros()
    left &= left - 1
    visit(Int(page.number) * page_size + word * 64, page.bits[word])
  }
}

// The pages are in order of number.
pub type SlotSet { pub readonly pages: List<Page> = [] }

pub fn SlotSet.new() -> SlotSet { SlotSet {} }

inline fn word_of(slot: Slot) -> Int { Int(slot) / 64 % words_per_page }

inline fn bit_of(slot: Slot) -> u64 { u64(1) << (Int(slot) % 64) }

// Where a page is, or where it would go.
inline fn SlotSet.position(self, number: Int) -> Size {
  var at = 0
  for page in @pages { at += Int(page.number < number) }
  at
}

pub inline fn SlotSet.has(self, slot: Slot) -> Bool {
  number = Int(slot) / page_size
  page = @pages.get(@position(number)) else return false
  page.number == number and page.bits[word_of(slot)] & bit_of(slot) != 0
}

// Says whether the slot was a member.
pub inline fn SlotSet.remove(edit self, slot: Slot) -> Bool {
  number = Int(slot) / page_size
  at = @position(number)
  edit page = @pages.get(at) else return false
  word = page.bits[word_of(slot)]
  if page.number != number or word & bit_of(slot) == 0 { return false }
  page.bits[word_of(slot)] = word ^ bit_of(slot)
  if word == bit_of(slot) and is_zero(page.bits) { @pages.remove(at) }
  true
}

// Says whether the slot is new.
pub fn SlotSet.add(edit self, slot: Slot) -> Bool {
  number = Int(slot) / page_size
  at = @position(number)
  @open(at, u32(number))
  edit word = @pages[at].bits[word_of(slot)]
  replace(edit word, word | bit_of(slot)) & bit_of(slot) == 0
}

inline fn SlotSet.open(edit self, at: Size, number: u32) {
  if at < @pages.size and @pages[at].number == number { return }
  @pages.reserve_exact(1)
  @pages.insert(at, Page { bits: [0; words_per_page], number })
}

// Adds some pages, which are in order. It writes the members that are new at the start of `fresh`,
// and returns how many pages they take, or none if every member is new.
pub inline fn SlotSet.add_all(edit self, added: [Page], edit fresh: [Page]) -> Size? {
  require fresh.size >= added.size

  if @pages.is_empty() {
    @pages.reserve_exact(added.size)
    @pages.extend(added)
    return none
  }

  var at = 0, count = 0, overlap: Bits = [0; words_per_page]
  for page in added {
    while at < @pages.size and @pages[at].number < page.number { at += 1 }
    @open(at, page.number)
    var bits = @pages[at].bits, new_bits = bits
    for k in 0..words_per_page { overlap[k] |= page.bits[k] & bits[k] }
    for k in 0..words_per_page { new_bits[k] = page.bits[k] & ~bits[k] }
    for k in 0..words_per_page { bits[k] |= new_bits[k] }
    @pages[at].bits = bits
    fresh[count] = Page { bits: new_bits, number: page.number }
    count += Int(not is_zero(new_bits))
  }

  if is_zero(overlap) { none } else { count }
}

// A set of slots that has every page, so that any change takes constant time.
pub type DenseSet { pub readonly pages: List<Bits> = [] }

pub fn DenseSet.new() -> DenseSet { DenseSet {} }

pub fn DenseSet.cover(edit self, slot_count: Size) {
  @pages.grow_to(slot_count.ceil_div(page_size), [0; words_per_page])
}

pub inline fn DenseSet.has(self, slot: Slot) -> Bool {
  @pages[Int(slot) / page_size][word_of(slot)] & bit_of(slot) != 0
}

pub inline fn DenseSet.add(edit self, slot: Slot) {
  @pages[Int(slot) / page_size][word_of(slot)] |= bit_of(slot)
}

pub inline fn DenseSet.remove(edit self, slot: Slot) {
  @pages[Int(slot) / page_size][word_of(slot)] &= ~bit_of(slot)
}

pub inline fn DenseSet.add_page(edit self, page: Page) {
  var bits = @pages[page.number]
  for k in 0..words_per_page { bits[k] |= page.bits[k] }
  @pages[page.number] = bits
}

pub fn DenseSet.remove_page(edit self, page: Page) {
  for k in 0..words_per_page { @pages[page.number][k] &= ~page.bits[k] }
}

// Empties the set, and lists the members that `filter` has too.
pub inline fn DenseSet.drain(edit self, filter: DenseSet, edit out: List<Page>) {
  for number in 0..@pages.size {
    var bits = replace(edit @pages[number], [0; words_per_page])
    for k in 0..words_per_page { bits[k] &= filter.pages[number][k] }
    if not is_zero(bits) { out.push(Page { bits, number: u32(number) }) }
  }
}
