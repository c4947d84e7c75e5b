// These are in several words of each of three pages.
fn some_slots() -> List<Slot> { List.filled_by(12, number => Slot(number * 110)) }

const block = Block(0)

fn sets_of(slots: [Slot]) -> SlotSets {
  var sets = SlotSets.new()
  sets.cover(2)
  sets.cover_slots(3 * page_size)
  for slot in slots { sets.add(block, slot) }
  sets
}

fn SlotSets.pages(self) -> List<Page> {
  var found = List<Page>()
  @each_page(block, page => found.push(page))
  found
}

fn chosen_by(mask: u16) -> List<Slot> {
  some_slots().filter(slot => (mask >> (Int(slot) / 110)) & 1 != 0)
}

test "two sets that share a pool agree with a plain set" (changes: List<(u8, Bool, u8)>) {
  var sets = sets_of([]), plain = Set<(Block, Slot)>()
  for (kind, is_other, number) in changes {
    (owner, slot) = (Block(Int(is_other)), some_slots()[number % 12])
    was_member = plain.has((owner, slot))
    if kind % 8 < 4 {
      sets.add(owner, slot)
      plain.add((owner, slot))
    } else if kind % 8 < 7 {
      expect sets.remove(owner, slot) == was_member
      _ = plain.swap_remove((owner, slot))
    } else {
      sets.drain(owner, _ => {})
      plain.retain(member => member.0 != owner)
    }

    for other in some_slots() { expect sets.has(block, other) == plain.has((block, other)) }
    page_count = Set.of(plain.map(member => (member.0, Int(member.1) / page_size))).size
    row_count = Set.of(plain.map(member => member.0)).size
    expect sets.byte_count()
      == sets_of([]).byte_count() + 64 * page_count + 4 * row_step * row_count
  }
}

test "adding one set to another says which members are new" (first: u16, second: u16) {
  var sets = sets_of(chosen_by(first))
  added = sets_of(chosen_by(second)).pages()
  var fresh = copy added
  count = sets.add_all(block, added, edit fresh)
  expect sets.pages() == sets_of(chosen_by(first | second)).pages()
  expect (count is none) == chosen_by(first & second).is_empty()
  if count is some(size) {
    expect fresh[..size] == sets_of(chosen_by(second & ~first)).pages()
  }
}

test "a dense set gives up the members that another has too" (first: u16, second: u16) {
  var union = DenseSet.new(), filter = DenseSet.new(), pages = List<Page>()
  union.cover(3 * page_size)
  filter.cover(3 * page_size)
  for page in sets_of(chosen_by(first)).pages() { union.add_page(page) }
  for slot in chosen_by(second) { filter.add(slot) }
  union.retain(filter)
  for _ in 0..2 { union.drain(page => pages.push(page)) }
  expect pages == sets_of(chosen_by(first & second)).pages()
}

test "sets keep their members when there come to be more slots" (first: u16) {
  var sets = sets_of(chosen_by(first))
  sets.cover_slots(20 * page_size)
  expect sets.pages() == sets_of(chosen_by(first)).pages()
  far = Slot(19 * page_size)
  sets.add(block, far)
  expect sets.has(block, far) and not sets.has(Block(1), far)
  expect sets.pages().last()?.number == 19
}

test "removing one set from another says whether they had members in common" (
  first: u16,
  second: u16,
) {
  var sets = sets_of(chosen_by(first))
  is_changed = sets.remove_all(block, sets_of(chosen_by(second)).pages())
  expect is_changed != chosen_by(first & second).is_empty()
  left = sets_of(chosen_by(first & ~second))
  expect sets.pages() == left.pages() and sets.byte_count() == left.byte_count()
}
