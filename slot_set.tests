// These are in several words of each of three pages.
fn some_slots() -> List<Slot> { List.filled_by(12, number => Slot(number * 110)) }

fn set_of(slots: [Slot]) -> SlotSet {
  var set = SlotSet.new()
  for slot in slots { _ = set.add(slot) }
  set
}

fn chosen_by(mask: u16) -> List<Slot> {
  some_slots().filter(slot => (mask >> (Int(slot) / 110)) & 1 != 0)
}

test "a slot set agrees with a plain set" (changes: List<(Bool, u8)>) {
  var set = SlotSet.new(), plain = Set<Slot>()
  for (is_added, number) in changes {
    slot = some_slots()[number % 12]
    was_member = plain.has(slot)
    if is_added {
      expect set.add(slot) != was_member
      plain.add(slot)
    } else {
      expect set.remove(slot) == was_member
      _ = plain.swap_remove(slot)
    }

    for other in some_slots() { expect set.has(other) == plain.has(other) }
    expect set == set_of(plain.keys())
  }
}

test "adding one set to another says which members are new" (first: u16, second: u16) {
  var set = set_of(chosen_by(first))
  added = set_of(chosen_by(second)).pages
  var fresh = copy added
  count = set.add_all(added, edit fresh)
  expect set == set_of(chosen_by(first | second))
  expect (count is none) == chosen_by(first & second).is_empty()
  if count is some(size) {
    expect fresh[..size] == set_of(chosen_by(second & ~first)).pages
  }
}

test "a dense set gives up the members that another has too" (first: u16, second: u16) {
  var union = DenseSet.new(), filter = DenseSet.new(), pages = List<Page>()
  union.cover(3 * page_size)
  filter.cover(3 * page_size)
  for page in set_of(chosen_by(first)).pages { union.add_page(page) }
  for slot in chosen_by(second) { filter.add(slot) }
  for _ in 0..2 { union.drain(filter, edit pages) }
  expect pages == set_of(chosen_by(first & second)).pages
}
