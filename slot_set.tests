test "a slot set agrees with a plain set" (changes: List<(Bool, u8)>) {
  var set = SlotSet.new(), plain = Set<Slot>()
  for (is_added, number) in changes {
    slot = Slot(Int(number) % 7 * 40)
    was_member = plain.has(slot)
    if is_added {
      var reports = List<Word>()
      set.add_all([Word.of(slot)], word => reports.push(word))
      expect reports == [Word.of(slot)].first_items(Int(not was_member))
      plain.add(slot)
    } else {
      expect set.remove(slot) == was_member
      _ = plain.swap_remove(slot)
    }

    for other in 0..7 {
      expect set.has(Slot(other * 40)) == plain.has(Slot(other * 40))
    }

    expect set.words.sum(word => word.bits.count_ones()) == plain.size
    expect set.words.all(word => word.bits != 0)
  }
}

test "a union gives each group's members once, in order" {
  var union = Union.new(), words = List<Word>()
  union.cover(100)
  for number in [70 * group_size, 3, 0, 3] { union.add(Word.of(Slot(number))) }
  for _ in 0..2 { union.drain(word => words.push(word)) }
  expect words == [Word { bits: 9, group: 0 }, Word { bits: 1, group: 70 }]
}
