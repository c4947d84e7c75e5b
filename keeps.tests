test "a gap counts for what's left of it after the waste" {
  var keeps = Keeps.new()
  for offset in [7, 1, 4, 7] {
    keeps.add(Placement { block: Block(offset), offset, size: 1 })
  }

  keeps.remove(Placement { block: Block(4), offset: 4, size: 1 })

  // The gaps are of 1, 5 and 2.
  needed = each(0..10)
  for waste, total in [8, 5, 3, 2, 1, 0, 0] {
    expect keeps.leave_more_than(10, needed, waste) == (total > needed)
  }
}
