test "a larger number never has a lower grade" (a: Int, b: Int) {
  (low, high) = (max(min(a, b), 0), max(max(a, b), 0))
  expect grade(low) <= grade(high) < grade_count
  expect lowest_of(grade(high)) <= high and grade(lowest_of(grade(high))) == grade(high)
  expect (low < lowest_of(grade(high))) == (grade(low) < grade(high))
}

test "the first bin that isn't empty is found as slots come and go" {
  var bins = Bins.new()
  bins.cover(3)
  expect bins.first_from(0) is none
  for number, bin in [5, 5, 900] { bins.add(bin, Entry { slot: Slot(number), size: number }) }
  expect bins.first_from(5) == 5 and bins.first_from(6) == 900 and bins.first_from(901) is none
  bins.remove(Slot(0))
  bins.remove(Slot(0))
  expect bins.entries(5) == [Entry { slot: Slot(1), size: 1 }]
  bins.remove(Slot(1))
  expect bins.first_from(0) == 900
}
