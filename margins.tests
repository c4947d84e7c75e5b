test "an alarm goes off once, when a cost falls below its level" {
  var costs = Margins.new(), fallen = List<Slot>()
  costs.cover(70)
  page = Page { bits: [2, 1, 0, 0, 0, 0, 0, 0], number: 0 }
  costs.add(page, 10)
  costs.set_alarm(Slot(64), 7)
  costs.subtract(page, 3, edit fallen)
  expect fallen.is_empty()
  for _ in 0..2 { costs.subtract(page, 1, edit fallen) }
  expect fallen == [Slot(64)]
  expect [0, 1, 64, 65].map(number => costs.cost(Slot(number))) == [0, 5, 5, 0]
}

test "a floor stops at nothing, however much comes off it" {
  var costs = Margins.new(), fallen = List<Slot>()
  costs.cover(1)
  costs.raise_to(Slot(0), 5)
  for _ in 0..2 {
    costs.subtract(Page { bits: [1, 0, 0, 0, 0, 0, 0, 0], number: 0 }, Int.max_value(), edit fallen)
  }

  expect costs.cost(Slot(0)) == 0 and fallen.is_empty()
}
