// Block 0 is an original at 8..10, and blocks 1 and 2 are at 1..3 and 5..6. Block 3 is missing.
fn sample() -> Region {
  var region = Region.new(10)
  for _ in 0..4 { region.add_block() }
  _ = region.add_original(Block(0), 2)
  region.insert(Placement { block: Block(2), offset: 5, size: 1 })
  region.insert(Placement { block: Block(1), offset: 1, size: 2 })
  region
}

test "a block that's removed leaves the others where they were" {
  var region = sample()
  expect region.remove(Block(2)).offset == 5
  expect List.filled_by(4, number => region.locate(Block(number))?.offset) == [8, 1, none, none]
  expect region.residents().map(place => place.offset) == [1]
}
