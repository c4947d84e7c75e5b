// Block 0 is an original at 8..10, and blocks 1 and 2 are at 1..3 and 5..6. Block 3 is missing.
fn sample() -> Region {
  var region = Region.new(10)
  for _ in 0..4 { region.add_block() }
  _ = region.add_original(Block(0), 2)
  region.insert(Placement { block: Block(2), offset: 5, size: 1 }, none)
  region.insert(Placement { block: Block(1), offset: 1, size: 2 }, Block(2))
  region
}

test "a block can go only in a hole, whichever neighbor is named" {
  region = sample()
  place = Placement { block: Block(3), offset: each(0..10), size: each(1..4) }
  is_free = [(0, 1), (3, 5), (6, 8)].any(((from, to)) => from <= place.offset and place.end() <= to)
  neighbors: List<Block?> = [Block(1), Block(2), none]
  expect neighbors.count(above => region.can_insert(place, above)) == Int(is_free)
  expect not neighbors.any(
    above => region.can_insert(Placement { ..place, block: Block(1) }, above)
  )
}

test "a block that's removed leaves one hole, and the others where they were" {
  var region = sample()
  expect region.remove(Block(2), none).offset == 5
  expect region.can_insert(Placement { block: Block(3), offset: 3, size: 5 }, none)
  expect List.filled_by(4, number => region.locate(Block(number))?.offset) == [8, 1, none, none]
  expect region.residents().map(place => place.offset) == [1]
}
