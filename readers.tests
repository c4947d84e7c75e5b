test "a reader that goes back and forth takes no more memory" {
  var readers = Readers.new()
  (forecast, actuals) = (Block(0), Block(1))
  for _ in 0..2 { readers.add_block([]) }
  for _ in 2..7 { readers.add_block([forecast]) }
  readers.move(Block(3), [forecast], [actuals])
  size = readers.lists.size
  for _ in 0..10 {
    readers.move(Block(3), [actuals], [forecast, forecast])
    readers.move(Block(3), [forecast, forecast], [actuals])
  }

  expect readers.of(forecast).map(block => Int(block)).sorted() == [2, 4, 5, 6]
  expect readers.of(actuals) == [Block(3)] and readers.lists.size == size
}
