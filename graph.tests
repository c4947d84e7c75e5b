test "dependencies leave out originals and repeats, and inputs keep them" {
  var graph = Graph.new()
  prices = graph.add_original(10)
  sales = graph.add_calculated(10, 1, [prices])
  squares = graph.add_calculated(10, 1, [sales, prices, sales])
  expect graph.inputs(squares) == [sales, prices, sales]
  expect graph.dependencies(squares) == [sales]
}

test "a cost that would overflow the total is refused" {
  var graph = Graph.new()
  _ = graph.add_calculated(1, Int.max_value(), [])
  expect graph.add_calculated(1, 1, []) fails CostOverflow {}
  expect Int(graph.add_calculated(1, 0, [])) == 1
}

test "each block keeps its readers, however their lists grow" {
  var graph = Graph.new()
  (first, second) = (graph.add_calculated(1, 1, []), graph.add_calculated(1, 1, []))
  readers = List.filled_by(9, _ => graph.add_calculated(1, 1, [first, second, first]))
  expect graph.readers(first) == readers and graph.readers(second) == readers
  expect graph.readers(readers[0]).is_empty() and graph.inputs(second).is_empty()
}

test "an original keeps its readers too" {
  var graph = Graph.new()
  prices = graph.add_original(1)
  readers = List.filled_by(3, _ => graph.add_calculated(1, 1, [prices, prices]))
  expect graph.readers(prices) == readers
}

test "a block's lists are right whether or not its dependencies fit in its node" {
  var graph = Graph.new()
  inputs = List.filled_by(each(0..7), _ => graph.add_calculated(1, 1, []))
  blocks = List.filled_by(2, _ => graph.add_calculated(1, 1, inputs + inputs))
  for block in blocks {
    expect graph.dependencies(block) == inputs and graph.inputs(block) == inputs + inputs
  }
}

test "peaks that don't fit in an Int still set the order" {
  var graph = Graph.new()
  leaves = List.filled_by(300, _ => graph.add_calculated(1 << 56, 1, []))
  totals = [100, 200, 300].map(count => graph.add_calculated(1, 1, leaves[..count]))
  expect graph.droppable(totals) == totals.reversed()
}
