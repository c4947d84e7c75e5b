test "dependencies leave out originals and repeats, and inputs keep them" {
  var graph = Graph.new()
  prices = graph.add_original(10)
  sales = graph.add_calculated(10, 1, [prices])
  squares = graph.add_calculated(10, 1, [sales, prices, sales])
  expect graph.nodes[squares].inputs == [sales, prices, sales]
  expect graph.nodes[squares].dependencies == [sales]
}

test "a cost that would overflow the total is refused" {
  var graph = Graph.new()
  _ = graph.add_calculated(1, Int.max_value(), [])
  expect graph.add_calculated(1, 1, []) fails CostOverflow {}
  expect Int(graph.add_calculated(1, 0, [])) == 1
}
