// Whether a block is sure to fit if it reads one that's missing.
fn is_sure(capacity: Size, input_size: Int, output_size: Int) -> Bool {
  var graph = Graph.new(), region = Region.new(capacity)
  output = graph.add_calculated(output_size, 1, [graph.add_calculated(input_size, 1, [])])
  for _ in 0..2 { region.add_block() }
  is_sure_to_fit(graph, region, [output])
}

// In a region of 11, an input of 3 could leave a gap of 4 on each side.
test is_sure {
  11, 3, 5   => false
  12, 3, 5   => true
  20, 10, 10 => true
  19, 10, 10 => false
  21, 10, 10 => false
  29, 10, 10 => true
}

test "a block stops counting once its last reader has been calculated" {
  var graph = Graph.new(), region = Region.new(each(2, 3)), chain = List<Block>()
  for _ in 0..50 {
    chain.push(graph.add_calculated(1, 1, chain.last_items(1)))
    region.add_block()
  }

  expect is_sure_to_fit(graph, region, [chain[49]])
  expect is_sure_to_fit(graph, region, [chain[49], chain[0]]) == (region.capacity == 3)
}
