import random

test "dependencies leave out originals and repeats, and inputs keep them" {
  var graph = Graph.new()
  prices = graph.add_original(10)
  sales = graph.add_calculated(10, 1, [prices])
  squares = graph.add_calculated(10, 1, [sales, prices, sales])
  expect graph.inputs(squares) == [sales, prices, sales]
  expect graph.dependencies(squares) == [sales]
}

test "a cost that would overflow the total is refused" {
  var graph = Graph.new()
  _ = graph.add_calculated(1, Int.max_value(), [])
  expect graph.add_calculated(1, 1, []) fails CostOverflow {}
  expect Int(graph.add_calculated(1, 0, [])) == 1
}

test "each block keeps its readers, however their lists grow" {
  var graph = Graph.new()
  (first, second) = (graph.add_calculated(1, 1, []), graph.add_calculated(1, 1, []))
  readers = List.filled_by(9, _ => graph.add_calculated(1, 1, [first, second, first]))
  expect graph.readers(first) == readers and graph.readers(second) == readers
  expect graph.readers(readers[0]).is_empty() and graph.inputs(second).is_empty()
}

test "an original keeps its readers too" {
  var graph = Graph.new()
  prices = graph.add_original(1)
  readers = List.filled_by(3, _ => graph.add_calculated(1, 1, [prices, prices]))
  expect graph.readers(prices) == readers
}

test "a block's lists are right whether or not its dependencies fit in its node" {
  var graph = Graph.new()
  inputs = List.filled_by(each(0..7), _ => graph.add_calculated(1, 1, []))
  blocks = List.filled_by(2, _ => graph.add_calculated(1, 1, inputs + inputs))
  for block in blocks {
    expect graph.dependencies(block) == inputs and graph.inputs(block) == inputs + inputs
  }
}

test "peaks that don't fit in an Int still set the order" {
  var graph = Graph.new()
  leaves = List.filled_by(300, _ => graph.add_calculated(1 << 56, 1, []))
  totals = [100, 200, 300].map(count => graph.add_calculated(1, 1, leaves[..count]))
  expect graph.droppable(totals) == totals.reversed()

  graph.redefine(totals[0], 1, 1, leaves[..250])
  graph.redefine(totals[2], 1, 1, leaves[..2])
  expect graph.droppable(totals) == totals
}

data Definition { size: Int, cost: Int, inputs: List<Block> }

// Block 0 is an original.
fn graph_of(definitions: [Definition]) -> Graph {
  var graph = Graph.new()
  _ = graph.add_original(1)
  for given in definitions {
    _ = graph.add_calculated(given.size, given.cost, given.inputs)
  }

  graph
}

fn random_definition(edit rng: random.Rng, number: Int) -> Definition {
  inputs = List.filled_by(rng.below(9), _ => Block(rng.below(number)))
  Definition { size: rng.between(1, 9), cost: rng.below(9), inputs }
}

test "a redefined graph is like one that was defined so from the start" (seed: u32) {
  var rng = random.new(seed)
  var definitions = List.filled_by(15, at => random_definition(edit rng, at + 1))
  var graph = graph_of(definitions)
  for _ in 0..20 {
    at = rng.below(definitions.size)
    given = random_definition(edit rng, at + 1)
    graph.redefine(Block(at + 1), given.size, given.cost, given.inputs)
    definitions[at] = given

    fresh = graph_of(definitions)
    expect graph.nodes == fresh.nodes and graph.total_cost == fresh.total_cost
    expect graph.largest_step >= fresh.largest_step and fresh.unit % graph.unit == 0
    for block: Block, _ in fresh.nodes {
      expect graph.inputs(block) == fresh.inputs(block)
      expect graph.dependencies(block) == fresh.dependencies(block)
      expect graph.readers(block).sorted() == fresh.readers(block)
      expect graph.peak_of(block) == fresh.peak_of(block) and graph.need(block) == fresh.need(block)
    }
  }
}
