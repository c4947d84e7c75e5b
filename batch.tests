import random
import ./layout { edge }
import ./region { Placement }

fn plain_cost(graph: Graph, layout: Layout, window: [Slot]) -> Int {
  var found = Set<Block>()
  var waiting = window.flat_map(slot => copy graph.inputs(layout.residents[slot].block))
  while waiting.pop() is some(input) {
    if not layout.has(input) and found.add(input) { waiting.extend(graph.inputs(input)) }
  }

  found.keys().sum(input => graph.nodes[input].cost)
}

// The histories are long enough for the walk to give up on some windows and go on with others.
test "each window's cost is right, or else is beyond its cutoff and no more than right" {
  set_time_limit(120s)
  var rng = random.new(each(1..=6)), graph = Graph.new(), blocks = List<Block>()
  (reach, most_inputs) = each((3, 2), (200, 2), (200, 12))
  for _ in 0..1500 {
    inputs = rng.sample(blocks.last_items(reach), min(rng.between(1, most_inputs), blocks.size))
    blocks.push(graph.add_calculated(1, rng.below(20), inputs))
  }

  var layout = Layout.new(blocks.size)
  layout.cover(blocks.size)
  for offset, block in rng.sample(blocks, 30) {
    _ = layout.insert(Placement { block, offset, size: 1 }, graph.nodes[block].cost, edge)
  }

  var batch = Batch.new(graph), expected = List<(Int, Int)>()
  slots = layout.in_order()
  for _ in 0..each(1, 65, batch_size) {
    window = rng.sample(slots, rng.between(1, 4))
    cost = plain_cost(graph, layout, window)
    cutoff = [0, cost / 2, cost - 1, cost, Int.max_value()][rng.below(5)]
    batch.add(layout, window, cutoff)
    expected.push((cost, cutoff))
  }

  costs = batch.costs(graph, layout)
  for at, (cost, cutoff) in expected { expect costs[at] == cost or cutoff < costs[at] < cost }
}

test "the walk stops soon after every window is beyond its cutoff" {
  var graph = Graph.new(), chain = List<Block>()
  for _ in 0..5000 { chain.push(graph.add_calculated(1, 1, chain.last_items(1))) }
  var layout = Layout.new(1), batch = Batch.new(graph), patient = Batch.new(graph)
  layout.cover(chain.size)
  slot = layout.insert(Placement { block: chain[4999], offset: 0, size: 1 }, 1, edge)

  batch.add(layout, [slot], 1024)
  expect 1024 < batch.costs(graph, layout)[0] <= 2048
  patient.add(layout, [slot], 4999)
  expect patient.costs(graph, layout)[0] == 4999
}
