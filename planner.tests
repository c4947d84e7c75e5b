// Checks each of a plan's choices against a plain version, which remembers nothing between steps.

import random

// Returns some blocks, and the inputs of any that are missing, and so on.
fn with_missing_history(graph: Graph, layout: Layout, blocks: [Block]) -> Set<Block> {
  var found = Set<Block>(), waiting = copy blocks
  while waiting.pop() is some(block) {
    if found.has(block) { continue }
    found.add(block)
    if not layout.has(block) { waiting.extend(graph.nodes[block].inputs) }
  }

  found
}

// What it would cost to fetch the victims straight after they were dropped.
fn plain_cost(graph: Graph, layout: Layout, victims: [Placement]) -> Int {
  var after = copy layout
  for victim in victims { _ = after.clear(victim.offset, victim.size) }
  history = with_missing_history(graph, after, victims.map(victim => victim.block))
  history.keys().filter(block => not after.has(block)).sum(block => graph.nodes[block].cost)
}

fn check_choice(graph: Graph, layout: Layout, goals: [Block], allocation: Allocation) {
  size = allocation.placement.size
  options = List.filled_by(layout.room - size + 1, offset => {
    layout.residents.filter(other => other.offset < offset + size and offset < other.end())
  })

  expect allocation.dropped.is_empty() == options.any(option => option.is_empty())

  to_be_read = with_missing_history(graph, layout, goals)
  harmless = options.filter(option => not option.any(victim => to_be_read.has(victim.block)))
  lowest_cost = harmless.map(option => plain_cost(graph, layout, option)).min() else return
  expect harmless.has(allocation.dropped)
  expect plain_cost(graph, layout, allocation.dropped) == lowest_cost
}

test "short of starting over, a plan drops the cheapest blocks that it won't read" (seed: u32) {
  var rng = random.new(seed), graph = Graph.new(), blocks = List<Block>(), pricer = Pricer.new()
  var layout = Layout.new(12 + rng.below(25))
  for _ in 0..40 {
    inputs = rng.sample(blocks.last_items(8), min(rng.below(4), blocks.size))
    blocks.push(graph.add_calculated(1 + rng.below(4), rng.below(20), inputs))
    layout.add_block()
  }

  for _ in 0..15 {
    goals = graph.droppable(rng.sample(blocks, 1 + rng.below(2)))
    strategy = Strategy.all[rng.below(Strategy.all.size)]
    found = attempt(graph, layout, pricer, goals, strategy, 20) catch _ { continue }
    for allocation in found.allocations {
      if not strategy.starts_over { check_choice(graph, layout, goals, allocation) }
      for victim in allocation.dropped { _ = layout.clear(victim.offset, victim.size) }
      layout.insert(allocation.placement)
    }

    pricer = found.pricer
  }
}
