// Checks each of a plan's choices against a plain version, which remembers nothing between steps.

import random

// Returns some blocks, and the inputs of any that are missing, and so on.
fn with_missing_history(graph: Graph, residents: [Placement], blocks: [Block]) -> Set<Block> {
  var found = Set<Block>(), waiting = copy blocks
  while waiting.pop() is some(block) {
    if found.has(block) { continue }
    found.add(block)
    if not is_among(block, residents) { waiting.extend(graph.inputs(block)) }
  }

  found
}

fn is_among(block: Block, places: [Placement]) -> Bool { places.any(place => place.block == block) }

// What it would cost to fetch the victims straight after they were dropped.
fn plain_cost(graph: Graph, residents: [Placement], victims: [Placement]) -> Int {
  after = residents.filter(resident => not victims.has(resident))
  history = with_missing_history(graph, after, victims.map(victim => victim.block))
  history.keys().filter(block => not is_among(block, after)).sum(block => graph.nodes[block].cost)
}

fn check_choice(graph: Graph, region: Region, goals: [Block], size: Length, dropped: [Placement]) {
  residents = region.residents()
  options = List.filled_by(region.room - size + 1, offset => {
    residents.filter(other => other.offset < offset + size and offset < other.end())
  })

  expect dropped.is_empty() == options.any(option => option.is_empty())

  to_be_read = with_missing_history(graph, residents, goals)
  harmless = options.filter(option => not option.any(victim => to_be_read.has(victim.block)))
  lowest_cost = harmless.map(option => plain_cost(graph, residents, option)).min() else return
  expect harmless.any(option => option == dropped)
  expect plain_cost(graph, residents, dropped) == lowest_cost
}

test "short of starting over, a plan drops the cheapest blocks that it won't read" (seed: u32) {
  var rng = random.new(seed), graph = Graph.new(), blocks = List<Block>()
  var region = Region.new(12 + rng.below(25))
  for _ in 0..40 {
    inputs = rng.sample(blocks.last_items(8), min(rng.below(4), blocks.size))
    blocks.push(graph.add_calculated(1 + rng.below(4), rng.below(20), inputs))
    region.add_block()
  }

  var planner = Planner.new(graph, region)
  for _ in 0..15 {
    goals = graph.droppable(rng.sample(blocks, 1 + rng.below(2)))
    strategy = Strategy.all[rng.below(Strategy.all.size)]
    planner.match_up(graph, region)
    plan = planner.attempt(graph, goals, strategy, Limits { max_repeats: 20 }) catch _ { continue }
    var drops_done = 0
    for move in plan.moves {
      before = copy region
      drops = plan.drops[replace(edit drops_done, move.drops_end)..move.drops_end]
      dropped = drops.map(block => region.remove(block))
      size = graph.size_of(move.block)
      if not strategy.starts_over { check_choice(graph, before, goals, size, dropped) }
      region.insert(Placement { block: move.block, offset: move.offset, size })
    }

    planner.note_done()
  }
}

// With few sizes and little room, many requests are only just sure, or only just not.
test "a request that's sure to fit is planned at the first try" (seed: u32) {
  var rng = random.new(seed), graph = Graph.new(), blocks = List<Block>()
  (unit, largest) = (rng.between(1, 3), rng.between(1, 4))
  var region = Region.new(unit * rng.between(2, 8 * largest) + rng.below(2))
  for _ in 0..30 {
    inputs = rng.sample(blocks.last_items(8), min(rng.below(4), blocks.size))
    blocks.push(graph.add_calculated(unit * rng.between(1, largest), rng.below(20), inputs))
    region.add_block()
  }

  var planner = Planner.new(graph, region)
  kept_share = each(0.0, 0.4)
  for _ in 0..60 {
    for place in region.residents() {
      if rng.chance(kept_share) {
        planner.keep(graph, region, place.block)
        region.keep(place.block)
      } else if region.is_kept(place.block) {
        planner.release(graph, region, place.block)
        region.release(place.block)
      }
    }

    goals = graph.droppable(rng.sample(blocks, rng.between(1, 3)))
    if is_sure_to_fit(graph, region, goals) {
      var trial = copy planner
      expect trial.attempt(graph, goals, :declared, Limits { max_repeats: 0 }) succeeds
    }

    plan = planner.plan(graph, region, goals, 20) catch _ { continue }
    var drops_done = 0
    for move in plan.moves {
      for block in plan.drops[replace(edit drops_done, move.drops_end)..move.drops_end] {
        _ = region.remove(block)
      }

      size = graph.size_of(move.block)
      region.insert(Placement { block: move.block, offset: move.offset, size })
    }

    planner.note_done()
  }
}
