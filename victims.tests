import random
import ./layout { edge }
import ./region { Placement }

// The blocks of a test, of which some are in memory.
type ChooserFixture { graph: Graph = Graph.new(), layout: Layout }

fn ChooserFixture.dropped(edit self, cost: Int, inputs: [Block], size: Length = 1) -> Block {
  @layout.cover(@graph.nodes.size + 1)
  @graph.add_calculated(size, cost, inputs)
}

fn ChooserFixture.resident(
  edit self,
  offset: Size,
  size: Length,
  cost: Int,
  inputs: [Block],
) -> Block {
  block = @dropped(cost, inputs, size)
  _ = @layout.insert(Placement { block, offset, size }, cost, edge)
  block
}

fn ChooserFixture.residents(self) -> List<Placement> {
  @layout.in_order().map(slot => @layout.residents[slot].place())
}

fn ChooserFixture.chooser(self, take histories: Histories = Histories.new()) -> Chooser {
  var chooser = Chooser.new(@graph, @layout, histories)
  for slot in @layout.in_order() {
    if @layout.is_held(@layout.residents[slot].block) { chooser.spare(slot) }
  }

  chooser
}

// The residents from..to, in order of offset.
data Window { from: Size, to: Size, cost: Int }

fn ChooserFixture.choice_by(self, edit chooser: Chooser, size: Length) -> Window? {
  choice = chooser.cheapest(@graph, @layout, size)
  expect choice == chooser.sweep(@graph, @layout, size, _ => false)
  site = try choice.site()
  from = try @layout.in_order().find(site.next)
  Window { from, to: @residents().count(r => r.offset < site.offset + size), cost: choice.price }
}

fn ChooserFixture.choice(self, size: Length) -> Window? {
  var chooser = @chooser()
  @choice_by(edit chooser, size)
}

test "two cheap neighbors go before the cheapest block and its costly neighbor" {
  var fixture = ChooserFixture { layout: Layout.new(4) }
  for offset, cost in [1, 50, 4, 5] { _ = fixture.resident(offset, 1, cost, []) }
  expect fixture.choice(2) == Window { from: 2, to: 4, cost: 9 }
}

test "holes are free, and a held block splits the region" {
  var fixture = ChooserFixture { layout: Layout.new(7) }
  _ = fixture.resident(1, 1, 9, [])
  fixture.layout.hold(fixture.resident(3, 1, 0, []))
  _ = fixture.resident(4, 1, 7, [])
  expect fixture.choice(3) == Window { from: 2, to: 3, cost: 7 }
  expect fixture.choice(4) is none
}

test "a cheap block is costly if its inputs have been dropped" {
  var fixture = ChooserFixture { layout: Layout.new(2) }
  forecast = fixture.dropped(100, [])
  _ = fixture.resident(0, 1, 1, [fixture.dropped(1, [forecast])])
  _ = fixture.resident(1, 1, 60, [])
  expect fixture.choice(1) == Window { from: 1, to: 2, cost: 60 }
}

test "a dropped input that two victims share is counted once" {
  var fixture = ChooserFixture { layout: Layout.new(3) }
  shared_input = fixture.dropped(10, [])
  _ = fixture.resident(0, 1, 1, [shared_input])
  _ = fixture.resident(1, 1, 1, [shared_input])
  _ = fixture.resident(2, 1, 2, [])
  expect fixture.choice(2) == Window { from: 0, to: 2, cost: 12 }
}

test "a block that costs nothing isn't dropped for nothing" {
  var fixture = ChooserFixture { layout: Layout.new(4) }
  _ = fixture.resident(0, 1, 0, [])
  _ = fixture.resident(1, 2, 5, [])
  _ = fixture.resident(3, 1, 0, [])
  expect fixture.choice(2) == Window { from: 1, to: 2, cost: 5 }
}

// The plain version: the cost of every block that would be calculated to get the victims back.
fn ChooserFixture.plain_cost(self, victims: [Placement]) -> Int {
  var calculated = Set<Block>(), waiting = victims.map(victim => victim.block)
  while waiting.pop() is some(block) {
    if calculated.has(block) { continue }
    calculated.add(block)
    waiting.extend(@graph.inputs(block).filter(input => not @layout.has(input)))
  }

  calculated.keys().sum(block => @graph.nodes[block].cost)
}

// It tries the new block at every offset, and returns the least that its victims cost.
fn ChooserFixture.plain_lowest_cost(self, size: Length) -> Int? {
  var costs = List<Int>()
  residents = @residents()
  for offset in 0..=@layout.room() - size {
    victims = residents.filter(r => r.offset < offset + size and offset < r.offset + r.size)
    if not victims.any(victim => @layout.is_held(victim.block)) { costs.push(@plain_cost(victims)) }
  }

  costs.min()
}

// The blocks lie in an order that has nothing to do with their numbers.
fn random_fixture(edit rng: random.Rng, block_count: Size) -> ChooserFixture {
  lowest_cost = rng.below(3)
  reach = 1 + rng.below(30)
  held_share = [0.05, 0.005][rng.below(2)]
  var graph = Graph.new(), blocks = List<Block>()
  for _ in 0..block_count {
    inputs = rng.sample(blocks.last_items(reach), min(rng.below(4), blocks.last_items(reach).size))
    blocks.push(graph.add_calculated(1 + rng.below(3), lowest_cost + rng.below(9), inputs))
  }

  var fixture = ChooserFixture { graph, layout: Layout.new(block_count + rng.below(3)) }, offset = 0
  fixture.layout.cover(block_count)
  rng.shuffle(edit blocks)
  for block in blocks {
    if rng.chance(0.2) { offset += 1 }
    size = fixture.graph.size_of(block)
    if offset + size > fixture.layout.room() { break }
    _ = fixture.layout.insert(
      Placement { block, offset, size },
      fixture.graph.nodes[block].cost,
      edge,
    )
    if rng.chance(held_share) { fixture.layout.hold(block) }
    offset += size
  }

  fixture
}

// 400 blocks fill several groups. One chooser serves every size, so it has to be left clean.
test "the window is as cheap as any place that the block could go" (seed: u32) {
  var rng = random.new(seed)
  fixture = random_fixture(edit rng, each(3, 12, 400))
  var chooser = fixture.chooser(
    Histories.new(bytes_per_block: [0, 20, 400][rng.below(3)], visits_per_block: each(0, 16))
  )
  residents = fixture.residents()
  for size in [1, 2, 3, 5, 8, 30, 70] {
    if fixture.layout.best_hole(size) is not none { continue }
    found = fixture.choice_by(edit chooser, size)
    expect found?.cost == fixture.plain_lowest_cost(size)

    window = found else continue
    offset = residents[..window.from].last().map(below => below.end()) else 0
    victims = residents.filter(r => r.offset < offset + size and offset < r.end())
    var cleared = copy fixture.layout
    for victim in victims {
      cleared.remove(cleared.slot_of(victim.block) else panic("it's there"))
    }

    expect victims == residents[window.from..window.to]
    expect fixture.plain_cost(victims) == window.cost
    expect not victims.any(victim => fixture.layout.is_held(victim.block))
    expect cleared.best_hole(size) is not none
  }
}
