import random
import ./layout { edge }
import ./region { Placement }

// Offsets don't matter here, so each block goes above the last.
type HistoriesFixture { graph: Graph, layout: Layout, histories: Histories, next_offset: Size = 0 }

fn HistoriesFixture.plain_cost(self, block: Block) -> Int {
  var found = Set<Block>(), waiting = copy @graph.inputs(block)
  while waiting.pop() is some(input) {
    if @layout.has(input) or found.has(input) { continue }
    found.add(input)
    waiting.extend(@graph.inputs(input))
  }

  found.keys().sum(input => @graph.nodes[input].cost)
}

fn HistoriesFixture.calculate(edit self, block: Block) {
  if @layout.has(block) { return }
  for input in copy @graph.inputs(block) { @calculate(input) }
  place = Placement { block, offset: @next_offset, size: 1 }
  @next_offset += 1
  var fallen = List<Slot>()
  slot = @layout.insert(place, @graph.nodes[block].cost, edge)
  @histories.note_calculated(@graph, slot, block, edit fallen)
}

fn HistoriesFixture.drop(edit self, blocks: [Block], is_searching: Bool) {
  slots = blocks.filter_map(block => @layout.slot_of(block))
  if slots.size % 2 == 0 { @histories.forget(@graph, @layout, slots) }
  for slot in slots {
    block = @layout.residents[slot].block
    @layout.remove(slot)
    @histories.note_dropped(@graph, @layout, slot, block, is_searching)
  }

  // Whatever was left would be taken for the history of the slot's next block.
  for block: Block, _ in @graph.nodes {
    expect not slots.any(slot => @histories.counted_for.has(block, slot))
  }
}

// 700 blocks take two pages of slots.
test "a floor is never too high, and an exact one is the history's cost" (seed: u32) {
  var rng = random.new(seed), graph = Graph.new(), blocks = List<Block>()
  for _ in 0..700 {
    inputs = rng.sample(blocks.last_items(150), min(rng.below(3), blocks.size))
    blocks.push(graph.add_calculated(1, rng.below(20), inputs))
  }

  bytes_per_block = [0, 10, 400, 400][rng.below(4)]
  var fixture = HistoriesFixture {
    graph,
    layout: Layout.new(1 << 20),
    histories: Histories.new(bytes_per_block),
  }

  fixture.layout.cover(blocks.size)
  fixture.histories.cover(blocks.size)
  for block in blocks { fixture.calculate(block) }

  for _ in 0..4 {
    for _ in 0..60 {
      fixture.drop(rng.sample(blocks, 3), is_searching: rng.chance(0.9))
    }

    for block in rng.sample(blocks, 40) {
      slot = fixture.layout.slot_of(block) else continue
      if fixture.histories.is_exact(slot) { continue }
      cutoff = rng.below(60)
      fixture.histories.measure(fixture.graph, slot, block, cutoff)
      expect fixture.histories.floor(slot) >= min(fixture.plain_cost(block), cutoff + 1)
    }

    for block in rng.sample(blocks, 20) { fixture.calculate(block) }
    for slot in fixture.layout.in_order() {
      cost = fixture.plain_cost(fixture.layout.residents[slot].block)
      floor = fixture.histories.floor(slot)
      expect if fixture.histories.is_exact(slot) { floor == cost } else { floor <= cost }
    }
  }
}
