import random

// With so few sizes, most needs tie.
test "the greatest need is the plain maximum, as needs rise and fall" (seed: u32) {
  var rng = random.new(seed), reserve = Reserve.new(), needs = Map<Block, Need>()
  blocks = List.filled_by(8, _ => Block(rng.below(4 * group_size)))
  expect reserve.greatest is none
  for _ in 0..60 {
    need = Need { block: blocks[rng.below(8)], size: rng.between(1, 6) }
    expect reserve.has(need.block) == needs.has(need.block)
    reserve.put(need)
    needs[need.block] = need
    expect reserve.greatest == needs.values().min_by(other => (-other.size, other.block))
  }
}
