// A caller of a large model who also discards, adds originals late, fails and is refused.

import remat { Block }
import ./patterns { Model }
import ./tally { Interrupted, Tally }

// How many of each kind of upset there were, apart from the refusals, which the tally has.
pub data Upsets {
  tally: Tally = Tally {},
  discards: Int = 0,
  originals: Int = 0,
  failures: Int = 0,
}

// Fails at a calculation, if the request has that many.
fn Upsets.fetch_some(edit self, edit model: Model, block: Block, calculations: Int) {
  last = @tally.calculations + calculations
  _ = model.heap.fetch([block], step => {
    @tally.record(step)
    if @tally.calculations == last { fail Interrupted {} }
  }) catch Interrupted(_) {
    @failures += 1
    return
  }
}

// Either of two blocks would push the other out, but that's only found after some planning.
fn Upsets.get_stuck(edit self, edit model: Model, room: Size, block: Block) {
  rivals = List.filled_by(2, _ => model.heap.define(1, 1, [model.heap.define(room - 1, 1, [])]))
  @tally.fetch(edit model.heap, rivals + [block])
}

// Works through a model in order, and now and then goes back to an earlier block.
pub fn run(take model: Model) -> Upsets {
  var upsets = Upsets {}, room = model.heap.capacity
  for at in 99..model.blocks.size by 10 {
    upsets.tally.fetch(edit model.heap, [model.blocks[at]])
    earlier = model.blocks[model.rng.below(at)]
    match model.rng.below(100) {
      0..=29 => upsets.discards += Int(model.heap.discard(earlier))
      30..=31 => {
        allocation = model.heap.add_original(model.rng.between(50, 500))
        upsets.tally.record(:allocate(allocation))
        upsets.originals += 1
        room = allocation.placement.offset
      }
      32..=33 => upsets.fetch_some(edit model, earlier, model.rng.between(1, 20))
      34 => upsets.get_stuck(edit model, room, model.blocks[model.rng.below(min(at, 500))])
      35..=36 => upsets.tally.fetch(edit model.heap, [earlier])
      else => {}
    }
  }

  upsets
}
