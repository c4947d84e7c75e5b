// A caller that only counts and hashes its steps, so that the time is the heap's.

import remat { Block, BlockHeap, Placement, Step }

// What a caller's `perform` fails with, in the models that have failed steps.
pub data Interrupted {}

// What a caller was told to do. The hash covers every placement in every step.
pub data Tally { calculations: Int = 0, drops: Int = 0, refusals: Int = 0, hash: u64 = 0 }

Tally is Shown {
  fn text(self) -> Text {
    "{@calculations} calculations, {@drops} drops, {@refusals} refusals, hash {@hash}"
  }
}

fn Tally.mix(edit self, place: Placement) {
  @hash = (@hash.rotate_left(5) ^ u64(place.offset + Int(place.block))) *% 0x517c_c1b7_2722_0a95
}

pub fn Tally.drop(edit self, victims: [Placement]) {
  @drops += victims.size
  for victim in victims { @mix(victim) }
}

pub fn Tally.record(edit self, step: Step) {
  match step {
    :start_over(dropped) => @drop(dropped)
    :allocate(allocation) => @drop(allocation.dropped)
    :calculate(work) => {
      @calculations += 1
      for input in work.inputs { @mix(input) }
      @mix(work.output)
    }
  }
}

pub fn Tally.fetch(edit self, edit heap: BlockHeap, wanted: [Block]) {
  _ = heap.fetch(wanted, step => @record(step)) catch _ {
    @refusals += 1
    return
  }
}

// Prints what some work did and how long it took.
pub fn time<E>(title: Str, work: fn() -> Tally fails E) {
  start = Clock.monotonic()
  tally = work()
  Console.print("{title}: {tally}, {(Clock.monotonic() - start).micros() / 1000} ms")
}
