// Checks that keeps add little to the time of a fetch which repeats over 5,000 calculations whether
// or not they give way. The margin is too narrow for a busy machine, so the gate doesn't run it.
// Build it with `stet build slow/repeats.stet -o tmp/repeats`.

import random
import ../bench/models/kept_request { KeptRequest }
import ../bench/models/summaries

data TooSlow { with_kept: Duration, with_none: Duration }

fn time_fetch(take request: KeptRequest) -> Duration {
  start = Clock.monotonic()
  _ = request.fetch()
  Clock.monotonic() - start
}

// It's planned once as if nothing were kept, to see if that would help, and then for good. So it
// should take about twice as long.
fn check_time(kept_size: Int, chain_length: Size) {
  request = summaries.fill(kept_size, chain_length)
  released = request.released()
  var with_kept = 1h, with_none = 1h
  for _ in 0..3 {
    with_kept = min(with_kept, time_fetch(copy request))
    with_none = min(with_none, time_fetch(copy released))
  }

  Console.print("a chain of {chain_length}: {with_kept}, against {with_none} with none kept")
  if with_kept * 10 > with_none * 27 { fail TooSlow { with_kept, with_none } }
}

fn main() {
  check_time(kept_size: 1, chain_length: 5001)
  var rng = random.new(1)
  for _ in 0..3 { check_time(rng.between(1, 40), rng.between(5001, 8000)) }
}
