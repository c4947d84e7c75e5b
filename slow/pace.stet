// Checks that a calculation takes about as long to plan with blocks kept as with none. It takes a
// few minutes, so the gate doesn't run it. Build it with `stet build slow/pace.stet -o tmp/pace`.

import random
import ../bench/models/screen { Screen }
import ../bench/models/tally { Tally }
import ../bench/models/ten_years { Shape }

// The times are in microseconds for each calculation: over all the look-ups, and in the longest.
data Pace { tally: Tally, lost: Int, overall: Int, in_longest: Int }

fn time_look_ups(take desk: Screen, count: Size) -> Pace {
  var tally = Tally {}, total = 0, longest = 0, in_longest = 0
  for block in desk.figures_to_look_up(count) {
    (start, before) = (Clock.monotonic(), tally.calculations)
    tally.fetch(edit desk.heap, [block])
    elapsed = (Clock.monotonic() - start).micros()
    total += elapsed
    if elapsed > longest and tally.calculations > before {
      (longest, in_longest) = (elapsed, elapsed / (tally.calculations - before))
    }
  }

  Pace { tally, lost: desk.lost_count(), overall: total / tally.calculations, in_longest }
}

data TooSlow { with_kept: Pace, with_none: Pace }
data OtherSteps { pace: Pace }

fn check_pace(with_kept: Pace, with_none: Pace, percent: Int) {
  Console.print("  {with_kept}")
  if 100 * with_kept.overall > percent * with_none.overall
      or 100 * with_kept.in_longest > percent * with_none.in_longest {
    fail TooSlow { with_kept, with_none }
  }
}

fn main() {
  tight = Shape { slots: 2000, is_skewed: true, reach: 10 }
  with_none = time_look_ups(Screen.of_largest(tight, 0), 500)
  Console.print("{tight}, with none kept and then 500\n  {with_none}")
  pace = time_look_ups(Screen.of_largest(tight, 500), 500)
  check_pace(pace, with_none, percent: 130)
  if pace.lost > 0 or pace.tally.hash != 10710075423856830008 { fail OtherSteps { pace } }

  // With less room, dropped histories are longer, whether or not it's keeps that take the room. So
  // other models are held to the pace of that tight one, and not to their own.
  for seed in 2..=13 {
    var rng = random.new(seed)
    shape = Shape {
      slots: rng.between(1500, 3000),
      seed,
      is_skewed: rng.chance(0.7),
      reach: [10, 10, 30, 300][rng.below(4)],
    }

    count = rng.between(200, 900)
    Console.print("{shape}, with {count} kept")
    check_pace(time_look_ups(Screen.of_largest(shape, count), 30), with_none, percent: 200)
  }
}
