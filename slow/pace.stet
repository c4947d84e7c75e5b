// Checks that a calculation takes about as long to plan with blocks kept as with none. It takes a
// few minutes, so the gate doesn't run it. Build it with `stet build slow/pace.stet -o tmp/pace`.

import ../bench/screen { Screen }
import ../bench/tally { Tally }
import ../bench/ten_years { Shape }

// The times are in microseconds for each calculation: over all the look-ups, and in the longest.
data Pace { tally: Tally, lost: Int, overall: Int, in_longest: Int }

fn time_look_ups(take desk: Screen, count: Size) -> Pace {
  var tally = Tally {}, total = 0, longest = 0, in_longest = 0
  for block in desk.figures_to_look_up(count) {
    (start, before) = (Clock.monotonic(), tally.calculations)
    tally.fetch(edit desk.heap, [block])
    elapsed = (Clock.monotonic() - start).micros()
    total += elapsed
    if elapsed > longest and tally.calculations > before {
      (longest, in_longest) = (elapsed, elapsed / (tally.calculations - before))
    }
  }

  Pace { tally, lost: desk.lost_count(), overall: total / tally.calculations, in_longest }
}

data TooSlow { with_kept: Pace, with_none: Pace }
data OtherSteps { pace: Pace }

fn check_pace(shape: Shape, kept_count: Size, look_ups: Size) -> Pace {
  with_none = time_look_ups(Screen.of_largest(shape, 0), look_ups)
  with_kept = time_look_ups(Screen.of_largest(shape, kept_count), look_ups)
  Console.print("{shape}\n  none kept: {with_none}\n  {kept_count} kept: {with_kept}")
  if 2 * with_kept.overall > 3 * with_none.overall
      or with_kept.in_longest > 2 * with_none.in_longest {
    fail TooSlow { with_kept, with_none }
  }

  with_kept
}

fn main() {
  pace = check_pace(Shape { slots: 2000, is_skewed: true, reach: 10 }, 500, 500)
  if pace.lost > 0 or pace.tally.hash != 10710075423856830008 { fail OtherSteps { pace } }
}
