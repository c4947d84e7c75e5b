// Times fetches from the ten-year model while blocks are kept.

import ./models/screen { Screen }
import ./models/tally { Tally, time }
import ./models/ten_years { Shape }

fn report_on<E>(title: Str, take screen: Screen, work: fn(edit Screen) -> Tally fails E) {
  time("  {title}", () => work(edit screen))
  Console.print("    {screen.lost_count()} kept blocks lost")
}

fn main() {
  for (slots, other_count) in [(1000, 0), (5000, 0), (5000, 500), (2000, 900)] {
    Console.print("room for {slots}, with the totals and {other_count} others kept")
    full = Screen.new(Shape { slots }, other_count)
    average = full.heap.capacity / slots
    report_on("500 look-ups", full, (edit desk) => desk.look_up(500))
    report_on("5,000 charts", full, (edit desk) => desk.chart(5000, 10 * average))
    report_on("20 large reports", full, (edit desk) => desk.report(20, 200 * average, 1))
    report_on("20 in two stages", full, (edit desk) => desk.report(20, 70 * average, 2))
  }
}
