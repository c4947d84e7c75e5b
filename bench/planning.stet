// Times the ten-year monthly planning model of models/ten_years.stet. The times go to standard
// error, so that two builds can be compared by what they print.
//
// A number among the arguments is the model's seed. With `skewed` most lines are small, and with
// `near` a line reads only the ten before it.

import ./models/ten_years { Shape }

fn main() {
  args = Env.args()
  seed = args.filter_map(arg => arg.to_int()).first() else 1
  is_skewed = args.any(arg => arg == "skewed")
  reach = if args.any(arg => arg == "near") { 10 } else { 300 }
  for slots in [5000, 1000] {
    var since = Clock.monotonic()
    ten_years.run(Shape { slots, seed, is_skewed, reach }, (phase, tally) => {
      Log.line("room for {slots}, {phase}: {(Clock.monotonic() - since).micros() / 1000} ms")
      Console.print("room for {slots}, {phase}: {tally}")
      since = Clock.monotonic()
    })
  }
}
