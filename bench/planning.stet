// Times a ten-year monthly planning model, as TICKET.md describes it. The caller only counts and
// hashes the steps, so the time is the heap's, and two builds can be compared by what they print.
//
// An argument is the seed of the model. The times go to standard error.

import ./ten_years { Shape }

fn main() {
  seed = Env.args().first()?.to_int() else 1
  for slots in [5000, 1000] {
    var since = Clock.monotonic()
    ten_years.run(Shape { slots, seed }, (phase, tally) => {
      Log.line("room for {slots}, {phase}: {(Clock.monotonic() - since).micros() / 1000} ms")
      Console.print("room for {slots}, {phase}: {tally}")
      since = Clock.monotonic()
    })
  }
}
