// A test that has to pass. It runs the large models of bench/models through the package, and checks
// their steps and their times. The usual times are those of an optimized build, which test/scale.sh
// makes and runs.
//
// Each hash covers every step of its run.

import random
import remat { Block, BlockHeap, TooLittleLeft }
import ../bench/models/accounts { Accounts }
import ../bench/models/branches { Firm }
import ../bench/models/patterns { Model }
import ../bench/models/reports { Reports }
import ../bench/models/scattered { Scattered }
import ../bench/models/screen { Screen }
import ../bench/models/summaries
import ../bench/models/tally { Tally }
import ../bench/models/ten_years { Shape }
import ../bench/models/upsets

data Failed { what: Text }

Failed is Shown {
  fn text(self) -> Text { @what }
}

// A run may take this many times as long as it usually does.
const allowance = 5

// How long `time_yardstick` takes on the machine that the usual times come from.
const usual_yardstick = 16ms

// Times some work that has nothing to do with the package, to see how fast this machine is now.
fn time_yardstick() -> Duration {
  var rng = random.new(1), counts = Map<Int, Int>()
  start = Clock.monotonic()
  for _ in 0..2_000_000 { counts.increment(rng.below(50_000)) }
  if counts.values().sum() != 2_000_000 { panic("each number is counted once") }
  Clock.monotonic() - start
}

// One quick run is enough, since other programs can slow any of them down.
fn check_time<E>(name: Str, usual: Duration, run: fn() fails E) fails Failed | E {
  for _ in 0..3 {
    yardstick = time_yardstick()
    limit = usual * allowance * max(yardstick, usual_yardstick).micros() / usual_yardstick.micros()
    start = Clock.monotonic()
    run()
    elapsed = Clock.monotonic() - start
    Console.print("{name}: {elapsed}, of a limit of {limit} (yardstick {yardstick})")
    if elapsed <= limit { return }
  }

  fail Failed { what: "{name}: too slow" }
}

// Returns the heap as the request leaves it.
fn check_fetch(
  name: Str,
  heap: BlockHeap,
  wanted: Block,
  calculations: Int,
  usual: Duration,
) -> BlockHeap {
  var after = copy heap
  check_time(name, usual, () => {
    var tally = Tally {}
    after = heap
    tally.fetch(edit after, [wanted])
    if tally.calculations != calculations { fail Failed { what: "{name}: {tally}" } }
  })

  after
}

// The hash comes from an earlier version of the package, which had a simpler search.
fn check_ten_years(shape: Shape, hash: u64, usual: Duration) {
  name = "ten years, {shape}"
  check_time(name, usual, () => {
    var last = Tally {}
    ten_years.run(shape, (_, tally) => last = tally)
    if last.hash != hash { fail Failed { what: "{name}: {last}" } }
  })
}

// Each kind of upset has to happen a few times. The hash comes from an earlier version of the
// package, which had a simpler search.
fn check_upsets(name: Str, model: Model, hash: u64, usual: Duration) {
  check_time(name, usual, () => {
    seen = upsets.run(model)
    fewest = min(min(seen.discards, seen.originals), min(seen.failures, seen.tally.refusals))
    if seen.tally.hash != hash or fewest < 3 { fail Failed { what: "{name}: {seen}" } }
  })
}

// Each run makes 40 choices of victims.
fn check_reports(reports: Reports, hash: u64, usual: Duration) {
  office = reports.fill()
  check_time("{reports}", usual, () => {
    tally = reports.displace(office)
    if tally.hash != hash { fail Failed { what: "{reports}: {tally}" } }
  })
}

// The hashes of the random reports, for each seed from 1 on. They come from pricing each
// window with a walk of its own.
const report_hashes: List<u64> = [
  14707897153944301101, 16409280737214932294, 17988453164579487764, 12294423363331089082,
  9199673024188738906, 6233483515024856037, 18140245341527648187, 8614694670852402790,
  11286723537701390359, 15247001262970695801, 9747045126876679237, 16490013972721164115,
  17238436986910375867, 5794840103536666329, 7352634403882969595, 11638315772852629126,
]

// A choice takes about 10 ms at most, however the dropped histories lie and whatever the heap has
// had to forget about them.
fn check_random_reports() {
  for at, hash in report_hashes {
    var rng = random.new(at + 1)
    check_reports(Reports.at_random(edit rng), hash, 400ms)
  }
}

// Each run makes 50 choices of victims.
fn check_accounts(accounts: Accounts, hash: u64, usual: Duration) {
  heap = accounts.fill()
  check_time("{accounts}", usual, () => {
    tally = accounts.displace(heap)
    if tally.hash != hash { fail Failed { what: "{accounts}: {tally}" } }
  })
}

// The hashes of the random accounts, for each seed from 1 on. They come from pricing every
// window by sliding.
const account_hashes: List<u64> = [
  10670614353076554196, 2895588562597288227, 11281614805361745989, 5410309900578974124,
  8088094157388198914, 13157800700319111473, 4800852391069019473, 17539199778211887885,
  171560855350506610, 7588180198251976703, 13870703252667865514, 15841290754755907851,
]

// A choice takes about 20 ms at most, however many inputs the blocks and their histories read.
fn check_many_inputs() {
  check_accounts(Accounts { inputs: 120 }, 5711263326871121819, 100ms)
  check_accounts(Accounts { inputs: 300 }, 5711263326871121819, 200ms)
  check_accounts(Accounts { inputs: 120, is_shuffled: true }, 10246752371361855319, 250ms)
  for at, hash in account_hashes {
    var rng = random.new(at + 1)
    check_accounts(Accounts.at_random(edit rng), hash, 1s)
  }
}

// Calculates a whole model, and then offers more originals than the region could hold.
fn check_late_originals(name: Str, model: Model, accepted: Int, usual: Duration) {
  var full = copy model.heap
  _ = full.fetch(model.blocks, _ => {})
  check_time(name, usual, () => {
    var heap = copy full, count = 0
    for _ in 0..heap.capacity / 40 {
      _ = heap.add_original(50) catch TooLittleLeft(_) { continue }
      count += 1
    }

    if count != accepted { fail Failed { what: "{name}: {count} were accepted" } }
  })
}

// Only the stale blocks are calculated again: eight for each round of what-ifs, or else all of
// them.
fn check_changes(slots: Size, usual_for_few: Duration, usual_for_all: Duration) {
  firm = Firm.new(slots, 20_000)
  check_time("6,000 changes among 60,000 blocks, with room for {slots}", usual_for_few, () => {
    tally = branches.try_what_ifs(firm, 2000)
    if tally.calculations != 16_000 { fail Failed { what: "small changes: {tally}" } }
  })

  check_time("one change to 60,000 blocks, with room for {slots}", usual_for_all, () => {
    tally = branches.revise_everything(firm)
    if tally.calculations != 60_001 { fail Failed { what: "one large change: {tally}" } }
  })
}

fn check_screen<E>(
  name: Str,
  start: Screen,
  lost: Int,
  usual: Duration,
  work: fn(edit Screen) -> Tally fails E,
) fails Failed | E {
  check_time("{name}, with {start.shown.size} blocks kept", usual, () => {
    var after = copy start
    tally = work(edit after)
    if tally.refusals > 0 or after.lost_count() != lost {
      fail Failed { what: "{name}: {tally}, {after.lost_count()} kept blocks lost" }
    }
  })
}

fn check_keeping() {
  totals = Screen.new(Shape { slots: 1000 }, 0)
  check_screen("500 look-ups", totals, 0, 700ms, (edit desk) => desk.look_up(500))

  crowded = Screen.new(Shape { slots: 5000 }, 500)
  average = crowded.heap.capacity / 5000
  check_screen("500 look-ups", crowded, 0, 200ms, (edit desk) => desk.look_up(500))
  check_screen("5,000 charts", crowded, 0, 20ms, (edit desk) => desk.chart(5000, 10 * average))

  // No gap between the kept blocks is large enough for the first report. Some of the later reports
  // start over, since their input comes to lie in the only gap that is.
  check_screen(
    "20 large reports",
    crowded,
    9,
    80ms,
    (edit desk) => desk.report(20, 200 * average, 1),
  )
}

// The model fits in the region, but perhaps not between the kept blocks.
fn check_scattered(scattered: Scattered, calculations: Int, usual: Duration) {
  start = scattered.fill()
  check_time("{scattered}", usual, () => {
    var request = copy start
    tally = request.fetch()
    if tally.calculations != calculations { fail Failed { what: "{scattered}: {tally}" } }
  })
}

fn check_giving_way() {
  check_scattered(Scattered { spacing: 9, months: 24, lines: 40, line_size: 16 }, 783, 250ms)
  check_scattered(Scattered { spacing: 7, months: 120, lines: 300, line_size: 10 }, 33_811, 1200ms)
  for seed in 1..=10 {
    var rng = random.new(seed)
    scattered = Scattered.at_random(edit rng)
    var released = scattered.fill().released()
    check_scattered(scattered, released.fetch().calculations, 400ms)
  }
}

fn check_bargain(kept_size: Int, chain_length: Size, repeats: Int, is_kept: Bool) {
  var request = summaries.fill(kept_size, chain_length)
  tally = request.fetch()
  if tally.calculations != Int(request.wanted) + repeats or request.has_lost_any() == is_kept {
    fail Failed { what: "a chain of {chain_length} beside a kept block of {kept_size}: {tally}" }
  }
}

// A kept block gives way just if that saves repeating more than 5,000 calculations.
fn check_bargains() {
  check_bargain(kept_size: 100, chain_length: 5000, repeats: 5000, is_kept: true)
  check_bargain(kept_size: 100, chain_length: 5001, repeats: 0, is_kept: false)
  check_bargain(kept_size: 1, chain_length: 5001, repeats: 5001, is_kept: true)
}

fn main() {
  check_reports(
    Reports { lines: 2, count: 5000, history: 5000, window: 2 },
    864099027581488962,
    150ms,
  )
  check_random_reports()
  check_many_inputs()

  check_ten_years(Shape { slots: 5000 }, 10560441649084118658, 280ms)
  check_ten_years(Shape { slots: 1000 }, 18339749887967058342, 1100ms)
  check_ten_years(Shape { slots: 5000, is_skewed: true }, 3465538624130835651, 220ms)
  check_ten_years(Shape { slots: 5000, reach: 10 }, 15128592055032266013, 400ms)

  check_upsets("a ledger with upsets", patterns.ledger(5000, 150, 100), 7375097927913700307, 450ms)
  check_upsets(
    "a tangle with upsets",
    patterns.tangle(5000, 15_000, 500),
    12162618517538401476,
    350ms,
  )

  ledger = patterns.ledger(5000, 200, 100)
  var full = check_fetch("a ledger of 20,000", ledger.heap, ledger.blocks[19_999], 20_000, 70ms)
  half = full.define(250_000, 1, [])
  _ = check_fetch("one block of half the region", full, half, 1, 25ms)

  // The originals fill all of 6,000,000 but the 200 that a link needs.
  check_late_originals(
    "originals after a chain of 60,000",
    patterns.chain(60_000, 60_000),
    119_996,
    35ms,
  )

  check_changes(70_000, 30ms, 50ms)
  check_changes(5000, 40ms, 500ms)
  check_keeping()
  check_giving_way()
  check_bargains()

  chain = patterns.chain(1000, 100_000)
  _ = check_fetch("a chain of 100,000", chain.heap, chain.blocks[99_999], 100_000, 180ms)
}
