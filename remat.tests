import random
import runtime
import sim
import tasks
import ./histories { Histories }
import ./tests/helpers { Interrupted, fetch, shown }
import ./twins { Twins }

fn BlockHeap.original(edit self, size: Length) -> Block { @add_original(size).placement.block }

fn BlockHeap.explanation(edit self, wanted: [Block]) -> Text {
  before = copy self
  _ = @fetch(wanted, _ => panic("a refused request has no steps")) catch why {
    expect @graph.nodes == before.graph.nodes and @region == before.region
    return "{why}"
  }

  panic("the request should be refused")
}

test "a dropped block comes back after its dropped inputs" {
  var heap = BlockHeap.new(30)
  prices = heap.original(10)
  sales = heap.define(10, 5, [prices])
  margin = heap.define(10, 1, [sales, prices, sales])
  report = heap.define(20, 1, [prices])
  expect fetch(edit heap, [margin]) == "1@0..10 = 0@20..30, 2@10..20 = 1@0..10 0@20..30 1@0..10"
  expect fetch(edit heap, [margin, prices]) == ""
  expect fetch(edit heap, [report]) == "drop 1@0..10, drop 2@10..20, 3@0..20 = 0@20..30"
  expect fetch(edit heap, [margin])
    == "drop 3@0..20, 1@0..10 = 0@20..30, 2@10..20 = 1@0..10 0@20..30 1@0..10"
}

test "the cheapest block stays if the current step reads it" {
  var heap = BlockHeap.new(2)
  cheap = heap.define(1, 1, [])
  costly = heap.define(1, 1000, [])
  fetch(edit heap, [cheap, costly])
  expect fetch(edit heap, [heap.define(1, 1, [cheap])]) == "drop 1@1..2, 2@1..2 = 0@0..1"
}

test "a block that a later step reads is dropped only if nothing else makes room" {
  var heap = BlockHeap.new(each(3, 4))
  input = heap.define(2, 1, [])
  first = heap.define(1, 1, [input])
  second = heap.define(1, 1, [])
  fetch(edit heap, [second, heap.define(heap.capacity - 1, 1000, [])])
  expect fetch(edit heap, [first, second]).contains("drop 2@0..1") == (heap.capacity == 3)
}

test "starting over is a step of its own, so no allocation drops the block that it places" {
  var heap = BlockHeap.new(4)
  (a, b) = (heap.define(1, 1, []), heap.define(1, 1, []))
  c = heap.define(3, 1, [b])
  expect fetch(edit heap, [a]) == "0@0..1" and fetch(edit heap, [b]) == "1@1..2"

  var interrupted = copy heap
  expect fetch(edit heap, [c]) == "start over 1@1..2, drop 0@0..1, 1@0..1, 2@1..4 = 1@0..1"

  expect interrupted.fetch([c], _ => fail Interrupted {}) fails Interrupted {}
  expect interrupted.locate(a)?.offset == 0 and interrupted.locate(b) is none
}

test "a late original takes the end of the region" {
  var heap = BlockHeap.new(4)
  (low, high) = (heap.define(2, 1, []), heap.define(2, 9, []))
  fetch(edit heap, [low, high])
  expect heap.add_original(5) fails RegionFull { size: 5, room: 4 }
  allocation = heap.add_original(1)
  expect shown([allocation.placement]) == "2@3..4" and shown(allocation.dropped) == "1@2..4"
  expect heap.locate(high) is none and heap.locate(low) is not none
  expect "{RegionFull { size: 5, room: 4 }}"
    == "an original needs 5, but the room beside the other originals is 4"
}

test "discard frees a calculated block, and never an original" {
  var heap = BlockHeap.new(2)
  prices = heap.original(1)
  sales = heap.define(1, 1, [prices])
  fetch(edit heap, [sales])
  expect heap.discard(sales) and not heap.discard(sales) and not heap.discard(prices)
  expect fetch(edit heap, [sales]) == "1@0..1 = 0@1..2"
}

test "a step that could never fit is explained" {
  var heap = BlockHeap.new(10)
  input = heap.define(5, 1, [heap.original(2)])
  output = heap.define(4, 1, [input, input])
  expect heap.explanation([heap.define(1, 1, [output])])
    == "block 2 and its inputs need 9 together, but the room beside the originals is 8"
  expect heap.explanation([input, output])
    == "the requested blocks need 9 together, but the room beside the originals is 8"
}

test "two inputs that would push each other out forever are explained" {
  var heap = BlockHeap.new(3)
  left = heap.define(1, 1, [heap.define(2, 1, [])])
  right = heap.define(1, 1, [heap.define(2, 1, [])])
  expect heap.explanation([heap.define(1, 1, [left, right])])
    == "block 3 needs 1, but the largest gap is 0 while these are held for unfinished steps: "
      + "block 2 at 0..2, block 1 at 2..3"
}

test "a calculation that fails leaves its block missing, and the earlier ones done" {
  var heap = BlockHeap.new(2)
  first = heap.define(1, 1, [])
  second = heap.define(1, 1, [first])
  expect heap.fetch([second], step => {
    if step is :calculate(work) and work.output.block == second { fail Interrupted {} }
  }) fails Interrupted {}

  expect fetch(edit heap, [second]) == "1@1..2 = 0@0..1"
}

test "the largest sizes and costs don't overflow" {
  var heap = BlockHeap.new(1 << 56)
  blocks = List.filled_by(200, _ => heap.define(1 << 56, Int.max_value() / 200, []))
  expect heap.fetch(blocks, _ => {}) fails :too_large(_)
  for block in blocks {
    expect heap.fetch([block], _ => {})[0].end() == 1 << 56
  }
}

test "remembered prices never change a plan, even after an interrupted one" (seed: u32) {
  var heap = BlockHeap.new(12), rng = random.new(seed), blocks = List<Block>()
  for _ in 0..40 {
    inputs = rng.sample(blocks.last_items(4), min(rng.below(3), blocks.size))
    blocks.push(heap.define(1, rng.below(50), inputs))
  }

  for _ in 0..60 {
    wanted = rng.sample(blocks, 1)
    forgetful = BlockHeap { ..heap, planner: Planner.new(heap.graph, heap.region) }
    expect heap.preview(wanted) == forgetful.preview(wanted)
    _ = heap.fetch(wanted, _ => if rng.chance(0.1) { fail Interrupted {} }) catch _ { continue }
  }
}

test "the answers are the same when there's little or no room to record histories" (seed: u32) {
  var rng = random.new(seed)
  var twins = Twins.new(rng.between(20, 300))
  edit heap = twins.real
  heap.planner =
    Planner.new(heap.graph, heap.region, Histories.new(bytes_per_block: rng.below(2) * 20))
  twins.call_at_random(edit rng, 300)
}

test "the answers are the same when windows are priced in batches from the start" (seed: u32) {
  var rng = random.new(seed)
  var twins = Twins.new(rng.between(100, 300))
  edit heap = twins.real
  heap.planner = Planner.new(heap.graph, heap.region, Histories.new(visits_per_block: 0))
  twins.call_at_random(edit rng, 400)
}

test "changes give the same answers, however little the prices remember" (seed: u32) {
  var rng = random.new(seed)
  var twins = Twins.new(rng.between(20, 100))
  edit heap = twins.real
  histories = Histories.new(bytes_per_block: rng.below(2) * 20, visits_per_block: rng.below(2) * 16)
  heap.planner = Planner.new(heap.graph, heap.region, histories)
  twins.what_if_at_random(edit rng, 50)
}

type Call =
  | locate
  | discard
  | define
  | fetch
  | preview
  | revise
  | redefine
  | redefine_to_read
  | keep
  | release
  | is_kept

test "each call that's given a block from another heap says so" {
  var heap = BlockHeap.new(4), other = BlockHeap.new(4)
  own = List.filled_by(2, _ => heap.define(1, 1, []))
  foreign = List.filled_by(3, _ => other.define(1, 1, []))[2]
  call = each(Call.all)
  sim.allow_panics(1)
  tasks.isolated(() => {
    var misused = copy heap
    match call {
      :locate => _ = misused.locate(foreign)
      :discard => _ = misused.discard(foreign)
      :keep => _ = misused.keep(foreign)
      :release => _ = misused.release(foreign)
      :is_kept => _ = misused.is_kept(foreign)
      :define => _ = misused.define(1, 1, own + [foreign])
      :fetch => _ = misused.fetch(own + [foreign], _ => {})
      :preview => _ = misused.preview(own + [foreign])
      :revise => _ = misused.revise(own + [foreign])
      :redefine => _ = misused.redefine(foreign, 1, 1, own)
      :redefine_to_read => _ = misused.redefine(own[1], 1, 1, [own[0], foreign])
    }
  }) catch tasks.StopReport(_) {
    stop = runtime.last_stop() else panic("the call was stopped")
    expect stop.message.contains("only with the heap that it came from")
    return
  }

  panic("the call should be stopped")
}
