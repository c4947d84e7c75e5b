# remat

This package is a heap for intermediate results that don't all fit in memory, such as the arrays of a large financial model. Each block records its inputs and the cost of calculating it. When no hole fits, the heap drops the adjacent blocks that are cheapest to calculate again, counting their inputs that are already dropped. When you ask for a missing block, it gives you the steps that bring it back.

The heap only deals in offsets. You own the memory, whether it's a list, a file or a GPU's, and you do the calculations.

## Using it

Add it to your project with `stet add PATH_TO_THIS_FOLDER finance/remat`. Then add your *originals*, which are the inputs that can't be calculated. Define the blocks that are calculated from them, and fetch the ones that you want.

```stet
import finance/remat { BlockHeap }

fn main() {
  var heap = BlockHeap.new(3000)
  prices = heap.add_original(1000).placement.block  // Fill that placement yourself.
  sales = heap.define(size: 1000, cost: 50, inputs: [prices])
  tax = heap.define(size: 1000, cost: 2, inputs: [prices])
  profit = heap.define(size: 1000, cost: 1, inputs: [sales])

  for block in [tax, profit, tax] {
    places = heap.fetch([block], step => match step {
      :start_over(dropped) => for victim in dropped { Console.print("drop {Int(victim.block)}") }
      :allocate(allocation) => for victim in allocation.dropped {
        Console.print("drop {Int(victim.block)}")
      }
      // Read work.inputs and write work.output here.
      :calculate(work) => Console.print("calculate {Int(work.output.block)}")
    })

    Console.print("block {Int(block)} is at {places[0].offset}")
  }
}
```
```text
calculate 2
block 2 is at 0
calculate 1
drop 2
calculate 3
block 3 is at 0
drop 3
calculate 2
block 2 is at 0
```

demo/main.stet is a longer example, which does real arithmetic in real memory. Run it with `stet run demo/main.stet`.

| Call | What it does |
|-|-|
| `BlockHeap.new(capacity, max_repeats = 100_000)` | Makes a heap for the offsets `0..capacity`. In a tight region, a request may have to drop a block that it still needs and calculate it again. `max_repeats` limits how often. |
| `add_original(size)` | Sets memory aside for an input that's never dropped. It returns the place, and any blocks that were dropped for it. |
| `define(size, cost, inputs)` | Records a block that's calculated from earlier ones. It takes no memory yet. |
| `fetch(blocks, perform)` | Gives `perform` each step that's needed, and returns where the blocks are. If `perform` fails, the earlier steps stay done, and you can fetch again. |
| `preview(blocks)` | Returns the steps that `fetch` would give, and changes nothing. |
| `locate(block)` | Returns where a block is, or none if it's missing. |
| `discard(block)` | Frees a calculated block now. It can still be fetched again. |

| Step | What it means |
|-|-|
| `allocate(allocation)` | A missing block is given a place. `dropped` has the other blocks that overlapped it. |
| `calculate(work)` | Fill that place from the inputs. |
| `start_over(dropped)` | These blocks are dropped, since they're in each other's way. Later steps may calculate them again elsewhere. It's rare, and only ever a request's first step. |

- The places that a fetch returns hold until the heap is next changed, so ask for blocks together if you'll read them together.
- Sizes and costs are in any units that you like. If the capacity and every size are multiples of an alignment, so is every offset.
- Use a block only with the heap that it came from. A block is just its number, so one from another heap causes a panic if this heap has fewer blocks. Otherwise it's taken for this heap's block of that number.

**Fetch just the results that you want, or discard what you've finished with.** The heap goes by cost, and can't know your next request. The newest blocks look cheapest, because their inputs are still there. In a model of 20,000 blocks with room for 5,000, fetching the last block took 20,000 calculations, and fetching every block in turn with no discards took 620,000. The blocks that earlier requests have left can crowd out later work in the same way, so discard them before you start on something else.

## When a request is refused

The whole request is planned before its first step, so a refused one changes nothing and costs you no calculations. The `Refusal` has the figures, and prints as a sentence.

| Refusal | Meaning |
|-|-|
| `too_large` | One block and its inputs, or the requested blocks, are larger than the room beside the originals. |
| `no_gap` | A block doesn't fit between those that unfinished steps are holding. It lists them. |
| `too_much_work` | The plan would drop and repeat more than `max_repeats` calculations that it still needs. You can raise that limit. |

Blocks are never moved, and the planner only tries a few orders and placements. So the last two can refuse work that some other plan could do, even for a block that fitted before. Before the planner gives up, it drops everything that the request is calculated from and starts over, packing blocks at the region's ends whatever they displace. Its last resort is to drop every calculated block, so a request that an empty heap would meet is always met.

- **Leave some room to spare.** Of 200,000 small random models, a third were refused in a region of exactly the most that they hold at once in declared order. With a quarter more room, 2% were, and with double, none.
- Starting over can repeat a long history because one cheap input is in the way, and `max_repeats` doesn't limit that. If a `preview` begins with `start_over`, try discarding the cheap inputs first.
- With tens of thousands of blocks, a refusal can take seconds, and up to ten times as long with hundreds kept. A lower `max_repeats` makes it quicker.

## When an original is refused

An original can't be taken out again, so it has to leave room for every block that has been calculated.
- A block's *need* is its own size, plus the sizes of its inputs that aren't originals, each counted once. Leaving exactly the need is enough.
- A block *has been calculated* once you've performed its calculation without failing. That stays so if it's dropped, discarded, revised or redefined, or if a later step fails. Defining it, previewing it or being refused it doesn't count.
- If you redefine such a block, all that it's now calculated from, apart from originals, counts as having been calculated too, for good.

`add_original` fails with one of two types, and then changes nothing. Each prints as a sentence, and `catch TooLittleLeft(why) { … }` handles just that one.

| Failure | Meaning |
|-|-|
| `RegionFull { size, room }` | It's larger than the room beside the earlier originals. |
| `TooLittleLeft { size, room_left, needed, block }` | It fits, but would leave less than a need. `needed` is the greatest need of a block that has been calculated, and `block` is the lowest-numbered that has it. |

So a block that has been calculated is never refused as `too_large` when you ask for it alone.

**The limit: the planner may still find no plan in the room that's left.** A need covers one step, and not the blocks that are held meanwhile for later ones. So after late originals or a redefinition, a result that you once had can still be refused with `no_gap` or `too_much_work`, perhaps for good. Add the originals first if you can, and leave room to spare.

## Keeping the blocks that you're coming back to

Cheap blocks are the first to be dropped. If you're coming back to one, such as a figure on your screen, fetch it and then keep it. demo/keeping.stet is an example.

| Call | What it does |
|-|-|
| `keep(block)` | Has fetches pass over a calculated block that's in memory, and says whether it's now kept. |
| `release(block)` | Makes it an ordinary block again, and says whether it was kept. |
| `is_kept(block)` | Says whether a block is kept. |

- You can keep as many blocks as you like, and keeping one twice is the same as once. Keeping a missing block or an original does nothing, and answers false.
- `fetch` and `preview` pass over the kept blocks, and drop the cheapest adjacent others. Steps read a kept block where it lies, and prices count it like any block in memory.
- `keep` and `release` never drop, move or calculate anything.
- A block is kept until you release it or it leaves memory, and it comes back as an ordinary block. It still leaves if you discard it, if a change makes it stale, or if a late original takes its place.

**Kept blocks give way if a fetch would otherwise be refused.** Any fetch that would be met if you first released them all is met. The steps list them like any other drop, so watch for them or ask `is_kept`, and then fetch and keep them again.
- That's a last resort. The planner will first start over, and drop every other block, if that lets it pass over the kept ones.
- Failing that, each step drops as few kept blocks as it can, and takes the cheapest such window. If several of the planner's orders then work without repeating a calculation or starting over, it takes the one that loses fewest. Some other order might lose fewer still.
- If the request has to start over too, it drops the kept blocks that it's calculated from. At worst it drops all of them, or is planned as if none were kept.
- A kept block that gives way is no longer kept, even if you asked for it in that fetch. Keep it again afterwards.
- Blocks are never moved, so a few scattered ones can leave no gap for a large block. Fetch that first if you can.

**They also give way if passing over them would repeat more than 5,000 calculations,** and the fetch would be within that limit with none kept. Repeats are counted as for `max_repeats`, so the history that starting over repeats doesn't count. If dropping as few as each step can is over the limit too, the fetch is planned as if none were kept.
- So passing over kept blocks can still cost thousands of repeated calculations, however dear they are. To avoid that, look at a `preview` and release some blocks, or set a lower `max_repeats`.

## What if a figure or a formula changes

Tell the heap what you change, and it drops just the results that are now wrong. It can't see your memory, so it goes on serving the old results of any change that you don't report. demo/what_if.stet is an example.

**`revise(blocks)`** takes the originals that you overwrite in place, and the calculated blocks whose arithmetic has changed. It's never refused, and you can name no blocks, or one twice.
- A calculated block is *stale* if it's named, or is calculated from a named block, however indirectly, even through blocks that are missing.
- Every stale block in memory is dropped at once. You're given their places, each once, lowest-numbered block first. Nothing else is dropped or moved, and nothing is calculated until you fetch it.
- In a tight region, a revision can leave a result refused that you once reached a piece at a time. The order of definition can decide that, since the planner tries it first. Define blocks in the order that holds fewest at once, or work through them again, discarding as you go.

**`redefine(block, size, cost, inputs)`** gives a calculated block a new definition. Its number stays the same, and the blocks that read it go on reading it.
- Its inputs may be lower-numbered blocks, and any originals, however late they were added.
- It drops what revising the block would, even if the definition is the same, and gives the places and sizes that those blocks had.
- From then on, everything goes by the new definition. Needs can fall as well as rise, so a smaller definition can make room for originals.

`redefine` fails for the first of these that applies, and then changes nothing. Each prints as a sentence.

| Failure | Meaning |
|-|-|
| `IsOriginal { block }` | An original has no definition. Overwrite it and revise it. |
| `LaterInput { block, input }` | This is the first input that's neither an original nor lower-numbered. |
| `CostOverflow {}` | All the costs, without the block's old one, would add up to more than an Int holds. |
| `NeedTooLarge { block, needed, room }` | A block that counts as having been calculated would need more than the room beside the originals. `needed` is the greatest such need, and `block` is the lowest-numbered that has it. |

## Speed

The heap updates each block's price as others are calculated and dropped, so most searches for victims look at only a few blocks. These are its times for a ten-year monthly model of 36,000 blocks, in which it takes about 12 MB:

| Room for | Calculations | Time | For each |
|-|-|-|-|
| 5,000 blocks | 70,000 | 0.33 s | 5 µs |
| 1,000 blocks | 495,000 | 1.4 s | 3 µs |

Those are the best times of an optimized build on a shared machine with AVX-512. With AVX2 alone it takes about a third longer.

**Long histories are slow to drop.** A block's *history* is the missing blocks that calculating it again would need, and a drop takes time for each of them. If each line of that model reads only the ten before it, a calculation takes about 20 µs with room for 1,000. A long chain can take quadratic time, in two ways:
- The region may be small. With room for two blocks, a chain of 10,000 takes 1 s, and one of 100,000 takes 110 s. Fetch each block in turn and discard the one before, which takes 0.03 s.
- The links may cost nothing, or the other blocks may all be far dearer. With room for 5,000, a chain of 100,000 then takes four minutes. Give the links a cost, discard the dear blocks, or fetch and discard in turn.

**Some searches take milliseconds.**

| When | One search takes |
|-|-|
| Thousands of blocks have long histories that cost about the same. | 1 to 15 ms |
| 5,000 blocks each read hundreds of others. | 2 to 30 ms |
| The new block displaces dozens of others, so the whole region is searched. | 20 to 60 ms, if it displaces 2,700 |

**Prices take memory,** up to about 400 bytes for each block that you've defined. Past that the heap is slower, and gives the same answers. It also has to work its prices out again if `perform` fails, or if a request needs a second order of calculation. A `preview` copies the prices, and so does a request that isn't sure to fit, which doubles the peak memory. No request of the ten-year model does, or 1 in 180 if most of its lines are small. With room for only 5 of 60,000 blocks, the copy takes a request from 3 µs to 17.

**Originals and changes are quick.** Deciding whether to refuse an original takes constant time. A change takes time for each block that it makes stale, in memory or not. Among 60,000 blocks, one that makes two or three stale takes about 7 µs, together with the fetch after it. Redefining the first block of a chain of 100,000 takes 40 ms.

**Kept blocks cost little until they're in the way,** so release what you no longer need. Keeping or releasing a block takes about 0.1 µs. With room for 5,000 blocks of the ten-year model, 500 look-ups take 0.2 s whether 20 blocks are kept or 520.
- A fetch for which kept blocks give way, or which starts over to pass them, takes a few milliseconds to a few tens. If a large request doesn't fit between 500 kept blocks, finding that out takes 0.2 to 0.8 s.
- If passing over them would repeat more than 5,000 calculations, the fetch is also planned with none kept, to see if they're to blame. If they aren't, that adds up to about half to its time.
- Less room means more calculations and longer histories. In a tight region with the 500 largest blocks kept, look-ups took three times the calculations, at about 45 µs each either way. Where it's the keeps that make a region tight, each calculation can take several times as long too.

## What's proved, and what isn't

**Proved.** These rules go by what the steps and the calls tell you. books.stet says exactly what that means, in about 100 lines.
- No two blocks share memory, and none lies outside the region.
- When a step reads its inputs, they're the ones that you last gave `define` or `redefine`, in that order. Each is at the place that's given, has been calculated or is an original, hasn't been dropped since, and doesn't overlap the output.
- You're told of every drop, so what you've been told always agrees with `locate`, even after `perform` fails.
- An allocation is for a missing block, and has that block's size. It drops exactly the other blocks that overlap it, each once.
- A `fetch` that succeeds returns the places of the blocks that you asked for, in that order, and they're all in memory.
- An original is refused exactly when it's larger than what the earlier ones have left, or would leave less than the need of a block that has been calculated. The failure's type and figures are the ones in its table above. Once added, an original is never dropped or moved.
- `revise`, and a `redefine` that's accepted, drop exactly the stale blocks that are in memory, and report each once, in order, at the place that it had. Every other block stays where it is. So a stale block is calculated again before any step reads it or a fetch returns it.
- A redefinition is refused exactly when one of its four reasons applies, for the first of them, and with the figures in its table. One that's accepted changes that block's size and inputs and no other's, and the needs and what counts as calculated follow it.
- A block that has been calculated is never refused as `too_large` when you fetch or preview it alone, whatever you've added, revised or redefined since. The other two refusals are still possible.
- `keep` answers yes exactly for a calculated block in memory, and `release` exactly for a kept one. Neither drops, moves or calculates anything, or affects another block's keep. `is_kept` is true exactly from a block's `keep` until you release it or it leaves memory. This doesn't say that a fetch leaves it there, which is only partly proved, as below.
- A refusal for too much work names the `max_repeats` that you gave. That plans stay within that limit is only tested.
- A refused `fetch`, `add_original` or `redefine` leaves the whole heap exactly as it was, prices and all, so every later call answers as if it had never been made.
- Taking a block out of the region, which includes ending its keep, never panics. Choosing which to take is part of planning, which isn't covered.
- `fetch` and `preview` never loop forever. That sets no limit on how long they take.

Those are proved of the planner itself, and don't rely on checking a plan as it's carried out.

**Partly proved.** The planner makes several tries at a request, and usually uses the first that works. That it picks the right one is only tested.
- A try that doesn't start over drops nothing for a block that would fit in a hole. The search for a hole finds the smallest that fits, and then the lowest.
- A try that's meant to pass over the kept blocks drops none of them. But there are only a few such tries, so a fetch can drop a kept block that some other plan would have left.
- The search for victims never ranks a block as dearer than its recorded price. That the price is right is only tested.

**Where the proofs stop.**
- They cover calls that don't panic. It isn't proved that planning never panics, as it would on a bad index or an overflow.
- They don't say that `fetch`, `preview` or `define` succeeds. They'd still hold if `fetch` refused every request.
- They go by the costs that the heap has recorded, as when `redefine` fails with `CostOverflow`. That those are the costs that you gave is only tested.
- Those about `fetch` are proved for this package's own `perform` closures, including one that may fail at any step. Your first `stet release` proves that each step is safe with your closures too, which takes about 100 s on four cores. It takes the other rules on trust. `stet prove deps` checks those, for this package's closures.
- They count the steps that go through `give` in remat.stet, which is the only place that calls `perform`.

**Checked at run time,** by a panic:
- A block's number is one that this heap has.
- A request that was judged sure to fit, and so wasn't planned on a copy, isn't then refused.

**Only tested:**
- Each figure that's read equals what calculating afresh would give, and each that a change drops doesn't. tests/caller.tests does real arithmetic to check that. The proofs only speak of which blocks are stale.
- After a redefinition, prices, victims and the order of steps are what they'd be if the block had always been defined so.
- The calls other than `fetch` and `preview` always end.
- The victims are the cheapest, and the prices are right, by comparison with a plain search of every offset and plain walks of each history.
- Every step and refusal is the one that a plain heap with no index gives (plain.tests), and so doesn't depend on what the prices remember. The random runs have discards, late originals, revisions, redefinitions, keeps, releases, failed steps and refusals. Most are small, but some have over 1,000 blocks in memory, and one has 4,400.
- When kept blocks give way, each step drops the fewest that it can until the keeps are given up, and the order that loses fewest is used. The whole request may still drop far more than it had to. The limit of 5,000 repeats is tested on both sides.
- A request succeeds if an empty heap would meet it, whatever is kept, or if releasing every block would let it, or if all that it's calculated from fits at once. A tree of blocks succeeds in the least room that finishing one input at a time can take.
- A request that's judged sure to fit does fit.
- `preview` gives the steps that `fetch` would, and a refusal's other figures and its words are right.
- The speed of an optimized build. Each of a set of large runs has to give the expected answers in five times its usual time, scaled to the machine.

## The files

| Files | What's there |
|-|-|
| remat.stet, refusal.stet | The calls, steps and refusals that you use. Start here. |
| graph.stet, readers.stet, lineage.stet, redefinition.stet, reserve.stet | The blocks' definitions, what a change makes stale, and the room that originals have to leave. |
| region.stet, keeps.stet | Where each block is as you know it, and which are kept. |
| planner.stet, approaches.stet, attempt.stet | The planner, which follows the region's changes, chooses among the ways to try a request, and makes each try. |
| plan.stet, headroom.stet | What a plan is, and whether a request is sure to fit. |
| layout.stet, bins.stet, vacancies.stet | Where the blocks and holes lie while a plan is made. |
| victims.stet, ranking.stet, pricer.stet, sliding.stet, batch.stet | The search for the cheapest adjacent blocks. |
| histories.stet, walker.stet, margins.stet, slot_set.stet | The price of each block's history. |
| books.stet, packing.stet, proved.stet, proofs/ | The terms, lemmas and saved searches that only the proofs use. |
| NAME.tests, tests/ | The tests of each module, and of the whole heap. twins.tests compares it with the plain heap in plain.tests. |
| tests/scale.stet | The test of large runs and their times, which test/scale.sh builds and runs. |
| bench/ | Three programs that print timings. main.stet times models of several shapes, planning.stet times the ten-year model, and keeping.stet times that with blocks kept. |
| bench/models/ | The models that the timings and the test of large runs share. |
| slow/ | Two tests that compare times with blocks kept and with none. They're run by hand. |
| demo/ | The examples. |

`stet test` runs the tests, apart from the large runs. A change has to pass `stet prove --thorough` and `stet test --thorough --scripts`. To run a timing or a slow test, build it first, since `stet run` doesn't optimize:

```sh
stet build bench/planning.stet -o tmp/planning
tmp/planning
```
