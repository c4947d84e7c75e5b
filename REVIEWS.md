# Reviews

## 2027-01-08, at a9b86e1

I read the code, and tried it through callers that aren't committed. Times are from optimized builds, with the default `max_repeats`.
- 26,000 random runs against the plain heap, with keeps, changes, late originals and failed steps, found no wrong step and no panic. They had capacities up to 2^56, costs that were all 0 or added up to the largest Int, and `max_repeats` from 0 to 2^56.
- The ticket's cases pass, and a new project that imports the package runs the keeping demo and releases.
- I compared fetches with up to 900 blocks kept against the same fetches with none. That found two bugs, both of speed.

### Bugs

**1. With 500 blocks kept among 5,000, one fetch takes a minute, where it takes a second with none kept.**

Input:
1. Make `BlockHeap.new(5000)`. For each `i` in `0..5000`, define a block of size 1, cost `1 + i * 7919 % 1000` and no inputs, and fetch it.
2. Keep 500 of them, evenly spaced from block 0, as in the table.
3. Define a model a month at a time, with `n` lines a month, each of cost 10. The first month's lines have no inputs. After that, line `l` reads lines `2 * l % n` and `(2 * l + 1) % n` of the month before.
4. Fetch line 0 of the last month, with a `perform` that only counts.

| Kept | Lines | Months | A line's size | Calculations | Time | With none kept |
|-|-|-|-|-|-|-|
| 0, 7, 14, … | 300 | 120 | 10 | 33,811 | **64 s** | 1.2 s |
| 0, 9, 18, … | 100 | 36 | 10 | 3,027 | **21 s** | 0.05 s |
| 0, 9, 18, … | 40 | 24 | 16 | 783 | **18 s** | 0.02 s |

Right answer: a time near the last column's. The ticket's rule 3 and NOTES.md's rule 16 say that fetches stay quick with hundreds of blocks kept among thousands. README.md says that a fetch for which kept blocks give way "takes a few milliseconds to a few tens".

What it did: each fetch succeeded after that wait, with just as many calculations as with none kept. They dropped 500, 110 and 35 of the kept blocks. With `max_repeats` at 1,000, the last row gave the same steps in 0.5 s.

**2. In the ten-year model with its 500 largest blocks kept, one look-up takes 16 s, though no kept block gives way.**

Input: do as `Screen.new` in bench/screen.stet does, for `Shape { slots: 2000, is_skewed: true, reach: 10 }`, but keep just the 500 largest of the 6,915 calculated blocks in memory (the last 500 after a stable sort by size). They take 36% of the capacity. Then call `look_up(500)`.

Right answer: quick fetches, by the same two rules. With none kept, the 500 look-ups take 16 s in all, and the slowest takes 1.5 s.

What it did: they took **84 s**. Block 32326 took **16 s**, and five others took 4 to 10 s each. Less room means more work, 721,000 calculations against 238,000, but that look-up had only 22,951. That's 700 µs for each, where README.md gives about 20 µs for a model whose lines read the ten before.

### For the owner to decide

README.md or NOTES.md allows each of these, so they aren't counted as bugs. I saw each happen.

1. **Should a fetch that's short of one place lose hundreds of kept blocks?** Only each step drops the fewest that it can, and not the whole request. In a heap of 502, fetch and keep 500 blocks. Define 400 items, and then a running total that adds one item at a time. Every size and cost is 1. Fetching the last total drops **399** kept blocks. If one is released first, it drops none of the other 499, and takes the same 799 calculations.
2. **How much of the caller's work is a keep worth?** In a heap of 517, fetch and keep 500 blocks of size 1. Define bug 1's model with 30 lines, 16 months, size 1 and cost 1,000. Its fetch gives the caller **65,532** calculations, against 361 with none kept. In a heap of 516 it drops 30 kept blocks, and takes 361.
3. **Should a kept block be dropped when the request fits beside it?** In a heap of 9, let the only block in memory be a kept one of size 1, at 1. Define `a` of size 3, `b` of 1 from `a`, `c` of 3 from `a` and `b`, and `d` of 4 from `c`, each of cost 1. Fetching `d` drops the kept block, though an empty heap of 7 meets the request, and the gap above is 7. It's rare: 50 of 245,000 small random requests that fitted in one gap.
4. **Should asking for a kept block end its keep?** Fill a heap of 3 with blocks of 1, and keep the middle one. Fetch it together with a new block of 2. It's dropped, calculated again and returned, but is no longer kept.
5. **Should a block from another heap be caught?** `locate` still answers for this heap's block of that number, with no warning.

I also saw the limits that NOTES.md or README.md already settles. A late original drops a kept block although there's a hole elsewhere, and can leave an earlier result refused with `no_gap`. A long chain in a tiny room is slow, and keeps can make the room tiny: a chain of 10,000 takes 2 s in the two places left beside 500 kept blocks.

## 2027-01-08, at 9bba780

The code hasn't changed since the review above, so I looked where that didn't: at speed with nothing kept, at prices in large heaps, and at callers whose steps do real work. The callers aren't committed. Times are from optimized builds, with a `perform` that at most counts.
- I checked 2,140 choices of victims against a plain search of my own, and all were right. They came from 60 heaps of about 3,000 to 9,000 blocks that share dropped histories of up to 12,000, with keeps, discards, changes, late originals and failed steps in between.
- An importer that stores its blocks in files failed at nine steps in turn, fetched again each time, and got the right answer. It releases. One whose `perform` fetches from a second heap can't catch that heap's `Refusal` as the first's, since the compiler rejects it.
- I changed one thing at a time, and compared times: the number of inputs, a new block's size, the costs, the room and the order of definition. That found two bugs, both of speed. I saw no wrong step and no panic.

### Bugs

**1. If thousands of blocks each read 120 inputs, one choice of victims takes up to 2 s.**

Input:
1. Make `BlockHeap.new(5600)`. Define 600 accounts of size 1, cost 1 and no inputs, and fetch them together.
2. For each `i` in `0..5000`, define a report of size 1 and cost 10, and fetch it. It reads the accounts `(i + k) % 600`, for `k` in `0..n`.
3. Fifty times, define a block of size 24, cost 1,000,000 and no inputs, and fetch it. Each of those fetches is a single calculation. The first 25 displace the accounts, and the rest displace reports.

| A report's inputs, `n` | The 50 fetches | The slowest | 50 plain searches |
|-|-|-|-|
| 12 | 1.2 s | 0.06 s | 0.1 s |
| 120 | **40 s** | **1.9 s** | 0.9 s |
| 300 | **139 s** | **7.4 s** | 1.8 s |
| 120 at random, with costs from 10 to 109 | **40 s** | **2.1 s** | 2.5 s |

Right answer: no slower than the last column, which prices every window afresh with no index, and chose the same victims. SPEC.md and NOTES.md's rule 6 say that choosing victims stays quick with thousands of blocks. README.md gives 1 to 15 ms for a search that can rule few windows out, and 20 to 60 ms for a block of half the region.

What it did: it chose the right victims, after those waits. With blocks of size 1 in step 3, the second row takes under 1 ms in all.

**2. With room for 5,000 blocks, a chain of 100,000 takes four minutes or three seconds, depending on the costs.**

Input: make `BlockHeap.new(5000)`, and fill it as in the table, by fetching blocks that have no inputs. Define a chain in which each block reads the one before, and fetch its last. Every size is 1, and nothing is kept.

| In memory first | The chain | A link's cost | Time |
|-|-|-|-|
| 5,000 blocks of cost 1 | 100,000 | 1 | 3.3 s |
| 5,000 blocks of cost 1,000,000 | 100,000 | 1 | **264 s** |
| 5,000 blocks of cost 1 | 36,000 | 1 | 2.0 s |
| 5,000 blocks of cost 1,000,000 | 36,000 | 1 | **35 s** |
| Nothing | 100,000 | 1 | 2.6 s |
| Nothing | 100,000 | 0 | **244 s** |

Right answer: a few seconds, since both rows of each pair have the same numbers of calculations and of drops. README.md says that a drop takes time for each block of its history, but warns of quadratic time only "in a small region", and NOTES.md puts only "a tiny region" out of scope. This is the larger of the two rooms in README.md's table. If the owner meant that exception to cover any room, it's the documents that need mending.

What it did: each fetch succeeded after that wait, and calculated each link once.

### For the owner to decide

README.md or NOTES.md allows each of these, so they aren't counted as bugs. I saw each happen. A *grid* here has 300 lines, defined a month at a time. Each cell has size 1 and cost 10, and reads the line above and its own line of the month before.

1. **Should a plain `revise` leave a result refused?** In a heap of 200, work through a grid of 120 months a line at a time, discarding each cell once the one below it is done. That reaches the last cell with nothing dropped. Revise the first cell, and a fetch of the last is refused with `too_much_work`, as it is in an empty heap. The same grid is met in 36,000 calculations if it's defined a line at a time. README.md warns of losing a result only after late originals or a redefinition, and gives no advice on the order of definition.
2. **Should one cheap input in the way cost the whole history of another?** In a heap of 1,000, fetch a chain of 20,001 blocks of size 1 and cost 1,000, discarding each after the next. Its last is at 0. Fetch a filler of 499 and a rate of 1 together, each of cost 1 and with no inputs, so that the rate is at 500. A report of 600, from the chain's last and the rate, then takes **20,003** calculations, even with `max_repeats` at 0. If the filler and the rate are discarded first, it takes 2.
3. **Should the blocks left by a finished request crowd out the next?** In a new heap of 200, working through a grid of 12 months as in question 1 takes 3,600 calculations. If the last cell was fetched once beforehand, it takes **519,056**, although the caller discards as it goes.
