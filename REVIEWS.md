# Reviews

## 2027-01-08, at a9b86e1

I read the code, and tried it through callers that aren't committed. Times are from optimized builds, with the default `max_repeats`.
- 26,000 random runs against the plain heap, with keeps, changes, late originals and failed steps, found no wrong step and no panic. They had capacities up to 2^56, costs that were all 0 or added up to the largest Int, and `max_repeats` from 0 to 2^56.
- The ticket's cases pass, and a new project that imports the package runs the keeping demo and releases.
- I compared fetches with up to 900 blocks kept against the same fetches with none. That found two bugs, both of speed.

### Bugs

**1. With 500 blocks kept among 5,000, one fetch takes a minute, where it takes a second with none kept.**

Input:
1. Make `BlockHeap.new(5000)`. For each `i` in `0..5000`, define a block of size 1, cost `1 + i * 7919 % 1000` and no inputs, and fetch it.
2. Keep 500 of them, evenly spaced from block 0, as in the table.
3. Define a model a month at a time, with `n` lines a month, each of cost 10. The first month's lines have no inputs. After that, line `l` reads lines `2 * l % n` and `(2 * l + 1) % n` of the month before.
4. Fetch line 0 of the last month, with a `perform` that only counts.

| Kept | Lines | Months | A line's size | Calculations | Time | With none kept |
|-|-|-|-|-|-|-|
| 0, 7, 14, … | 300 | 120 | 10 | 33,811 | **64 s** | 1.2 s |
| 0, 9, 18, … | 100 | 36 | 10 | 3,027 | **21 s** | 0.05 s |
| 0, 9, 18, … | 40 | 24 | 16 | 783 | **18 s** | 0.02 s |

Right answer: a time near the last column's. The ticket's rule 3 and NOTES.md's rule 16 say that fetches stay quick with hundreds of blocks kept among thousands. README.md says that a fetch for which kept blocks give way "takes a few milliseconds to a few tens".

What it did: each fetch succeeded after that wait, with just as many calculations as with none kept. They dropped 500, 110 and 35 of the kept blocks. With `max_repeats` at 1,000, the last row gave the same steps in 0.5 s.

**2. In the ten-year model with its 500 largest blocks kept, one look-up takes 16 s, though no kept block gives way.**

Input: do as `Screen.new` in bench/screen.stet does, for `Shape { slots: 2000, is_skewed: true, reach: 10 }`, but keep just the 500 largest of the 6,915 calculated blocks in memory (the last 500 after a stable sort by size). They take 36% of the capacity. Then call `look_up(500)`.

Right answer: quick fetches, by the same two rules. With none kept, the 500 look-ups take 16 s in all, and the slowest takes 1.5 s.

What it did: they took **84 s**. Block 32326 took **16 s**, and five others took 4 to 10 s each. Less room means more work, 721,000 calculations against 238,000, but that look-up had only 22,951. That's 700 µs for each, where README.md gives about 20 µs for a model whose lines read the ten before.

### For the owner to decide

README.md or NOTES.md allows each of these, so they aren't counted as bugs. I saw each happen.

1. **Should a fetch that's short of one place lose hundreds of kept blocks?** Only each step drops the fewest that it can, and not the whole request. In a heap of 502, fetch and keep 500 blocks. Define 400 items, and then a running total that adds one item at a time. Every size and cost is 1. Fetching the last total drops **399** kept blocks. If one is released first, it drops none of the other 499, and takes the same 799 calculations.
2. **How much of the caller's work is a keep worth?** In a heap of 517, fetch and keep 500 blocks of size 1. Define bug 1's model with 30 lines, 16 months, size 1 and cost 1,000. Its fetch gives the caller **65,532** calculations, against 361 with none kept. In a heap of 516 it drops 30 kept blocks, and takes 361.
3. **Should a kept block be dropped when the request fits beside it?** In a heap of 9, let the only block in memory be a kept one of size 1, at 1. Define `a` of size 3, `b` of 1 from `a`, `c` of 3 from `a` and `b`, and `d` of 4 from `c`, each of cost 1. Fetching `d` drops the kept block, though an empty heap of 7 meets the request, and the gap above is 7. It's rare: 50 of 245,000 small random requests that fitted in one gap.
4. **Should asking for a kept block end its keep?** Fill a heap of 3 with blocks of 1, and keep the middle one. Fetch it together with a new block of 2. It's dropped, calculated again and returned, but is no longer kept.
5. **Should a block from another heap be caught?** `locate` still answers for this heap's block of that number, with no warning.

I also saw the limits that NOTES.md or README.md already settles. A late original drops a kept block although there's a hole elsewhere, and can leave an earlier result refused with `no_gap`. A long chain in a tiny room is slow, and keeps can make the room tiny: a chain of 10,000 takes 2 s in the two places left beside 500 kept blocks.
