# Notes

## Open questions about the spec
None.

## Rules that must always hold
1. No two blocks share memory, and none lies outside the region.
2. An original input is never dropped or moved.
3. When a step reads a block, that block has been calculated, and hasn't been dropped since, not even to make room for the step's own result.
4. Nothing is dropped while a hole fits. Otherwise the victims are the adjacent blocks that cost least to calculate again, counting their inputs that are already dropped. The other rules give the exceptions.
5. Every request ends. It either makes the blocks available, or says why it can't and changes nothing. One that an empty heap would meet is met, and so is one that would be met if every kept block were released first.
6. Choosing victims stays quick with thousands of blocks, also when each reads a hundred others, or hundreds are kept.
7. A block that has once been calculated is never refused as too large when it's asked for alone, whatever has been added, revised or redefined since.
8. An original is refused only if it's larger than the room, or would leave less than the need of a block that has been calculated. A refused one changes nothing.
9. Adding an original stays quick with tens of thousands of blocks.
10. No stale figure is served. If the caller reports every change, each block that a step reads or a fetch returns holds what calculating afresh from the current originals and definitions would give.
11. A change drops only stale blocks, and reports each. A refused one changes nothing.
12. With tens of thousands of blocks, a change that affects few of them stays quick, and so does the fetch after it.
13. A fetch drops no kept block, however cheap, unless the planner finds no plan that passes over them all and repeats at most 5,000 calculations.
14. Only a calculated block in memory is kept. It stays so until it's released or leaves memory, and comes back as an ordinary block.
15. Keeping and releasing never drop, move or calculate anything.
16. A heap with nothing kept answers as if there were no keeping, and as quickly. With hundreds of blocks kept among thousands in memory, fetches stay quick.

## Other rules
- Originals are packed at the region's end. A late one drops the blocks that lie there, even if a hole elsewhere would fit it.
- Blocks are never moved. The planner tries a few orders and placements, and may refuse tight work that some other plan could do, even for a block that fitted before.
- Victims go by cost alone, and recent use doesn't count. A dropped input that several victims share counts once.
- Prices are exact. Speed on a history of 100,000 blocks in a tiny region is out of scope.
- Blocks that the request will still read are spared, however cheap they are, unless the orders that are tried can't do without dropping them.
- A request whose inputs are in each other's way starts over, in a step of its own, whatever history that repeats. It can drop blocks that aren't the cheapest, and as a last resort drops them all.
- Starting over leaves the kept blocks, and doesn't go back through them to their inputs. A request drops all the other blocks, and repeats their history, if that lets it pass over the kept ones.
- If kept blocks have to give way, each step still passes over them if it can. Otherwise it takes the window with the fewest kept blocks, and the cheapest of those. If both declared and depth-first order then work without repeating or starting over, the one that loses fewer is used, and declared order if they tie. If such a request starts over, it drops the kept blocks that it's calculated from, and failing that it drops them all. If it would still be refused, it's planned as if nothing were kept, and the kept blocks that it doesn't drop stay kept.
- The limit of 5,000 repeats only decides whether the kept blocks are all passed over, give way a step at a time, or are given up. It doesn't apply unless the request would be within it with nothing kept. If it's what ends the last try at giving way a step at a time, the request is planned as if nothing were kept.
- Keeping doesn't protect a block from a late original (rule 8), or from a change that makes it stale (rule 10).
- Exponential work counts as looping forever, so `max_repeats` limits it. The caller can raise that.
- Using a block only with its own heap is the caller's job.
- A block goes at the start of the smallest hole that fits. Ties between holes, or between windows, go to the lowest offset.
- A block is never dropped if the window would be large enough without it, even if it costs nothing.
- An input that a waiting step has already got ready is held until that step runs, and so is a requested block until the request ends.
- A block's size is at least 1, and its cost at least 0. `define` fails if all the costs together wouldn't fit in an Int.
- A block that could never fit can be defined, or redefined so if it doesn't count as calculated. It's refused when it's needed.
- A change affects all of its stale blocks, in memory or not, so it may take time for each of them.
- After a redefinition, everything goes by the new definition as if it had always been so, though the blocks that are still in memory stay where they are.
- If `perform` fails on an allocation or on starting over, the blocks that the step lists are already dropped.
- The same calls always give the same steps.
