# Notes

## Open questions about the spec
- **Should a block be protected if it can no longer be calculated?** A late original can leave too little room to calculate a block that's in memory. It's still dropped by its price, and is then lost for good. The heap could keep such blocks as it does originals, or refuse the original. Either would refuse some calls that succeed now.
- **How hard should the planner try before it refuses?** It tries a few orders and placements, so it refuses some work that could be done. In a region of 5, with blocks a (size 1), b (1, reads a), c (2, reads a and b) and d (3, reads c), d is refused, though it fits if c is put at an end. A block that fitted once, thanks to where earlier requests had left its inputs, can be refused later. A step that moves a block would mend the refusals that come from placement, but callers would have to perform it.
- **Are histories of 100,000 blocks in scope?** The spec says thousands. Exact prices take a walk of the dropped history at each drop, which is quadratic in a small region, and README.md has figures. Pricing only the nearer part of a history would bound that, but the victims wouldn't always be the cheapest.
- **Should recent use count, as well as cost?** The spec says cost alone, and so it is. But the newest blocks look cheapest, so a caller that fetches a long model one block at a time, and never discards, repeats a great deal of work. README.md has figures.
- **May a cheap block be dropped when the same request is about to read it?** The spec protects only the current step's blocks. Here, the cheapest window is first sought among blocks that the request has no more use for, since dropping one of the others is sure to cost its recalculation. They go only if the orders that are tried can't do without that.
- **Should a request stop as soon as its inputs are in each other's way?** Here it first tries starting over, which can drop blocks that aren't the cheapest, and as a last resort drops them all. One misplaced input can then cost its whole history again, however dear that is. Blocks are never moved, since the spec has no such step.
- **May starting over be a step of its own?** Its drops used to be listed in the first allocation, which could then drop the very block that it placed. They're now a `start_over` step. A caller's `match` needs a new arm, and one that looks for drops with `if step is :allocate(…)` has to look there too.
- **Does a dropped input that several victims share count once, or once for each?** Once, since it would be calculated once.
- **Where does an original go?** The spec doesn't say. One in the middle would split the region for good, so they're packed at its end. One that's added late drops the blocks that lie there, even if a hole elsewhere would fit it.
- **Is exponential work "looping forever"?** It's taken to be, which is why there's a `max_repeats`. The caller can raise it.

## Rules that must always hold
1. No two blocks share memory, and none lies outside the region.
2. An original input is never dropped or moved.
3. When a step reads a block, that block has been calculated, and hasn't been dropped since, not even to make room for the step's own result.
4. Nothing is dropped while a hole fits. Otherwise the victims are the adjacent blocks that cost least to calculate again, counting their inputs that are already dropped. The questions above give the exceptions.
5. Every request ends. It either makes the blocks available, or says why it can't and changes nothing. One that an empty heap would meet is met.
6. Choosing victims stays quick with thousands of blocks.

## Other rules
- A block goes at the start of the smallest hole that fits. Ties between holes, or between windows, go to the lowest offset.
- A block is never dropped if the window would be large enough without it, even if it costs nothing.
- An input that a waiting step has already got ready is kept until that step runs, and so is a requested block until the request ends.
- A block's size is at least 1, and its cost at least 0. `define` fails if all the costs together wouldn't fit in an Int.
- A block that could never fit can be defined. It's refused when it's needed.
- If `perform` fails on an allocation or on starting over, the blocks that the step lists are already dropped.
- The same calls always give the same steps.
