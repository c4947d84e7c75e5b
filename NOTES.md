# Notes

## Open questions about the spec
None.

## Rules that must always hold
1. No two blocks share memory, and none lies outside the region.
2. An original input is never dropped or moved.
3. When a step reads a block, that block has been calculated, and hasn't been dropped since, not even to make room for the step's own result.
4. Nothing is dropped while a hole fits. Otherwise the victims are the adjacent blocks that cost least to calculate again, counting their inputs that are already dropped. README.md and the rules below give the exceptions.
5. Every request ends, and either makes the blocks available or says why it can't. Exponential work counts as not ending. A request that an empty heap would meet is met, and so is one that would be met if every kept block were released first.
6. A refused request, original or change leaves the heap as it was.
7. A block that has once been calculated is never refused as too large when it's asked for alone, whatever has been added, revised or redefined since. An original is refused only if it would leave less than such a block's need, or is larger than the room.
8. No stale figure is served. If the caller reports every change, each block that a step reads or a fetch returns holds what calculating afresh from the current originals and definitions would give. A change drops only stale blocks, and reports each.
9. A fetch drops no kept block, however cheap, unless the planner finds no plan that passes over them all and repeats at most 5,000 calculations.
10. Only a calculated block in memory is kept. It stays so until it's released or leaves memory, and comes back as an ordinary block. Keeping and releasing never drop, move or calculate anything.
11. The heap stays quick, within the limits that README.md gives. With thousands of blocks, that covers choosing victims, also when each block reads a hundred others, and fetching while hundreds are kept. With tens of thousands, it covers adding an original, and a change that affects few of them together with the fetch after it.

## Other rules
- A block's size is at least 1, and its cost at least 0. `define` fails if all the costs together wouldn't fit in an Int.
- A block that could never fit can be defined, or redefined so if it doesn't count as calculated. It's refused when it's needed.
- Originals are packed at the region's end. A late one drops the blocks that lie there, even if a hole elsewhere would fit it.
- A block goes at the start of its hole. Of several windows that cost the same, the one at the lowest offset is taken.
- Victims go by their exact cost alone, and recent use doesn't count. A dropped input that several victims share counts once.
- A block is never dropped if the window would be large enough without it, even if it costs nothing.
- Blocks that the request will still read are spared, however cheap they are, unless the orders that are tried can't do without dropping them.
- An input that a waiting step has already got ready is held until that step runs, and so is a requested block until the request ends.
- Starting over to pass the kept blocks doesn't go back through them to their inputs.
- If kept blocks give way, and declared and depth-first order would lose equally many, declared order is used.
- If a request is planned as if nothing were kept, the kept blocks that it doesn't drop stay kept.
- The limit of 5,000 repeats only decides whether the kept blocks are all passed over, give way a step at a time, or are given up. The plan that's then used may repeat more.
- If `perform` fails on an allocation or on starting over, the blocks that the step lists are already dropped.
- The same calls always give the same steps.
