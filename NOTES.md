# Notes

## Open questions about the spec
- **May a cheap block be dropped when the same request is about to read it?** The spec protects only the current step's blocks. Here, the cheapest window is first sought among blocks that the request has no more use for, since dropping one of the others is sure to cost its recalculation, and doing so repeatedly takes exponential time. They go only if nothing else makes room.
- **Does a dropped input that several victims share count once, or once for each?** Once, since it would be calculated once.
- **Where does an original go?** The spec doesn't say. One in the middle would split the region for good, so they're packed at its end. One that's added late drops the blocks that lie there, even if a hole elsewhere would fit it.

## Rules that must always hold
1. No two blocks share memory, and none lies outside the region.
2. An original input is never dropped or moved.
3. When a step reads a block, that block has been calculated, and hasn't been dropped since, not even to make room for the step's own result.
4. Nothing is dropped while a hole fits. Otherwise the victims are the adjacent blocks that cost least to calculate again, counting their inputs that are already dropped.
5. Every request ends. It either makes the blocks available, or says why it can't and changes nothing.
6. Choosing victims stays quick with thousands of blocks.
