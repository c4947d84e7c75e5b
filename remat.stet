// An allocator for intermediate results. It makes room by dropping the adjacent blocks that are
// cheapest to calculate again, and plans their reconstruction when they're needed.
//
// It only deals in offsets. The caller owns the memory, and performs the steps that it's given.

pub module

import ./books { Books }
import ./graph as graphs { Graph }
import ./lineage { is_stale, stale_blocks }
import ./packing { blocks_fit_in_room }
import ./plan { Plan, is_safe_move }
import ./planner { Planner }
import ./redefinition { Redefinition, still_fits }
import ./refusal
import ./region as regions { Region, are_apart }
import ./reserve as reserves { Reserve, is_neediest }

// Names a block in the heap that it came from. `Int(block)` is its number, which counts from 0 in
// the order that blocks were added.
pub type Block = graphs.Block
pub type Length = graphs.Length
pub type Cost = graphs.Cost
pub type CostOverflow = graphs.CostOverflow
pub type Placement = regions.Placement
pub type Refusal = refusal.Refusal
pub type TooLarge = refusal.TooLarge
pub type NoGap = refusal.NoGap
pub type TooMuchWork = refusal.TooMuchWork
pub type IsOriginal = redefinition.IsOriginal
pub type LaterInput = redefinition.LaterInput
pub type NeedTooLarge = redefinition.NeedTooLarge

// Each allocation is followed by the calculation that fills it. If blocks are in each other's way,
// the first step is to start over, which drops those that it lists.
pub type Step = start_over(List<Placement>) | allocate(Allocation) | calculate(Calculation)

// Where a missing block goes, and the other blocks that are dropped because they overlap it.
pub data Allocation { placement: Placement, dropped: List<Placement> }

// The inputs are in the order that `define` was given them, and none overlaps the output.
pub data Calculation { output: Placement, inputs: List<Placement> }

// An original is larger than what the earlier ones have left.
pub data RegionFull { size: Length, room: Size }

RegionFull is Shown {
  fn text(self) -> Text {
    "an original needs {@size}, but the room beside the other originals is {@room}"
  }
}

// An original would leave too little room to calculate a block again. Of all the blocks that have
// been calculated, this is the one that needs the most, and the lowest-numbered if several tie.
pub data TooLittleLeft { size: Length, room_left: Size, needed: Size, block: Block }

TooLittleLeft is Shown {
  fn text(self) -> Text {
    "an original of {@size} would leave {@room_left}, "
      + "but block {Int(@block)} and its inputs need {@needed} to be calculated again"
  }
}

pub type BlockHeap {
  graph: Graph,
  region: Region,
  reserve: Reserve = Reserve.new(),
  // It only saves time. Tests show that its plans depend on the graph and the region alone.
  planner: Planner,
  pub readonly capacity: Size,
  max_repeats: Size,
  // These are changed only by what the caller is told.
  books: ProofOnly<Books> = proof_only(Books {}),
}
  // The caller is told of every drop, and of nothing that doesn't happen.
  claim agree(@books, @region)

  claim @region.capacity == @capacity

  claim is_region_of(@graph, @region)
  claim @planner.is_ready(@region)
  claim @reserve.is_for(@graph, @books.calculated)

  // There's still room for every calculation that has been performed.
  claim @graph.all_fit(@books.calculated, @region.room)

  // A block keeps the size and the inputs that it was added with, until it's redefined.
  claim every pub method except [redefine] { @graph.recipes.starts_with(old @graph.recipes) }

  // A block that has been calculated stays so.
  claim every pub method {
    every block: Block {
      if (old @books).calculated.has(block) { @books.calculated.has(block) }
    }
  }

  // Only an original takes room away from the calculated blocks.
  claim every pub method except [add_original] { @region.room == old @region.room }

  // Only `keep` makes a block kept.
  claim every pub method except [keep] {
    every block: Block {
      if @region.is_kept(block) { (old @region).is_kept(block) }
    }
  }

  // An original is never dropped or moved.
  claim every pub method {
    every block: Block {
      if (old self).is_original(block) {
        @is_original(block) and @locate(block) == (old self).locate(block)
      }
    }
  }

spec fn agree(books: Books, region: Region) -> Bool {
  every block: Block {
    books.filled.get(block) == region.place_of(block)
      and books.kept.has(block) == region.is_kept(block)
      and if region.calculated_place(block) is not none { books.calculated.has(block) }
  }
}

spec fn is_region_of(graph: Graph, region: Region) -> Bool {
  region.block_count() == graph.nodes.size and every block: Block {
    region.is_original(block) == graph.is_original(block)
      and if region.place_of(block) is some(place) { place.size == graph.size_of(block) }
  }
}

// Makes a heap for the offsets 0..capacity. In a tight region, a request may have to drop blocks
// that it will read, and calculate them again. That can grow exponentially, so a request is refused
// if it would take more than `max_repeats` such calculations.
pub fn BlockHeap.new(capacity: Size, max_repeats: Size = 100_000) -> BlockHeap {
  claim result.region.room == result.capacity == capacity and result.max_repeats == max_repeats

  (graph, region) = (Graph.new(), Region.new(capacity))
  BlockHeap { planner: Planner.new(graph, region), graph, region, capacity, max_repeats }
}

// Sets memory aside for good, for an input that can't be calculated. The caller then fills it.
// Originals are packed at the end of the region, and any calculated blocks there are dropped.
//
// It has to leave room for each block that has ever been calculated, together with those of its
// inputs that aren't originals. If it's refused, nothing changes.
pub fn BlockHeap.add_original(edit self, size: Length) -> Allocation
    fails RegionFull | TooLittleLeft {
  spec left = old @region.room - size
  spec calculated = (old @books).calculated
  spec leaves_enough = every block: Block {
    if calculated.has(block) { (old @graph).need_of(block) <= left }
  }

  claim succeeds == (left >= 0 and leaves_enough)
  claim (fails RegionFull(_)) == (left < 0)
  claim if fails RegionFull(why) { why.size == size and why.room == @region.room }
  claim if fails TooLittleLeft(why) {
    why.size == size
      and left == why.room_left < why.needed
      and why.needed == @graph.need_of(why.block)
      and is_neediest(@graph, calculated, why.block)
  }

  claim if succeeds { @region.room == old @region.room - size }
  claim if succeeds { @locate(result.placement.block) == result.placement }
  claim if succeeds {
    result.placement.size == size and @is_original(result.placement.block)
  }

  claim if succeeds {
    (old @books).can_allocate(@graph, @capacity, result)
      and @books == (old @books).without(result.dropped).with(result.placement)
  }

  claim if fails { identical(self, old self) }

  if size > @region.room { fail RegionFull { size, room: @region.room } }
  room_left = @region.room - size
  if @reserve.greatest is some(need) and room_left < need.size {
    fail TooLittleLeft { size, room_left, needed: need.size, block: need.block }
  }

  var dropped = List<Placement>()
  remove_all(edit @region, @planner.shrink(@graph, @region, size), edit dropped)

  // These keep the proof short enough for an importer's release.
  prove is_region_of(@graph, @region)
  prove agree(@books.without(dropped), @region) and @books.can_drop(@graph, dropped)
  block = @graph.add_original(size)
  @region.add_block()
  placement = @region.add_original(block, size)
  @books = proof_only(@books.without(dropped).with(placement))
  Allocation { placement, dropped }
}

// Records a block that's calculated from earlier ones. It takes no memory until it's fetched.
pub fn BlockHeap.define(edit self, size: Length, cost: Cost, inputs: [Block]) -> Block
    fails CostOverflow {
  claim if succeeds {
    Int(result) == old @graph.recipes.size
      and @graph.recipes[Int(result)].size == size
      and @graph.recipes[Int(result)].inputs == inputs
  }

  claim identical(@books, old @books)

  for input in inputs { @check_is_known(input) }
  block = @graph.add_calculated(size, cost, inputs)
  @region.add_block()
  block
}

// Returns where a block is, or none if it's missing.
pub fn BlockHeap.locate(self, block: Block) -> Placement? {
  @check_is_known(block)
  @region.locate(block)
}

// A block is only a number, so one from another heap is caught only if this heap has fewer.
inline fn BlockHeap.check_is_known(self, block: Block) {
  if Int(block) >= @graph.nodes.size {
    panic("use a block only with the heap that it came from: this one has no block {Int(block)}")
  }
}

spec fn BlockHeap.is_original(self, block: Block) -> Bool { @region.is_original(block) }

// Makes the wanted blocks available together, and returns where they are. Those places hold until
// the heap is next changed.
//
// The whole request is planned first, so if it's refused, `perform` isn't called and nothing
// changes. If `perform` fails, the steps before that one stay done, and its block stays missing.
pub fn BlockHeap.fetch<E>(edit self, wanted: [Block], perform: fn(Step) fails E) -> List<Placement>
    fails Refusal | E {
  claim if succeeds { @books.has_all(wanted, result) }
  claim if fails Refusal(_) { identical(self, old self) }
  claim if fails Refusal(:too_much_work(why)) { why.max_repeats == @max_repeats }

  // A block that has once been calculated is never too large by itself.
  claim if wanted is [block] and (old @books).calculated.has(block) {
    never fails Refusal(:too_large(_))
  }

  for block in wanted { @check_is_known(block) }
  if wanted.any(block => @locate(block) is none) {
    plan = @planner.plan(@graph, @region, wanted, @max_repeats)
    carry_out(@graph, edit @region, edit @reserve, edit @books, plan, perform)
    @planner.note_done()
  }

  var places = List<Placement>()
  @region.find_all(wanted, edit places)
  places
}

// Returns the steps that `fetch` would give now, and changes nothing.
pub fn BlockHeap.preview(self, wanted: [Block]) -> List<Step> fails Refusal {
  claim terminates
  claim if fails :too_much_work(why) { why.max_repeats == @max_repeats }
  claim if wanted is [block] and @books.calculated.has(block) { never fails :too_large(_) }

  for block in wanted { @check_is_known(block) }

  // No step depends on the reserve, so it isn't worth copying.
  var region = copy @region, reserve = Reserve.new(), books = @books, steps = List<Step>()
  plan = @planner.preview(@graph, @region, wanted, @max_repeats)
  carry_out(@graph, edit region, edit reserve, edit books, plan, step => steps.push(step))
  steps
}

// Frees a calculated block now, and says whether it did. It can still be fetched again. An original
// is never freed.
pub fn BlockHeap.discard(edit self, block: Block) -> Bool {
  claim result == ((old @books).filled.has(block) and not @is_original(block))
  claim @books.filled == if result { (old @books).filled.without(block) } else { old @books.filled }

  place = @locate(block) else return false
  if place.offset >= @region.room { return false }
  @planner.discard(@graph, @region, [block])
  _ = @region.remove(block)
  @books = proof_only(@books.without([place]))
  true
}

// Says that the caller is coming back to a block, and returns whether it's now kept. Only a
// calculated block in memory can be, and it stays so until it's released or leaves memory.
//
// A fetch passes over the kept blocks when it makes room, unless it would then be refused, or
// repeat more than 5,000 calculations.
pub fn BlockHeap.keep(edit self, block: Block) -> Bool {
  spec kept = (old @books).kept
  claim result == (@books.filled.has(block) and not @is_original(block))
  claim @books.kept == if result { kept.with_key(block) } else { kept }

  // Nothing is dropped, moved or calculated.
  claim identical(@books, Books { ..old @books, kept: @books.kept })

  place = @locate(block) else return false
  if place.offset >= @region.room { return false }
  @planner.keep(@graph, @region, block)
  @region.keep(block)
  @books = proof_only(Books { ..@books, kept: kept.with_key(block) })
  true
}

// Makes a block an ordinary one again, where it lies, and says whether it was kept.
pub fn BlockHeap.release(edit self, block: Block) -> Bool {
  spec kept = (old @books).kept
  claim result == kept.has(block) and @books.kept == kept.without(block)
  claim identical(@books, Books { ..old @books, kept: @books.kept })

  if not @is_kept(block) { return false }
  @planner.release(@graph, @region, block)
  @region.release(block)
  @books = proof_only(Books { ..@books, kept: kept.without(block) })
  true
}

pub fn BlockHeap.is_kept(self, block: Block) -> Bool {
  claim result == @books.kept.has(block)

  @check_is_known(block)
  @region.is_kept(block)
}

// Says that these blocks' figures change: originals that the caller overwrites in place, or
// calculated blocks whose arithmetic has changed. A calculated block is then stale if it's named,
// or is calculated from one that is, however indirectly.
//
// The stale blocks in memory are dropped. It returns where they were, lowest-numbered block first.
pub fn BlockHeap.revise(edit self, changed: [Block]) -> List<Placement> {
  claim (old @books).are_stale(@graph, changed, result)
  claim identical(@books, (old @books).without(result))

  // No stale figure is left to be served.
  claim every block: Block {
    if is_stale(@graph, changed, block) { @region.place_of(block) is none }
  }

  for block in changed { @check_is_known(block) }
  stale = stale_blocks(@graph, changed).filter(block => @region.locate(block) is not none)
  var dropped = List<Placement>()
  @planner.discard(@graph, @region, stale)
  remove_all(edit @region, stale, edit dropped)
  @books = proof_only(@books.without(dropped))
  dropped
}

// Gives a calculated block a new size, cost and inputs, which may be lower-numbered blocks or any
// originals. It keeps its number, and the blocks that read it go on reading it. It drops and
// returns what `revise` would, with the places and sizes that they had.
//
// If the block has been calculated, all that it's now calculated from counts as calculated too, and
// there has to be room for each such block together with its inputs. If it's refused, nothing
// changes.
pub fn BlockHeap.redefine(
  edit self,
  block: Block,
  size: Length,
  cost: Cost,
  inputs: [Block],
) -> List<Placement> fails IsOriginal | LaterInput | CostOverflow | NeedTooLarge {
  spec asked = Redefinition { block, size, cost, inputs }
  spec graph = old @graph
  spec calculated = (old @books).calculated
  spec is_well_formed = graph.is_calculated(block) and asked.later_input(graph) is none

  // It's refused for the first reason that applies, and for nothing else.
  claim succeeds
    == (is_well_formed
      and not asked.is_too_costly(graph)
      and asked.leaves_room(graph, calculated, old @region.room))
  claim (fails IsOriginal(_)) == graph.is_original(block)
  claim (fails LaterInput(_)) == (graph.is_calculated(block) and not is_well_formed)
  claim (fails CostOverflow(_)) == (is_well_formed and asked.is_too_costly(graph))
  claim if fails IsOriginal(why) { why.block == block }
  claim if fails LaterInput(why) { why.block == block and why.input == asked.later_input(graph) }
  claim if fails NeedTooLarge(why) {
    @region.room == why.room < why.needed
      and why.needed == asked.would_need(graph, why.block)
      and asked.would_be_neediest(graph, calculated, why.block)
  }

  claim if fails { identical(self, old self) }

  claim if succeeds { @graph.is_redefined(graph, block, size, inputs) }
  claim if succeeds {
    (old @books).are_stale(graph, [block], result)
      and @books.filled == (old @books).without(result).filled
  }

  claim if succeeds {
    every other: Block {
      @books.calculated.has(other) == asked.would_count(graph, calculated, other)
    }
  }

  @check_is_known(block)
  for input in inputs { @check_is_known(input) }
  change = Redefinition { block, size, cost, inputs }
  affected = change.check(@graph, @reserve, @region.room, proof_only(calculated))

  // The drops have to come first. The prices were counted by the old definition, and once the stale
  // blocks have gone, none of them depends on it.
  prove is_stale(@graph, [block], block)
  dropped = @revise([block])
  prove @region.place_of(block) is none
  @graph.redefine(block, size, cost, inputs)
  @reserve.note_needs(@graph, affected)
  @books = proof_only(Books { ..@books, calculated: calculated.union(SpecSet.of(affected)) })
  proof still_fits(asked, graph, @graph, calculated, @books.calculated, @region.room)
  dropped
}

// Makes a plan's changes to the region, and gives the caller each step as it goes.
fn carry_out<E>(
  graph: Graph,
  edit region: Region,
  edit reserve: Reserve,
  edit books: ProofOnly<Books>,
  plan: Plan,
  perform: fn(Step) fails E,
) fails E {
  spec had_reserve = (old reserve).is_for(graph, (old books).calculated)
  proved require is_region_of(graph, region) and agree(books, region)
  proved require plan.is_safe(graph, region.room) and region.shows(plan.start)
  proved require graph.all_fit(books.calculated, region.room)
  claim is_region_of(graph, region) and agree(books, region)
  claim if had_reserve { reserve.is_for(graph, books.calculated) }
  claim graph.all_fit(books.calculated, region.room)
  claim region.room == (old region).room
  claim if succeeds {
    region.shows(plan.end()) and region.has_keeps_of(old region, plan.drops)
  }

  claim region.has_originals_of(old region)
  claim every block: Block {
    if (old books).calculated.has(block) { books.calculated.has(block) }
  }

  claim every block: Block {
    if region.is_kept(block) { (old region).is_kept(block) }
  }

  // The steps are only lent to the caller, so their lists are used again.
  var dropped = List<Placement>(), inputs = List<Placement>(), drops_done = plan.cleared_count
  remove_all(edit region, plan.drops[..drops_done], edit dropped)
  if not dropped.is_empty() {
    give(graph, region, edit books, :start_over(dropped.take()), perform)
  }

  for at, move in plan.moves {
    invariant region.room == (old region).room
      and region.shows(plan.scenes[at])
      and drops_done == plan.drops_before(at)
    invariant is_region_of(graph, region) and agree(books, region)
    invariant if had_reserve { reserve.is_for(graph, books.calculated) }
    invariant region.has_keeps_of(old region, plan.drops[..drops_done])
    invariant graph.all_fit(books.calculated, region.room)

    drops = plan.drops[drops_done..move.drops_end]
    proof unfold is_safe_move(
      graph,
      region.room,
      plan.scenes[at],
      drops,
      move.block,
      move.offset,
      plan.scenes[at + 1],
    )
    remove_all(edit region, drops, edit dropped)
    drops_done = move.drops_end
    output = Placement { block: move.block, offset: move.offset, size: graph.size_of(move.block) }

    prove region.can_insert(output)
    region.find_all(graph.inputs(move.block), edit inputs)
    spec after_drops = books.without(dropped)
    prove agree(after_drops, region)
    prove after_drops.has_all(graph.inputs(move.block), inputs)
    prove every input in inputs { are_apart(input, output) }
    prove books.can_drop(graph, dropped)
    prove books.can_allocate(graph, region.capacity, Allocation { placement: output, dropped })

    var allocate = Step.allocate(Allocation { placement: output, dropped: dropped.take() })
    var calculate = Step.calculate(Calculation { output, inputs: inputs.take() })
    give(graph, region, edit books, allocate, perform)
    give(graph, region, edit books, calculate, perform)
    if edit allocate is :allocate(allocation) { dropped = allocation.dropped.take() }
    if edit calculate is :calculate(work) { inputs = work.inputs.take() }

    // The two steps changed the books in just this way.
    prove identical(books, after_drops.on_performing(:calculate(Calculation { output, inputs })))
    region.insert(output)
    proof blocks_fit_in_room(
      graph,
      region,
      graph.recipes[Int(move.block)].dependencies + [move.block],
    )
    reserve.note_calculated(graph, move.block)
  }
}

// Every step goes to the caller through this, so each is proved to be safe, and goes in the books.
inline fn give<E>(
  graph: Graph,
  region: Region,
  edit books: ProofOnly<Books>,
  step: Step,
  perform: fn(Step) fails E,
) fails E {
  proved require books.allows(graph, region.capacity, step)

  books = proof_only(books.on_hearing(step))
  perform(step)
  books = proof_only(books.on_performing(step))
}

inline fn remove_all(edit region: Region, drops: [Block], edit dropped: List<Placement>) {
  proved require every i, block in drops {
    region.calculated_place(block) is not none and every j in 0..i { drops[j] != block }
  }

  claim region.has_originals_of(old region)
  claim region.room == (old region).room and region.block_count() == (old region).block_count()
  claim dropped.size == drops.size and every i, victim in dropped {
    victim.block == drops[i]
      and (old region).place_of(victim.block) == victim
      and victim.offset < region.room
      and every j in 0..i { dropped[j].block != victim.block }
  }

  claim every block: Block {
    region.place_of(block) == if drops.has(block) { none } else { (old region).place_of(block) }
  }

  claim region.has_keeps_of(old region, drops)

  dropped.clear()
  for block in drops { dropped.push(region.remove(block)) }
}
