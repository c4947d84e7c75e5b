// Plans how to get missing blocks back. The planner has a layout of its own, which runs ahead of
// the region. If an attempt fails or a plan isn't carried out, the planner is made again from the
// region.
//
// This file follows the region's changes, and takes requests. approaches.stet chooses among the
// ways to try one, and attempt.stet makes a single try.

part approaches, attempt

import ./graph { Block, Graph, Length, are_distinct, total_size }
import ./headroom { is_sure_to_fit, outgrows_every_gap }
import ./histories { Histories }
import ./layout { Layout, Site, Slot, edge, free_space_is_in_a_hole }
import ./plan { Plan, are_dropped, is_safe_move }
import ./refusal { NoGap, Refusal, TooLarge, TooMuchWork }
import ./region { Placement, Region, Scene, are_apart }
import ./victims { Chooser }

pub type Planner {
  layout: Layout,
  chooser: Chooser,
  // How many reads of each block are still to come. A missing block that has any will be
  // calculated, so its reads of its own inputs count too.
  reads_to_come: SideTable<Block, u32> = SideTable.new(),
  // Whether it has begun a plan that the region hasn't carried out.
  is_ahead: Bool = false,
  // These are only scratch space: the slots that are about to be cleared, and then their blocks.
  victims: List<Slot> = [],
  drops: List<Block> = [],
}
  claim @chooser.suits(@layout) and @chooser.is_idle()

pub fn Planner.new(
  graph: Graph,
  region: Region,
  take histories: Histories = Histories.new(),
) -> Planner {
  proved require histories.has_no_alarms()
  claim result.is_level_with(region)

  var layout = Layout.new(region.room)
  layout.cover(graph.nodes.size)
  places = region.residents()
  for at, place in places {
    invariant layout.has_no_holds() and layout.room() == region.room
    invariant layout.hole_start(edge) == (places[..at].last()?.end() else 0)
    invariant every earlier in places[..at] { layout.scene.get(earlier.block) == earlier }
    invariant every block: Block {
      if layout.scene.get(block) is some(there) { places[..at].has(there) }
    }

    _ = layout.insert(place, graph.nodes[place.block].cost, edge)
  }

  kept = region.kept.blocks.keys()
  for at, block in kept {
    invariant layout.has_no_holds() and layout.room() == region.room and region.shows(layout.scene)
    invariant every other: Block { layout.kept.has(other) == kept[..at].has(other) }

    layout.keep(block)
  }

  var planner = Planner { chooser: Chooser.new(graph, layout, histories), layout }
  planner.cover(graph)
  planner
}

// Whether it has the region's blocks, or else will be made again.
pub spec fn Planner.is_ready(self, region: Region) -> Bool { @is_ahead or @is_level_with(region) }

spec fn Planner.is_level_with(self, region: Region) -> Bool {
  @layout.has_no_holds()
    and @layout.room() == region.room
    and region.shows(@layout.scene)
    and @has_keeps_of(region, [])
}

// Whether it keeps just the blocks that a region does, apart from some.
pub spec fn Planner.has_keeps_of(self, region: Region, blocks: [Block]) -> Bool {
  every block: Block {
    @layout.kept.has(block) == (region.is_kept(block) and not blocks.has(block))
  }
}

// Whether it's between plans, with its blocks where a scene has them.
pub spec fn Planner.is_at(self, scene: Scene, room: Int) -> Bool {
  @layout.has_no_holds() and @layout.room() == room and @layout.scene == scene
}

fn Planner.cover(edit self, graph: Graph) {
  @layout.cover(graph.nodes.size)
  @chooser.cover(graph)
  @reads_to_come.items.grow_to(graph.nodes.size, 0)
}

fn Planner.match_up(edit self, graph: Graph, region: Region) {
  proved require @is_ready(region)
  claim @is_level_with(region)

  if @is_ahead {
    self = Planner.new(graph, region, @chooser.empty_histories())
  } else {
    @cover(graph)
  }
}

// Says that the region has carried out the whole of the last plan.
pub fn Planner.note_done(edit self) { @is_ahead = false }

// Keeps a calculated block that's in memory. The region has to do the same.
pub fn Planner.keep(edit self, graph: Graph, region: Region, block: Block) {
  proved require @is_ready(region) and region.calculated_place(block) is not none
  claim @is_at(@layout.scene, region.room) and region.shows(@layout.scene)
  claim every other: Block {
    @layout.kept.has(other) == (other == block or region.is_kept(other))
  }

  @match_up(graph, region)
  @chooser.spare(@layout.slot_of(block) else panic("the planner has the region's blocks"))
  @layout.keep(block)
}

// Releases a kept block. The region has to do the same.
pub fn Planner.release(edit self, graph: Graph, region: Region, block: Block) {
  proved require @is_ready(region) and region.is_kept(block)
  claim @is_at(@layout.scene, region.room) and region.shows(@layout.scene)
  claim @has_keeps_of(region, [block])

  @match_up(graph, region)
  @layout.release(block)
  @chooser.offer(@layout, @layout.slot_of(block) else panic("the planner has the region's blocks"))
}

// Drops some calculated blocks that are in memory. The region has to do the same.
pub inline fn Planner.discard(edit self, graph: Graph, region: Region, blocks: [Block]) {
  proved require @is_ready(region) and are_distinct(blocks)
  proved require every block in blocks { region.calculated_place(block) is not none }
  claim @is_at(@layout.scene, region.room) and every other: Block {
    @layout.scene.get(other)
      == if blocks.has(other) { none } else { region.calculated_place(other) }
  }

  claim @has_keeps_of(region, blocks)

  @match_up(graph, region)
  @victims.clear()
  for at, block in blocks {
    invariant @victims.size == at and every i, slot in @victims {
      @layout.live.has(slot) and @layout.residents[slot].block == blocks[i]
    }

    @victims.push(@layout.slot_of(block) else panic("the planner has the region's blocks"))
  }

  @drop_victims(graph, is_searching: false)
}

// Gives up the end of the room, and drops the blocks there. The region has to do the same.
pub fn Planner.shrink(edit self, graph: Graph, region: Region, size: Length) -> List<Block> {
  proved require @is_ready(region)
  claim @is_at(@layout.scene, region.room - size) and every i, block in result {
    every j in 0..i { result[j] != block }
  }

  claim every block: Block {
    place = region.calculated_place(block)
    is_over = place is some(there) and there.end() > region.room - size
    result.has(block) == is_over and @layout.scene.get(block) == if is_over { none } else { place }
  }

  claim @has_keeps_of(region, result)

  @match_up(graph, region)
  _ = @clear(graph, @layout.site_at(@layout.room() - size), size, is_searching: false)
  @layout.shrink(size)
  @drops.take()
}

// Drops the blocks that overlap a site, and returns the slot that's then above it.
inline fn Planner.clear(
  edit self,
  graph: Graph,
  site: Site,
  size: Length,
  is_searching: Bool,
) -> Slot {
  proved require @layout.can_clear(site, size)
  claim @layout.has_hole(Site { offset: site.offset, next: result }, size)
  claim @layout.has_holds_of(old @layout) and @layout.room() == (old @layout).room()
  claim are_dropped((old @layout).scene, @drops, @layout.scene) and @is_ahead == old @is_ahead

  claim every block: Block {
    if (old @layout).scene.get(block) is some(place) {
      @drops.has(block) == (place.offset < site.offset + size and site.offset < place.end())
    }
  }

  claim if (old @layout).has_hole(site, size) { @drops.is_empty() }
  claim @layout.keeps_survivors_of(old @layout)

  var next = site.next
  @victims.clear()
  while @layout.residents[next].offset < site.offset + size {
    invariant @layout.is_in_ring(next)
      and (next == edge or site.offset < @layout.residents[next].end)
    invariant every i, slot in @victims {
      @layout.can_drop(slot)
        and site.offset < @layout.residents[slot].end <= @layout.hole_start(next)
        and @layout.residents[slot].offset < site.offset + size
        and every j in 0..i { @victims[j] != slot }
    }

    invariant every slot: Slot {
      if @layout.live.has(slot)
          and site.offset < @layout.residents[slot].end <= @layout.hole_start(next) {
        @victims.has(slot)
      }
    }

    decreases @layout.room() - @layout.hole_start(next)

    @victims.push(replace(edit next, @layout.residents[next].above))
  }

  @drop_victims(graph, is_searching)
  next
}

inline fn Planner.drop_victims(edit self, graph: Graph, is_searching: Bool) {
  proved require every i, slot in @victims {
    @layout.can_drop(slot) and every j in 0..i { @victims[j] != slot }
  }

  claim @layout.leaves_in_place(old @layout) and @layout.room() == (old @layout).room()
  claim every slot: Slot {
    @layout.live.has(slot) == ((old @layout).live.has(slot) and not (old @victims).has(slot))
  }

  claim are_dropped((old @layout).scene, @drops, @layout.scene) and @is_ahead == old @is_ahead

  claim @layout.keeps_survivors_of(old @layout)
  claim @drops.size == old @victims.size
    and every i, slot in old @victims { @drops[i] == (old @layout).residents[slot].block }

  @drops.clear()
  @chooser.expect_drops(graph, @layout, @victims)
  for at, slot in @victims {
    invariant every other: Slot {
      @layout.live.has(other) == ((old @layout).live.has(other) and not @victims[..at].has(other))
    }

    invariant are_dropped((old @layout).scene, @drops, @layout.scene)

    @drops.push(@layout.residents[slot].block)
    @chooser.drop(graph, edit @layout, slot, is_searching)
  }
}

// Whether these blocks, or some that they're calculated from, include one that needs more room. Any
// set that has their whole history then has that block too.
spec fn has_step_over(graph: Graph, goals: [Block], room: Int) -> Bool {
  every known: SpecSet<Block> {
    if every goal in goals { known.has(goal) } { not graph.all_fit(known, room) }
  }
}

// Returns the calculations, in order, that leave the wanted blocks in memory.
pub fn Planner.plan(
  edit self,
  graph: Graph,
  region: Region,
  wanted: [Block],
  max_repeats: Size,
) -> Plan fails Refusal {
  proved require @is_ready(region)
  claim if succeeds {
    result.is_safe(graph, region.room) and region.shows(result.start)
  }

  claim if succeeds { @is_ahead and @is_at(result.end(), region.room) }
  claim if succeeds {
    every block in wanted { graph.is_original(block) or result.end().has(block) }
  }

  claim if succeeds { @has_keeps_of(region, result.drops) }
  claim if fails { identical(self, old self) }
  claim if fails :too_much_work(why) { why.max_repeats == max_repeats }
  claim if fails :too_large(_) and wanted.size == 1 { has_step_over(graph, wanted, region.room) }

  // Planning can't be undone, so a request that might be refused is tried on a copy.
  goals = graph.droppable(wanted)
  if not is_sure_to_fit(graph, region, goals) {
    var trial = copy self
    plan = trial.find_plan(graph, region, goals, max_repeats)
    self = trial
    return plan
  }

  @match_up(graph, region)
  @attempt(graph, goals, :declared, Limits { max_repeats }) catch _ {
    panic("a request that's sure to fit isn't refused")
  }
}

// Returns what `plan` would.
pub fn Planner.preview(
  self,
  graph: Graph,
  region: Region,
  wanted: [Block],
  max_repeats: Size,
) -> Plan fails Refusal {
  proved require @is_ready(region)
  claim if succeeds {
    result.is_safe(graph, region.room) and region.shows(result.start)
  }

  claim if fails :too_much_work(why) { why.max_repeats == max_repeats }
  claim if fails :too_large(_) and wanted.size == 1 { has_step_over(graph, wanted, region.room) }

  var trial = copy self
  trial.find_plan(graph, region, graph.droppable(wanted), max_repeats)
}
