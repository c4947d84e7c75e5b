// Keeps the cost of each resident block's history, which is the missing blocks that calculating it
// again would need.
//
// Each missing block has the set of slots that it's counted for. When it's calculated its inputs
// are all in memory, so just its own cost comes off those slots. When a block is dropped, one walk
// of its history adds that history to every slot that needs the block.
//
// A slot is *exact* if all of its history is counted. Otherwise its cost is only a floor, until
// it's measured. That's how a discard avoids a walk, and how the sets stay within their share of
// memory.

import ./graph { Block, Cost, Graph }
import ./layout { Layout, Slot, group_size }
import ./loose_floors { LooseFloors }
import ./slot_set { SlotSet, Union, Word }
import ./walker { Walker }

pub type Histories {
  counted_for: SideTable<Block, SlotSet> = SideTable.new(),
  // The sets stop growing when they have this many words for each block of the graph.
  words_per_block: Size,
  word_count: Int = 0,
  // What's counted for each slot is its alarm level plus its margin, so that a calculation only has
  // to look for margins that go negative.
  alarms: SideTable<Slot, Int> = SideTable.new(),
  margins: SideTable<Slot, Int> = SideTable.new(),
  // For each group, a bit for each slot that's exact.
  exact: List<u64> = [],
  loose: LooseFloors = LooseFloors.new(),
  walker: Walker = Walker.new(),
  // During a drop, the exact slots that need the block. Both are empty between drops.
  union: Union = Union.new(),
  needing: List<Word> = [],
}

pub fn Histories.new(words_per_block: Size = 32) -> Histories { Histories { words_per_block } }

pub fn Histories.emptied(self) -> Histories { Histories.new(@words_per_block) }

// Makes this many blocks known. The new ones are missing.
pub fn Histories.cover(edit self, block_count: Size) {
  @counted_for.items.grow_to(block_count, SlotSet.new())
  @walker.cover(block_count)
}

pub inline fn Histories.is_exact(self, slot: Slot) -> Bool {
  word = Word.of(slot)
  @exact[word.group] & word.bits != 0
}

pub inline fn Histories.counted(self, slot: Slot) -> Int { @alarms[slot] + @margins[slot] }

// Asks to be told if what's counted for a slot falls below a level, which it has to be at now.
pub inline fn Histories.set_alarm(edit self, slot: Slot, level: Int) {
  @margins[slot] = @counted(slot) - level
  @alarms[slot] = level
}

// A resident's history costs at least this much, and just this much if it's exact.
pub inline fn Histories.floor(self, slot: Slot, block: Block) -> Int {
  if @is_exact(slot) { @counted(slot) } else { max(@counted(slot), @loose.floor(block)) }
}

inline fn Histories.is_full(self) -> Bool {
  @word_count >= @words_per_block * @counted_for.items.size
}

// Records a block that's in memory and whose history is unknown.
pub inline fn Histories.note_resident(edit self, slot: Slot, block: Block) {
  if Int(slot) >= @margins.items.size {
    @alarms.items.grow_to(Int(slot) + 1, 0)
    @margins.items.grow_to(Int(slot) + 1, 0)
    @exact.grow_to(Int(slot) / group_size + 1, 0)
    @union.cover(@exact.size)
  }

  (@alarms[slot], @margins[slot]) = (0, 0)
  @walker.note_in_memory(block)
}

// Records a block that has just been calculated, and so has no history. It lists the slots whose
// alarms that sets off.
pub fn Histories.note_calculated(
  edit self,
  graph: Graph,
  slot: Slot,
  block: Block,
  edit fallen: List<Slot>,
) {
  cost = graph.nodes[block].cost
  slots = replace(edit @counted_for[block], SlotSet.new())
  for word in slots.words {
    var left = word.bits
    while left != 0 {
      other = Slot(Int(word.group) * group_size + left.trailing_zeros())
      left &= left - 1
      @margins[other] -= cost
      if @margins[other] < 0 { fallen.push(other) }
    }
  }

  @word_count -= slots.words.size
  @loose.note_calculated(block, cost)

  @note_resident(slot, block)
  own = Word.of(slot)
  @exact[own.group] |= own.bits
}

// Records a block that has just left the layout. If no search is likely soon, the slots that need
// it are left inexact, which takes no work for each block of its history.
pub fn Histories.note_dropped(
  edit self,
  graph: Graph,
  layout: Layout,
  slot: Slot,
  block: Block,
  is_searching: Bool,
) {
  own = Word.of(slot)
  @exact[own.group] &= ~own.bits
  @walker.note_missing(block)
  @find_needing(graph, layout, block)
  if not is_searching { @give_up_needing() }
  _ = @count_for_needing(graph, block)

  // What's counted for a slot can always be reached through other blocks that are counted for it.
  @walker.begin()
  @walker.reach_inputs(graph, block)
  while @walker.next() is some(input) {
    size_before = @counted_for[input].words.size
    was_counted = @counted_for[input].remove(slot)
    @word_count += @counted_for[input].words.size - size_before
    is_new = @count_for_needing(graph, input)
    if was_counted or is_new { @walker.reach_inputs(graph, input) }
  }

  @needing.clear()
}

// Lists the exact slots whose history a block has just joined.
inline fn Histories.find_needing(edit self, graph: Graph, layout: Layout, block: Block) {
  for reader in graph.readers(block) {
    if layout.slot_of(reader) is some(slot) {
      @union.add(Word.of(slot))
    } else {
      for word in @counted_for[reader].words { @union.add(word) }
    }
  }

  @union.drain(word => {
    bits = word.bits & @exact[word.group]
    if bits != 0 { @needing.push(Word { bits, group: word.group }) }
  })
}

fn Histories.give_up_needing(edit self) {
  for word in @needing { @exact[word.group] &= ~word.bits }
  @needing.clear()
}

// Counts a block for the slots that need it, and says whether it was new to any.
inline fn Histories.count_for_needing(edit self, graph: Graph, block: Block) -> Bool {
  if @needing.is_empty() { return false }
  if @is_full() { @give_up_needing() }

  cost = graph.nodes[block].cost
  edit slots = @counted_for[block]
  size_before = slots.words.size
  var is_new = false
  slots.add_all(@needing, word => {
    charge(edit @margins.items, word, cost)
    is_new = true
  })

  @word_count += slots.words.size - size_before
  is_new
}

// Raises an inexact slot's floor to the cost of its history, or at least to beyond `cutoff`.
pub fn Histories.measure(edit self, graph: Graph, slot: Slot, block: Block, cutoff: Int) {
  if @floor(slot, block) > cutoff { return }
  own = Word.of(slot)
  is_recorded = not @is_full()
  if not is_recorded { @loose.cover(graph.nodes.size) }

  var total = 0
  @walker.begin()
  @walker.reach_inputs(graph, block)
  while @walker.next() is some(input) {
    cost = graph.nodes[input].cost
    if is_recorded {
      edit slots = @counted_for[input]
      size_before = slots.words.size
      slots.add_all([own], _ => @margins[slot] += cost)
      @word_count += slots.words.size - size_before
    } else {
      @loose.count(input)
    }

    total += cost
    if total > cutoff { break }
    @walker.reach_inputs(graph, input)
  }

  if not is_recorded {
    @loose.set_floor(block, total)
  } else if total <= cutoff {
    @exact[own.group] |= own.bits
  }
}

// Returns the cost of some residents' histories together, or any cost beyond `cutoff` that they
// come to. `largest` is the one whose floor is highest, and if it's exact its history isn't walked.
pub fn Histories.cost_together(
  edit self,
  graph: Graph,
  layout: Layout,
  slots: [Slot],
  largest: Slot,
  cutoff: Int,
) -> Int {
  is_known = @is_exact(largest)
  var total = if is_known { @counted(largest) } else { 0 }
  @walker.begin()
  for slot in slots {
    if slot != largest or not is_known { @walker.reach_inputs(graph, layout.residents[slot].block) }
  }

  while total <= cutoff and @walker.next() is some(input) {
    if is_known and @counted_for[input].has(largest) { continue }
    total += graph.nodes[input].cost
    @walker.reach_inputs(graph, input)
  }

  total
}

// Adds to the cost of each slot in a word.
inline fn charge(edit margins: [Int], word: Word, cost: Int) {
  var left = word.bits
  while left != 0 {
    margins[Int(word.group) * group_size + left.trailing_zeros()] += cost
    left &= left - 1
  }
}
