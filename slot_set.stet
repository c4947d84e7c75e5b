// A set of slots, as the words of a bit set that aren't zero.

import ./layout { Slot, group_size }

// The members that are in one group of slots.
pub data Word { bits: u64, group: u32 }

pub inline fn Word.of(slot: Slot) -> Word {
  Word { bits: u64(1) << (Int(slot) % group_size), group: u32(Int(slot) / group_size) }
}

// The words are in order of group.
pub type SlotSet { pub readonly words: List<Word> = [] }

pub fn SlotSet.new() -> SlotSet { SlotSet {} }

inline fn SlotSet.position(self, group: u32) -> Size {
  @words.partition_point(word => word.group < group)
}

pub inline fn SlotSet.has(self, slot: Slot) -> Bool {
  single = Word.of(slot)
  word = @words.get(@position(single.group)) else return false
  word.group == single.group and word.bits & single.bits != 0
}

// Says whether the slot was a member.
pub inline fn SlotSet.remove(edit self, slot: Slot) -> Bool {
  single = Word.of(slot)
  at = @position(single.group)
  edit word = @words.get(at) else return false
  if word.group != single.group or word.bits & single.bits == 0 { return false }
  word.bits ^= single.bits
  if word.bits == 0 { @words.remove(at) }
  true
}

// Adds some words, which are in order of group, and reports the members that are new.
pub inline fn SlotSet.add_all(edit self, added: [Word], report: fn(Word)) {
  if @words.is_empty() {
    @words.extend(added)
    for word in added { report(word) }
    return
  }

  var at = 0
  for word in added {
    while at < @words.size and @words[at].group < word.group { at += 1 }
    if at < @words.size and @words[at].group == word.group {
      fresh = word.bits & ~@words[at].bits
      @words[at].bits |= fresh
      if fresh != 0 { report(Word { bits: fresh, group: word.group }) }
    } else {
      @words.insert(at, word)
      report(word)
    }
  }
}

// Collects the words of several sets, in any order.
pub type Union {
  by_group: List<u64> = [],
  // A bit for each group that has a member.
  summary: List<u64> = [],
}

pub fn Union.new() -> Union { Union {} }

pub fn Union.cover(edit self, group_count: Size) {
  @by_group.grow_to(group_count, 0)
  @summary.grow_to(group_count.ceil_div(64), 0)
}

pub inline fn Union.add(edit self, word: Word) {
  @by_group[word.group] |= word.bits
  @summary[word.group / 64] |= u64(1) << (word.group % 64)
}

// Gives up its words, in order of group.
pub inline fn Union.drain(edit self, receive: fn(Word)) {
  for at in 0..@summary.size {
    var left = replace(edit @summary[at], 0)
    while left != 0 {
      group = at * 64 + left.trailing_zeros()
      left &= left - 1
      receive(Word { bits: replace(edit @by_group[group], 0), group: u32(group) })
    }
  }
}
