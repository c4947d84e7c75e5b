// Makes a layout from a picture, in which a run of one digit is that block and a dot is free.
fn drawn(picture: Text) -> Layout {
  var layout = Layout.new(picture.size), offset = 0
  layout.cover(10)
  for run in picture.bytes.chunks_by(cell => cell) {
    if run[0].to_digit(10) is some(digit) {
      _ = layout.insert(Placement { block: Block(digit), offset, size: run.size }, 1, edge)
    }

    offset += run.size
  }

  layout
}

fn Layout.best_offset(self, size: Length) -> Size? { @best_hole(size)?.offset }

test "the best hole is the smallest that fits, and then the lowest" {
  layout = drawn("...0..11..2....")
  expect layout.best_offset(1) == 4 and layout.best_offset(2) == 4
  expect layout.best_offset(3) == 0 and layout.best_offset(4) == 11
  expect layout.best_offset(5) is none
  expect drawn("").best_offset(1) is none
}

test "holes of nearly the same size are told apart" {
  layout = drawn(".".repeat(66) + "0" + ".".repeat(64) + "1" + ".".repeat(90))
  expect layout.best_offset(64) == 67 and layout.best_offset(65) == 0
  expect layout.best_offset(67) == 132
}

fn Layout.block_in(self, slot: Slot) -> Block? {
  if slot == edge { none } else { @residents[slot].block }
}

test "a site's next block is the first that overlaps, and not one that only touches" {
  layout = drawn("0011.2233.")
  nexts = [0, 1, 2, 4, 8, 9].map(offset => layout.block_in(layout.site_at(offset).next))
  expect nexts.map(next => next.map(block => Int(block))) == [0, 0, 1, 2, 3, none]
}

test "removing blocks joins their holes, and shrinking shortens the last" {
  var layout = drawn("0011.2233...")
  for number in [1, 2] {
    layout.remove(layout.slot_of(Block(number)) else panic("it's drawn"))
  }

  expect layout.best_offset(5) == 2 and layout.best_offset(3) == 9
  layout.shrink(1)
  expect layout.best_offset(3) == 2 and layout.best_offset(2) == 9
  expect layout.in_order().map(slot => Int(layout.residents[slot].block)) == [0, 3]
}
