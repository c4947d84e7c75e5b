// Makes a layout from a picture, in which a run of one digit is that block and a dot is free.
fn drawn(picture: Text) -> Layout {
  var layout = Layout.new(picture.size), offset = 0
  layout.cover(10)
  for run in picture.bytes.chunks_by(cell => cell) {
    if run[0].to_digit(10) is some(digit) {
      layout.insert(Placement { block: Block(digit), offset, size: run.size })
    }

    offset += run.size
  }

  layout
}

test "the best hole is the smallest that fits, and then the lowest" {
  layout = drawn("...0..11..2....")
  expect layout.best_hole(1) == 4 and layout.best_hole(2) == 4
  expect layout.best_hole(3) == 0 and layout.best_hole(4) == 11
  expect layout.best_hole(5) is none
  expect drawn("").best_hole(1) is none
}

test "clearing drops the blocks that overlap, and not those that only touch" {
  var layout = drawn("0011.2233")
  expect layout.clear(2, 4).map(victim => Int(victim.block)) == [1, 2]
  expect layout == drawn("00.....33")
  expect layout.clear(2, 5).is_empty()
}

test "shrinking drops the blocks at the end" {
  var layout = drawn("0011.2.")
  expect layout.shrink(4).map(victim => Int(victim.block)) == [1, 2]
  expect layout == drawn("00.")
}
