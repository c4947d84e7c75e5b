// Why a request can't be met.

import ./graph { Block, Length }
import ./region { Placement }

pub type Refusal = too_large(TooLarge) | no_gap(NoGap) | too_much_work(TooMuchWork)

// A block and its inputs are larger than the room beside the originals, so no plan could work.
// If there's no block, it's the requested blocks that are too large together.
pub data TooLarge { block: Block?, needed: i128, room: Size }

// A block didn't fit between those that were held as inputs, for it or for steps that wait on it.
pub data NoGap { block: Block, size: Length, largest_gap: Size, held: List<Placement> }

// The region is so tight that the plan kept dropping blocks that it would have to read again.
pub data TooMuchWork { max_repeats: Size }

Refusal is Shown {
  fn text(self) -> Text {
    match self {
      :too_large(why) => {
        blocks =
          why.block.map(block => "block {Int(block)} and its inputs") else "the requested blocks"
        "{blocks} need {why.needed} together, but the room beside the originals is {why.room}"
      }
      :no_gap(why) => {
        held = why.held.map(held => "block {Int(held.block)} at {held.offset}..{held.end()}")
        "block {Int(why.block)} needs {why.size}, but the largest gap is {why.largest_gap} while "
          + "these are held for unfinished steps: {held.join(", ")}"
      }
      :too_much_work(why) => {
        "no plan was found that repeats at most {why.max_repeats} calculations: "
          + "use a larger region, or raise max_repeats"
      }
    }
  }
}
