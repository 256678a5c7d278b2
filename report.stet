// A block's report, once the chooser has accepted it.

import ./count { Count }
import ./pipeline { Elapsed }

pub data Report { turn: Turn, is_trial: Bool, input: Size, output: Size, took: Elapsed }

// Where a reported block comes among those that were chosen for. A choice that was made by hand, or
// by another chooser, can be ahead of them all. It then counts as the latest so far, but its number
// is cut back, since it mustn't outrank those still to come.
pub type Turn { pub readonly number: Count, is_ahead: Bool }

pub fn Turn.new(number: Count, blocks_chosen: Count) -> Turn {
  Turn { number: min(number, blocks_chosen), is_ahead: number > blocks_chosen }
}

// Whether this block was chosen for after one that has already been reported.
pub fn Turn.is_after(self, reported: Turn) -> Bool { @is_ahead or @number > reported.number }
