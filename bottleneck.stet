// Says whether recent blocks needed the processor or the link for longer.

import ./meter { Meter }
import ./pipeline { Workers }

pub type Bottleneck = processor | link | balanced

// One side is the bottleneck if it needs more than this many times as long as the other.
const imbalance = 1.25

// Compares each worker's share of the time that recent blocks took with what they need from the
// link.
pub fn find(recent_blocks: Meter, link: Meter, workers: Workers) -> Bottleneck? {
  if not recent_blocks.is_measured() or not link.is_measured() { return none }
  compressing = recent_blocks.micros_per_byte() / F64(workers)
  sending = recent_blocks.ratio() * link.micros_per_byte()
  if compressing > sending * imbalance { return :processor }
  if sending > compressing * imbalance { :link } else { :balanced }
}
