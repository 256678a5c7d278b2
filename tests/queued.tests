// Queues of one kind, with the default options and one level. Every block has 100,000 bytes.
import shrinkorsend { Choice, Chooser, Queues, Workers }
import ./helpers { idle }

pub const size = 100_000

// Behind this many bytes for the link, a block gets the level.
pub const long_link_queue = 10_000_000

// The level halved block 1 in 8 ms, and the link sent that half in 1 ms.
pub fn after_first_block(workers: Workers = 1) -> Chooser<Text> {
  var chooser = Chooser<Text>.new(["half"], workers: workers)
  chooser.record_block(chooser.choose("text", size, idle), 50_000, 8ms)
  chooser.record_send(50_000, 1ms)
  chooser
}

// Blocks 2 to 9 have then been chosen for, and all got the level.
pub fn eight_queued(workers: Workers = 1) -> Chooser<Text> {
  var chooser = after_first_block(workers)
  for at in 0..8 {
    queues = Queues { processor: at * size, link: long_link_queue }
    expect chooser.choose("text", size, queues) == choice_of(at + 2)
  }

  chooser
}

pub fn choice_of(number: Int) -> Choice<Text> {
  Choice { kind: "text", size, level: "half", reason: :earliest, number }
}

// The processor's wait and the link's, when the link's own queue is empty.
pub fn waits_behind(chooser: Chooser<Text>, processor: Size) -> (Duration, Duration) {
  waits = chooser.waits(Queues { processor })
  (waits.processor, waits.link)
}
