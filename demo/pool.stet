// Drives a pool of workers, whose blocks finish in any order but go to the link in the order that
// they were chosen. The workers and the link are pretend ones.

import shrinkorsend { Choice, Chooser, Queues }

// A block has an output once it's finished.
data Block { choice: Choice<Text>, output: Size? = none }

// Your workers share one of these, behind a lock or a port. It has the blocks that have had their
// choice but haven't been handed to the link, oldest first.
type Sender { chooser: Chooser<Text>, blocks: List<Block> = [] }

// Finished blocks count too, for as long as they wait their turn.
fn Sender.queues(self, unsent: Size) -> Queues {
  Queues { processor: @blocks.sum(block => block.choice.size), link: unsent }
}

// Call this just before you give a block to the pool. The link has `unsent` bytes to go.
fn Sender.start(edit self, size: Size, unsent: Size) -> Choice<Text> {
  choice = @chooser.choose("logs", size, @queues(unsent))
  @blocks.push(Block { choice })
  choice
}

// Call this as soon as a block is done, with its own time on its worker.
fn Sender.finish(edit self, choice: Choice<Text>, output: Size, took: Duration) {
  @chooser.record_block(choice, output, took)
  for edit block in @blocks {
    if block.choice.number == choice.number { block.output = output }
  }

  // This stands in for a link that sends 50 MB a second.
  while @blocks.first()?.output is some(bytes) {
    Console.print("sent block {@blocks.remove(0).choice.number}")
    @chooser.record_send(bytes, bytes / 50 * 1us)
  }
}

fn Sender.print_waits(self) {
  waits = @chooser.waits(@queues(0))
  Console.print("{@chooser.workers} workers: processor {waits.processor}, link {waits.link}")
}

fn main() {
  var sender = Sender { chooser: Chooser<Text>.new(["fast"], workers: 2) }

  // The level halves a block in 8 ms. The first block is its trial.
  sender.finish(sender.start(100_000, 0), 50_000, 8ms)

  // The link is busy, so the next four get the level too.
  choices = List.filled_by(4, _ => sender.start(100_000, 10_000_000))
  sender.print_waits()
  sender.chooser.set_workers(4)
  sender.print_waits()

  // The newest finishes first. That frees its worker, but it has to wait for the others.
  sender.finish(choices[3], 50_000, 8ms)
  sender.print_waits()
  for at in [1, 0, 2] { sender.finish(choices[at], 50_000, 8ms) }
}
