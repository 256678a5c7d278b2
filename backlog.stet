// Keeps the blocks in the processor's queue, and predicts when it and the link will next be free.
// Blocks go through the processor, whose workers share them evenly, and then the link, in order.

part proofs/link_queue, proofs/more_workers

import ./count { Count }
import ./meter { Meter }
import ./pipeline { Queues, Waits, Work, Workers, elapsed }

// A choice that's built without a number has this one. It's also where a chooser's numbers stop.
pub const no_number = Int.max_value()

// A block needs a worker unless it's finished, or was chosen to be passed through.
type Queued { number: Count, size: Int, work: Work, needs_worker: Bool } where size > 0

// The latest blocks that were chosen for, oldest first. A queue length alone can't say how long the
// processor will take, since levels differ so much in speed, but it says which of these are left.
pub type Backlog { blocks: Deque<Queued> = Deque(), bytes: i128 = 0 }
  claim @bytes == bytes_in(@blocks.items())
  claim is_in_order(@blocks.items())
  claim every block in @blocks.items() { block.work.is_never_negative() }

pub fn Backlog.new() -> Backlog { Backlog {} }

// Adds a block behind the `queued` bytes that are still waiting, and forgets those that are done.
pub fn Backlog.push(
  edit self,
  number: Count,
  size: Size,
  work: Work,
  needs_worker: Bool,
  queued: Size,
) {
  proved require number == no_number or @is_numbered_up_to(number - 1)
  proved require work.is_never_negative()

  claim @has_pushed(old self, number, size, work, needs_worker, queued)
  claim @is_numbered_up_to(number)

  // Even the oldest block that's kept is partly queued, so memory doesn't grow with the run.
  claim {
    kept = @blocks.items()[..@blocks.size - min(size, 1)]
    kept.is_empty() or bytes_in(kept[1..]) < queued
  }

  while @blocks.size > 0 and @bytes - @blocks[0].size >= queued {
    invariant identical(@blocks.items(), (old @blocks).items()[old @blocks.size - @blocks.size..])
    invariant @bytes == bytes_in(@blocks.items())
    invariant @blocks.size == old @blocks.size or @bytes >= queued

    @bytes -= @blocks[0].size
    @blocks.pop_front()
  }

  if size > 0 {
    @blocks.push_back(Queued { number, size, work, needs_worker })
    @bytes += size
  }
}

// If a block has this number, it now needs only the link, for `output` bytes.
pub fn Backlog.finish(edit self, number: Count, output: Size) {
  claim @has_finished(old self, number, output)

  at = @find(number) else return
  @blocks[at].work = Work.passed_through(output)
  @blocks[at].needs_worker = false
}

fn Backlog.find(self, number: Count) -> Size? {
  claim if result is some(at) { at < @blocks.size }
  claim every at, block in @blocks.items() {
    (result == at) == (block.number == number and number != no_number)
  }

  oldest = try @blocks.first()
  if number < oldest.number or number == no_number { return none }

  // Only empty blocks leave gaps in the numbers, so the first guess is usually right.
  var low = 0, high = @blocks.size, guess = min(number - oldest.number, @blocks.size - 1)
  while low < high {
    invariant every at, block in @blocks.items() {
      if block.number == number { low <= at < high }
    }

    if @blocks[guess].number == number { return guess }
    if @blocks[guess].number < number { low = guess + 1 } else { high = guess }
    guess = (low + high) / 2
  }

  none
}

// Counts back `queued` bytes from the newest block. Returns the position of the oldest block that's
// wholly waiting, and how many of the bytes are ahead of it.
fn Backlog.find_start(self, queued: Size) -> (Size, Size) {
  claim result.0 <= @blocks.size and result.1 + bytes_in(@blocks.items()[result.0..]) == queued
  claim result.0 == 0 or result.1 < @blocks[result.0 - 1].size

  var first = @blocks.size, ahead = queued
  while first > 0 and @blocks[first - 1].size <= ahead {
    // Each queued byte is either in a block that's been counted, or ahead of those.
    invariant first <= @blocks.size and ahead + bytes_in(@blocks.items()[first..]) == queued

    first -= 1
    ahead -= @blocks[first].size
  }

  (first, ahead)
}

// `recent_blocks` prices any queued bytes that no choice accounts for.
pub fn Backlog.waits(
  self,
  queues: Queues,
  link: Meter,
  recent_blocks: Meter,
  workers: Workers,
) -> Waits {
  claim result == @expected_waits(queues, link, recent_blocks, workers)

  (first, ahead) = @find_start(queues.processor)
  head = if first > 0 {
    @blocks[first - 1].last_part(ahead)
  } else {
    Work.measured_by(recent_blocks, ahead)
  }

  // The sums are floats, so that rounding doesn't build up over a queue of small blocks.
  per_byte = link.micros_per_byte()
  var compress_micros = head.compress_micros
  var link_free =
    max(compress_micros / F64(workers), F64(queues.link) * per_byte) + head.output * per_byte
  var needing_worker = 0
  if first > 0 and ahead > 0 and @blocks[first - 1].needs_worker { needing_worker = 1 }

  spec blocks = @blocks.items()
  for at in first..@blocks.size {
    invariant identical(
      Busy { processor: compress_micros, link: link_free },
      busy_with(
        blocks[..at],
        queues.processor - bytes_in(blocks[at..]),
        queues.link,
        link,
        recent_blocks,
        workers,
      ),
    )
    invariant needing_worker
      == count_needing_worker(blocks[..at], queues.processor - bytes_in(blocks[at..]))

    block = @blocks[at]
    compress_micros += block.work.compress_micros
    link_free = max(compress_micros / F64(workers), link_free) + block.work.output * per_byte
    if block.needs_worker { needing_worker += 1 }
  }

  // Bytes that no choice accounts for could be any number of blocks.
  is_worker_free = needing_worker < workers and (first > 0 or ahead == 0)
  processor_free = if is_worker_free { 0.0 } else { compress_micros / F64(workers) }
  Waits { processor: elapsed(processor_free), link: elapsed(link_free) }
}

// What's left of a block that has `bytes` still to go through the compressor. Once it's started,
// all of its output is yet to come.
fn Queued.last_part(self, bytes: Size) -> Work {
  claim if bytes == 0 {
    identical(result, Work { compress_micros: 0.0, output: 0.0 })
  } else {
    identical(result.output, @work.output)
      and identical(result.compress_micros, @work.compress_micros * F64(bytes) / F64(@size))
  }

  if bytes == 0 { return Work.passed_through(0) }
  Work { ..@work, compress_micros: @work.compress_micros * F64(bytes) / F64(@size) }
}

// The claims above are written in terms of these definitions, which are never compiled.

spec fn bytes_in(blocks: [Queued]) -> Int { blocks.sum(block => block.size) }

spec fn is_in_order(blocks: [Queued]) -> Bool {
  every at, block in blocks {
    every earlier in 0..at {
      blocks[earlier].number < block.number or block.number == no_number
    }
  }
}

pub spec fn Backlog.is_numbered_up_to(self, number: Int) -> Bool {
  every block in @blocks.items() { block.number <= number }
}

// Whether this is `before` with one more block, and without any loss of those that are still
// queued.
pub spec fn Backlog.has_pushed(
  self,
  before: Backlog,
  number: Count,
  size: Size,
  work: Work,
  needs_worker: Bool,
  queued: Size,
) -> Bool {
  blocks = @blocks.items()
  if size > 0
      and not (blocks.last() is some(last)
        and identical(last, Queued { number, size, work, needs_worker })) {
    return false
  }

  kept = if size > 0 { blocks[..blocks.size - 1] } else { blocks }
  dropped = before.blocks.size - kept.size
  dropped >= 0
    and identical(kept, before.blocks.items()[dropped..])
    and (dropped == 0 or bytes_in(kept) >= queued)
}

// Whether this is `before` with any block of that number finished, and the others left alone.
pub spec fn Backlog.has_finished(self, before: Backlog, number: Count, output: Size) -> Bool {
  finished = Work { compress_micros: 0.0, output: F64(output) }
  @blocks.size == before.blocks.size and every at, block in before.blocks.items() {
    is_reported = block.number == number and number != Int.max_value()
    identical(
      @blocks[at],
      if is_reported { Queued { ..block, work: finished, needs_worker: false } } else { block },
    )
  }
}

pub spec fn Backlog.expected_waits(
  self,
  queues: Queues,
  link: Meter,
  recent_blocks: Meter,
  workers: Workers,
) -> Waits {
  blocks = @blocks.items()
  busy = busy_with(blocks, queues.processor, queues.link, link, recent_blocks, workers)
  is_worker_free = queues.processor <= bytes_in(blocks)
    and count_needing_worker(blocks, queues.processor) < workers
  Waits {
    processor: if is_worker_free { 0s } else { elapsed(busy.processor / F64(workers)) },
    link: elapsed(busy.link),
  }
}

// How many of the blocks that have any of the last `queued` bytes need a worker.
spec fn count_needing_worker(blocks: [Queued], queued: Int) -> Int {
  last = blocks.last() else return 0
  if queued <= 0 { return 0 }
  earlier = count_needing_worker(blocks[..blocks.size - 1], queued - last.size)
  if last.needs_worker { earlier + 1 } else { earlier }
}

// For how many microseconds each side has work. The processor's are those of all its workers.
spec data Busy { processor: F64, link: F64 }

spec fn after_block(
  compress_micros: F64,
  link_free: F64,
  work: Work,
  link: Meter,
  workers: Workers,
) -> Busy {
  sent_at = max(compress_micros / F64(workers), link_free) + work.output * link.micros_per_byte()
  Busy { processor: compress_micros, link: sent_at }
}

// Sends the last `queued` bytes of `blocks` through both sides, behind the link's `unsent` bytes.
spec fn busy_with(
  blocks: [Queued],
  queued: Size,
  unsent: Size,
  link: Meter,
  recent_blocks: Meter,
  workers: Workers,
) -> Busy {
  if blocks.last() is some(last) and last.size <= queued {
    earlier =
      busy_with(blocks[..blocks.size - 1], queued - last.size, unsent, link, recent_blocks, workers)
    return after_block(
      earlier.processor + last.work.compress_micros,
      earlier.link,
      last.work,
      link,
      workers,
    )
  }

  head = if blocks.last() is some(last) {
    last.last_part(queued)
  } else {
    Work.measured_by(recent_blocks, queued)
  }

  after_block(head.compress_micros, F64(unsent) * link.micros_per_byte(), head, link, workers)
}
