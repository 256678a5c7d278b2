// Shows that more workers never make a wait longer, however the floats are rounded.

part of backlog

pub proof fn waits_are_no_longer(
  backlog: Backlog,
  queues: Queues,
  link: Meter,
  recent_blocks: Meter,
  fewer: Workers,
  more: Workers,
) {
  require fewer <= more

  spec before = backlog.expected_waits(queues, link, recent_blocks, fewer)
  spec after = backlog.expected_waits(queues, link, recent_blocks, more)

  claim after.processor <= before.processor and after.link <= before.link

  spec blocks = backlog.blocks.items()
  spec slow = busy_with(blocks, queues.processor, queues.link, link, recent_blocks, fewer)
  queue_is_no_slower(blocks, queues.processor, queues.link, link, recent_blocks, fewer, more)
  share_is_no_larger(slow.processor, fewer, more)
  elapsed_keeps_order(slow.processor / F64(more), slow.processor / F64(fewer))

  // The link's wait keeps its order through rounding too.
  spec quick = busy_with(blocks, queues.processor, queues.link, link, recent_blocks, more)
  elapsed_keeps_order(quick.link, slow.link)
}

// Nothing here rules out a NaN. It would spread to every later sum, and be rounded to no wait.
spec fn is_no_longer(micros: F64, other: F64) -> Bool { micros.is_nan() or 0.0 <= micros <= other }

spec fn Busy.is_no_slower(self, other: Busy) -> Bool {
  identical(@processor, other.processor)
    and not (@processor < 0.0)
    and is_no_longer(@link, other.link)
}

proof fn queue_is_no_slower(
  blocks: [Queued],
  queued: Size,
  unsent: Size,
  link: Meter,
  recent_blocks: Meter,
  fewer: Workers,
  more: Workers,
) {
  require fewer <= more, every block in blocks { block.work.is_never_negative() }
  claim busy_with(blocks, queued, unsent, link, recent_blocks, more)
    .is_no_slower(busy_with(blocks, queued, unsent, link, recent_blocks, fewer))

  if blocks.last() is some(last) and last.size <= queued {
    spec earlier = blocks[..blocks.size - 1]
    spec slow = busy_with(earlier, queued - last.size, unsent, link, recent_blocks, fewer)
    spec quick = busy_with(earlier, queued - last.size, unsent, link, recent_blocks, more)
    queue_is_no_slower(earlier, queued - last.size, unsent, link, recent_blocks, fewer, more)
    block_is_no_slower(
      slow.processor + last.work.compress_micros,
      slow.link,
      quick.link,
      last.work,
      link,
      fewer,
      more,
    )
    return
  }

  spec head = if blocks.last() is some(last) {
    last.last_part(queued)
  } else {
    Work.measured_by(recent_blocks, queued)
  }

  spec sending = F64(unsent) * link.micros_per_byte()
  prove head.is_never_negative()
  prove not (sending < 0.0)
  block_is_no_slower(head.compress_micros, sending, sending, head, link, fewer, more)
}

proof fn block_is_no_slower(
  micros: F64,
  slow_link: F64,
  quick_link: F64,
  work: Work,
  link: Meter,
  fewer: Workers,
  more: Workers,
) {
  require fewer <= more, not (micros < 0.0), work.is_never_negative()
  require is_no_longer(quick_link, slow_link)
  claim after_block(micros, quick_link, work, link, more)
    .is_no_slower(after_block(micros, slow_link, work, link, fewer))

  share_is_no_larger(micros, fewer, more)
  spec slow = max(micros / F64(fewer), slow_link)
  spec quick = max(micros / F64(more), quick_link)
  sum_keeps_order(quick, slow, work.output * link.micros_per_byte())
}

proof fn share_is_no_larger(micros: F64, fewer: Workers, more: Workers) {
  require fewer <= more, not (micros < 0.0)
  claim is_no_longer(micros / F64(more), micros / F64(fewer))

  prove 1.0 <= F64(fewer) <= F64(more) <= 1e19
}

proof fn sum_keeps_order(micros: F64, other: F64, added: F64) {
  require is_no_longer(micros, other), not (added < 0.0)
  claim is_no_longer(micros + added, other + added)
}

proof fn elapsed_keeps_order(micros: F64, other: F64) {
  require is_no_longer(micros, other)
  claim elapsed(micros) <= elapsed(other)

  prove if other >= 2e18 { other.round().to_int_clamped(0, 1 << 60) == 1 << 60 }
  prove if 0.0 <= micros and other < 2e18 { micros.round() <= other.round() }
}
