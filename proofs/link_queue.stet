// Shows that with nothing to compress, the link's wait is the time to send its own queue.

part of backlog

pub proof fn link_queue_alone(link: Meter, unsent: Size) {
  require 1e-20 <= link.micros_per_byte() <= 1e20, unsent > 0
  claim Backlog().expected_waits(Queues { link: unsent }, link, Meter(), 1)
    == Waits { processor: 0s, link: elapsed(F64(unsent) * link.micros_per_byte()) }

  spec per_byte = link.micros_per_byte()
  spec wait = F64(unsent) * per_byte
  prove 1e-21 <= wait <= 1e40 and identical(0.0 * per_byte, 0.0)
  prove identical(max(0.0, wait) + 0.0, wait)

  // With nothing to compress, the link only has its own queue to send.
  prove identical(busy_with([], 0, unsent, link, Meter(), 1), Busy { processor: 0.0, link: wait })
}
