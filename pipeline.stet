// Predicts when one block would be delivered. It waits for the processor, is compressed, waits for
// the link and is sent.

import ./meter { Meter }

// How many bytes are ahead of the next block.
pub data Queues {
  // Input bytes that have had their choice but haven't been handed to the link. That includes
  // blocks that are finished, or will be passed through, and are waiting their turn.
  processor: Size = 0,
  // Bytes that have been handed to the link, and that it hasn't sent yet.
  link: Size = 0,
}

// How many blocks the processor can compress at once.
pub type Workers = Int where it >= 1

pub type Elapsed = Duration where it >= 0s

// How long from now until a worker is free for the next block, and until the link has sent all
// that's ahead of it.
pub data Waits { processor: Elapsed, link: Elapsed }

// What a block is expected to take from the processor, and to leave for the link.
pub data Work { compress_micros: F64, output: F64 }

pub fn Work.passed_through(size: Size) -> Work { Work { compress_micros: 0.0, output: F64(size) } }

pub fn Work.measured_by(meter: Meter, size: Size) -> Work {
  claim result.is_never_negative()
  claim if meter.is_measured() {
    identical(result.compress_micros, F64(size) * (meter.micros / meter.input))
      and identical(result.output, F64(size) * (meter.output / meter.input))
  }

  Work { compress_micros: F64(size) * meter.micros_per_byte(), output: F64(size) * meter.ratio() }
}

pub spec fn Work.is_never_negative(self) -> Bool { not (@compress_micros < 0.0 or @output < 0.0) }

pub data Prediction {
  compress_time: Elapsed,
  send_time: Elapsed,
  // How long from now until the block's last byte has been sent.
  delivery: Elapsed,
}

pub fn predict(work: Work, waits: Waits, link: Meter) -> Prediction {
  // Compressing starts when the processor is free, and sending when both block and link are ready.
  claim result.delivery
    == max(waits.processor + result.compress_time, waits.link) + result.send_time
  claim result.compress_time == elapsed(work.compress_micros)
  claim if link.is_measured() {
    result.send_time == elapsed(work.output * (link.micros / link.input))
  }

  compress_time = elapsed(work.compress_micros)
  send_time = elapsed(work.output * link.micros_per_byte())
  delivery = max(waits.processor + compress_time, waits.link) + send_time
  Prediction { compress_time, send_time, delivery }
}

// Like all arithmetic on Durations, this stops at the longest one, which is some 36,000 years.
pub fn elapsed(micros: F64) -> Elapsed {
  claim if 0.0 <= micros <= 1e13 { (F64(result.micros()) - micros).abs() <= 0.51 }
  claim if micros > 1e13 { result.micros() >= 10_000_000_000_000 }

  micros.round().to_int_clamped(0, 1 << 60) * 1us
}
