// Learns how fast a compressor or a link works, and how much it shrinks what it's given.

// Running sums in which old samples fade. Speeds and ratios are quotients of these sums, so a large
// block counts for more than a small one, and a block that's too quick for the clock does no harm.
pub type Meter { input: F64 = 0.0, output: F64 = 0.0, micros: F64 = 0.0 }

// The sums settle at about this many samples.
const memory = 8.0

pub fn Meter.new() -> Meter { Meter {} }

pub fn Meter.add(edit self, input: Size, output: Size, took: Duration) {
  kept = @share_kept(input, took)
  @input = @input * kept + F64(input)
  @output = @output * kept + F64(output)
  @micros = @micros * kept + F64(took.micros())
}

// A sample pushes out at most twice its own share of the sums, so that a run of tiny blocks doesn't
// erase what large ones showed. A stall, which moves no bytes, pushes out nothing.
pub fn Meter.share_kept(self, input: Size, took: Duration) -> F64 {
  if input == 0 { return 1.0 }
  share = max(share_of(F64(input), @input), share_of(F64(took.micros()), @micros))
  1.0 - min(2.0 * share, 1.0 / memory)
}

fn share_of(part: F64, whole: F64) -> F64 {
  if whole > 0.0 { part / whole } else { 0.0 }
}

pub fn Meter.is_measured(self) -> Bool { @input > 0.0 }

// Until something is measured, work is taken to be instant.
pub fn Meter.micros_per_byte(self) -> F64 { share_of(@micros, @input) }

// Output bytes for each input byte. Until something is measured, sizes are taken to stay the same.
pub fn Meter.ratio(self) -> F64 {
  if @is_measured() { @output / @input } else { 1.0 }
}
