// Learns how fast a compressor or a link works, and how much it shrinks what it's given.

// Running sums in which old samples fade. Speeds and ratios are quotients of these sums, so a large
// block counts for more than a small one, and blocks that are too quick for the clock average out.
pub type Meter {
  pub readonly input: F64 = 0.0,
  pub readonly output: F64 = 0.0,
  pub readonly micros: F64 = 0.0,
}
  claim @input >= 0.0 and @output >= 0.0 and @micros >= 0.0

// The sums settle at about this many samples.
const memory = 8.0

// How much of the sums a new sample pushes out.
pub type Fading =
  // Twice its own share of them, up to an eighth, so that a run of small samples doesn't erase what
  // large ones showed.
  | by_share
  // An eighth, unless it's tiny. This suits sums that are shared by blocks of every size.
  | promptly

// A sample with less input than this is tiny, and always goes by its share.
const least_prompt_sample = 256

pub fn Meter.new() -> Meter { Meter {} }

pub fn Meter.add(edit self, input: Size, output: Size, took: Duration, fading: Fading) {
  require took >= 0s

  claim @has_added(old self, input, output, took, fading)
  claim @is_measured() == (input > 0 or (old self).is_measured())

  @fade_and_add(@share_kept(input, took, fading), input, output, took)
}

// This is for a caller that has a sum of its own to fade by the same share.
pub fn Meter.fade_and_add(edit self, kept: F64, input: Size, output: Size, took: Duration) {
  require took >= 0s
  proved require 0.875 <= kept <= 1.0, input > 0 or kept == 1.0

  claim @is_measured() == (input > 0 or (old self).is_measured())

  @input = fade(@input, kept, input)
  @output = fade(@output, kept, output)
  @micros = fade(@micros, kept, took.micros())
}

pub fn fade(sum: F64, kept: F64, sample: Int) -> F64 {
  proved require 0.875 <= kept <= 1.0

  // Rounding never gives a sum another sign than its samples had.
  claim if sum >= 0.0 and sample >= 0 { result >= 0.0 }
  claim if sum >= 0.0 and sample > 0 { result > 0.0 }
  claim if sum <= 0.0 and sample <= 0 { result <= 0.0 }
  claim if sum <= 0.0 and sample < 0 { result < 0.0 }

  prove if sum >= 0.0 { sum * kept >= 0.0 }
  prove if sum <= 0.0 { sum * kept <= 0.0 }
  prove if sample >= 0 { F64(sample) >= 0.0 }
  sum * kept + F64(sample)
}

// How much of the sums is left after a sample. A stall, which moves no bytes, pushes out nothing.
pub fn Meter.share_kept(self, input: Size, took: Duration, fading: Fading) -> F64 {
  require took >= 0s

  // However odd a sample is, it pushes out no more than an eighth.
  claim 0.875 <= result <= 1.0

  if input == 0 { return 1.0 }
  if fading is :promptly and input >= least_prompt_sample { return 1.0 - 1.0 / memory }
  share = max(share_of(F64(input), @input), share_of(F64(took.micros()), @micros))
  1.0 - min(2.0 * share, 1.0 / memory)
}

fn share_of(part: F64, whole: F64) -> F64 {
  if whole > 0.0 { part / whole } else { 0.0 }
}

pub fn Meter.is_measured(self) -> Bool { @input > 0.0 }

// Until something is measured, work is taken to be instant.
pub fn Meter.micros_per_byte(self) -> F64 { share_of(@micros, @input) }

// Output bytes for each input byte. Until something is measured, sizes are taken to stay the same.
pub fn Meter.ratio(self) -> F64 {
  if @is_measured() { @output / @input } else { 1.0 }
}

// Whether this is `before` with one more sample, which counts in full while all the sums fade
// alike. If they fade promptly, one of 256 bytes or more takes an eighth off, whatever they hold.
pub spec fn Meter.has_added(
  self,
  before: Meter,
  input: Size,
  output: Size,
  took: Duration,
  fading: Fading,
) -> Bool {
  if took < 0s { return false }
  is_prompt = fading is :promptly and input >= 256
  kept = if is_prompt { 0.875 } else { before.share_kept(input, took, :by_share) }
  identical(@input, before.input * kept + F64(input))
    and identical(@output, before.output * kept + F64(output))
    and identical(@micros, before.micros * kept + F64(took.micros()))
}
