// What the reports say about one level on one kind of content.

import ./meter { Meter }

pub type Percent = Int where 0 <= it <= 100

pub type Findings {
  pub readonly meter: Meter = Meter(),
  // The sum of the reports' margins, which fades along with the meter. Working it out from the
  // meter's sums would let rounding decide about a level that saves just the least that counts.
  margin: F64 = 0.0,
}

pub fn Findings.new() -> Findings { Findings {} }

// `least` is the least saving that counts.
pub fn Findings.add(edit self, input: Size, output: Size, took: Duration, least: Percent) {
  @margin = @margin * @meter.share_kept(input, took) + F64(margin_of(input, output, least))
  @meter.add(input, output, took)
}

// By how many hundredths of a byte a block saved more than it had to. Saving nothing never counts.
fn margin_of(input: Size, output: Size, least: Percent) -> Int {
  if input == 0 and output == 0 { return 0 }
  100 * input - max(least * input, 1) - 100 * output
}

pub fn Findings.saves_enough(self) -> Bool { @meter.is_measured() and @margin >= 0.0 }

pub fn Findings.saves_too_little(self) -> Bool { @meter.is_measured() and @margin < 0.0 }
