// What the reports say about one level on one kind of content.

import ./count { Count }
import ./meter { Meter, fade }
import ./pipeline { Work }
import ./report { Report }

// A level's position in the user's list. Where it's optional, none means passing through.
pub type Effort = Size

pub type Percent = Int where 0 <= it <= 100

pub type Findings {
  pub readonly meter: Meter = Meter(),
  // The sum of the reports' margins, which fades along with the meter. Working it out from the
  // meter's sums would let rounding decide about a level that saves just the least that counts.
  pub readonly margin: F64 = 0.0,
  // The highest number of any block in these sums.
  pub readonly newest: Count = 0,
}

pub fn Findings.new() -> Findings { Findings {} }

// `least` is the least saving that counts.
pub fn Findings.learn(edit self, report: Report, least: Percent) {
  // Whatever was known before a trial is old, and would hide a change for many more trials. But
  // if a later block was reported first, it's the trial that's old.
  if report.is_trial and report.turn.number >= @newest { self = Findings() }
  @add(report, least)
}

fn Findings.add(edit self, report: Report, least: Percent) {
  claim @has_added(old self, report.turn.number, report.input, report.output, report.took, least)

  @newest = max(@newest, report.turn.number)
  kept = @meter.share_kept(report.input, report.took, :by_share)
  @meter.fade_and_add(kept, report.input, report.output, report.took)
  @margin = fade(@margin, kept, margin_of(report.input, report.output, least))
}

// By how many hundredths of a byte a block saved more than it had to. Saving nothing never counts.
fn margin_of(input: Size, output: Size, least: Percent) -> Int {
  claim if shrank(input, output, least) { result >= 0 } else { result <= 0 }
  claim if input > 0 and not shrank(input, output, least) { result < 0 }

  if input == 0 and output == 0 { return 0 }
  100 * input - max(least * input, 1) - 100 * output
}

pub fn Findings.saves_enough(self) -> Bool {
  claim result == (@meter.is_measured() and @is_in_favor())

  @meter.is_measured() and @margin >= 0.0
}

pub fn Findings.saves_too_little(self) -> Bool { @meter.is_measured() and @margin < 0.0 }

// Returns none until the level has been measured.
pub fn Findings.work(self, size: Size) -> Work? {
  claim if result is some(work) { work.is_never_negative() }

  if not @meter.is_measured() { return none }
  work = Work.measured_by(@meter, size)

  // This is why passing an incompressible kind through is also the earliest way to deliver it.
  if @saves_enough() { work } else { Work { ..work, output: F64(size) } }
}

// Whether a block saved enough to count.
pub spec fn shrank(input: Int, output: Int, least: Int) -> Bool {
  output < input and 100 * (input - output) >= least * input
}

// Whether this is `before` with one more report. A report never tips the verdict against itself.
pub spec fn Findings.has_added(
  self,
  before: Findings,
  number: Int,
  input: Size,
  output: Size,
  took: Duration,
  least: Int,
) -> Bool {
  @meter.has_added(before.meter, input, output, took, :by_share)
    and @newest == max(before.newest, number)
    and @meter.is_measured() == (input > 0 or before.meter.is_measured())
    and if shrank(input, output, least) {
      if before.is_in_favor() { @is_in_favor() }
    } else {
      if before.is_against() { @is_against() }
    }
}

// Both of these are true before the first report.
pub spec fn Findings.is_in_favor(self) -> Bool { @margin >= 0.0 }

pub spec fn Findings.is_against(self) -> Bool {
  if @meter.is_measured() { @margin < 0.0 } else { @margin <= 0.0 }
}
