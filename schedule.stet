// Says when each level is due for a trial on one kind. Every rule about that is in this file.
// It counts bytes and not blocks, so a trial that fell on a tiny block, and showed little, is soon
// followed by another.

import ./count { Count }
import ./findings { Effort, Findings }
import ./meter { Meter }
import ./report { Report, Turn }

pub type Interval = Int where it >= 1

// Without a limit, one freak timing could put a level's next trial off for good.
const max_slowdown = 1000

// How many times longer a block takes at a level than at the cheapest choice. Its trials are that
// much rarer, or a level that's hundreds of times too slow would take most of a fast link's time.
type Slowdown = Int where 1 <= it <= max_slowdown

// A smaller trial shows too little to rely on, so large blocks don't put off its retest.
const least_reliable_trial = 4096

// A wait goes by no less than the largest block's size divided by this, and no smaller block puts a
// trial off.
const size_spread = 4

// Evenly spaced trials could all fall on the same part of a cycle in the content. So they come in
// rounds of this many, and the last of each waits a little longer.
const trials_per_round = 4

// A report is sudden if it took more than ten times as long for each byte as was known. The extra
// part in a trillion keeps rounding in the sums from deciding about one that took just ten times.
const sudden_factor = 10.0 * (1.0 + 1e-12)

// A sudden report may have been a freak. This has its block's turn, and the speed from before it.
pub data Doubt { turn: Turn, micros_per_byte: F64 }

// Has a schedule for each of a kind's levels, listed by effort.
pub type Scheduler { pub readonly interval: Interval, pub readonly schedules: List<Schedule> }

// How far one level has come toward its next trial.
pub type Schedule {
  // How many of this round's trials have been chosen.
  pub readonly trials_in_round: Size = 0,
  // The size of the last trial's block, or 0 before the first.
  pub readonly trial_size: Size = 0,
  // The bytes that have gone to other levels since then, less what `note_use` took off.
  pub readonly bytes_since: Count = 0,
  // The size of the largest block since then, whichever level it went to.
  pub readonly largest_since: Size = 0,
  // The next trial fell due while the kind's mark held, so only the block that it would fall on can
  // be too large for it.
  pub readonly is_owed: Bool = false,
  // The first sudden report that no retest has settled. It's all that a report changes here.
  pub readonly doubt: Doubt? = none,
}

pub fn Schedule.new() -> Schedule { Schedule {} }

pub fn Scheduler.new(level_count: Size, interval: Interval) -> Scheduler {
  Scheduler { interval, schedules: List.filled(level_count, Schedule()) }
}

// The least spacing of a level's trials. The levels take turns, so each waits for all of their
// intervals.
fn Scheduler.gap(self) -> Count { @interval.saturating_mul(@schedules.size) }

// The level to try on the next block. If several are due, the one with the least effort goes first.
pub fn Scheduler.due_trial(self, size: Size, findings: [Findings], link: Meter) -> Effort? {
  proved require findings.size == @schedules.size

  claim if result is some(effort) { @allows_trial(effort, size) }
  claim every effort, schedule in @schedules {
    if schedule.is_overdue(size, @exact_gap()) { result is some(tried) and tried <= effort }
  }

  for effort in 0..@schedules.size {
    if @is_due(effort, size, findings, link) { return effort }
  }

  none
}

// This is inline because every block asks it of every level, and most stop at its first test.
inline fn Scheduler.is_due(
  self,
  effort: Effort,
  size: Size,
  findings: [Findings],
  link: Meter,
) -> Bool {
  proved require effort < @schedules.size and findings.size == @schedules.size

  claim if result { @schedules[effort].allows_trial(size, @exact_gap()) }
  claim if @schedules[effort].is_overdue(size, @exact_gap()) { result }

  // No spacing is less than the gap, so most blocks needn't work out a slowdown.
  schedule = @schedules[effort]
  if not schedule.has_waited(size, @gap()) { return false }
  if schedule.is_owed { return true }
  schedule.has_waited(size, schedule.spacing(@gap(), schedule.slowdown(effort, findings, link)))
}

// `spacing` is how many bytes must pass between two trials, for each byte of the earlier one, or of
// a quarter of the largest block since, if that's more. The block that goes past that point ends
// the wait. Counts stop at 2^63 bytes, which is as good as never.
fn Schedule.has_waited(self, size: Size, spacing: Count) -> Bool {
  count = @bytes_since.saturating_add(size)
  if size == 0 or count <= spacing.saturating_mul(@trial_size) { return false }
  largest = if @is_owed { size } else { max(@largest_since, size) }
  @trial_size < least_reliable_trial or i128(count) * size_spread > i128(spacing) * largest
}

// The spacing for a trial that isn't owed.
fn Schedule.spacing(self, gap: Count, slowdown: Slowdown) -> Count {
  ends_round = @trials_in_round == trials_per_round - 1
  extra = if ends_round and slowdown < max_slowdown { 1 } else { 0 }
  gap.saturating_mul(slowdown).saturating_add(extra)
}

fn Schedule.slowdown(self, effort: Effort, findings: [Findings], link: Meter) -> Slowdown {
  proved require effort < findings.size

  if not link.is_measured() { return 1 }
  own = findings[effort].work(1) else return 1
  per_byte = link.micros_per_byte()

  var cheapest = per_byte, output = own.output
  for other, found in findings {
    work = found.work(1) else continue
    cheapest = min(cheapest, work.compress_micros + work.output * per_byte)

    // More effort is expected to shrink at least as well. Otherwise, when a kind began to shrink,
    // the heavier levels' old findings would put off the very trials that correct them.
    if other < effort { output = min(output, work.output) }
  }

  // A sudden report mustn't put off the retest that would show whether it was a freak.
  var micros = own.compress_micros
  if @doubt is some(doubt) { micros = min(micros, doubt.micros_per_byte) }

  cost = micros + output * per_byte
  if cost <= cheapest { 1 } else { (cost / cheapest).round().to_int_clamped(1, max_slowdown) }
}

// Counts a block for which no mark held.
pub fn Scheduler.note_block(edit self, size: Size, chosen: Effort?, is_trial: Bool) {
  claim @has_counted(old self, size, chosen, is_trial, false)

  gap = @gap()
  for effort, edit schedule in @schedules {
    if effort != chosen {
      schedule.note_skip(size)
    } else if is_trial {
      schedule.note_trial(size)
    } else {
      schedule.note_use(size, gap)
    }
  }
}

// Counts a block that was passed through because a mark held. Any trial that was due is now owed.
pub fn Scheduler.note_block_under_mark(edit self, size: Size, findings: [Findings], link: Meter) {
  proved require findings.size == @schedules.size

  claim @has_counted(old self, size, none, false, true)

  for effort in 0..@schedules.size {
    if @is_due(effort, size, findings, link) { @schedules[effort].is_owed = true }
    @schedules[effort].note_skip(size)
  }
}

fn Schedule.note_trial(edit self, size: Size) {
  @trials_in_round = (@trials_in_round + 1) % trials_per_round
  @trial_size = size
  @bytes_since = 0
  @largest_since = 0
  @is_owed = false
}

// A level that's chosen on its merits is measured anyway, so a use puts its trial off. But a block
// that's much smaller than the largest barely changes what's known, and can't stand in for a trial.
fn Schedule.note_use(edit self, size: Size, gap: Count) {
  if size * size_spread >= @largest_since {
    @bytes_since = max(@bytes_since - gap.saturating_mul(size), 0)
  }

  @largest_since = max(@largest_since, size)
}

fn Schedule.note_skip(edit self, size: Size) {
  @bytes_since = @bytes_since.saturating_add(size)
  @largest_since = max(@largest_since, size)
}

// `known` has the level's speed from just before this report.
pub fn Scheduler.note_report(edit self, effort: Effort, report: Report, known: Meter) {
  proved require effort < @schedules.size

  edit schedule = @schedules[effort]
  if schedule.doubt is some(doubt) {
    // An earlier trial that's reported late isn't the next retest, and nor is the sudden block.
    if report.is_trial and report.turn.is_after(doubt.turn) { schedule.doubt = none }
  } else if is_sudden(report, known) {
    schedule.doubt = Doubt { turn: report.turn, micros_per_byte: known.micros_per_byte() }
  }
}

// A level that's known to take no time has only been too quick for the clock, so the report that
// first shows its cost is believed.
fn is_sudden(report: Report, known: Meter) -> Bool {
  claim if known.micros == 0.0 { not result }

  report.input > 0
    and known.is_measured()
    and known.micros > 0.0
    and F64(report.took.micros()) > sudden_factor * F64(report.input) * known.micros_per_byte()
}

// Claims about retests are written in terms of these definitions, which are never compiled.

pub spec fn Scheduler.exact_gap(self) -> Int { @interval * @schedules.size }

pub spec fn Scheduler.allows_trial(self, effort: Int, size: Int) -> Bool {
  @schedules.get(effort) is some(schedule) and schedule.allows_trial(size, @exact_gap())
}

// Whether this is `before` with one more block counted by every level.
pub spec fn Scheduler.has_counted(
  self,
  before: Scheduler,
  size: Int,
  chosen: Effort?,
  is_trial: Bool,
  mark_holds: Bool,
) -> Bool {
  @interval == before.interval
    and @schedules.size == before.schedules.size
    and every effort, earlier in before.schedules {
      @schedules[effort].has_counted(
        earlier,
        size,
        effort == chosen,
        is_trial,
        mark_holds,
        @exact_gap(),
      )
    }
}

pub spec fn Schedule.has_same_counts(self, other: Schedule) -> Bool {
  identical(self, Schedule { ..other, doubt: @doubt })
}

pub spec fn Schedule.allows_trial(self, size: Int, gap: Int) -> Bool {
  count = min(@bytes_since + size, Int.max_value())
  size > 0
    and count > gap * @trial_size
    and if @trial_size >= 4096 {
      (@is_owed or 4 * count > gap * @largest_since) and 4 * count > gap * size
    }
}

pub spec fn Schedule.is_overdue(self, size: Int, gap: Int) -> Bool {
  @allows_trial(size, 1000 * gap) or (@is_owed and @allows_trial(size, gap))
}

// Whether this is `before` with one more block counted. `is_ours` says that it went to this level.
pub spec fn Schedule.has_counted(
  self,
  before: Schedule,
  size: Int,
  is_ours: Bool,
  is_trial: Bool,
  mark_holds: Bool,
  gap: Int,
) -> Bool {
  if is_ours and is_trial {
    return @trial_size == size
      and @bytes_since == 0
      and @largest_since == 0
      and not @is_owed
      and @trials_in_round == (before.trials_in_round + 1) % 4
  }

  put_off = if 4 * size >= before.largest_since { gap * size } else { 0 }
  count = if is_ours { before.bytes_since - put_off } else { before.bytes_since + size }
  @trial_size == before.trial_size
    and @trials_in_round == before.trials_in_round
    and @bytes_since == min(max(count, 0), Int.max_value())
    and @largest_since == max(before.largest_since, size)
    and if @is_owed {
      before.is_owed or (mark_holds and before.allows_trial(size, gap))
    } else {
      not before.is_owed and not (mark_holds and before.is_overdue(size, gap))
    }
}
