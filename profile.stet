// What has been learned about one kind of content, and the choice that follows from it.
// An effort of 0 passes a block through, and the user's levels count up from 1.

import ./count { Count }
import ./findings { Doubt, Findings, Percent }
import ./meter { Meter }
import ./pipeline { Prediction, Waits, Work }
import ./schedule { Schedule }

// Without a limit, one freak timing could put a level's next trial off for good.
const max_slowdown = 1000

pub type Interval = Int where it >= 1

pub data Options {
  // A level that saves less than this on a kind is taken to save nothing.
  min_savings_percent: Percent = 2,
  // In the long run, retests get at most one in this many of a kind's bytes.
  retest_interval: Interval = 32,
}

pub type Reason = earliest | incompressible | trial

pub data Decision { effort: Size, reason: Reason }

pub data Level { findings: Findings = Findings(), schedule: Schedule = Schedule() }

pub type Profile {
  pub readonly levels: List<Level>,
  pub readonly options: Options,
  // The user says that this kind is already compressed.
  pub is_marked: Bool = false,
}

pub fn Profile.new(level_count: Size, options: Options) -> Profile {
  claim result.level_count() == level_count

  Profile { levels: List.filled(level_count, Level {}), options }
}

// A mark gives way for as long as some level is known to save enough.
fn Profile.mark_holds(self) -> Bool {
  @is_marked and not @levels.any(level => level.findings.saves_enough())
}

// Its mark holds, or every level has been measured and none of them saves enough to count.
pub fn Profile.is_incompressible(self) -> Bool {
  @mark_holds() or @levels.all(level => level.findings.saves_too_little())
}

// Returns none for a level that hasn't been measured on this kind.
pub fn Profile.work(self, effort: Size, size: Size) -> Work? {
  claim if result is some(work) { work.is_never_negative() }

  if effort == 0 { return Work.passed_through(size) }
  found = (try @levels.get(effort - 1)).findings
  if not found.meter.is_measured() { return none }
  work = Work.measured_by(found.meter, size)

  // This is why passing an incompressible kind through is also the earliest way to deliver it.
  if found.saves_enough() { work } else { Work { ..work, output: F64(size) } }
}

pub fn Profile.predict(self, effort: Size, size: Size, waits: Waits, link: Meter) -> Prediction? {
  pipeline.predict(try @work(effort, size), waits, link)
}

pub fn Profile.decide(self, size: Size, waits: Waits, link: Meter) -> Decision {
  claim result.effort <= @level_count()
  claim if result.reason is not :trial { @is_earliest(result.effort, size, waits, link) }
  claim if result.reason is :trial { @may_try(result.effort, size) }
  claim every at, level in @levels {
    if not @mark_holds() and level.schedule.is_overdue(size, @least_gap()) {
      result.reason is :trial and result.effort <= at + 1
    }
  }

  claim (result.reason is :incompressible) == (@is_incompressible() and result.reason is not :trial)
  claim if result.reason is :incompressible { result.effort == 0 }

  if @due_trial(size, link) is some(effort) { return Decision { effort, reason: :trial } }
  if @is_incompressible() {
    proof passing_through_is_earliest(self, size, waits, link)
    return Decision { effort: 0, reason: :incompressible }
  }

  Decision { effort: @earliest(size, waits, link), reason: :earliest }
}

fn Profile.earliest(self, size: Size, waits: Waits, link: Meter) -> Size {
  claim result <= @level_count() and @is_earliest(result, size, waits, link)

  var best = 0, soonest = pipeline.predict(Work.passed_through(size), waits, link).delivery
  for effort in 1..@levels.size + 1 {
    invariant best < effort and @predict(best, size, waits, link)?.delivery == soonest
    invariant every other in 0..effort { @beats(best, other, size, waits, link) }

    if @predict(effort, size, waits, link) is some(prediction) and prediction.delivery < soonest {
      best = effort
      soonest = prediction.delivery
    }
  }

  best
}

// The levels take turns, so each waits for all of their intervals.
fn Profile.trial_gap(self) -> Count { @options.retest_interval.saturating_mul(@levels.size) }

fn Profile.due_trial(self, size: Size, link: Meter) -> Size? {
  claim if result is some(effort) { @may_try(effort, size) }
  claim every at, level in @levels {
    if not @mark_holds() and level.schedule.is_overdue(size, @least_gap()) {
      result is some(effort) and effort <= at + 1
    }
  }

  if @mark_holds() { return none }
  for at in 0..@levels.size {
    if @is_due(at, size, link) { return at + 1 }
  }

  none
}

fn Profile.is_due(self, at: Size, size: Size, link: Meter) -> Bool {
  require at < @levels.size

  claim if result { @levels[at].schedule.allows_trial(size, @least_gap()) }
  claim if @levels[at].schedule.is_overdue(size, @least_gap()) { result }

  // A slowdown only ever delays a trial, so most blocks needn't work one out.
  timetable = @levels[at].schedule
  if not timetable.is_due(size, @trial_gap()) { return false }
  if timetable.is_owed { return true }
  slowdown = @slowdown(at + 1, link)
  extra = if timetable.next_ends_round() and slowdown < max_slowdown { 1 } else { 0 }
  timetable.is_due(size, @trial_gap().saturating_mul(slowdown).saturating_add(extra))
}

// How many times longer a block takes at this effort than at the cheapest. Trials are that much
// rarer, or a level that's hundreds of times too slow would take most of a fast link's time.
fn Profile.slowdown(self, effort: Size, link: Meter) -> Int {
  require 1 <= effort <= @levels.size

  claim 1 <= result <= max_slowdown

  if not link.is_measured() { return 1 }
  own = @work(effort, 1) else return 1
  per_byte = link.micros_per_byte()

  var cheapest = per_byte, output = own.output
  for other in 1..@levels.size + 1 {
    work = @work(other, 1) else continue
    cheapest = min(cheapest, work.compress_micros + work.output * per_byte)

    // More effort is expected to shrink at least as well. Otherwise, when a kind began to shrink,
    // the heavier levels' old findings would put off the very trials that correct them.
    if other < effort { output = min(output, work.output) }
  }

  // A sudden report mustn't put off the retest that would show whether it was a freak.
  var micros = own.compress_micros
  if @levels[effort - 1].findings.doubt is some(doubt) {
    micros = min(micros, doubt.micros_per_byte)
  }

  cost = micros + output * per_byte
  if cost <= cheapest { 1 } else { (cost / cheapest).round().to_int_clamped(1, max_slowdown) }
}

pub fn Profile.note_decision(edit self, decision: Decision, size: Size, link: Meter) {
  claim @options == old @options and @levels.size == old @levels.size
  claim @is_marked == old @is_marked
  claim every at, before in old @levels {
    @has_noted(before, at, decision, size, (old self).mark_holds())
  }

  gap = @trial_gap()
  mark_holds = @mark_holds()
  for at in 0..@levels.size {
    is_held_back = mark_holds and @is_due(at, size, link)
    edit timetable = @levels[at].schedule
    if is_held_back { timetable.is_owed = true }
    if at + 1 != decision.effort {
      timetable.note_skip(size)
    } else if decision.reason is :trial {
      timetable.note_trial(size)
    } else {
      timetable.note_use(size, gap)
    }
  }
}

pub fn Profile.learn(
  edit self,
  decision: Decision,
  given_number: Count,
  blocks_chosen: Count,
  input: Size,
  output: Size,
  took: Duration,
) {
  require 1 <= decision.effort <= @levels.size, took >= 0s

  // A choice that was made by hand, or by another chooser, mustn't outrank those still to come.
  number = min(given_number, blocks_chosen)
  edit level = @levels[decision.effort - 1]

  var doubt = level.findings.doubt
  if doubt is some(sudden) {
    // An earlier trial that's reported late isn't the next retest, and nor is the sudden block.
    if decision.reason is :trial and given_number > sudden.number { doubt = none }
  } else if level.findings.is_sudden(input, took) {
    doubt = Doubt { number, micros_per_byte: level.findings.meter.micros_per_byte() }
  }

  // Whatever was known before a trial is old, and would hide a change for many more trials. But
  // if a later block was reported first, it's the trial that's old.
  if decision.reason is :trial and number >= level.findings.newest { level.findings = Findings() }
  level.findings.add(number, input, output, took, @options.min_savings_percent)
  level.findings.doubt = doubt
}

// The claims above are written in terms of these definitions, which are never compiled.

pub spec fn Profile.level_count(self) -> Int { @levels.size }

// The bytes that must pass for each byte of a level's last trial, if it's no slower than the
// others.
spec fn Profile.least_gap(self) -> Int { @options.retest_interval * @levels.size }

spec fn Profile.may_try(self, effort: Int, size: Int) -> Bool {
  not @mark_holds()
    and 1 <= effort <= @levels.size
    and @levels[effort - 1].schedule.allows_trial(size, @least_gap())
}

spec fn Profile.has_noted(
  self,
  before: Level,
  at: Int,
  decision: Decision,
  size: Int,
  mark_holds: Bool,
) -> Bool {
  level = @levels.get(at) else return false
  is_trial = decision.reason is :trial
  identical(level.findings, before.findings)
    and level.schedule.has_counted(
      before.schedule,
      size,
      at + 1 == decision.effort,
      is_trial,
      mark_holds,
      @least_gap(),
    )
}

pub spec fn Profile.is_earliest(self, effort: Size, size: Size, waits: Waits, link: Meter) -> Bool {
  every other in 0..=@levels.size { @beats(effort, other, size, waits, link) }
}

pub spec fn Profile.beats(
  self,
  effort: Size,
  other: Size,
  size: Size,
  waits: Waits,
  link: Meter,
) -> Bool {
  ours = @predict(effort, size, waits, link) else return false
  theirs = @predict(other, size, waits, link) else return true
  ours.delivery < theirs.delivery or (ours.delivery == theirs.delivery and effort <= other)
}

proof fn passing_through_is_earliest(profile: Profile, size: Size, waits: Waits, link: Meter) {
  require profile.is_incompressible()
  claim profile.is_earliest(0, size, waits, link)

  prove every other in 0..=profile.levels.size { profile.beats(0, other, size, waits, link) } by {
    if profile.work(other, size) is some(work) { no_gain_without_savings(work, size, waits, link) }
  }
}

proof fn no_gain_without_savings(work: Work, size: Size, waits: Waits, link: Meter) {
  require identical(work.output, F64(size))
  claim pipeline.predict(Work.passed_through(size), waits, link).delivery
    <= pipeline.predict(work, waits, link).delivery
}
