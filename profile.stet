// What has been learned about one kind of content, and the choice that follows from it.

import ./count { Count }
import ./findings { Doubt, Effort, Findings, Percent }
import ./meter { Meter }
import ./pipeline { Prediction, Waits, Work }
import ./schedule { Schedule }

// Without a limit, one freak timing could put a level's next trial off for good.
const max_slowdown = 1000

pub type Interval = Int where it >= 1

pub data Options {
  // A level that saves less than this on a kind is taken to save nothing.
  min_savings_percent: Percent = 2,
  // In the long run, retests get at most one in this many of a kind's bytes.
  retest_interval: Interval = 32,
}

pub type Reason = earliest | incompressible | trial

pub data Decision { effort: Effort?, reason: Reason }

pub type Profile {
  // Both of these have an item for each effort.
  pub readonly findings: List<Findings>,
  pub readonly schedules: List<Schedule>,
  pub readonly options: Options,
  // The user says that this kind is already compressed.
  pub is_marked: Bool = false,
}
  claim @schedules.size == @findings.size

pub fn Profile.new(level_count: Size, options: Options) -> Profile {
  claim result.level_count() == level_count

  Profile {
    findings: List.filled(level_count, Findings()),
    schedules: List.filled(level_count, Schedule()),
    options,
  }
}

// A mark gives way for as long as some level is known to save enough.
fn Profile.mark_holds(self) -> Bool {
  @is_marked and not @findings.any(found => found.saves_enough())
}

// Its mark holds, or every level has been measured and none of them saves enough to count.
pub fn Profile.is_incompressible(self) -> Bool {
  @mark_holds() or @findings.all(found => found.saves_too_little())
}

// Returns none for a level that hasn't been measured on this kind.
pub fn Profile.work(self, effort: Effort?, size: Size) -> Work? {
  claim if result is some(work) { work.is_never_negative() }

  if effort is some(chosen) {
    (try @findings.get(chosen)).work(size)
  } else {
    Work.passed_through(size)
  }
}

pub fn Profile.predict(
  self,
  effort: Effort?,
  size: Size,
  waits: Waits,
  link: Meter,
) -> Prediction? {
  pipeline.predict(try @work(effort, size), waits, link)
}

pub fn Profile.decide(self, size: Size, waits: Waits, link: Meter) -> Decision {
  claim if result.effort is some(effort) { effort < @level_count() }
  claim if result.reason is not :trial { @is_earliest(result.effort, size, waits, link) }
  claim if result.reason is :trial { result.effort is some(tried) and @may_try(tried, size) }
  claim every effort, schedule in @schedules {
    if not @mark_holds() and schedule.is_overdue(size, @least_gap()) {
      result.reason is :trial and result.effort is some(tried) and tried <= effort
    }
  }

  claim (result.reason is :incompressible) == (@is_incompressible() and result.reason is not :trial)
  claim if result.reason is :incompressible { result.effort is none }

  if @due_trial(size, link) is some(effort) { return Decision { effort, reason: :trial } }
  if @is_incompressible() {
    proof passing_through_is_earliest(self, size, waits, link)
    return Decision { effort: none, reason: :incompressible }
  }

  Decision { effort: @earliest(size, waits, link), reason: :earliest }
}

fn Profile.earliest(self, size: Size, waits: Waits, link: Meter) -> Effort? {
  claim if result is some(effort) { effort < @level_count() }
  claim @is_earliest(result, size, waits, link)

  var best: Effort? = none
  var soonest = pipeline.predict(Work.passed_through(size), waits, link).delivery
  for effort in 0..@findings.size {
    invariant if best is some(chosen) { chosen < effort }
    invariant @predict(best, size, waits, link)?.delivery == soonest
    invariant @beats(best, none, size, waits, link)
    invariant every other in 0..effort { @beats(best, other, size, waits, link) }

    if @predict(effort, size, waits, link) is some(prediction) and prediction.delivery < soonest {
      best = effort
      soonest = prediction.delivery
    }
  }

  best
}

// The levels take turns, so each waits for all of their intervals.
fn Profile.trial_gap(self) -> Count { @options.retest_interval.saturating_mul(@findings.size) }

fn Profile.due_trial(self, size: Size, link: Meter) -> Effort? {
  claim if result is some(effort) { @may_try(effort, size) }
  claim every effort, schedule in @schedules {
    if not @mark_holds() and schedule.is_overdue(size, @least_gap()) {
      result is some(tried) and tried <= effort
    }
  }

  if @mark_holds() { return none }
  for effort in 0..@findings.size {
    if @is_due(effort, size, link) { return effort }
  }

  none
}

fn Profile.is_due(self, effort: Effort, size: Size, link: Meter) -> Bool {
  require effort < @findings.size

  claim if result { @schedules[effort].allows_trial(size, @least_gap()) }
  claim if @schedules[effort].is_overdue(size, @least_gap()) { result }

  // A slowdown only ever delays a trial, so most blocks needn't work one out.
  schedule = @schedules[effort]
  if not schedule.is_due(size, @trial_gap()) { return false }
  if schedule.is_owed { return true }
  slowdown = @slowdown(effort, link)
  extra = if schedule.next_ends_round() and slowdown < max_slowdown { 1 } else { 0 }
  schedule.is_due(size, @trial_gap().saturating_mul(slowdown).saturating_add(extra))
}

// How many times longer a block takes at this effort than at the cheapest. Trials are that much
// rarer, or a level that's hundreds of times too slow would take most of a fast link's time.
fn Profile.slowdown(self, effort: Effort, link: Meter) -> Int {
  require effort < @findings.size

  claim 1 <= result <= max_slowdown

  if not link.is_measured() { return 1 }
  own = @work(effort, 1) else return 1
  per_byte = link.micros_per_byte()

  var cheapest = per_byte, output = own.output
  for other in 0..@findings.size {
    work = @work(other, 1) else continue
    cheapest = min(cheapest, work.compress_micros + work.output * per_byte)

    // More effort is expected to shrink at least as well. Otherwise, when a kind began to shrink,
    // the heavier levels' old findings would put off the very trials that correct them.
    if other < effort { output = min(output, work.output) }
  }

  // A sudden report mustn't put off the retest that would show whether it was a freak.
  var micros = own.compress_micros
  if @findings[effort].doubt is some(doubt) { micros = min(micros, doubt.micros_per_byte) }

  cost = micros + output * per_byte
  if cost <= cheapest { 1 } else { (cost / cheapest).round().to_int_clamped(1, max_slowdown) }
}

pub fn Profile.note_decision(edit self, decision: Decision, size: Size, link: Meter) {
  claim @options == old @options and identical(@findings, old @findings)
  claim @is_marked == old @is_marked
  claim every effort, before in old @schedules {
    @has_noted(before, effort, decision, size, (old self).mark_holds())
  }

  gap = @trial_gap()
  mark_holds = @mark_holds()
  for effort in 0..@findings.size {
    is_held_back = mark_holds and @is_due(effort, size, link)
    edit schedule = @schedules[effort]
    if is_held_back { schedule.is_owed = true }
    if effort != decision.effort {
      schedule.note_skip(size)
    } else if decision.reason is :trial {
      schedule.note_trial(size)
    } else {
      schedule.note_use(size, gap)
    }
  }
}

pub fn Profile.learn(
  edit self,
  effort: Effort,
  reason: Reason,
  given_number: Count,
  blocks_chosen: Count,
  input: Size,
  output: Size,
  took: Duration,
) {
  require effort < @findings.size, took >= 0s

  // A choice that was made by hand, or by another chooser, mustn't outrank those still to come.
  number = min(given_number, blocks_chosen)
  edit found = @findings[effort]

  var doubt = found.doubt
  if doubt is some(sudden) {
    // An earlier trial that's reported late isn't the next retest, and nor is the sudden block.
    if reason is :trial and given_number > sudden.number { doubt = none }
  } else if found.is_sudden(input, took) {
    doubt = Doubt { number, micros_per_byte: found.meter.micros_per_byte() }
  }

  // Whatever was known before a trial is old, and would hide a change for many more trials. But
  // if a later block was reported first, it's the trial that's old.
  if reason is :trial and number >= found.newest { found = Findings() }
  found.add(number, input, output, took, @options.min_savings_percent)
  found.doubt = doubt
}

// The claims above are written in terms of these definitions, which are never compiled.

pub spec fn Profile.level_count(self) -> Int { @findings.size }

// The bytes that must pass for each byte of a level's last trial, if it's no slower than the
// others.
spec fn Profile.least_gap(self) -> Int { @options.retest_interval * @findings.size }

spec fn Profile.may_try(self, effort: Int, size: Int) -> Bool {
  not @mark_holds()
    and 0 <= effort < @findings.size
    and @schedules[effort].allows_trial(size, @least_gap())
}

spec fn Profile.has_noted(
  self,
  before: Schedule,
  effort: Int,
  decision: Decision,
  size: Int,
  mark_holds: Bool,
) -> Bool {
  schedule = @schedules.get(effort) else return false
  is_trial = decision.reason is :trial
  schedule.has_counted(before, size, effort == decision.effort, is_trial, mark_holds, @least_gap())
}

pub spec fn Profile.is_earliest(
  self,
  effort: Effort?,
  size: Size,
  waits: Waits,
  link: Meter,
) -> Bool {
  @beats(effort, none, size, waits, link)
    and every other in 0..@findings.size { @beats(effort, other, size, waits, link) }
}

pub spec fn Profile.beats(
  self,
  effort: Effort?,
  other: Effort?,
  size: Size,
  waits: Waits,
  link: Meter,
) -> Bool {
  ours = @predict(effort, size, waits, link) else return false
  theirs = @predict(other, size, waits, link) else return true
  if ours.delivery != theirs.delivery { return ours.delivery < theirs.delivery }
  chosen = effort else return true
  other is some(rival) and chosen <= rival
}

proof fn passing_through_is_earliest(profile: Profile, size: Size, waits: Waits, link: Meter) {
  require profile.is_incompressible()
  claim profile.is_earliest(none, size, waits, link)

  prove every other in 0..profile.findings.size {
    profile.beats(none, other, size, waits, link)
  } by {
    if profile.work(other, size) is some(work) { no_gain_without_savings(work, size, waits, link) }
  }
}

proof fn no_gain_without_savings(work: Work, size: Size, waits: Waits, link: Meter) {
  require identical(work.output, F64(size))
  claim pipeline.predict(Work.passed_through(size), waits, link).delivery
    <= pipeline.predict(work, waits, link).delivery
}
