// What has been learned about one kind of content, and the choice that follows from it.

import ./findings { Effort, Findings, Percent }
import ./meter { Meter }
import ./pipeline { Prediction, Waits, Work }
import ./report { Report }
import ./schedule { Interval, Scheduler }

pub data Options {
  // A level that saves less than this on a kind is taken to save nothing.
  min_savings_percent: Percent = 2,
  // In the long run, retests get at most one in this many of a kind's bytes.
  retest_interval: Interval = 32,
}

pub type Reason = earliest | incompressible | trial

pub data Decision { effort: Effort?, reason: Reason }

pub type Profile {
  // These are listed by effort.
  pub readonly findings: List<Findings>,
  pub readonly scheduler: Scheduler,
  pub readonly options: Options,
  // The user says that this kind is already compressed.
  pub is_marked: Bool = false,
}
  claim @scheduler.schedules.size == @findings.size
  claim @scheduler.interval == @options.retest_interval

pub fn Profile.new(level_count: Size, options: Options) -> Profile {
  claim result.level_count() == level_count

  Profile {
    findings: List.filled(level_count, Findings()),
    scheduler: Scheduler(level_count, options.retest_interval),
    options,
  }
}

// A mark gives way for as long as some level is known to save enough.
fn Profile.mark_holds(self) -> Bool {
  @is_marked and not @findings.any(found => found.saves_enough())
}

// Its mark holds, or every level has been measured and none of them saves enough to count.
pub fn Profile.is_incompressible(self) -> Bool {
  @mark_holds() or @findings.all(found => found.saves_too_little())
}

// Returns none for a level that hasn't been measured on this kind.
pub inline fn Profile.work(self, effort: Effort?, size: Size) -> Work? {
  claim if result is some(work) { work.is_never_negative() }

  if effort is some(chosen) {
    (try @findings.get(chosen)).work(size)
  } else {
    Work.passed_through(size)
  }
}

pub fn Profile.predict(
  self,
  effort: Effort?,
  size: Size,
  waits: Waits,
  link: Meter,
) -> Prediction? {
  pipeline.predict(try @work(effort, size), waits, link)
}

pub fn Profile.decide(self, size: Size, waits: Waits, link: Meter) -> Decision {
  claim if result.effort is some(effort) { effort < @level_count() }
  claim if result.reason is not :trial { @is_earliest(result.effort, size, waits, link) }
  claim if result.reason is :trial {
    not @mark_holds() and result.effort is some(tried) and @scheduler.allows_trial(tried, size)
  }

  claim every effort, schedule in @scheduler.schedules {
    if not @mark_holds() and schedule.is_overdue(size, @scheduler.exact_gap()) {
      result.reason is :trial and result.effort is some(tried) and tried <= effort
    }
  }

  claim (result.reason is :incompressible) == (@is_incompressible() and result.reason is not :trial)
  claim if result.reason is :incompressible { result.effort is none }

  if not @mark_holds() and @scheduler.due_trial(size, @findings, link) is some(effort) {
    return Decision { effort, reason: :trial }
  }

  if @is_incompressible() {
    proof passing_through_is_earliest(self, size, waits, link)
    return Decision { effort: none, reason: :incompressible }
  }

  Decision { effort: @earliest(size, waits, link), reason: :earliest }
}

fn Profile.earliest(self, size: Size, waits: Waits, link: Meter) -> Effort? {
  claim if result is some(effort) { effort < @level_count() }
  claim @is_earliest(result, size, waits, link)

  var best: Effort? = none
  var soonest = pipeline.predict(Work.passed_through(size), waits, link).delivery
  for effort in 0..@findings.size {
    invariant if best is some(chosen) { chosen < effort }
    invariant @predict(best, size, waits, link)?.delivery == soonest
    invariant @beats(best, none, size, waits, link)
    invariant every other in 0..effort { @beats(best, other, size, waits, link) }

    if @predict(effort, size, waits, link) is some(prediction) and prediction.delivery < soonest {
      best = effort
      soonest = prediction.delivery
    }
  }

  best
}

pub fn Profile.note_decision(edit self, decision: Decision, size: Size, link: Meter) {
  proved require if @mark_holds() { decision.effort is none }

  claim @options == old @options and identical(@findings, old @findings)
  claim @is_marked == old @is_marked
  claim @scheduler.has_counted(
    old @scheduler,
    size,
    decision.effort,
    decision.reason is :trial,
    (old self).mark_holds(),
  )

  if @mark_holds() {
    @scheduler.note_block_under_mark(size, @findings, link)
  } else {
    @scheduler.note_block(size, decision.effort, decision.reason is :trial)
  }
}

pub fn Profile.learn(edit self, effort: Effort, report: Report) {
  require effort < @findings.size

  // The scheduler goes first, since it compares the report with what was known before.
  @scheduler.note_report(effort, report, @findings[effort].meter)
  @findings[effort].learn(report, @options.min_savings_percent)
}

// The claims above are written in terms of these definitions, which are never compiled.

pub spec fn Profile.level_count(self) -> Int { @findings.size }

pub spec fn Profile.is_earliest(
  self,
  effort: Effort?,
  size: Size,
  waits: Waits,
  link: Meter,
) -> Bool {
  @beats(effort, none, size, waits, link)
    and every other in 0..@findings.size { @beats(effort, other, size, waits, link) }
}

pub spec fn Profile.beats(
  self,
  effort: Effort?,
  other: Effort?,
  size: Size,
  waits: Waits,
  link: Meter,
) -> Bool {
  ours = @predict(effort, size, waits, link) else return false
  theirs = @predict(other, size, waits, link) else return true
  if ours.delivery != theirs.delivery { return ours.delivery < theirs.delivery }
  chosen = effort else return true
  other is some(rival) and chosen <= rival
}

proof fn passing_through_is_earliest(profile: Profile, size: Size, waits: Waits, link: Meter) {
  require profile.is_incompressible()
  claim profile.is_earliest(none, size, waits, link)

  prove every other in 0..profile.findings.size {
    profile.beats(none, other, size, waits, link)
  } by {
    if profile.work(other, size) is some(work) { no_gain_without_savings(work, size, waits, link) }
  }
}

proof fn no_gain_without_savings(work: Work, size: Size, waits: Waits, link: Meter) {
  require identical(work.output, F64(size))
  claim pipeline.predict(Work.passed_through(size), waits, link).delivery
    <= pipeline.predict(work, waits, link).delivery
}
