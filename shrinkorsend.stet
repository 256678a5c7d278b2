// Chooses how hard to compress each block, so that neither the processor nor the link sits waiting.
//
// You compress, send and keep the time. Ask a Chooser which level to use for each block, and then
// tell it how long the compressor and the link took.

pub module

must not panic

import ./backlog { Backlog }
import ./bottleneck
import ./count
import ./findings { Effort, Findings }
import ./meter { Meter }
import ./pipeline { Work }
import ./profile { Decision, Profile }
import ./report { Report, Turn }
import ./schedule { Schedule }

pub type Interval = schedule.Interval

pub type Percent = findings.Percent

pub type Workers = pipeline.Workers

pub type Elapsed = pipeline.Elapsed

pub type Queues = pipeline.Queues
pub type Waits = pipeline.Waits
pub type Prediction = pipeline.Prediction
pub type Bottleneck = bottleneck.Bottleneck
pub type Reason = profile.Reason
pub type Options = profile.Options

// What to do with a block. If `level` is none, pass it through uncompressed.
pub data Choice<Level: Owned> {
  kind: Text,
  size: Size,
  level: Level?,
  reason: Reason,
  // A chooser numbers its choices from 1, so that it can tell which block a report finishes, and
  // which of two is the older. One that you build without a number counts as the latest so far, and
  // finishes no block.
  number: Count = backlog.no_number,
}

pub type Count = count.Count

// The sums over every block that was reported.
pub data Totals { input_bytes: Count = 0, output_bytes: Count = 0 }

// This is negative if the blocks grew.
pub fn Totals.bytes_saved(self) -> Int {
  claim @output_bytes + result == @input_bytes

  @input_bytes - @output_bytes
}

pub type Problem = no_levels | repeated_level | unknown_level | negative_time | total_too_large

Problem is Shown {
  fn text(self) -> Text {
    match self {
      :no_levels => "a chooser needs at least one level"
      :repeated_level => "a level is listed twice"
      :unknown_level => "that level isn't one of this chooser's"
      :negative_time => "a timing is negative"
      :total_too_large => "a total of bytes no longer fits in an Int"
    }
  }
}

// Serves one compressor, or a pool of them, that feeds one link. A Level is whatever names an
// effort to your compressor, such as an Int, a Text or a variant of your own.
pub type Chooser<Level: Owned + Copy + Equal> {
  levels: List<Level>,
  options: Options,
  pub readonly workers: Workers,
  profiles: Map<Text, Profile>,
  internal readonly blocks_chosen: Count,
  internal readonly backlog: Backlog,
  internal readonly link: Meter,
  // Every block that was reported, of any kind and at any level.
  internal readonly recent_blocks: Meter,
  pub readonly totals: Totals,
}
  claim not @levels.is_empty()
  claim every at in 0..@levels.size {
    every earlier in 0..at { @levels[earlier] != @levels[at] }
  }
  claim every _, learned in @profiles { learned.level_count() == @levels.size }
  claim every _, learned in @profiles { learned.options == @options }
  // No report can keep the next trial from replacing what's known.
  claim every _, learned in @profiles {
    every found in learned.findings { found.newest <= @blocks_chosen }
  }
  claim @backlog.is_numbered_up_to(@blocks_chosen)
  claim every pub method { @levels == old @levels and @options == old @options }
  claim every pub method except [set_workers] { @workers == old @workers }
  claim every pub method except [record_block] { @totals == old @totals }
  claim every pub method except [record_block] { identical(@recent_blocks, old @recent_blocks) }
  claim every pub method except [record_block] {
    every kind: Text {
      every level in @levels { @knows_the_same(old self, kind, level) }
    }
  }
  claim every pub method except [record_send] { identical(@link, old @link) }
  claim every pub method except [choose] { @blocks_chosen == old @blocks_chosen }
  claim every pub method except [choose, record_block] { identical(@backlog, old @backlog) }
  claim every pub method except [choose] {
    every kind: Text { @has_same_counts(old self, kind) }
  }
  claim every pub method except [mark_compressed, unmark_compressed] {
    every kind: Text { @is_marked(kind) == (old self).is_marked(kind) }
  }

// List the levels from the least effort to the most. Leave out passing through, which is built in.
pub fn Chooser.new(
  take levels: List<Level>,
  options: Options = Options {},
  workers: Workers = 1,
) -> Chooser<Level> fails Problem {
  claim fails == (levels.is_empty() or any at, level in levels { levels[..at].has(level) })
  claim if succeeds {
    result.was_made_with(levels, options)
      and result.workers == workers
      and result.profiles.is_empty()
  }

  claim if succeeds {
    result.totals.input_bytes == 0 and result.totals.output_bytes == 0
  }

  if levels.is_empty() { fail :no_levels }
  for at, level in levels {
    if levels[..at].has(level) { fail :repeated_level }
  }

  Chooser {
    levels,
    options,
    workers,
    profiles: Map(),
    blocks_chosen: 0,
    backlog: Backlog(),
    link: Meter(),
    recent_blocks: Meter(),
    totals: Totals {},
  }
}

// Says how many blocks can be compressed at once from now on, including those already queued.
pub fn Chooser.set_workers(edit self, workers: Workers) {
  claim identical(self, Chooser { ..old self, workers })

  @workers = workers
}

// Says that a kind is already compressed. It then counts as incompressible and gets no trials,
// except while some level is known to save enough on it. Blocks that have had their choice keep it.
pub fn Chooser.mark_compressed(edit self, kind: Str) {
  claim @has_set_mark(old self, kind, true)
  claim if (old self).is_marked(kind) { @is_same_as(old self) }

  @profile_for(kind).is_marked = true
}

// Takes a kind's mark off, if it has one, so that its trials start again.
pub fn Chooser.unmark_compressed(edit self, kind: Str) {
  claim @has_set_mark(old self, kind, false)
  claim if not (old self).is_marked(kind) { identical(self, old self) }

  if edit @profiles.get(kind) is some(learned) { learned.is_marked = false }
}

// Chooses the level for the next block, which is then taken to have joined the processor's queue.
pub fn Chooser.choose(edit self, kind: Str, size: Size, queues: Queues) -> Choice<Level> {
  claim result.kind == kind and result.size == size
  claim result.number == @blocks_chosen
  claim @blocks_chosen == min(old @blocks_chosen + 1, Int.max_value())
  claim if result.reason is not :trial {
    every other: Level? { (old self).prefers(result.level, other, kind, size, queues) }
  }

  claim if (old self).is_incompressible(kind) { result.level is none or result.reason is :trial }
  claim if result.reason is not :trial {
    (result.reason is :incompressible) == (old self).is_incompressible(kind)
  }

  claim if (old self).mark_holds(kind) { result.level is none and result.reason is :incompressible }

  // No trial comes before its interval, and one that's overdue only gives way to less effort, or to
  // a mark that holds.
  claim if result.reason is :trial {
    result.level is some(level)
      and @levels.has(level)
      and (old self).schedule(kind, level).allows_trial(size, @exact_gap())
  }

  claim every at, level in @levels {
    if not (old self).mark_holds(kind)
        and (old self).schedule(kind, level).is_overdue(size, @exact_gap()) {
      result.reason is :trial and result.level is some(tried) and @levels[..at + 1].has(tried)
    }
  }

  // The whole block counts toward this kind's retests, and toward no other's.
  claim every level in @levels {
    @schedule(kind, level).has_counted(
      (old self).schedule(kind, level),
      size,
      result.level == level,
      result.reason is :trial,
      (old self).mark_holds(kind),
      @exact_gap(),
    )
  }

  claim every other: Text { other == kind or @has_same_counts(old self, other) }

  // The block joins the queue at its chosen level's price, or else at that of recent blocks.
  claim @backlog.has_pushed(
    old @backlog,
    result.number,
    size,
    @expected_work(kind, size, result.level) else Work.measured_by(@recent_blocks, size),
    result.level is not none,
    queues.processor,
  )

  waits = @waits(queues)
  edit learned = @profile_for(kind)
  decision = learned.decide(size, waits, @link)
  proof choice_is_preferred(old self, learned, decision, kind, size, queues)
  learned.note_decision(decision, size, @link)

  work = learned.work(decision.effort, size) else Work.measured_by(@recent_blocks, size)
  @blocks_chosen = @blocks_chosen.saturating_add(1)
  @backlog.push(@blocks_chosen, size, work, decision.effort is not none, queues.processor)
  level = @level_at(decision.effort)
  Choice { kind, size, level, reason: decision.reason, number: @blocks_chosen }
}

// Call this once for each block, even one that was passed through. `took` is the time that its
// worker spent compressing it, and not the time that it waited in a queue. If the block is still in
// the processor's queue, it's then taken to be finished, and to be waiting its turn for the link.
pub fn Chooser.record_block(edit self, choice: Choice<Level>, output: Size, took: Duration)
    fails Problem {
  spec input_total = old @totals.input_bytes + choice.size
  spec output_total = old @totals.output_bytes + output
  spec is_known = choice.level is not some(level) or (old @levels).has(level)

  claim succeeds == (is_known and took >= 0s and max(input_total, output_total) <= Int.max_value())
  claim if fails { identical(self, old self) }
  claim if succeeds {
    @totals.input_bytes == input_total
      and @totals.output_bytes == output_total
      and @totals.bytes_saved() == (old @totals).bytes_saved() + choice.size - output
  }

  claim if succeeds { @backlog.has_finished(old @backlog, choice.number, output) }

  // Every block counts toward the bottleneck, even one that was passed through.
  claim if succeeds {
    @recent_blocks.has_added(old @recent_blocks, choice.size, output, took, :promptly)
  }

  // The report adds to what's known of its kind and level. A trial's replaces that, unless a later
  // block is part of it.
  claim if succeeds and choice.level is some(level) {
    known = (old self).found(choice.kind, level)
    number = min(choice.number, @blocks_chosen)
    before = if choice.reason is :trial and number >= known.newest { Findings() } else { known }
    @found(choice.kind, level)
      .has_added(before, number, choice.size, output, took, @options.min_savings_percent)
  }

  // It says nothing about any other kind or level.
  claim every kind: Text {
    every level in @levels {
      (kind == choice.kind and choice.level == level) or @knows_the_same(old self, kind, level)
    }
  }

  effort = @effort_of(choice.level)
  if took < 0s { fail :negative_time }
  input_bytes = @totals.input_bytes.checked_add(choice.size) else fail :total_too_large
  output_bytes = @totals.output_bytes.checked_add(output) else fail :total_too_large

  @totals = Totals { input_bytes, output_bytes }
  @recent_blocks.add(choice.size, output, took, :promptly)
  @backlog.finish(choice.number, output)
  if effort is some(used) {
    turn = Turn(choice.number, @blocks_chosen)
    report = Report { turn, is_trial: choice.reason is :trial, input: choice.size, output, took }
    @profile_for(choice.kind).learn(used, report)
  }
}

// Reports that the link sent `bytes` while it was busy for `took`. Leave out the time that it had
// nothing to send. The bytes needn't be a whole block.
pub fn Chooser.record_send(edit self, bytes: Size, took: Duration) fails Problem {
  claim fails == (took < 0s)
  claim if fails { identical(self, old self) }
  claim if succeeds { @link.has_added(old @link, bytes, bytes, took, :promptly) }

  if took < 0s { fail :negative_time }
  @link.add(bytes, bytes, took, :promptly)
}

// Predicts how long from now a worker and the link will next be free.
pub fn Chooser.waits(self, queues: Queues) -> Waits {
  claim result == @backlog.expected_waits(queues, @link, @recent_blocks, @workers)

  @backlog.waits(queues, @link, @recent_blocks, @workers)
}

// Predicts how the next block would fare at a level, or passed through if `level` is none. Returns
// none if that level hasn't been measured on this kind.
pub fn Chooser.predict(self, kind: Str, size: Size, queues: Queues, level: Level?) -> Prediction? {
  claim if @expected_work(kind, size, level) is some(work) {
    result == pipeline.predict(work, @waits(queues), @link)
  } else {
    result is none
  }

  effort = @effort_of(level) catch _ { return none }
  waits = @waits(queues)
  if effort is none {
    return pipeline.predict(Work.passed_through(size), waits, @link)
  }

  (try @profiles.get(kind)).predict(effort, size, waits, @link)
}

// Whether no level is known to save `min_savings_percent` on this kind, and either it's marked or
// every level has been measured on it.
pub fn Chooser.is_incompressible(self, kind: Str) -> Bool {
  claim result
    == (@mark_holds(kind) or every level in @levels { @found(kind, level).saves_too_little() })

  @profiles.get(kind) is some(learned) and learned.is_incompressible()
}

// Says which side recent blocks needed for longer, or `:balanced` if neither needed over a quarter
// more than the other. The processor's time is shared among the present number of workers. Returns
// none until both a block and a send have been reported with some bytes in them.
pub fn Chooser.bottleneck(self) -> Bottleneck? {
  spec compressing = @recent_blocks.micros / @recent_blocks.input / F64(@workers)
  spec sending = @recent_blocks.output / @recent_blocks.input * (@link.micros / @link.input)

  claim (result is not none) == (@recent_blocks.is_measured() and @link.is_measured())
  claim if result is some(:processor) { compressing > sending * 1.25 }
  claim if result is some(:link) { sending > compressing * 1.25 }
  claim if result is some(:balanced) {
    not (compressing > sending * 1.25 or sending > compressing * 1.25)
  }

  bottleneck.find(@recent_blocks, @link, @workers)
}

// A kind gets its profile when it's first marked, chosen for or reported on.
fn Chooser.profile_for(edit self, kind: Str) -> edit Profile {
  @profiles.get_or_insert_by(kind, () => Profile(@levels.size, @options))
}

fn Chooser.effort_of(self, level: Level?) -> Effort? fails Problem {
  claim if succeeds and result is some(effort) { effort < @levels.size }

  named = level else return none
  effort = @levels.find(named) else fail :unknown_level
  effort
}

fn Chooser.level_at(self, effort: Effort?) -> Level? {
  require if effort is some(chosen) { chosen < @levels.size }

  @levels[try effort]
}

// The claims above are written in terms of these definitions, which are never compiled.

internal spec fn Chooser.was_made_with(self, levels: [Level], options: Options) -> Bool {
  @levels == levels and @options == options
}

// The bytes that must pass between a level's trials, for each byte of the earlier one.
internal spec fn Chooser.exact_gap(self) -> Int { @options.retest_interval * @levels.size }

internal spec fn Chooser.schedule(self, kind: Str, level: Level) -> Schedule {
  learned = @profiles.get(kind) else return Schedule()
  effort = @levels.find(level) else return Schedule()
  learned.scheduler.schedules[effort]
}

internal spec fn Chooser.is_marked(self, kind: Str) -> Bool {
  @profiles.get(kind) is some(learned) and learned.is_marked
}

internal spec fn Chooser.mark_holds(self, kind: Str) -> Bool {
  @is_marked(kind) and every level in @levels { not @found(kind, level).saves_enough() }
}

// A kind that hasn't been seen is treated like one of which nothing is known.
spec fn Chooser.profile_of(self, kind: Str) -> Profile {
  @profiles.get(kind) else Profile(@levels.size, @options)
}

// Whether two choosers know just the same, and have the same marks.
internal spec fn Chooser.is_same_as(self, other: Chooser<Level>) -> Bool {
  identical(self, Chooser { ..other, profiles: @profiles })
    and every kind: Text { identical(@profile_of(kind), other.profile_of(kind)) }
}

// Whether this is `before` with one kind's mark on or off, and with nothing else changed.
spec fn Chooser.has_set_mark(self, before: Chooser<Level>, kind: Str, is_on: Bool) -> Bool {
  @is_marked(kind) == is_on
    and identical(@profile_of(kind).findings, before.profile_of(kind).findings)
    and identical(@profile_of(kind).scheduler, before.profile_of(kind).scheduler)
    and identical(self, Chooser { ..before, profiles: @profiles })
    and every other: Text {
      other == kind or identical(@profiles.get(other), before.profiles.get(other))
    }
}

internal spec fn Chooser.found(self, kind: Str, level: Level) -> Findings {
  learned = @profiles.get(kind) else return Findings()
  effort = @levels.find(level) else return Findings()
  learned.findings[effort]
}

// A block is expected to go as its own kind and level have, in proportion to its size.
spec fn Chooser.expected_work(self, kind: Str, size: Size, level: Level?) -> Work? {
  named = level else return Work { compress_micros: 0.0, output: F64(size) }
  found = @found(kind, named)
  sums = found.meter
  if not sums.is_measured() { return none }
  Work {
    compress_micros: F64(size) * (sums.micros / sums.input),
    output: if found.saves_enough() { F64(size) * (sums.output / sums.input) } else { F64(size) },
  }
}

// Whether all that reports have shown of one level on one kind is as it was.
spec fn Chooser.knows_the_same(self, before: Chooser<Level>, kind: Str, level: Level) -> Bool {
  identical(@found(kind, level), before.found(kind, level))
    and identical(@schedule(kind, level).doubt, before.schedule(kind, level).doubt)
}

spec fn Chooser.has_same_counts(self, before: Chooser<Level>, kind: Str) -> Bool {
  every level in @levels {
    @schedule(kind, level).has_same_counts(before.schedule(kind, level))
  }
}

// Whether `level` is predicted to deliver the block sooner than `other`, or as soon and with no
// more effort. A level without a prediction is never preferred.
spec fn Chooser.prefers(
  self,
  level: Level?,
  other: Level?,
  kind: Str,
  size: Size,
  queues: Queues,
) -> Bool {
  ours = @predict(kind, size, queues, level) else return false
  theirs = @predict(kind, size, queues, other) else return true
  if ours.delivery != theirs.delivery { return ours.delivery < theirs.delivery }
  chosen = level else return true
  rival = other else return false
  every at, each in @levels {
    if each == rival { @levels[..at + 1].has(chosen) }
  }
}

// Carries what a Profile shows about efforts over to the user's levels.
proof fn choice_is_preferred<Level: Owned + Copy + Equal>(
  chooser: Chooser<Level>,
  learned: Profile,
  decision: Decision,
  kind: Str,
  size: Size,
  queues: Queues,
) {
  require if decision.effort is some(effort) { effort < chooser.levels.size }
  require identical(learned, chooser.profile_of(kind))
  require if decision.reason is not :trial {
    learned.is_earliest(decision.effort, size, chooser.waits(queues), chooser.link)
  }

  claim if decision.reason is not :trial {
    every other: Level? {
      chooser.prefers(chooser.level_at(decision.effort), other, kind, size, queues)
    }
  }

  if decision.reason is :trial { return }
  spec waits = chooser.waits(queues)
  spec level = chooser.level_at(decision.effort)

  // A level's prediction is its effort's, both for the chosen one and for each rival.
  prove chooser.predict(kind, size, queues, level)
    == learned.predict(decision.effort, size, waits, chooser.link)
  prove every other: Level? { chooser.prefers(level, other, kind, size, queues) } by {
    if other is some(named) and chooser.levels.find(named) is some(effort) {
      prove chooser.predict(kind, size, queues, other)
        == learned.predict(effort, size, waits, chooser.link)
    }
  }
}
