// Laws that span several calls, or compare a chooser's answers before and after one. The first two
// make any list of calls on a new Chooser, and each of the others makes a few particular calls.
// The package's users can't import this file.

import ./backlog
import ./findings { Findings, shrank }
import ./meter { Fading, Meter }
import ./pipeline { elapsed }
import ./schedule { Schedule }
import ./shrinkorsend { Choice, Chooser, Count, Options, Prediction, Queues, Waits, Workers }

// A report needn't match a choice, so it can be late, repeated, lost or made up.
pub type Call =
  | choose(Text, Size, Queues)
  | record_block(Choice<Int>, Size, Duration)
  | record_send(Size, Duration)
  | set_workers(Workers)
  | mark_compressed(Text)
  | unmark_compressed(Text)

// A choice, and whether its kind was both marked and called incompressible just before it.
pub data Chosen { choice: Choice<Int>, mark_holds: Bool }

// Trials neither crowd out real work nor stop for good, except while a mark holds. This is so for
// any `kind` and `level`.
pub fn trials_keep_pace(
  levels: List<Int>,
  options: Options,
  calls: [Call],
  kind: Text,
  level: Int,
) -> List<Chosen> {
  require levels.has(level)

  spec gap = options.retest_interval * levels.size

  claim if succeeds { tally(result, kind, level).is_within_share(gap) }
  claim if succeeds { not tally(result, kind, level).is_outsized(gap) }
  claim if succeeds { not tally(result, kind, level).is_neglected(gap) }

  var chooser = Chooser<Int>.new(levels, options), choices = List<Chosen>(), marks = Set<Text>()
  for call in calls {
    invariant marks.has(kind) == chooser.is_marked(kind)
    invariant tally(choices, kind, level).agrees_with(chooser.schedule(kind, level), gap)

    match call {
      :choose(name, size, queues) => {
        spec seen = tally(choices, kind, level)
        spec before = chooser.schedule(kind, level)
        mark_holds = marks.has(name) and chooser.is_incompressible(name)
        chosen = Chosen { choice: chooser.choose(name, size, queues), mark_holds }
        spec after = chooser.schedule(kind, level)
        prove if name == kind { seen.after(chosen, level).agrees_with(after, gap) } by {
          still_agrees(seen, chosen, level, before, after, gap)
        }

        choices.push(chosen)
      }
      :record_block(choice, output, took) => chooser.record_block(choice, output, took) catch _ {}
      :record_send(bytes, took) => chooser.record_send(bytes, took) catch _ {}
      :set_workers(workers) => chooser.set_workers(workers)
      :mark_compressed(name) => {
        chooser.mark_compressed(name)
        marks.add(name)
      }
      :unmark_compressed(name) => {
        chooser.unmark_compressed(name)
        marks.swap_remove(name)
      }
    }
  }

  choices
}

// How one kind's blocks have been shared out, as one level sees it.
spec data Tally {
  all_bytes: Int = 0,
  // The bytes of the level's latest trial, and of all those before it.
  last_trial: Int = 0,
  earlier_trials: Int = 0,
  // The bytes of the trial before the latest, and the kind's from then to the end of the latest.
  previous_trial: Int = 0,
  last_interval: Int = 0,
  // The bytes since its latest trial that went to this level, and those that didn't.
  used: Int = 0,
  skipped: Int = 0,
  // The size of the largest block since its latest trial.
  largest: Int = 0,
  // The part of `used` that was in blocks of at least a quarter of the largest until then.
  used_on_large: Int = 0,
  // The latest block wasn't empty, no mark held, and yet no level was tried on it.
  missed_a_chance: Bool = false,
}

spec fn tally(choices: [Chosen], kind: Str, level: Int) -> Tally {
  chosen = choices.last() else return Tally {}
  before = tally(choices[..choices.size - 1], kind, level)
  if chosen.choice.kind == kind { before.after(chosen, level) } else { before }
}

spec fn Tally.after(self, chosen: Chosen, level: Int) -> Tally {
  choice = chosen.choice
  size = choice.size
  is_trial = choice.reason is :trial
  next = Tally {
    ..self,
    all_bytes: @all_bytes + size,
    largest: max(@largest, size),
    missed_a_chance: size > 0 and not is_trial and not chosen.mark_holds,
  }

  if choice.level != level { return Tally { ..next, skipped: @skipped + size } }
  if not is_trial {
    large = if 4 * size >= next.largest { size } else { 0 }
    return Tally { ..next, used: @used + size, used_on_large: @used_on_large + large }
  }

  Tally {
    all_bytes: next.all_bytes,
    last_trial: size,
    earlier_trials: @earlier_trials + @last_trial,
    previous_trial: @last_trial,
    last_interval: @used + @skipped + size,
  }
}

// Apart from its latest, a level's trials have had at most one in `gap` of the kind's bytes.
spec fn Tally.is_within_share(self, gap: Int) -> Bool { gap * @earlier_trials <= @all_bytes }

// The latest trial followed one that wasn't tiny, and got over 4 in `gap` of the bytes since then.
// Every trial is the latest of some run, so ruling this out covers them all.
spec fn Tally.is_outsized(self, gap: Int) -> Bool {
  @previous_trial >= 4096 and gap * @last_trial > 4 * @last_interval
}

// A block could have been its trial, and left it over 1000 intervals behind, allowing for its use
// on large blocks. Small ones are no excuse, since they barely change what's known of it. The
// counts stop at the largest Int, so nothing is claimed of a kind that has had more bytes.
spec fn Tally.is_neglected(self, gap: Int) -> Bool {
  @missed_a_chance
    and @skipped - gap * @used_on_large > 1000 * gap * @last_trial
    and (@last_trial < 4096 or 4 * (@skipped - gap * @used_on_large) > 1000 * gap * @largest)
    and @all_bytes <= Int.max_value()
}

// The chooser's own count is neither too high for the trials that it made, nor too low.
spec fn Tally.agrees_with(self, schedule: Schedule, gap: Int) -> Bool {
  schedule.trial_size == @last_trial
    and schedule.largest_since == @largest
    and schedule.bytes_since <= min(@all_bytes - gap * @earlier_trials, @all_bytes)
    and (schedule.bytes_since >= @skipped - gap * @used_on_large or @all_bytes > Int.max_value())
    and schedule.bytes_since <= @used + @skipped
    and not @is_outsized(gap)
    and not @is_neglected(gap)
}

proof fn still_agrees(
  seen: Tally,
  chosen: Chosen,
  level: Int,
  before: Schedule,
  after: Schedule,
  gap: Int,
) {
  spec choice = chosen.choice

  require seen.agrees_with(before, gap) and gap >= 0
  require after.has_counted(
    before,
    choice.size,
    choice.level == level,
    choice.reason is :trial,
    chosen.mark_holds,
    gap,
  )
  require if choice.reason is :trial and choice.level == level {
    before.allows_trial(choice.size, gap)
  }

  require if not chosen.mark_holds and before.is_overdue(choice.size, gap) {
    choice.reason is :trial
  }

  claim seen.after(chosen, level).agrees_with(after, gap)
}

// `blocks_chosen` is how many blocks had been chosen for when the report came.
pub data Reported { choice: Choice<Int>, output: Size, blocks_chosen: Count }

// The reports of blocks that a chooser accepted, whether the calls left one kind marked, and what
// the chooser then said of it.
pub data Verdict { reports: List<Reported>, is_marked: Bool, is_incompressible: Bool }

// Whether a kind is incompressible follows from its mark and the sizes that were reported. The case
// that's left open is a level whose reports disagree, which the model in tests/ covers.
pub fn verdict_follows_reports(
  levels: List<Int>,
  options: Options,
  calls: [Call],
  kind: Text,
) -> Verdict {
  spec least = options.min_savings_percent

  claim if succeeds
      and result.is_marked
      and every level in levels { not evidence(result.reports, kind, level, least).any_shrank } {
    result.is_incompressible
  }

  claim if succeeds and every level in levels {
    evidence(result.reports, kind, level, least).is_all_against()
  } {
    result.is_incompressible
  }

  // Marked or not, no kind loses the savings that all of a level's blocks have shown.
  claim if succeeds and result.is_incompressible {
    every level in levels {
      not evidence(result.reports, kind, level, least).is_all_in_favor()
    }
  }

  claim if succeeds and result.is_incompressible and not result.is_marked {
    every level in levels {
      evidence(result.reports, kind, level, least).is_partly_against()
    }
  }

  var chooser = Chooser<Int>.new(levels, options), reports = List<Reported>(), blocks_chosen = 0
  var is_marked = false
  for call in calls {
    invariant is_marked == chooser.is_marked(kind)
    invariant blocks_chosen == chooser.blocks_chosen
    invariant every level in levels {
      evidence(reports, kind, level, least).agrees_with(chooser.found(kind, level))
    }

    match call {
      :choose(name, size, queues) => blocks_chosen = chooser.choose(name, size, queues).number
      :record_block(choice, output, took) => {
        chooser.record_block(choice, output, took) catch _ { continue }
        reports.push(Reported { choice, output, blocks_chosen })
      }
      :record_send(bytes, took) => chooser.record_send(bytes, took) catch _ {}
      :set_workers(workers) => chooser.set_workers(workers)
      :mark_compressed(name) => {
        chooser.mark_compressed(name)
        if name == kind { is_marked = true }
      }
      :unmark_compressed(name) => {
        chooser.unmark_compressed(name)
        if name == kind { is_marked = false }
      }
    }
  }

  Verdict { reports, is_marked, is_incompressible: chooser.is_incompressible(kind) }
}

// What one level's reports on one kind have shown, from that of its latest trial on. A trial
// that's reported after a later block counts like any other block.
spec data Evidence {
  any_had_bytes: Bool = false,
  any_shrank: Bool = false,
  all_shrank: Bool = true,
  newest: Int = 0,
}

spec fn evidence(reports: [Reported], kind: Str, level: Int, least: Int) -> Evidence {
  report = reports.last() else return Evidence {}
  choice = report.choice
  earlier = evidence(reports[..reports.size - 1], kind, level, least)
  if choice.kind != kind or choice.level != level { return earlier }
  number = min(choice.number, report.blocks_chosen)
  before = if choice.reason is :trial and number >= earlier.newest { Evidence {} } else { earlier }
  did_shrink = shrank(choice.size, report.output, least)
  Evidence {
    any_had_bytes: before.any_had_bytes or choice.size > 0,
    any_shrank: before.any_shrank or did_shrink,
    all_shrank: before.all_shrank and did_shrink,
    newest: max(earlier.newest, number),
  }
}

spec fn Evidence.is_all_against(self) -> Bool { @any_had_bytes and not @any_shrank }

spec fn Evidence.is_all_in_favor(self) -> Bool { @any_had_bytes and @all_shrank }

spec fn Evidence.is_partly_against(self) -> Bool { @any_had_bytes and not @all_shrank }

spec fn Evidence.agrees_with(self, found: Findings) -> Bool {
  found.meter.is_measured() == @any_had_bytes
    and found.newest == @newest
    and (@any_shrank or found.is_against())
    and (not @all_shrank or found.is_in_favor())
}

// A delivery that's predicted with fewer workers is never longer with more, and nor is a wait.
pub fn more_workers_never_delay(
  edit chooser: Chooser<Int>,
  more: Workers,
  kind: Text,
  size: Size,
  queues: Queues,
  level: Int?,
) {
  require more >= chooser.workers

  claim chooser.workers == more
  claim chooser.waits(queues).processor <= (old chooser).waits(queues).processor
  claim chooser.waits(queues).link <= (old chooser).waits(queues).link
  claim if (old chooser).predict(kind, size, queues, level) is some(before) {
    chooser.predict(kind, size, queues, level) is some(after) and after.delivery <= before.delivery
  }

  proof backlog.waits_are_no_longer(
    chooser.backlog, queues, chooser.link, chooser.recent_blocks, chooser.workers, more,
  )
  chooser.set_workers(more)
}

// Every answer comes from the chooser alone, so none changes if the chooser doesn't.
pub fn changing_workers_back(edit chooser: Chooser<Int>, meanwhile: Workers) {
  claim identical(chooser, old chooser)

  workers = chooser.workers
  chooser.set_workers(meanwhile)
  chooser.set_workers(workers)
}

// Whichever kind's mark is put on or taken off, every prediction stays as it was.
pub fn marks_change_no_prediction(
  edit chooser: Chooser<Int>,
  marked: Text,
  is_on: Bool,
  kind: Text,
  size: Size,
  queues: Queues,
  level: Int?,
) {
  claim chooser.waits(queues) == (old chooser).waits(queues)
  claim chooser.predict(kind, size, queues, level)
    == (old chooser).predict(kind, size, queues, level)

  if is_on { chooser.mark_compressed(marked) } else { chooser.unmark_compressed(marked) }
}

// If the kind had no mark, all that the chooser knows is as it was, and so are its answers. The law
// above covers waits and predictions, and later choices are left to the model in tests/.
pub fn taking_a_mark_straight_off(edit chooser: Chooser<Int>, marked: Text, kind: Text) {
  spec before = old chooser
  spec was_unmarked = not before.is_marked(marked)

  claim if was_unmarked { chooser.is_same_as(before) }
  claim chooser.totals == before.totals and chooser.bottleneck() == before.bottleneck()
  claim if was_unmarked {
    chooser.is_incompressible(kind) == before.is_incompressible(kind)
  }

  chooser.mark_compressed(marked)
  chooser.unmark_compressed(marked)
}

// Sizes up to a terabyte, and microseconds up to 12 days.
pub type Modest = Int where 1 <= it <= 1 << 40

// One trial is enough to price a block of any other size, whatever earlier blocks showed.
pub fn compress_time_follows_trial(
  edit chooser: Chooser<Int>,
  kind: Text,
  level: Int,
  number: Count,
  input: Modest,
  output: Size,
  micros: Modest,
  size: Modest,
  queues: Queues,
) -> Prediction? {
  require size * i128(micros) <= i128(input) << 40

  spec is_newest = number >= (old chooser).found(kind, level).newest

  claim if succeeds and is_newest {
    result is some(prediction) and is_scaled(prediction.compress_time, micros, size, input)
  }

  trial = Choice { kind, size: input, level, reason: :trial, number }
  chooser.record_block(trial, output, micros * 1us)
  spec sums = chooser.found(kind, level).meter
  prove if is_newest {
    identical(sums.input, F64(input)) and identical(sums.micros, F64(micros))
  } by {
    first_sample_is_exact(sums, input, output, micros, :by_share)
  }

  proof scaling_is_close(micros, size, input)
  chooser.predict(kind, size, queues, level)
}

// The first send is enough to price both the link's queue and a block that's passed through.
pub fn link_times_follow_send(
  levels: List<Int>,
  kind: Text,
  sent: Modest,
  micros: Modest,
  size: Modest,
) -> (Waits, Prediction?) {
  require size * i128(micros) <= i128(sent) << 40

  claim if succeeds {
    result.0.processor == 0s and is_scaled(result.0.link, micros, size, sent)
  }

  claim if succeeds {
    result.1 is some(prediction) and is_scaled(prediction.send_time, micros, size, sent)
  }

  var chooser = Chooser<Int>.new(levels)
  chooser.record_send(sent, micros * 1us)
  proof first_sample_is_exact(chooser.link, sent, sent, micros, :promptly)
  proof scaling_is_close(micros, size, sent)
  proof backlog.link_queue_alone(chooser.link, size)
  (chooser.waits(Queues { link: size }), chooser.predict(kind, size, Queues {}, none))
}

// Whether `time` is within a microsecond of `micros` × `size` / `measured`, in exact arithmetic.
spec fn is_scaled(time: Duration, micros: Int, size: Int, measured: Int) -> Bool {
  (time.micros() * measured - micros * size).abs() <= measured
}

proof fn first_sample_is_exact(
  sums: Meter,
  input: Modest,
  output: Size,
  micros: Modest,
  fading: Fading,
) {
  require sums.has_added(Meter(), input, output, micros * 1us, fading)
  claim identical(sums.input, F64(input)) and identical(sums.micros, F64(micros))
}

proof fn scaling_is_close(micros: Modest, size: Modest, measured: Modest) {
  require size * micros <= measured << 40
  claim is_scaled(elapsed(F64(size) * (F64(micros) / F64(measured))), micros, size, measured)

  spec scaled = F64(size) * (F64(micros) / F64(measured))
  prove F64(size) * F64(micros) <= F64(measured) * 1.2e12
  prove 0.0 <= scaled <= 2e12
}
