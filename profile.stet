// What has been learned about one kind of content, and the choice that follows from it.
// An effort of 0 passes a block through, and the user's levels count up from 1.

import ./meter { Meter }
import ./pipeline { Prediction, Waits, Work }

pub type Percent = Int where 0 <= it <= 100

pub data Options {
  // A level that saves less than this on a kind is taken to save nothing.
  min_savings_percent: Percent = 2,
}

pub type Reason = earliest | incompressible | trial

pub data Decision { effort: Size, reason: Reason }

type Level { meter: Meter = Meter(), was_tried: Bool = false }

pub type Profile { levels: List<Level>, options: Options }

pub fn Profile.new(level_count: Size, options: Options) -> Profile {
  Profile { levels: List.filled(level_count, Level {}), options }
}

// Every level has been measured, and none of them saves enough to count.
pub fn Profile.is_incompressible(self) -> Bool {
  @levels.all(level => level.meter.is_measured() and not @saves_enough(level))
}

fn Profile.saves_enough(self, level: Level) -> Bool {
  level.meter.saves(@options.min_savings_percent)
}

// Returns none for a level that hasn't been measured on this kind.
pub fn Profile.work(self, effort: Size, size: Size) -> Work? {
  if effort == 0 { return Work.passed_through(size) }
  level = try @levels.get(effort - 1)
  if not level.meter.is_measured() { return none }
  work = Work.measured_by(level.meter, size)

  // This is why passing an incompressible kind through is also the earliest way to deliver it.
  if @saves_enough(level) { work } else { Work { ..work, output: F64(size) } }
}

pub fn Profile.predict(self, effort: Size, size: Size, waits: Waits, link: Meter) -> Prediction? {
  pipeline.predict(try @work(effort, size), waits, link)
}

pub fn Profile.decide(self, size: Size, waits: Waits, link: Meter) -> Decision {
  if size > 0 and @levels.find_where(level => not level.was_tried) is some(at) {
    return Decision { effort: at + 1, reason: :trial }
  }

  if @is_incompressible() { return Decision { effort: 0, reason: :incompressible } }
  Decision { effort: @earliest(size, waits, link), reason: :earliest }
}

fn Profile.earliest(self, size: Size, waits: Waits, link: Meter) -> Size {
  var best = 0, soonest = pipeline.predict(Work.passed_through(size), waits, link).delivery
  for effort in 1..@levels.size + 1 {
    if @predict(effort, size, waits, link) is some(prediction) and prediction.delivery < soonest {
      best = effort
      soonest = prediction.delivery
    }
  }

  best
}

pub fn Profile.note_decision(edit self, decision: Decision) {
  if decision.reason is :trial { @levels[decision.effort - 1].was_tried = true }
}

pub fn Profile.learn(edit self, effort: Size, input: Size, output: Size, took: Duration) {
  require 1 <= effort <= @levels.size

  @levels[effort - 1].meter.add(input, output, took)
}
