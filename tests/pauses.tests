import random
import shrinkorsend { Choice, Chooser, Options, Queues }
import ./helpers { busy_link, idle, next_retest, trial_numbers }
import ./one_level { after_one_trial, halve_blocks, slowly }

// Blocks of 64 kB take 160 µs to compress, apart from those that take a second.
fn send_with_pauses(count: Size, is_paused: fn(Int) -> Bool) -> List<Choice<Text>> {
  halve_blocks(count, _ => 64_000, choice => if is_paused(choice.number) { 1s } else { 160us })
}

test "after one pause, a good level is back in use within a few dozen blocks" {
  choices = send_with_pauses(10_000, number => number == 100)
  expect trial_numbers(choices) == [1, 133]
  expect choices[100..132].all(choice => choice.level is none)
  expect choices[133..].all(choice => choice.level == "half" and choice.reason == :earliest)
}

test "a level that really has slowed gets just one early retest" {
  expect trial_numbers(send_with_pauses(40_000, number => number >= 100)) == [1, 133, 32_134]
}

// The trials among blocks of 10 kB, if the first retest takes this long and not 950 µs.
fn trials_with_retest(count: Size, took: Duration) -> List<Int> {
  trial_numbers(
    halve_blocks(
      count,
      _ => 10_000,
      choice => {
        if choice.number == 322 { took } else { slowly(choice) }
      },
    )
  )
}

test "a retest's report is sudden if it took more than ten times as long, and not just ten" {
  expect trials_with_retest(700, 9501us) == [1, 322, 643]
  expect trials_with_retest(3362, 9500us) == [1, 322]
}

test "a pause in a level's first trial is believed" {
  expect trial_numbers(send_with_pauses(40_000, number => number == 1)) == [1, 32_002]
}

test "a report isn't sudden if its level was known to take no time at all" {
  choices =
    halve_blocks(200, _ => 10_000, choice => if choice.number == 1 { 0s } else { slowly(choice) })
  expect choices[1].level == "half" and choices[1].reason == :earliest
  expect trial_numbers(choices) == [1, 195]
}

test "a report can be sudden if its level was known to take even a microsecond" {
  choices =
    halve_blocks(40, _ => 10_000, choice => if choice.number == 1 { 1us } else { slowly(choice) })
  expect trial_numbers(choices) == [1, 35]
}

// A long queue for the link makes the level worth using.
fn use_level(edit chooser: Chooser<Text>) -> Choice<Text> {
  choice = chooser.choose("text", 10_000, Queues { link: 1 << 40 })
  expect choice.level == "half" and choice.reason == :earliest
  choice
}

test "the speed from before the first sudden report is used until a retest is reported" {
  var chooser = after_one_trial()
  for took in [1s, 100s] { chooser.record_block(use_level(edit chooser), 5000, took) }
  for wait in [320, 320, 321] { expect next_retest(edit chooser).blocks_before == wait }
}

test "the present speed is used if it has become the quicker" {
  var chooser = after_one_trial()
  chooser.record_block(use_level(edit chooser), 5000, 1s)
  for _ in 0..200 { chooser.record_block(use_level(edit chooser), 5000, 150us) }
  expect next_retest(edit chooser).blocks_before == 64
}

test "the retest that settles the matter is never sudden itself" {
  var chooser = after_one_trial()
  for took in [10ms, 24h] {
    chooser.record_block(next_retest(edit chooser).choice, 5000, took)
  }

  expect next_retest(edit chooser).choice.number == 643 + 32_001
}

test "neither an earlier trial's late report nor a repeat of the sudden one settles the matter" {
  var chooser = after_one_trial()
  earlier = next_retest(edit chooser).choice
  sudden = next_retest(edit chooser).choice
  chooser.record_block(sudden, 5000, 1s)
  (choice, took) = each((earlier, 950us), (sudden, 1s))
  chooser.record_block(choice, 5000, took)
  expect next_retest(edit chooser).blocks_before == 321  // This is the fourth trial.
}

test "a retest settles the matter even if a later block was reported first, but replaces nothing" {
  (is_retest_first, compress_time, next) = each((true, 950us, 645), (false, 23_857us, 7973))
  var chooser = Chooser<Text>.new(["half"])
  chooser.record_send(10_000, 100us)
  chooser.record_block(chooser.choose("text", 10_000, idle), 5000, 950us)
  sudden = chooser.choose("text", 10_000, busy_link)
  chooser.record_block(sudden, 5000, 100ms)
  retest = next_retest(edit chooser).choice
  later = chooser.choose("text", 10_000, busy_link)
  expect sudden.level == "half" and retest.number == 323 and later.level == "half"

  in_order = if is_retest_first { [retest, later] } else { [later, retest] }
  for choice in in_order { chooser.record_block(choice, 5000, 950us) }
  expect chooser.predict("text", 10_000, idle, "half")?.compress_time == compress_time
  expect next_retest(edit chooser).choice.number == next
}

test "a retest that's built by hand counts as the latest, and so settles the matter" {
  var chooser = after_one_trial()
  by_hand = Choice<Text> { kind: "text", size: 10_000, level: "half", reason: :trial }
  for _ in 0..2 { chooser.record_block(by_hand, 5000, 19_950us) }
  expect next_retest(edit chooser).blocks_before == 32 * 200
}

test "an empty block's report isn't sudden" {
  var chooser = after_one_trial()
  chooser.record_block(Choice { kind: "text", size: 0, level: "half", reason: :earliest }, 0, 19ms)
  expect next_retest(edit chooser).blocks_before == 32 * 200
}

test "rounding doesn't make just ten times as long sudden, however many reports came before" {
  var chooser = after_one_trial()
  for _ in 0..each(1..100) { chooser.record_block(use_level(edit chooser), 5000, 950us) }
  took = each(9500us, 9501us)
  chooser.record_block(use_level(edit chooser), 5000, took)
  expect (next_retest(edit chooser).blocks_before == 320) == (took > 9500us)
}

// Every level halves a block. The best one is worth using if the link is slow, and none is if it's
// fast. Blocks are chosen for in batches, and each batch is reported in any order.
test "wherever one pause falls, its level is tried again as soon as its true speed allows" (
  seed: u32,
) {
  var rng = random.new(seed)
  levels = copy [0, 1, 2][..1 + rng.below(3)]
  best = rng.below(levels.size)
  options = Options { retest_interval: 8 + rng.below(25) }
  gap = options.retest_interval * levels.size
  size = 2 << rng.below(30)
  batch_size = 1 + rng.below(4)
  is_link_slow = each(false, true)
  send_micros = if is_link_slow { 1000 } else { 100 }
  micros = levels.map(level => if level == best { 100 } else { 200 + rng.below(500) })

  // No level takes more than 8 times as long as the quickest choice, or 2 on the slow link. A
  // retest can also wait for the other levels' turns, and for the rest of a batch.
  longest_wait = gap * (if is_link_slow { 2 } else { 8 }) + levels.size + batch_size
  warm_up = 10
  pause_from = warm_up + rng.below(longest_wait)

  var chooser = Chooser<Int>.new(levels, options), paused: Int? = none
  var last_chosen = List.filled(levels.size, 0)
  chooser.record_send(size, send_micros * 1us)
  for _ in 0..5 * longest_wait / batch_size {
    var batch = List.filled_by(batch_size, _ => chooser.choose("text", size, idle))
    for choice in batch {
      if choice.level is some(level) { last_chosen[level] = choice.number }
      expect last_chosen.all(number => choice.number - number <= longest_wait)
      is_recovering = paused is some(number) and choice.number <= number + longest_wait
      if choice.number >= warm_up and choice.reason is not :trial and not is_recovering {
        expect choice.level == if is_link_slow { best } else { none }
      }
    }

    rng.shuffle(edit batch)
    for choice in batch {
      level = choice.level else continue
      var took = micros[level] * 1us
      if paused is none and choice.number >= pause_from {
        paused = choice.number
        took = took * (10 + (1 << rng.below(30)))
      }

      chooser.record_block(choice, size / 2, took)
    }
  }

  expect paused is not none
}
