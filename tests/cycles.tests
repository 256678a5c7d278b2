// Kinds whose blocks repeat in a cycle, which evenly spaced trials could keep in step with.
import shrinkorsend { Choice, Chooser, Options }
import ./helpers { block, idle, next_retest, send_block, trial_numbers }
import ./one_level { after_one_trial }

// The link sends 10 MB/s. A level takes 2,500 µs, and leaves a tenth of a block that shrinks.
fn send_table(
  edit chooser: Chooser<Text>,
  count: Size,
  does_shrink: fn(Int) -> Bool,
) -> List<Choice<Text>> {
  List.filled_by(count, _ => {
    send_block(edit chooser, "table", block, 10, choice => {
      (if does_shrink(choice.number) { block / 10 } else { block }, 2500us)
    })
  })
}

test "the fourth trial gets out of step with every 11th block, which doesn't shrink" {
  var chooser = Chooser<Text>.new(["fast"])
  choices = send_table(edit chooser, 11_000, number => number % 11 != 1)
  expect trial_numbers(choices) == [1, 34, 67, 101]
  expect choices[101..].all(choice => choice.level == "fast")
}

test "every fourth trial waits one block longer" {
  var chooser = Chooser<Text>.new(["fast"])
  expect trial_numbers(send_table(edit chooser, 267, _ => false))
    == [1, 34, 67, 101, 134, 167, 200, 234, 267]
}

test "whatever the cycle, unlucky first trials don't keep a kind from being compressed" {
  levels: List<Text> = each(["fast"], ["fast", "best"], ["fast", "middle", "best"])
  retest_interval = each(1..=32)
  cycle = each(levels.size + 1..=40)

  // Each level's first trial falls on a block that doesn't shrink.
  var chooser = Chooser<Text>.new(levels, Options { retest_interval })
  four_rounds = 4 * (retest_interval * levels.size + 2)
  choices = send_table(edit chooser, four_rounds, number => (number - 1) % cycle >= levels.size)
  expect choices.any(choice => choice.level is not none and choice.reason is :earliest)
}

// How many blocks go by before each of the second to fifth trials, none of which is reported.
fn next_waits(edit chooser: Chooser<Text>) -> List<Int> {
  List.filled_by(4, _ => next_retest(edit chooser).blocks_before)
}

test "a trial counts once it's chosen, and a report or another kind's trial doesn't" {
  var chooser = after_one_trial()
  chooser.record_block(
    Choice { kind: "text", size: 10_000, level: "half", reason: :trial },
    5000,
    950us,
  )
  expect chooser.choose("video", 10_000, idle).reason == :trial
  expect next_waits(edit chooser) == [320, 320, 321, 320]
}

test "the fourth trial waits no longer if its n is 1000" {
  (n, wait, fourth) = each((999, 999, 1000), (1000, 1000, 1000), (5000, 1000, 1000))
  var chooser = Chooser<Text>.new(["fast"], Options { retest_interval: 1 })
  chooser.record_send(10_000, 1ms)
  chooser.record_block(chooser.choose("text", 10_000, idle), 10_000, (n - 1) * 1ms)
  expect next_waits(edit chooser) == [wait, wait, fourth, wait]
}

fn after_three_trials() -> Chooser<Text> {
  var chooser = after_one_trial()
  for _ in 0..2 { expect next_retest(edit chooser).blocks_before == 320 }
  chooser
}

test "the fourth trial's longer wait goes by a quarter of a large block too" {
  var chooser = after_three_trials()
  _ = chooser.choose("text", block, idle)
  expect next_retest(edit chooser).blocks_before == (321 * block / 4 - block) / 10_000
}

test "under a mark, the fourth trial is only owed after its longer wait" {
  var chooser = Chooser<Text>.new(["fast"])
  _ = send_table(edit chooser, 67, _ => false)
  chooser.mark_compressed("table")

  // Once it's owed, it may have an eighth of the bytes since the third, like any other.
  (marked, size, is_trial) =
    each((33, 4_700_000, false), (34, 4_857_142, true), (34, 4_857_143, false))

  _ = send_table(edit chooser, marked, _ => false)
  chooser.unmark_compressed("table")
  expect (chooser.choose("table", size, idle).reason is :trial) == is_trial
}
