import shrinkorsend { Choice }
import ./one_level { send_blocks, slowly, trial_numbers }

// Blocks of 64 kB take 160 µs to compress, apart from those that take a second.
fn send_with_pauses(count: Size, is_paused: fn(Int) -> Bool) -> List<Choice<Text>> {
  send_blocks(count, _ => 64_000, choice => if is_paused(choice.number) { 1s } else { 160us })
}

test "after one pause, a good level is back in use within a few dozen blocks" {
  choices = send_with_pauses(10_000, number => number == 100)
  expect trial_numbers(choices) == [1, 133]
  expect choices[100..132].all(choice => choice.level is none)
  expect choices[133..].all(choice => choice.level == "half" and choice.reason == :earliest)
}

test "a level that really has slowed gets just one early retest" {
  expect trial_numbers(send_with_pauses(40_000, number => number >= 100)) == [1, 133, 32_134]
}

// The trials among blocks of 10 kB, if the first retest takes this long and not 950 µs.
fn trials_with_retest(count: Size, took: Duration) -> List<Int> {
  trial_numbers(
    send_blocks(
      count,
      _ => 10_000,
      choice => {
        if choice.number == 322 { took } else { slowly(choice) }
      },
    )
  )
}

test "a retest's report is sudden if it took more than ten times as long, and not just ten" {
  expect trials_with_retest(700, 9501us) == [1, 322, 643]
  expect trials_with_retest(3362, 9500us) == [1, 322]
}

test "a pause in a level's first trial is believed" {
  expect trial_numbers(send_with_pauses(40_000, number => number == 1)) == [1, 32_002]
}
