// Kinds whose blocks repeat in a cycle, which evenly spaced trials could keep in step with.
import shrinkorsend { Choice, Chooser, Options }
import ./helpers { block, idle }
import ./one_level { trial_numbers }

// The link sends 10 MB/s. A level takes 2,500 µs, and leaves a tenth of a block that shrinks.
fn run(
  edit chooser: Chooser<Text>,
  count: Size,
  does_shrink: fn(Int) -> Bool,
) -> List<Choice<Text>> {
  var choices = List<Choice<Text>>()
  for _ in 0..count {
    choice = chooser.choose("table", block, idle)
    is_compressed = choice.level is not none
    output = if is_compressed and does_shrink(choice.number) { block / 10 } else { block }
    chooser.record_block(choice, output, if is_compressed { 2500us } else { 0s })
    chooser.record_send(output, output / 10 * 1us)
    choices.push(choice)
  }

  choices
}

test "the fourth trial gets out of step with every 11th block, which doesn't shrink" {
  var chooser = Chooser<Text>.new(["fast"])
  choices = run(edit chooser, 11_000, number => number % 11 != 1)
  expect trial_numbers(choices) == [1, 34, 67, 101]
  expect choices[101..].all(choice => choice.level == "fast")
}

test "every fourth trial waits one block longer" {
  var chooser = Chooser<Text>.new(["fast"])
  expect trial_numbers(run(edit chooser, 267, _ => false))
    == [1, 34, 67, 101, 134, 167, 200, 234, 267]
}

test "whatever the cycle, unlucky first trials don't keep a kind from being compressed" {
  levels: List<Text> = each(["fast"], ["fast", "best"], ["fast", "middle", "best"])
  retest_interval = each(1..=32)
  cycle = each(levels.size + 1..=40)

  // Each level's first trial falls on a block that doesn't shrink.
  var chooser = Chooser<Text>.new(levels, Options { retest_interval })
  four_rounds = 4 * (retest_interval * levels.size + 2)
  choices = run(edit chooser, four_rounds, number => (number - 1) % cycle >= levels.size)
  expect choices.any(choice => choice.level is not none and choice.reason is :earliest)
}
