import ./helpers { busy_link, idle, next_retest, trial_numbers }
import ./one_level { after_one_trial, halve_blocks, slowly }

test "a level that's a hundred times too slow isn't retested on the one huge block" {
  choices = halve_blocks(
    1000,
    number => if number == 500 { 100_000_000 } else { 10_000 },
    choice => choice.size * 995 / 10_000 * 1us,
    link_megabytes_per_second: 1000,
  )
  expect trial_numbers(choices) == [1]
  expect choices[1..].all(choice => choice.level is none)
}

// The trials among 500 blocks, of which all but the first have one size.
fn trials_with_sizes(first: Size, rest: Size) -> List<Int> {
  trial_numbers(halve_blocks(500, number => if number == 1 { first } else { rest }, slowly))
}

test "when blocks grow over fourfold, the wait goes by a quarter of their size" {
  expect trials_with_sizes(10_000, each(40_000, 10_000_000)) == [1, 82, 403]
}

test "a large block lengthens the wait that it falls in, and not the next" {
  choices = halve_blocks(8300, number => if number == 2 { 1_000_000 } else { 10_000 }, slowly)
  expect trial_numbers(choices) == [1, 7903, 8224]
}

test "after a trial on fewer than 4,096 bytes, the wait goes by its size alone" {
  expect trials_with_sizes(4096, 10_000_000) == [1, 82, 403]
  expect trials_with_sizes(4095, 10_000_000) == [1, 2, 323]
}

test "the quarter is neither rounded nor cut short, up to the largest size" {
  var chooser = after_one_trial()
  expect next_retest(edit chooser, each(40_001, 40_003, (1 << 56) - 1, 1 << 56)).blocks_before == 80
}

test "a large block lengthens the wait even if it went to that level" {
  var chooser = after_one_trial()
  choice = chooser.choose("text", 1_000_000, busy_link)
  expect choice.level == "half" and choice.reason == :earliest
  expect next_retest(edit chooser).blocks_before == 8000
}

test "another kind's large block doesn't lengthen the wait" {
  var chooser = after_one_trial()
  for _ in 0..2 { _ = chooser.choose("video", 1_000_000, idle) }
  expect next_retest(edit chooser).blocks_before == 320
}
