import random
import shrinkorsend { Choice, Chooser, Options }
import ./helpers { idle }
import ./one_level { send_blocks, slowly, trial_numbers }

// Blocks of 64 kB take 160 µs to compress, apart from those that take a second.
fn send_with_pauses(count: Size, is_paused: fn(Int) -> Bool) -> List<Choice<Text>> {
  send_blocks(count, _ => 64_000, choice => if is_paused(choice.number) { 1s } else { 160us })
}

test "after one pause, a good level is back in use within a few dozen blocks" {
  choices = send_with_pauses(10_000, number => number == 100)
  expect trial_numbers(choices) == [1, 133]
  expect choices[100..132].all(choice => choice.level is none)
  expect choices[133..].all(choice => choice.level == "half" and choice.reason == :earliest)
}

test "a level that really has slowed gets just one early retest" {
  expect trial_numbers(send_with_pauses(40_000, number => number >= 100)) == [1, 133, 32_134]
}

// The trials among blocks of 10 kB, if the first retest takes this long and not 950 µs.
fn trials_with_retest(count: Size, took: Duration) -> List<Int> {
  trial_numbers(
    send_blocks(
      count,
      _ => 10_000,
      choice => {
        if choice.number == 322 { took } else { slowly(choice) }
      },
    )
  )
}

test "a retest's report is sudden if it took more than ten times as long, and not just ten" {
  expect trials_with_retest(700, 9501us) == [1, 322, 643]
  expect trials_with_retest(3362, 9500us) == [1, 322]
}

test "a pause in a level's first trial is believed" {
  expect trial_numbers(send_with_pauses(40_000, number => number == 1)) == [1, 32_002]
}

// Every level halves a block. The best one is worth using if the link is slow, and none is if it's
// fast. Blocks are chosen for in batches, and each batch is reported in any order.
test "wherever one pause falls, its level is tried again as soon as its true speed allows" (
  seed: u32,
) {
  var rng = random.new(seed)
  levels = copy [0, 1, 2][..1 + rng.below(3)]
  best = rng.below(levels.size)
  options = Options { retest_interval: 8 + rng.below(25) }
  gap = options.retest_interval * levels.size
  size = 2 << rng.below(30)
  batch_size = 1 + rng.below(4)
  is_link_slow = each(false, true)
  send_micros = if is_link_slow { 1000 } else { 100 }
  micros = levels.map(level => if level == best { 100 } else { 200 + rng.below(500) })

  // No level takes more than 8 times as long as the quickest choice, or 2 on the slow link. A
  // retest can also wait for the other levels' turns, and for the rest of a batch.
  longest_wait = gap * (if is_link_slow { 2 } else { 8 }) + levels.size + batch_size
  warm_up = 10
  pause_from = warm_up + rng.below(longest_wait)

  var chooser = Chooser<Int>.new(levels, options), paused: Int? = none
  var last_chosen = List.filled(levels.size, 0)
  chooser.record_send(size, send_micros * 1us)
  for _ in 0..5 * longest_wait / batch_size {
    var batch = List.filled_by(batch_size, _ => chooser.choose("text", size, idle))
    for choice in batch {
      if choice.level is some(level) { last_chosen[level] = choice.number }
      expect last_chosen.all(number => choice.number - number <= longest_wait)
      is_recovering = paused is some(number) and choice.number <= number + longest_wait
      if choice.number >= warm_up and choice.reason is not :trial and not is_recovering {
        expect choice.level == if is_link_slow { best } else { none }
      }
    }

    rng.shuffle(edit batch)
    for choice in batch {
      level = choice.level else continue
      var took = micros[level] * 1us
      if paused is none and choice.number >= pause_from {
        paused = choice.number
        took = took * (10 + (1 << rng.below(30)))
      }

      chooser.record_block(choice, size / 2, took)
    }
  }

  expect paused is not none
}
