// Runs of one kind, with the default options, empty queues and one level, which halves a block.
import shrinkorsend { Choice, Chooser, Workers }
import ./helpers { idle }

// Reports and sends each block before the next is chosen. Blocks are numbered from 1, and take
// turns at the numbers of `workers`.
pub fn send_blocks(
  count: Size,
  size_of: fn(Int) -> Size,
  compress_time: fn(Choice<Text>) -> Duration,
  link_megabytes_per_second: Int = 100,
  workers: [Workers] = [1],
) -> List<Choice<Text>> {
  var chooser = Chooser<Text>.new(["half"]), choices = List<Choice<Text>>()
  for number in 1..=count {
    chooser.set_workers(workers[number % workers.size])
    choice = chooser.choose("text", size_of(number), idle)
    (output, took) = if choice.level is none {
      (choice.size, 0s)
    } else {
      (choice.size / 2, compress_time(choice))
    }

    chooser.record_block(choice, output, took)
    chooser.record_send(output, output / link_megabytes_per_second * 1us)
    choices.push(choice)
  }

  choices
}

// At 100 MB/s, the block then takes ten times as long as if it were passed through.
pub fn slowly(choice: Choice<Text>) -> Duration { choice.size * 95 / 1000 * 1us }

pub fn trial_numbers(choices: [Choice<Text>]) -> List<Int> {
  choices.filter(choice => choice.reason is :trial).map(choice => choice.number)
}

// Makes the first trial on 10,000 bytes, and finds that the level takes ten times as long.
pub fn after_one_trial() -> Chooser<Text> {
  var chooser = Chooser<Text>.new(["half"])
  chooser.record_block(chooser.choose("text", 10_000, idle), 5000, 950us)
  chooser.record_send(5000, 50us)
  chooser
}

pub fn blocks_before_retest(edit chooser: Chooser<Text>, size: Size) -> Int? {
  for count in 0..10_000 {
    if chooser.choose("text", size, idle).reason is :trial { return count }
  }

  none
}
