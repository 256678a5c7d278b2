import shrinkorsend { Choice, Chooser, Options, Queues }

pub const block = 1_000_000
pub const idle = Queues {}

// Behind this long a queue for the link, compressing is free.
pub const busy_link = Queues { link: 100_000_000 }

// "fast" halves a block of text in 10 ms, and "best" quarters it in 100 ms.
pub fn compress_text(level: Text?) -> (Size, Duration) {
  if level == "fast" {
    (500_000, 10ms)
  } else if level == "best" {
    (250_000, 100ms)
  } else {
    (block, 0s)
  }
}

// Chooses for one block while nothing is queued, and reports what the compressor made of it.
pub fn run_block(
  edit chooser: Chooser<Text>,
  kind: Str,
  compress: fn(Text?) -> (Size, Duration),
) -> Choice<Text> {
  choice = chooser.choose(kind, block, idle)
  (output, took) = compress(choice.level)
  chooser.record_block(choice, output, took)
  choice
}

// Has tried both levels on "text", and knows how long the link takes to send a whole block.
pub fn trained(send_time: Duration, options: Options = Options {}) -> Chooser<Text> {
  var chooser = Chooser<Text>.new(["fast", "best"], options)
  chooser.record_send(block, send_time)
  for _ in 0..2 { _ = run_block(edit chooser, "text", compress_text) }
  chooser
}

// Runs a block while nothing is queued, and reports both it and its send. `compress` gives the
// output and the time of one that gets a level. Passing through takes no time.
pub fn send_block(
  edit chooser: Chooser<Text>,
  kind: Str,
  size: Size,
  link_megabytes_per_second: Int,
  compress: fn(Choice<Text>) -> (Size, Duration),
) -> Choice<Text> {
  choice = chooser.choose(kind, size, idle)
  (output, took) = if choice.level is none { (size, 0s) } else { compress(choice) }
  chooser.record_block(choice, output, took)
  chooser.record_send(output, output / link_megabytes_per_second * 1us)
  choice
}

pub data Retest { choice: Choice<Text>, blocks_before: Int }

// Chooses for blocks of "text", and reports none of them, until one is a trial.
pub fn next_retest(edit chooser: Chooser<Text>, size: Size = 10_000) -> Retest {
  for blocks_before in 0..100_000 {
    choice = chooser.choose("text", size, idle)
    if choice.reason is :trial { return Retest { choice, blocks_before } }
  }

  panic("no retest came")
}

pub fn trial_numbers(choices: [Choice<Text>]) -> List<Int> {
  choices.filter(choice => choice.reason is :trial).map(choice => choice.number)
}

pub fn describe(choices: [Choice<Text>]) -> Text {
  choices.map(choice => "{choice.level else "passed"} {choice.reason}").join(", ")
}
