// Runs of one kind, with the default options, empty queues and one level, which halves a block.
import shrinkorsend { Choice, Chooser }
import ./helpers { idle, send_block }

// Sends `count` blocks through a new chooser. `size_of` is given each one's number, from 1.
pub fn halve_blocks(
  count: Size,
  size_of: fn(Int) -> Size,
  compress_time: fn(Choice<Text>) -> Duration,
  link_megabytes_per_second: Int = 100,
) -> List<Choice<Text>> {
  var chooser = Chooser<Text>.new(["half"])
  List.filled_by(count, at => {
    send_block(edit chooser, "text", size_of(at + 1), link_megabytes_per_second, choice => {
      (choice.size / 2, compress_time(choice))
    })
  })
}

// At 100 MB/s, the block then takes ten times as long as if it were passed through.
pub fn slowly(choice: Choice<Text>) -> Duration { choice.size * 95 / 1000 * 1us }

// Makes the first trial on 10,000 bytes, and finds that the level takes ten times as long.
pub fn after_one_trial() -> Chooser<Text> {
  var chooser = Chooser<Text>.new(["half"])
  chooser.record_block(chooser.choose("text", 10_000, idle), 5000, 950us)
  chooser.record_send(5000, 50us)
  chooser
}
