// Sends logs and video over a link whose speed changes, and prints what was chosen. The compressor
// and the link are pretend ones, so it takes no real time. Put your own in their place.

import shrinkorsend { Chooser, Queues }

const block_size = 250_000
const buffer_size = 1_000_000

table Level | megabytes_per_second: Int | percent_left: Int {
  fast      | 400                       | 50
  middle    | 60                        | 35
  best      | 3                         | 27
}

// Returns the size of the output, and how long it took to make.
fn compress(kind: Str, size: Size, level: Level?) -> (Size, Duration) {
  chosen = level else return (size, 0s)
  output = if kind == "video" { size + 20 } else { size * chosen.percent_left / 100 }
  (output, size / chosen.megabytes_per_second * 1us)
}

type Link { bytes_per_ms: Int, unsent: Size = 0 }

fn Link.time_to_send(self, bytes: Size) -> Duration { bytes * 1ms / @bytes_per_ms }

// The link sends in the background while other work takes `time`.
fn Link.run_for(edit self, time: Duration, edit chooser: Chooser<Level>) {
  sent = min(@unsent, time.micros() * @bytes_per_ms / 1000)
  @unsent -= sent
  chooser.record_send(sent, @time_to_send(sent))
}

fn send_block(edit chooser: Chooser<Level>, edit link: Link, kind: Str) -> Level? {
  if link.unsent > buffer_size {
    link.run_for(link.time_to_send(link.unsent - buffer_size), edit chooser)
  }

  choice = chooser.choose(kind, block_size, Queues { link: link.unsent })
  (output, took) = compress(kind, block_size, choice.level)
  chooser.record_block(choice, output, took)

  link.run_for(took, edit chooser)
  link.unsent += output
  choice.level
}

fn print_row(cells: [Text]) {
  Console.print(cells.map(cell => cell.pad_start(11)).join(""))
}

fn main() {
  var chooser = Chooser<Level>.new([:fast, :middle, :best]), link = Link { bytes_per_ms: 1 }
  print_row(["kind", "link kB/s", "passed", "fast", "middle", "best", "bottleneck"])

  for (kind, speed) in [
    ("logs", 200),
    ("logs", 10_000),
    ("logs", 100_000),
    ("logs", 2_000_000),
    ("video", 10_000),
  ] {
    link.bytes_per_ms = speed
    var levels = List<Level?>()
    for _ in 0..500 { levels.push(send_block(edit chooser, edit link, kind)) }

    var cells: List<Text> = [kind, speed.with_commas(), "{levels.count(level => level is none)}"]
    for level in Level.all { cells.push("{levels.count(chosen => chosen == level)}") }
    cells.push(chooser.bottleneck()?.name else "unknown")
    print_row(cells)
  }

  totals = chooser.totals
  Console.print(
    "Saved {totals.bytes_saved().with_commas()} of {totals.input_bytes.with_commas()} bytes."
  )
}
