// Levels that are only chosen for a kind's small blocks.
import shrinkorsend { Chooser, Queues }
import ./helpers { block, idle, next_retest }
import ./machine { Level, Machine, Outcome }

// How long 12,000 blocks take at 50 MB/s with `window` on their way. One in six is large, and the
// level takes 300 µs to start.
fn time_for_uneven_blocks(window: Size, paused: Int?) -> Duration {
  var machine = Machine { chooser: Chooser<Level>.new([:fast]), window }
  for at in 0..12_000 {
    size = if at % 6 == 0 { block } else { 10_000 }
    machine.send("text", size, choice => {
      var output = size, compress_time = 0s
      if choice.level is not none {
        output = size / 4
        compress_time = if choice.number == paused { 1s } else { 300us + size / 400 * 1us }
      }

      Outcome { output, compress_time, send_time: output / 50 * 1us }
    })
  }

  machine.done_at()
}

test "one pause doesn't shut a level out of the large blocks, however many are on their way" {
  window = each(1..=8)
  expect time_for_uneven_blocks(window, 601) < time_for_uneven_blocks(window, none) + 3s
}

test "a block only puts its level's retest off if it's at least a quarter of the largest" {
  (size, retest) = each((10_000, 75), (9999, 67))
  var chooser = Chooser<Text>.new(["fast"])
  chooser.record_block(chooser.choose("text", 40_000, idle), 20_000, 600us)
  chooser.record_send(20_000, 200us)
  for _ in 2..42 { expect chooser.choose("text", 40_000, idle).level is none }
  choice = chooser.choose("text", size, Queues { link: 10_000_000 })
  expect choice.level == "fast" and choice.reason == :earliest
  expect next_retest(edit chooser, 40_000).blocks_before == retest - 43
}
