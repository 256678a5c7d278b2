// Levels that are only chosen for a kind's small blocks.
import shrinkorsend { Choice, Chooser, Queues }
import ./helpers { block, idle, next_retest }

data Trip {
  choice: Choice<Text>,
  output: Size,
  compress_time: Duration,
  compressed_at: Duration,
  delivered_at: Duration,
}

fn send_time(bytes: Size) -> Duration { bytes / 50 * 1us }

// How long 12,000 blocks take with `window` on their way. One in six is large, and the level takes
// 300 µs to start.
fn time_for_uneven_blocks(window: Size, paused: Int?) -> Duration {
  var chooser = Chooser<Text>.new(["fast"]), trips = List<Trip>(), compressed = 0
  var now = 0s, compressed_at = 0s, delivered_at = 0s
  for at in 0..12_000 {
    sent = max(at - window + 1, 0)
    if trips.get(sent - 1) is some(trip) {
      now = trip.delivered_at
      chooser.record_send(trip.output, send_time(trip.output))
    }

    while trips.get(compressed) is some(trip) and trip.compressed_at <= now {
      chooser.record_block(trip.choice, trip.output, trip.compress_time)
      compressed += 1
    }

    queues = Queues {
      processor: trips[compressed..].sum(trip => trip.choice.size),
      link: trips[sent..compressed].sum(trip => trip.output),
    }

    size = if at % 6 == 0 { block } else { 10_000 }
    choice = chooser.choose("text", size, queues)
    var output = size, compress_time = 0s
    if choice.level is not none {
      output = size / 4
      compress_time = if choice.number == paused { 1s } else { 300us + size / 400 * 1us }
    }

    compressed_at = max(now, compressed_at) + compress_time
    delivered_at = max(compressed_at, delivered_at) + send_time(output)
    trips.push(Trip { choice, output, compress_time, compressed_at, delivered_at })
  }

  delivered_at
}

test "one pause doesn't shut a level out of the large blocks, however many are on their way" {
  window = each(1..=8)
  expect time_for_uneven_blocks(window, 601) < time_for_uneven_blocks(window, none) + 3s
}

test "a block only puts its level's retest off if it's at least a quarter of the largest" {
  (size, retest) = each((10_000, 75), (9999, 67))
  var chooser = Chooser<Text>.new(["fast"])
  chooser.record_block(chooser.choose("text", 40_000, idle), 20_000, 600us)
  chooser.record_send(20_000, 200us)
  for _ in 2..42 { expect chooser.choose("text", 40_000, idle).level is none }
  choice = chooser.choose("text", size, Queues { link: 10_000_000 })
  expect choice.level == "fast" and choice.reason == :earliest
  expect next_retest(edit chooser, 40_000).blocks_before == retest - 43
}
