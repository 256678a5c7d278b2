// How soon the link's speed and the bottleneck follow a change.
import shrinkorsend { Bottleneck, Chooser, Queues }
import ./helpers { block, idle }

test "after a large, slow send, those of 256 bytes or more soon show the link's new speed" {
  (bytes, took, wait) = each((100_000, 1ms, 1ms), (256, 512us, 200ms), (255, 510us, 100_051us))
  var chooser = Chooser<Text>.new(["fast"])
  chooser.record_send(100_000_000, 100s)
  for _ in 0..200 { chooser.record_send(bytes, took) }
  expect chooser.waits(Queues { link: 100_000 }).link == wait
}

test "after a large, slow trial, another kind's small blocks soon move the bottleneck" {
  var chooser = Chooser<Text>.new(["fast"])
  chooser.record_send(100_000, 1ms)
  chooser.record_block(chooser.choose("logs", 100_000_000, idle), 50_000_000, 10s)
  expect chooser.bottleneck() == :processor
  chooser.mark_compressed("video")
  for _ in 0..100 {
    chooser.record_block(chooser.choose("video", 100_000, idle), 100_000, 0s)
  }

  expect chooser.bottleneck() == :link
}

test "one slow send doesn't keep a slow level in use, though its outputs are small" {
  var chooser = Chooser<Text>.new(["best"]), time = 0s
  for number in 1..=10_000 {
    choice = chooser.choose("zeros", block, idle)
    (output, took) = if choice.level is none { (block, 0s) } else { (1000, 50ms) }
    send_time = if number == 100 { 1s } else { output / 1000 * 1us }
    chooser.record_block(choice, output, took)
    chooser.record_send(output, send_time)
    time += took + send_time
  }

  expect time < 15s
}

type Sizable = Int where 256 <= it <= 1 << 40

// After this many reports, the weight of earlier ones is under a part in 10^34.
const plenty = 600

test "whatever was sent before, steady sends end up showing just their own speed" (
  earlier: List<(Size, Duration)>,
  bytes: Sizable,
  micros: u32,
) {
  var chooser = Chooser<Text>.new(["fast"])
  for (sent, took) in earlier { chooser.record_send(sent, took.abs()) }
  for _ in 0..plenty { chooser.record_send(bytes, micros * 1us) }
  expect chooser.waits(Queues { link: bytes }).link == micros * 1us
}

test "whatever block came before, steady ones end up naming their own bottleneck" (
  earlier: (Size, Size, Duration),
  size: Sizable,
) {
  (took, side) =
    each((5ms, Bottleneck.link), (10ms, Bottleneck.balanced), (20ms, Bottleneck.processor))
  var chooser = Chooser<Text>.new(["fast"])
  chooser.record_send(size, 10ms)
  chooser.record_block(chooser.choose("video", earlier.0, idle), earlier.1, earlier.2.abs())
  for _ in 0..plenty {
    chooser.record_block(chooser.choose("logs", size, idle), size, took)
  }

  expect chooser.bottleneck() == side
}
