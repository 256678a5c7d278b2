import shrinkorsend { Chooser, Totals }
import ./helpers { block, idle, trained }

test "blocks count when they're reported, and one that grew counts against the savings" {
  var chooser = trained(1s)
  choice = chooser.choose("text", 10, idle)
  expect chooser.totals == Totals { input_bytes: 2 * block, output_bytes: 750_000 }
  expect chooser.totals.bytes_saved() == 1_250_000
  chooser.record_block(choice, 2 * block, 1ms)
  expect chooser.totals.bytes_saved() == -749_990
}

test "bytes saved are exact, in whatever order blocks are reported" (
  blocks: List<(u32, u32, Bool)>,
) {
  var chooser = Chooser<Int>.new([1, 9]), saved = 0
  choices = blocks.map(((size, _, is_text)) => chooser.choose("{is_text}", size, idle))
  for at, (size, output, _) in reverse blocks {
    chooser.record_block(choices[at], output, 1ms)
    saved += Int(size) - output
    expect chooser.totals.bytes_saved() == saved
  }
}

test "totals are exact up to the largest Int, and a report that would pass it is refused" {
  huge = 1 << 56
  (size, output) = each((huge, 1), (1, huge))
  var chooser = Chooser<Int>.new([1])
  choice = chooser.choose("disk", size, idle)
  for _ in 0..127 { chooser.record_block(choice, output, 1s) }
  expect chooser.record_block(choice, output, 1s) fails :total_too_large
  expect chooser.totals.bytes_saved() == 127 * (size - output)
}

test "a block that grew and is reported twice counts twice, but isn't predicted to grow" {
  var chooser = Chooser<Text>.new(["fast"])
  chooser.record_send(10_000, 10ms)
  choice = chooser.choose("video", 10_000, idle)
  for _ in 0..2 { chooser.record_block(choice, 12_000, 1ms) }
  expect chooser.totals.bytes_saved() == -4000 and chooser.is_incompressible("video")
  prediction = chooser.predict("video", 10_000, idle, "fast")
  expect prediction?.compress_time == 1ms and prediction?.send_time == 10ms
}
