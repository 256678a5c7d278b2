import shrinkorsend { Bottleneck, Chooser, Queues }
import ./helpers { block, compress_text, idle, run_block, trained }

// The block is halved, and the link takes 100 ms to send that half.
fn bottleneck_for(compress_time: Duration) -> Bottleneck? {
  var chooser = Chooser<Text>.new(["fast"])
  chooser.record_send(block, 200ms)
  _ = run_block(edit chooser, "text", _ => (block / 2, compress_time))
  chooser.bottleneck()
}

test "the bottleneck is the side that needs over a quarter more time than the other" {
  expect bottleneck_for(each(0s, 79ms)) == :link
  expect bottleneck_for(each(81ms, 100ms, 124ms)) == :balanced
  expect bottleneck_for(each(126ms, 1h)) == :processor
}

test "there's no bottleneck until both sides are measured" {
  var chooser = Chooser<Text>.new(["fast"])
  expect chooser.bottleneck() is none
  if each(true, false) {
    chooser.record_send(block, 1s)
  } else {
    _ = run_block(edit chooser, "text", compress_text)
  }

  expect chooser.bottleneck() is none
}

test "the bottleneck moves when the processor slows down" {
  var chooser = trained(1s)
  expect chooser.bottleneck() == :link
  for _ in 0..20 { _ = run_block(edit chooser, "text", _ => (100_000, 500ms)) }
  expect chooser.bottleneck() == :processor
}

test "blocks that are passed through count toward the bottleneck" {
  var chooser = trained(1ms)
  expect chooser.bottleneck() == :processor  // So far there have only been trials.
  for _ in 0..60 {
    expect run_block(edit chooser, "text", compress_text).level is none
  }

  expect chooser.bottleneck() == :link
}

test "time spent passing blocks through counts toward the bottleneck, but isn't predicted" {
  var chooser = trained(1ms)
  for _ in 0..100 {
    expect run_block(edit chooser, "text", _ => (block, 1ms)).level is none
  }

  expect chooser.bottleneck() == :balanced
  expect chooser.predict("text", block, idle, none)?.compress_time == 0s
}

test "a block that grew needs the link for longer" {
  var chooser = Chooser<Text>.new(["fast"])
  chooser.record_send(block, 100ms)
  _ = run_block(edit chooser, "video", _ => (2 * block, 100ms))
  expect chooser.bottleneck() == :link
}

test "a stall only counts once the link has sent something" {
  var chooser = Chooser<Text>.new(["half"])
  chooser.record_block(chooser.choose("text", 10_000, idle), 5000, 1ms)
  chooser.record_send(0, 1s)
  expect chooser.waits(Queues { link: 1000 }).link == 0s and chooser.bottleneck() is none
  chooser.record_send(1000, 1ms)
  expect chooser.waits(Queues { link: 1000 }).link == 876ms and chooser.bottleneck() == :link
}
