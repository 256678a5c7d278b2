import shrinkorsend { Choice, Chooser, Queues, Totals, Waits }
import ./helpers { idle }
import ./queued { after_first_block, choice_of, eight_queued, size, waits_behind }

test "a finished block needs no more processor time, wherever it is in the queue" {
  var chooser = eight_queued()
  expect waits_behind(chooser, 800_000) == (64ms, 65ms)
  chooser.record_block(choice_of(each(2..=8)), 50_000, 8ms)
  expect waits_behind(chooser, 800_000) == (56ms, 57ms)
}

test "a finished block's output is the size last reported" {
  var chooser = eight_queued()
  for (output, link_wait) in [(200_000, 61ms), (0, 57ms), (50_000, 58ms)] {
    chooser.record_block(choice_of(9), output, 8ms)
    expect waits_behind(chooser, 800_000) == (56ms, link_wait)
  }
}

test "a block that was passed through has its reported output too" {
  var chooser = after_first_block()
  choice = chooser.choose("text", size, Queues {})
  expect choice.level is none and waits_behind(chooser, size) == (0s, 2ms)
  chooser.record_block(choice, 150_000, 1ms)
  expect waits_behind(chooser, size) == (0s, 3ms)
}

test "a finished block that's only partly in the queue still has all its output to send" {
  expect waits_behind(after_first_block(), each(1, 50_000, size)) == (0s, 1ms)
}

test "bytes that no choice accounts for go ahead of a finished block" {
  expect waits_behind(after_first_block(), 500_000) == (32ms, 37ms)
}

test "a choice without a number, or with one that no queued block has, finishes nothing" {
  var chooser = eight_queued()
  by_hand = Choice<Text> { kind: "text", size, level: "half", reason: :earliest }
  chooser.record_block(each(by_hand, choice_of(0), choice_of(1), choice_of(10)), 50_000, 8ms)
  expect waits_behind(chooser, 800_000) == (64ms, 65ms)
}

test "a report can't finish a block that's chosen for later" {
  var chooser = eight_queued()
  chooser.record_block(choice_of(10), 50_000, 8ms)
  queues = Queues { processor: 800_000, link: queued.long_link_queue }
  expect chooser.choose("text", size, queues) == choice_of(10)
  expect waits_behind(chooser, 900_000) == (72ms, 73ms)
}

test "an empty block isn't queued, and its report finishes neither neighbor" {
  var chooser = eight_queued()
  queues = Queues { processor: 800_000, link: queued.long_link_queue }
  empty = chooser.choose("text", 0, queues)
  expect chooser.choose("text", size, queues) == choice_of(11)
  chooser.record_block(empty, 500, 0s)
  expect waits_behind(chooser, 900_000) == (72ms, 73ms)
}

test "a refused report finishes no block" {
  var chooser = eight_queued()
  for _ in 0..127 { chooser.record_block(choice_of(1), 1 << 56, 8ms) }
  expect chooser.record_block(choice_of(7), 1 << 56, 8ms) fails :total_too_large
  expect chooser.record_block(choice_of(7), 50_000, -1us) fails :negative_time
  expect chooser.record_block(
    Choice { ..choice_of(7), level: "other" },
    50_000,
    8ms,
  ) fails :unknown_level
  expect waits_behind(chooser, 800_000) == (64ms, 65ms)
}

test "until a block is reported, bytes that no choice accounts for are taken to pass through" {
  var chooser = Chooser<Text>.new(["half"])
  chooser.record_send(10_000, 10ms)
  expect chooser.waits(Queues { processor: 5000, link: 2000 }) == Waits { processor: 0s, link: 7ms }
}

test "only its number says which block a report finishes" {
  var chooser = Chooser<Text>.new(["half"])
  chooser.record_send(10_000, 10ms)
  chooser.record_block(chooser.choose("text", 10_000, idle), 5000, 1ms)
  expect chooser.choose("text", 10_000, idle).level == "half"
  expect waits_behind(chooser, 10_000) == (1ms, 6ms)

  by_hand = Choice<Text> { kind: "video", size: 7, level: none, reason: :earliest, number: 2 }
  chooser.record_block(by_hand, 3000, 0s)
  expect waits_behind(chooser, 10_000) == (0s, 3ms)
  expect chooser.totals == Totals { input_bytes: 10_007, output_bytes: 8000 }
  expect chooser.predict("text", 10_000, idle, "half")?.delivery == 6ms
}
