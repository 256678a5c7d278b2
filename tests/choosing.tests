import shrinkorsend { Choice, Chooser, Prediction, Problem, Queues, Waits }
import ./helpers { block, compress_text, idle, run_block, trained }

fn level_for(send_time: Duration, queues: Queues) -> Text? {
  var chooser = trained(send_time)
  choice = chooser.choose("text", block, queues)
  expect choice.reason == :earliest
  choice.level
}

test "the slower the link, the harder a block is compressed" {
  expect level_for(1ms, idle) is none
  expect level_for(100ms, idle) == "fast"
  expect level_for(1s, idle) == "best"
}

test "a level that would take years is never taken for a quick one" {
  took = each(365 * 24h, 10_000 * 365 * 24h)
  var chooser = Chooser<Text>.new(["fast"])
  chooser.record_send(block, 1s)
  _ = run_block(edit chooser, "text", _ => (block / 2, took))
  expect chooser.choose("text", each(block, 10 * block), idle).level is none
}

test "ties go to less effort" {
  expect level_for(20ms, idle) is none  // 20 == 10 + 10
  expect level_for(20_004us, idle) == "fast"
  expect level_for(360ms, idle) == "fast"  // 10 + 180 == 100 + 90
  expect level_for(360_004us, idle) == "best"
}

test "time that would go to waiting for the link goes to compressing" {
  expect level_for(10ms, idle) is none
  expect level_for(10ms, Queues { link: block }) == "fast"
  expect level_for(10ms, Queues { link: 10 * block }) == "best"
}

test "a queue for the processor uses that time up, unless its blocks are finished" {
  var chooser = trained(10ms)
  expect chooser.choose("text", block, Queues { link: block }).level == "fast"
  queues = Queues { processor: block, link: 10 * block }
  choice = chooser.choose("text", block, queues)
  expect choice.level == "fast" and choice.reason == :earliest
  expect level_for(10ms, queues) == "best"
}

test "a prediction adds up the waits, the compressing and the sending" {
  var chooser = trained(1s)
  expect chooser.choose("text", block, idle).level == "best"
  queues = Queues { processor: block }
  expect chooser.waits(queues) == Waits { processor: 100ms, link: 350ms }
  expect chooser.predict("text", 2 * block, queues, "best")
    == Prediction { compress_time: 200ms, send_time: 500ms, delivery: 850ms }
  expect chooser.predict("text", block, queues, none)?.delivery == 1350ms
  expect chooser.predict("video", block, queues, none)?.delivery == 1350ms
  expect chooser.predict("video", block, queues, "fast") is none
  expect chooser.predict("text", block, queues, "other") is none
}

test "each kind tries each level, and is learned by itself" {
  var chooser = trained(1s)
  for level in ["fast", "best"] {
    choice = run_block(edit chooser, "tables", _ => (100_000, 10ms))
    expect choice.level == level and choice.reason == :trial
  }

  expect chooser.choose("tables", block, idle).level == "fast"
  expect chooser.choose("text", block, idle).level == "best"
}

test "blocks are passed through while the first trials are still out" {
  var chooser = trained(1s)
  choices = List.filled_by(4, at => chooser.choose("new", block, Queues { processor: at * block }))
  expect choices.map(choice => choice.level else "none") == ["fast", "best", "none", "none"]
}

test "of blocks chosen up front, only trials are compressed until a send and a trial are reported" {
  has_send = each(false, true)
  has_trials = each(false, true)
  var chooser = Chooser<Text>.new(["fast", "best"])
  if has_send { chooser.record_send(block, 500ms) }
  if has_trials {
    for _ in 0..2 { _ = run_block(edit chooser, "text", compress_text) }
  }

  for at in 0..1000 {
    choice = chooser.choose("text", block, Queues { processor: at * block })
    expect (choice.level is not none) == (choice.reason is :trial or (has_send and has_trials))
  }
}

test "an empty block is passed through, and isn't spent on a trial" {
  var chooser = trained(1s)
  expect chooser.choose(each("text", "new"), 0, idle).level is none
}

test "the choice follows a link that changes speed" {
  var chooser = trained(1s)
  for _ in 0..60 { chooser.record_send(block, 1ms) }
  expect chooser.choose("text", block, idle).level is none
  for _ in 0..5 { chooser.record_send(block, 1s) }
  expect chooser.choose("text", block, idle).level == "best"
}

test "levels have to be given, and to differ" {
  expect Chooser<Int>.new([]) fails :no_levels
  expect Chooser<Int>.new([1, 6, 1]) fails :repeated_level
}

test "a bad report is refused, and teaches nothing" {
  var chooser = trained(1s)
  before = chooser.predict("text", block, idle, "best")
  choice = chooser.choose("text", block, idle)
  expect chooser.record_block(choice, 1, -1us) fails :negative_time
  expect chooser.record_block(Choice { ..choice, level: "other" }, 1, 1s) fails :unknown_level
  expect chooser.record_send(block, -1us) fails :negative_time
  expect chooser.predict("text", block, idle, "best") == before
}

test "a report with both an unknown level and a negative time is refused for its level" {
  var chooser = Chooser<Text>.new(["fast"])
  choice = Choice { ..chooser.choose("text", 10_000, idle), level: "other" }
  expect chooser.record_block(choice, 5000, -1us) fails :unknown_level
  expect "{Problem.unknown_level}" == "that level isn't one of this chooser's"
}
