import shrinkorsend { Choice, Chooser, Options, Queues }
import ./helpers { block, compress_text, idle, run_block, trained }

// On a very slow link, has found that both levels turn a block of "video" into `output` bytes.
fn with_video(output: Size, options: Options = Options {}) -> Chooser<Text> {
  var chooser = trained(1000s, options)
  for _ in 0..2 { _ = run_block(edit chooser, "video", _ => (output, 1ms)) }
  chooser
}

test "a kind that saves too little is passed through, however slow the link" {
  var chooser = with_video(each(980_001, block, 2 * block))
  expect chooser.is_incompressible("video")
  choice = chooser.choose("video", block, each(idle, Queues { link: 100 * block }))
  expect choice.level is none and choice.reason == :incompressible
  expect not chooser.is_incompressible("text") and not chooser.is_incompressible("unseen")
}

test "a saving that's too small to count isn't predicted either" {
  expect with_video(980_001).predict("video", block, idle, "fast")?.send_time == 1000s
}

test "the least saving that counts is an option" {
  expect not with_video(980_000).is_incompressible("video")
  expect with_video(900_001, Options { min_savings_percent: 10 }).is_incompressible("video")
  expect not with_video(block - 1, Options { min_savings_percent: 0 }).is_incompressible("video")
  expect with_video(block, Options { min_savings_percent: 0 }).is_incompressible("video")
}

test "a kind that keeps saving just the least that counts is never passed through" {
  percent = each(1, 2, 10, 25, 30, 100)
  var chooser = Chooser<Text>.new(["fast"], Options { min_savings_percent: percent })
  chooser.record_send(block, 1000s)
  output = block - block * percent / 100
  for _ in 0..1000 {
    expect run_block(edit chooser, "text", _ => (output, 1ms)).level == "fast"
  }
}

test "a kind isn't incompressible just because the first level saves nothing" {
  var chooser = trained(1s)
  _ = run_block(edit chooser, "base64", _ => (block, 1ms))
  expect not chooser.is_incompressible("base64")
  _ = run_block(edit chooser, "base64", _ => (750_000, 10ms))
  expect chooser.choose("base64", block, idle).level == "best"
}

test "a kind that stops shrinking is found out" {
  var chooser = trained(1000s)
  for _ in 0..20 { _ = run_block(edit chooser, "text", compress_text) }
  for _ in 0..60 { _ = run_block(edit chooser, "text", _ => (block, 1ms)) }
  expect chooser.is_incompressible("text")
}

test "an empty block's report doesn't tip a kind that saves just enough" {
  var chooser = with_video(980_000)
  for level in ["fast", "best"] {
    chooser.record_block(Choice { kind: "video", size: 0, level, reason: :earliest }, 0, 0s)
  }

  expect not chooser.is_incompressible("video")
}
