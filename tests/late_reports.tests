import random
import shrinkorsend { Choice, Chooser, Options, Queues }
import ./helpers { block, compress_text, idle, run_block, trained }

test "a tiny trial that's reported after a large one doesn't make the kind incompressible" {
  var chooser = Chooser<Text>.new(["fast"])
  chooser.record_send(block, 100ms)
  header = chooser.choose("text", 10, idle)
  body = chooser.choose("text", block, Queues { processor: 10 })
  expect header.reason == :trial and body.reason == :trial

  chooser.record_block(body, block / 4, 10ms)
  chooser.record_block(header, 30, 50us)
  expect not chooser.is_incompressible("text")
  expect chooser.choose("text", block, idle).level == "fast"
}

// Only the timed block takes any time, so a predicted time shows that its report still counts.
test "in whatever order reports come, only a trial on a later block can erase one" (seed: u32) {
  var rng = random.new(seed)
  var chooser = Chooser<Int>.new([1, 9], Options { retest_interval: 1 })
  var choices = List<Choice<Int>>(), unreported = List<Size>(), is_remembered = false
  chooser.record_send(1, 1s)
  timed = each(0..12)

  for _ in 0..60 {
    if unreported.is_empty() or rng.below(2) == 0 {
      unreported.push(choices.size)
      choices.push(chooser.choose("text", 1 << rng.below(8), idle))
      continue
    }

    at = unreported.remove(rng.below(unreported.size))
    choice = choices[at]
    chooser.record_block(choice, rng.below(2 * choice.size), if at == timed { 1s } else { 0s })

    level = choices.get(timed)?.level else continue
    if at == timed { is_remembered = true }
    if at > timed and choice.reason is :trial and choice.level == level { is_remembered = false }
    if is_remembered {
      expect chooser.predict("text", block, idle, level) is some(next) and next.compress_time > 0s
    }
  }
}

test "a choice from elsewhere counts as the latest so far, and the next trial replaces it" {
  var chooser = trained(1s, Options { retest_interval: 1 })
  by_hand = Choice<Text> { kind: "text", size: block, level: "fast", reason: :trial }
  chooser.record_block(each(by_hand, Choice { ..by_hand, number: 5000 }), block / 2, 30ms)
  expect chooser.predict("text", block, idle, "fast")?.compress_time == 30ms

  for _ in 0..5 { _ = run_block(edit chooser, "text", compress_text) }
  expect chooser.predict("text", block, idle, "fast")?.compress_time == 10ms
}
