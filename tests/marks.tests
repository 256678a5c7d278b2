// Kinds that are marked as already compressed.
import shrinkorsend { Choice, Chooser, Queues, Totals, Waits }
import ./helpers {
  block, busy_link, compress_text, describe, idle, next_retest, run_block, send_block, trained,
  trial_numbers,
}

const levels: List<Text> = ["fast", "middle", "best"]

// Runs blocks of 10,000 bytes that no level shrinks, over a link of 100 MB/s.
fn send_noise(edit chooser: Chooser<Text>, kind: Str, count: Size) -> List<Choice<Text>> {
  List.filled_by(count, _ => send_block(edit chooser, kind, 10_000, 100, _ => (10_000, 100us)))
}

fn after_marked_video() -> Chooser<Text> {
  var chooser = Chooser<Text>.new(levels)
  chooser.mark_compressed("video")
  expect chooser.is_incompressible("video")
  for at, choice in send_noise(edit chooser, "video", 1000) {
    expect choice.level is none and choice.reason == :incompressible and choice.number == at + 1
  }

  expect describe([chooser.choose("video", 0, idle)]) == "passed incompressible"
  chooser
}

test "a kind that's marked from the start is passed through, and counts like any other" {
  chooser = after_marked_video()
  expect chooser.totals == Totals { input_bytes: 10_000_000, output_bytes: 10_000_000 }
  expect chooser.totals.bytes_saved() == 0 and chooser.bottleneck() == :link
  for level in levels { expect chooser.predict("video", 10_000, idle, level) is none }
  expect chooser.predict("video", 10_000, idle, none)?.delivery == 100us
}

test "a mark leaves other kinds their trials" {
  var chooser = after_marked_video()
  expect not chooser.is_incompressible("logs")
  expect describe(send_noise(edit chooser, "logs", 3)) == "fast trial, middle trial, best trial"
  expect describe(send_noise(edit chooser, "video", 1)) == "passed incompressible"
}

test "first trials come once the mark is off" {
  var chooser = after_marked_video()
  chooser.unmark_compressed("video")
  expect not chooser.is_incompressible("video")
  expect describe(send_noise(edit chooser, "video", 3)) == "fast trial, middle trial, best trial"
  expect chooser.is_incompressible("video")
  expect describe(send_noise(edit chooser, "video", 1)) == "passed incompressible"
}

test "the first trial comes straight after a single marked block" {
  var chooser = Chooser<Text>.new(["fast", "best"])
  chooser.mark_compressed("video")
  expect describe([run_block(edit chooser, "video", _ => (block, 0s))]) == "passed incompressible"
  chooser.unmark_compressed("video")
  expect describe([run_block(edit chooser, "video", _ => (block, 10ms))]) == "fast trial"
}

test "taking the mark off once is enough, however often it was put on" {
  var chooser = Chooser<Text>.new(levels)
  for _ in 0..each(0, 1, 2) { chooser.mark_compressed("video") }
  chooser.unmark_compressed("video")
  expect not chooser.is_incompressible("video")
  expect describe(send_noise(edit chooser, "video", 1)) == "fast trial"
}

// The first three trials, if blocks from 11 to `last_marked` have the mark.
fn trials_with_mark_until(last_marked: Size) -> List<Int> {
  var chooser = Chooser<Text>.new(["fast"])
  var choices = send_noise(edit chooser, "video", 10)
  chooser.mark_compressed("video")
  choices += send_noise(edit chooser, "video", last_marked - 10)
  chooser.unmark_compressed("video")
  choices += send_noise(edit chooser, "video", 180 - last_marked)
  trial_numbers(choices)
}

test "marked blocks count toward retests, which wait for the mark to come off" {
  var never_marked = Chooser<Text>.new(["fast"])
  expect trial_numbers(send_noise(edit never_marked, "video", 180)) == [1, 66, 131]
  expect trials_with_mark_until(each(10, 50)) == [1, 66, 131]
  expect trials_with_mark_until(100) == [1, 101, 166]
}

test "a block that was chosen before the mark is reported as usual" {
  var chooser = Chooser<Text>.new(levels)
  chooser.record_send(10_000, 100us)
  first = chooser.choose("video", 10_000, idle)
  chooser.mark_compressed("video")
  second = chooser.choose("video", 10_000, Queues { processor: 10_000 })
  expect describe([first, second]) == "fast trial, passed incompressible"
  chooser.record_block(first, 10_050, 800us)
  expect chooser.totals.bytes_saved() == -50
  chooser.unmark_compressed("video")
  expect describe(send_noise(edit chooser, "video", 2)) == "middle trial, best trial"
  expect chooser.predict("video", 10_000, idle, "fast")?.compress_time == 800us
}

test "a queued block keeps its price, and a marked one queues behind it" {
  var chooser = trained(1s)
  expect chooser.choose("text", block, idle).level == "best"
  for kind in ["text", "video"] { chooser.mark_compressed(kind) }
  expect chooser.waits(Queues { processor: block }) == Waits { processor: 100ms, link: 350ms }
  _ = chooser.choose("video", block, Queues { processor: block })
  expect chooser.waits(Queues { processor: 2 * block }) == Waits { processor: 100ms, link: 1350ms }
}

// The only level's retest fell due at block 66, under a mark that's still on.
fn with_retest_due() -> Chooser<Text> {
  var chooser = Chooser<Text>.new(["fast"])
  _ = send_noise(edit chooser, "video", 10)
  chooser.mark_compressed("video")
  _ = send_noise(edit chooser, "video", 56)
  chooser
}

test "retests that fell due skip empty blocks, and go by least effort" {
  var chooser = Chooser<Text>.new(levels)
  _ = send_noise(edit chooser, "video", 3)
  chooser.mark_compressed("video")
  _ = send_noise(edit chooser, "video", 1000)
  chooser.unmark_compressed("video")
  expect describe([0, 10_000, 0, 10_000, 1].map(size => chooser.choose("video", size, idle)))
    == "passed incompressible, fast trial, passed incompressible, middle trial, best trial"
}

test "a retest that fell due isn't lost to a large block or a faster link under the mark" {
  var chooser = with_retest_due()
  if each(true, false) {
    _ = chooser.choose("video", 100 * block, idle)
  } else {
    chooser.record_send(100 * block, 1ms)
  }

  chooser.unmark_compressed("video")
  expect describe(send_noise(edit chooser, "video", 2)) == "fast trial, passed incompressible"
}

test "a large block under the mark puts off a retest that hadn't fallen due" {
  var chooser = Chooser<Text>.new(["fast"])
  _ = send_noise(edit chooser, "video", 65)
  chooser.mark_compressed("video")
  _ = chooser.choose("video", 100 * block, idle)
  chooser.unmark_compressed("video")
  expect trial_numbers(send_noise(edit chooser, "video", 100)).is_empty()
}

test "a retest that fell due skips a block that would give it more than its share" {
  // 650,000 bytes have gone by, and it may have an eighth of those and its own.
  (size, reasons) = each(
    (92_857, "fast trial, passed incompressible"),
    (92_858, "passed incompressible, fast trial"),
    (100 * block, "passed incompressible, fast trial"),
  )

  var chooser = with_retest_due()
  chooser.unmark_compressed("video")
  expect describe([size, 10_000].map(next => chooser.choose("video", next, idle))) == reasons
}

// The rest are marks that give way, since their kinds are reported to shrink.

test "a kind that's known to shrink is predicted to, with a mark or without" {
  var chooser = trained(1s)
  chooser.mark_compressed("text")
  if each(false, true) { chooser.unmark_compressed("text") }
  expect not chooser.is_incompressible("text")
  expect chooser.predict("text", block, idle, none)?.delivery == 1s
  expect chooser.predict("text", block, idle, "fast")?.delivery == 510ms
  expect chooser.predict("text", block, idle, "best")?.delivery == 350ms
  expect describe([run_block(edit chooser, "text", compress_text)]) == "best earliest"
}

// On a link of 1 MB/s, "logs" is marked just before or just after its first trial is reported.
fn marked_at_first_trial(names: List<Text>, output: Size) -> Chooser<Text> {
  var chooser = Chooser<Text>.new(names)
  chooser.record_send(1_000_000, 1s)
  trial = chooser.choose("logs", 10_000, idle)
  is_marked_first = each(true, false)
  if is_marked_first { chooser.mark_compressed("logs") }
  chooser.record_block(trial, output, 100us)
  if not is_marked_first { chooser.mark_compressed("logs") }
  chooser
}

// Runs blocks of 10,000 bytes, of which a level leaves `left`.
fn send_logs(edit chooser: Chooser<Text>, count: Size, left: Size) -> List<Choice<Text>> {
  List.filled_by(count, _ => send_block(edit chooser, "logs", 10_000, 1, _ => (left, 100us)))
}

test "a mark gives way while a level saves enough, and holds again once none does" {
  var chooser = marked_at_first_trial(["fast"], 2000)
  expect not chooser.is_incompressible("logs")
  expect chooser.predict("logs", 10_000, idle, "fast")?.delivery == 2100us
  for choice in send_logs(edit chooser, 1000, 10_000) {
    expect describe([choice])
      == if choice.number <= 15 { "fast earliest" } else { "passed incompressible" }
  }

  expect chooser.is_incompressible("logs")
}

test "the least saving that counts is enough to give the other levels their trials" {
  (output, is_incompressible, next) = each(
    (9800, false, "middle trial, best trial"),
    (9801, true, "passed incompressible, passed incompressible"),
  )

  var chooser = marked_at_first_trial(["fast", "middle", "best"], output)
  expect chooser.is_incompressible("logs") == is_incompressible
  expect describe(List.filled_by(2, _ => chooser.choose("logs", 10_000, idle))) == next
}

test "while a mark gives way, the kind's choices and retests are those of an unmarked one" {
  var marked = marked_at_first_trial(["fast", "middle", "best"], 2000)
  var unmarked = copy marked
  unmarked.unmark_compressed("logs")
  choices = send_logs(edit marked, 1000, 2000)
  expect choices == send_logs(edit unmarked, 1000, 2000)
  expect choices.all(choice => choice.level is not none)
  expect choices[2..].any(choice => choice.reason is :trial)
}

test "a retest that fell due comes once the mark gives way, on a block that isn't too large" {
  (size, reasons) =
    each((92_857, "fast trial, passed earliest"), (92_858, "passed earliest, fast trial"))

  var chooser = with_retest_due()
  chooser.record_block(
    Choice { kind: "video", size: 10_000, level: "fast", reason: :earliest },
    2000,
    100us,
  )
  expect describe([size, 10_000].map(next => chooser.choose("video", next, idle))) == reasons
}

test "a block that's too large for an owed retest only puts it off by going to that level" {
  (queues, large, retest) = each((idle, "passed earliest", 68), (busy_link, "fast earliest", 100))
  var chooser = Chooser<Text>.new(["fast"])
  chooser.record_send(10_000, 100us)
  chooser.record_block(chooser.choose("text", 10_000, idle), 10_000, 100us)
  chooser.mark_compressed("text")
  for _ in 2..=66 { expect chooser.choose("text", 10_000, idle).level is none }

  by_hand = Choice<Text> { kind: "text", size: 10_000, level: "fast", reason: :earliest }
  chooser.record_block(by_hand, 2000, 100us)
  expect describe([chooser.choose("text", 1_000_000, queues)]) == large
  expect next_retest(edit chooser).blocks_before == retest - 68
}
