// Marks on kinds that are reported to shrink.
import shrinkorsend { Choice, Chooser }
import ./helpers { busy_link, describe, idle, next_retest, send_block }

// On a link of 1 MB/s, "logs" is marked just before or just after its first trial is reported.
fn marked_at_first_trial(levels: List<Text>, output: Size) -> Chooser<Text> {
  var chooser = Chooser<Text>.new(levels)
  chooser.record_send(1_000_000, 1s)
  trial = chooser.choose("logs", 10_000, idle)
  is_marked_first = each(true, false)
  if is_marked_first { chooser.mark_compressed("logs") }
  chooser.record_block(trial, output, 100us)
  if not is_marked_first { chooser.mark_compressed("logs") }
  chooser
}

// Runs blocks of 10,000 bytes, of which a level leaves `left`.
fn send_logs(edit chooser: Chooser<Text>, count: Size, left: Size) -> List<Choice<Text>> {
  List.filled_by(count, _ => send_block(edit chooser, "logs", 10_000, 1, _ => (left, 100us)))
}

test "a mark gives way while a level saves enough, and holds again once none does" {
  var chooser = marked_at_first_trial(["fast"], 2000)
  expect not chooser.is_incompressible("logs")
  expect chooser.predict("logs", 10_000, idle, "fast")?.delivery == 2100us
  for choice in send_logs(edit chooser, 1000, 10_000) {
    expect describe([choice])
      == if choice.number <= 15 { "fast earliest" } else { "passed incompressible" }
  }

  expect chooser.is_incompressible("logs")
}

test "the least saving that counts is enough to give the other levels their trials" {
  (output, is_incompressible, next) = each(
    (9800, false, "middle trial, best trial"),
    (9801, true, "passed incompressible, passed incompressible"),
  )

  var chooser = marked_at_first_trial(["fast", "middle", "best"], output)
  expect chooser.is_incompressible("logs") == is_incompressible
  expect describe(List.filled_by(2, _ => chooser.choose("logs", 10_000, idle))) == next
}

test "while a mark gives way, the kind's choices and retests are those of an unmarked one" {
  var marked = marked_at_first_trial(["fast", "middle", "best"], 2000)
  var unmarked = copy marked
  unmarked.unmark_compressed("logs")
  choices = send_logs(edit marked, 1000, 2000)
  expect choices == send_logs(edit unmarked, 1000, 2000)
  expect choices.all(choice => choice.level is not none)
  expect choices[2..].any(choice => choice.reason is :trial)
}

test "a block that's too large for an owed retest only puts it off by going to that level" {
  (queues, large, retest) = each((idle, "passed earliest", 68), (busy_link, "fast earliest", 100))
  var chooser = Chooser<Text>.new(["fast"])
  chooser.record_send(10_000, 100us)
  chooser.record_block(chooser.choose("text", 10_000, idle), 10_000, 100us)
  chooser.mark_compressed("text")
  for _ in 2..=66 { expect chooser.choose("text", 10_000, idle).level is none }

  by_hand = Choice<Text> { kind: "text", size: 10_000, level: "fast", reason: :earliest }
  chooser.record_block(by_hand, 2000, 100us)
  expect describe([chooser.choose("text", 1_000_000, queues)]) == large
  expect next_retest(edit chooser).blocks_before == retest - 68
}
