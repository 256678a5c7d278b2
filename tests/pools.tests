import shrinkorsend { Choice, Chooser, Queues, Workers }
import ./helpers { send_block, trial_numbers }
import ./one_level { slowly }
import ./queued { after_first_block, choice_of, eight_queued, size, waits_behind }

test "queued work is shared evenly, and there's no wait for a worker that's free" {
  (workers, waits) = each(
    (1, (64ms, 65ms)),
    (4, (16ms, 17ms)),
    (8, (8ms, 9ms)),
    (16, (0s, 8500us)),
    (Int.max_value(), (0s, 8ms)),
  )

  expect waits_behind(eight_queued(workers), 800_000) == waits

  // A change applies to blocks that were queued before it.
  var changed = eight_queued(each(1, 5))
  changed.set_workers(workers)
  expect changed.workers == workers and waits_behind(changed, 800_000) == waits
}

test "there's one worker unless more are asked for" {
  expect Chooser<Text>.new(["half"]).workers == 1
}

test "the new block's own compression time isn't divided" {
  chooser = eight_queued(4)
  queues = Queues { processor: 800_000 }
  expect chooser.predict("text", size, queues, "half")?.compress_time == 8ms
  expect chooser.predict("text", size, queues, "half")?.delivery == 25ms
  expect chooser.predict("text", size, queues, none)?.delivery == 19ms
}

test "more workers make a level worth using, and ties still go to less effort" {
  (workers, link, at_level, passed_through, gets_level) = each(
    (4, 600_000, 25ms, 22ms, false),
    (8, 600_000, 21ms, 22ms, true),
    (8, 350_000, 17ms, 17ms, false),
  )

  var chooser = eight_queued(workers)
  queues = Queues { processor: 800_000, link }
  expect chooser.predict("text", size, queues, "half")?.delivery == at_level
  expect chooser.predict("text", size, queues, none)?.delivery == passed_through
  choice = chooser.choose("text", size, queues)
  expect choice.reason == :earliest and (choice.level == "half") == gets_level
}

test "finished blocks wait their turn for the link, but free their workers" {
  var chooser = eight_queued(4)
  for number in 3..=6 { chooser.record_block(choice_of(number), 50_000, 8ms) }
  expect waits_behind(chooser, 800_000) == (8ms, 10ms)

  expect chooser.record_block(choice_of(7), 50_000, -1ms) fails :negative_time
  expect waits_behind(chooser, 800_000) == (8ms, 10ms)
  chooser.record_block(Choice { kind: "text", size, level: "half", reason: :earliest }, 50_000, 8ms)
  expect waits_behind(chooser, 800_000) == (8ms, 10ms)

  chooser.record_block(choice_of(7), 100_000, 8ms)
  expect waits_behind(chooser, 800_000) == (0s, 11ms)
}

test "a block that's passed through needs no worker" {
  var chooser = after_first_block()
  expect chooser.choose("text", size, Queues { link: queued.long_link_queue }).level == "half"
  for at in 1..=3 {
    expect chooser.choose("text", size, Queues { processor: at * size }).level is none
  }

  expect waits_behind(chooser, 400_000) == (8ms, 15ms)
  chooser.set_workers(2)
  expect waits_behind(chooser, 400_000) == (0s, 11ms)
}

test "a block that's partly compressed still needs a worker" {
  expect waits_behind(eight_queued(4), 350_000) == (7ms, 8ms)
  expect waits_behind(eight_queued(4), 300_000) == (0s, 7ms)
}

test "a first trial needs a worker, however small it is" {
  var chooser = after_first_block(2)
  _ = chooser.choose("text", size, Queues { link: queued.long_link_queue })
  expect chooser.choose("new", 1, Queues { processor: size }).reason == :trial
  expect waits_behind(chooser, size + 1) == (4ms, 5ms)
}

test "bytes that no choice accounts for are shared too, and leave no worker free" {
  expect waits_behind(after_first_block(4), 500_000) == (8ms, 13ms)
  expect waits_behind(after_first_block(1), 500_000) == (32ms, 37ms)
  expect waits_behind(eight_queued(16), 900_000).0 == 4500us
}

// This is one of README.md's limits. The block really takes 8 ms, and is sent a millisecond later.
test "a lone block ahead is predicted to finish as if all the workers shared it" {
  expect waits_behind(eight_queued(8), size) == (0s, 2ms)
}

test "the bottleneck goes by the present number of workers" {
  var chooser = after_first_block()
  chooser.set_workers(each(1, 6))
  expect chooser.bottleneck() == :processor
  chooser.set_workers(each(7, 9, 10))
  expect chooser.bottleneck() == :balanced
  chooser.set_workers(each(11, Int.max_value()))
  expect chooser.bottleneck() == :link
}

test "retests don't depend on the number of workers, even if it changes before every block" {
  turns: List<List<Workers>> = [[1], [8], [1, 8, 3, Int.max_value()]]
  workers = turns[each(0..3)]
  var chooser = Chooser<Text>.new(["half"])
  choices = List.filled_by(700, at => {
    chooser.set_workers(workers[(at + 1) % workers.size])
    send_block(edit chooser, "text", 10_000, 100, choice => (5000, slowly(choice)))
  })

  expect trial_numbers(choices) == [1, 322, 643]
}
