import ./pipeline { slow_link, work }

// Each block has 1000 bytes.
fn backlog_of(blocks: [Work]) -> Backlog {
  var backlog = Backlog()
  for at, block in blocks { backlog.push(at + 1, 1000, block, true, at * 1000) }
  backlog
}

fn Backlog.waits_for(self, processor: Size, link: Size) -> (Duration, Duration) {
  waits = @waits(Queues { processor, link }, slow_link(), Meter(), 1)
  (waits.processor, waits.link)
}

test "with nothing for the processor, the link waits only for its own queue" {
  backlog = backlog_of([work(5000, 100)])
  expect backlog.waits_for(0, 0) == (0s, 0s)
  expect backlog.waits_for(0, 700) == (0s, 700us)
}

test "a slow block holds up those behind it" {
  backlog = backlog_of([work(5000, 100), work(0, 1000), work(0, 1000)])
  expect backlog.waits_for(3000, 700) == (5ms, 7100us)
  expect backlog.waits_for(2000, 700) == (0s, 2700us)
}

test "a block that's partly compressed has less time to go, but all its output" {
  expect backlog_of([work(5000, 100)]).waits_for(200, 0) == (1ms, 1100us)
}

test "queued bytes that no choice accounts for are priced as usual ones" {
  var recent_blocks = Meter()
  recent_blocks.add(1000, 500, 2ms, :promptly)
  expect backlog_of([work(100, 100)])
      .waits(Queues { processor: 3000 }, slow_link(), recent_blocks, 1)
    == Waits { processor: 4100us, link: 5100us }
}

test "blocks that have left the queue are forgotten" {
  var backlog = Backlog()
  for number in 0..1000 { backlog.push(number, 1000, work(10, 10), true, 1500) }
  for number in 1000..2000 { backlog.push(number, 0, work(0, 0), false, 2500) }
  expect backlog.blocks.size == 3
  backlog.push(2000, 1000, work(10, 10), true, 0)
  expect backlog.blocks.size == 1
}

test "once the numbers have stopped, a report without one still finishes nothing" {
  var backlog = Backlog()
  for at, number in [no_number - 1, no_number, no_number] {
    backlog.push(number, 1000, work(5000, 100), true, at * 1000)
  }

  backlog.finish(no_number, 0)
  expect backlog.waits_for(3000, 0) == (15ms, 15_100us)
  backlog.finish(no_number - 1, 0)
  expect backlog.waits_for(3000, 0) == (10ms, 10_100us)
}

type Few = Int where 0 <= it <= 20

test "the waits match a pipeline that's stepped a microsecond at a time" (
  done: List<(Few, Few)>,
  waiting: List<(Few, Few)>,
  link_queue: Few,
) {
  var jobs = Deque.of(waiting), unsent: Int = link_queue, spent = 0
  var now = 0, processor_free = 0
  loop {
    while jobs.first() is some((micros, output)) and micros == spent {
      unsent += output
      spent = 0
      processor_free = now
      jobs.pop_front()
    }

    if jobs.is_empty() and unsent == 0 { break }
    if unsent > 0 { unsent -= 1 }
    spent += 1
    now += 1
  }

  backlog = backlog_of((done + waiting).map(((micros, output)) => work(micros, output)))
  expect backlog.waits_for(waiting.size * 1000, link_queue) == (processor_free * 1us, now * 1us)
}
