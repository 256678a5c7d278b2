import random
import shrinkorsend { Choice, Chooser, Options, Queues }
import ./model { Model, Report, Sample, Waiting }

const kinds: List<Text> = ["text", "video"]

// A chooser and the model, which are told the same things.
type Pair {
  chooser: Chooser<Int>,
  model: Model,
  rng: random.Rng,
  // Most blocks are within a few times of this size.
  usual_size: Size,
  queue: List<Waiting> = [],
  unreported: List<Choice<Int>> = [],
}

fn Pair.some_size(edit self) -> Size {
  match @rng.below(20) {
    0 => 0
    1 | 2 => 1 + @rng.below(100)
    3 => @usual_size * 30
    else => @usual_size + @rng.below(3 * @usual_size)
  }
}

fn Pair.choose(edit self) {
  kind = kinds[@rng.below(kinds.size)]
  size = @some_size()
  queues = Queues {
    processor: @queue.sum(waiting => waiting.left),
    link: @some_size() * @rng.below(3),
  }

  waits = @model.waits(@queue, queues.link)
  expect @chooser.waits(queues) == waits and waits.link >= waits.processor
  for level in @model.efforts() {
    expect @chooser.predict(kind, size, queues, level) == @model.predict(kind, size, waits, level)
  }

  expect @chooser.is_incompressible(kind) == @model.is_incompressible(kind)
  expect @chooser.bottleneck() == @model.bottleneck()
  choice = @chooser.choose(kind, size, queues)
  expect choice == @model.choice(kind, size, waits)

  price = @model.price(kind, size, choice.level) else @model.recent_price(size)
  @queue.push(Waiting { choice, size, left: size, price })
  @model.add_choice(choice)
  @unreported.push(choice)
}

// The processor gets through some blocks, and perhaps part of another.
fn Pair.compress(edit self) {
  var bytes = @some_size() * @rng.below(5)
  while @queue.size > 0 and @queue[0].left <= bytes { bytes -= @queue.remove(0).left }
  if @queue.size > 0 { @queue[0].left -= bytes }
}

// Reports come in any order. One in ten is lost, one in ten will be made again, and one in eight is
// slowed by a pause.
fn Pair.report(edit self) {
  if @unreported.is_empty() { return }
  choice = @unreported.remove(@rng.below(@unreported.size))
  if @rng.below(10) == 0 { return }
  if @rng.below(10) == 0 { @unreported.push(choice) }

  effort = @model.efforts().find(choice.level) else panic("the level is one of ours")
  percent_left = if effort == 0 {
    100
  } else if choice.kind == "video" {
    96 + @rng.below(8)
  } else {
    70 - 15 * effort + @rng.below(30)
  }

  output = choice.size * percent_left / 100
  var micros = choice.size * (1 + @rng.below(1 + 30 * effort * effort)) / 1000
  if @rng.below(8) == 0 { micros *= 2 << @rng.below(10) }
  @chooser.record_block(choice, output, micros * 1us)
  @model.reports.push(Report { choice, sample: Sample { input: choice.size, output, micros } })
}

// A send of no bytes is a stall.
fn Pair.send(edit self, nanos_per_byte: Size) {
  bytes = @some_size()
  micros = (if bytes == 0 { @usual_size } else { bytes }) * @rng.below(2 * nanos_per_byte) / 1000
  @chooser.record_send(bytes, micros * 1us)
  @model.sends.push(Sample { input: bytes, output: bytes, micros })
}

fn Pair.change_workers(edit self) {
  workers = [1, 2, 3, 4, 8, 16, Int.max_value()][@rng.below(7)]
  @chooser.set_workers(workers)
  @model.workers = workers
}

// The kind may have the mark already, or have none to take off.
fn Pair.change_mark(edit self) {
  kind = kinds[@rng.below(kinds.size)]
  if @rng.below(2) == 0 {
    @chooser.mark_compressed(kind)
    @model.marked.push(kind)
  } else {
    @chooser.unmark_compressed(kind)
    @model.marked.retain(other => other != kind)
  }
}

// The model isn't told, since no answer may change.
fn Pair.mark_briefly(edit self) {
  for kind in kinds {
    if @model.marked.has(kind) { continue }
    @chooser.mark_compressed(kind)
    @chooser.unmark_compressed(kind)
  }
}

test "every answer is the plain model's, for blocks from a byte to many gigabytes" (seed: u32) {
  var rng = random.new(seed)

  // Effort goes by a level's place in the list, and not by its value.
  levels = copy [7, 2, 5][..1 + rng.below(3)]
  options = Options {
    min_savings_percent: [0, 2, 40][rng.below(3)],
    retest_interval: 1 + rng.below(4),
  }

  usual_size = 1 << rng.below(33)
  var pair = Pair {
    chooser: Chooser<Int>.new(levels, options),
    model: Model { levels, options },
    rng,
    usual_size,
  }

  // These bytes were queued before the chooser was made.
  pair.queue.push(Waiting {
    choice: none,
    size: 20 * usual_size,
    left: usual_size * pair.rng.below(20),
    price: none,
  })

  (is_pool, has_marks) = each((false, false), (true, false), (true, true))
  for _ in 0..3 {
    nanos_per_byte = [10, 200, 1000, 50_000][pair.rng.below(4)]
    for _ in 0..100 {
      if is_pool and pair.rng.below(10) == 0 { pair.change_workers() }
      if has_marks and pair.rng.below(10) == 0 { pair.change_mark() }
      if has_marks and pair.rng.below(4) == 0 { pair.mark_briefly() }
      match pair.rng.below(10) {
        0..=2 => pair.choose()
        3..=6 => pair.report()
        7 | 8 => pair.compress()
        else => pair.send(nanos_per_byte)
      }
    }
  }
}
