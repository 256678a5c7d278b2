// A pretend processor and link that work at the same time, with reports that arrive only when the
// work is done. Blocks finish in any order, but go to the link in the order that they were chosen.
import random
import shrinkorsend { Choice, Chooser, Queues, Workers }

pub table Level | megabytes_per_second: Int | percent_left: Int {
  fast          | 400                       | 50
  middle        | 60                        | 35
  best          | 3                         | 27
}

pub data Setup {
  link_megabytes_per_second: Int,
  // A block is handed over whenever fewer than this many are on their way.
  window: Int,
  workers: Workers = 1,
  // Each timing and output is off by up to this much.
  noise_percent: Int = 20,
  // Every third block is of a kind that doesn't shrink.
  has_video: Bool = false,
  // Each block has one of these sizes, picked at random.
  sizes: List<Size> = [1_200_000],
}

pub type Policy = adaptive | fixed(Level?)

pub data Trip {
  choice: Choice<Level>,
  output: Size,
  predicted: Duration?,
  chosen_at: Duration,
  compress_time: Duration,
  compressed_at: Duration,
  handed_over_at: Duration,
  send_time: Duration,
  delivered_at: Duration,
}

// What the processor and the link make of a block.
pub data Outcome { output: Size, compress_time: Duration, send_time: Duration }

pub data Machine {
  chooser: Chooser<Level>,
  window: Int,
  policy: Policy = :adaptive,
  // Whether the processor's queue leaves out the part of a block that's already compressed.
  shows_progress: Bool = false,
  // When each worker will next be free.
  workers_free: List<Duration> = [0s],
  trips: List<Trip> = [],
  // These are in the order that they'll finish.
  unreported: List<Trip> = [],
  // How many of the trips have reached the link.
  handed_over: Size = 0,
}

// Waits for room in the window, and then chooses for one more block and starts it on its way.
pub fn Machine.send(edit self, kind: Str, size: Size, outcome_of: fn(Choice<Level>) -> Outcome) {
  sent = max(@trips.size - @window + 1, 0)
  now = @trips.get(sent - 1)?.delivered_at else 0s
  queues = @catch_up(sent, now)

  before = copy @chooser
  var choice = @chooser.choose(kind, size, queues)
  predicted = before.predict(kind, size, queues, choice.level)?.delivery
  if @policy is :fixed(level) { choice.level = level }
  Outcome { output, compress_time, send_time } = outcome_of(choice)

  // A block that's passed through needs no worker, and is reported when its turn comes.
  turn_at = @trips.last()?.handed_over_at else 0s
  compressed_at = if choice.level is none {
    max(now, turn_at)
  } else {
    @use_worker(now, compress_time)
  }

  handed_over_at = max(turn_at, compressed_at)
  trip = Trip {
    choice,
    output,
    predicted,
    chosen_at: now,
    compress_time,
    compressed_at,
    handed_over_at,
    send_time,
    delivered_at: max(handed_over_at, @done_at()) + send_time,
  }

  @unreported.insert(
    @unreported.partition_point(other => other.compressed_at <= compressed_at),
    trip,
  )
  @trips.push(trip)
}

// Makes the reports that are due `now`, when `sent` blocks have been delivered, and returns what's
// still queued.
fn Machine.catch_up(edit self, sent: Size, now: Duration) -> Queues {
  if @trips.get(sent - 1) is some(trip) { @chooser.record_send(trip.output, trip.send_time) }
  while @unreported.size > 0 and @unreported[0].compressed_at <= now {
    trip = @unreported.remove(0)
    @chooser.record_block(trip.choice, trip.output, trip.compress_time)
  }

  while @trips.get(@handed_over) is some(trip) and trip.handed_over_at <= now { @handed_over += 1 }
  Queues {
    processor: @trips[@handed_over..].sum(trip => {
      if @shows_progress { bytes_to_compress(trip, now) } else { trip.choice.size }
    }),
    link: @trips[sent..@handed_over].sum(trip => trip.output),
  }
}

// Gives a block to the first worker that's free, and returns when it will be done.
fn Machine.use_worker(edit self, now: Duration, compress_time: Duration) -> Duration {
  @workers_free.sort()
  @workers_free[0] = max(now, @workers_free[0]) + compress_time
  @workers_free[0]
}

// When the last block so far will have been delivered.
pub fn Machine.done_at(self) -> Duration { @trips.last()?.delivered_at else 0s }

// Enough blocks for each kind's first trials to have been reported.
pub const warm_up = 100

pub fn Machine.time_after_warm_up(self) -> Duration {
  @done_at() - @trips[warm_up - 1].delivered_at
}

// Sends `count` blocks through a new machine that has every level.
pub fn run(setup: Setup, policy: Policy, count: Size) -> Machine {
  var machine = Machine {
    chooser: Chooser<Level>.new(copy Level.all, workers: setup.workers),
    window: setup.window,
    policy,
    // A length that's counted back from the newest block can't show several workers' progress.
    shows_progress: setup.workers == 1,
    workers_free: List.filled(setup.workers, 0s),
  }

  // The sizes are drawn apart from the noise, so every policy gets the same blocks.
  var rng = random.new(7), size_rng = random.new(11)
  for at in 0..count {
    kind = if setup.has_video and at % 3 == 0 { "video" } else { "text" }
    size = setup.sizes[size_rng.below(setup.sizes.size)]
    machine.send(kind, size, choice => noisy_outcome(choice, setup, edit rng))
  }

  machine
}

fn noisy_outcome(choice: Choice<Level>, setup: Setup, edit rng: random.Rng) -> Outcome {
  var output = choice.size, compress_time = 0s
  if choice.level is some(level) {
    if choice.kind == "text" {
      output = vary(choice.size * level.percent_left / 100, setup, edit rng)
    }

    compress_time = vary(choice.size / level.megabytes_per_second, setup, edit rng) * 1us
  }

  send_time = vary(output / setup.link_megabytes_per_second, setup, edit rng) * 1us
  Outcome { output, compress_time, send_time }
}

fn vary(amount: Int, setup: Setup, edit rng: random.Rng) -> Int {
  amount * (100 - setup.noise_percent + rng.below(2 * setup.noise_percent + 1)) / 100
}

fn bytes_to_compress(trip: Trip, now: Duration) -> Int {
  left = trip.compressed_at - now
  if left >= trip.compress_time {
    trip.choice.size
  } else {
    trip.choice.size * left.micros() / trip.compress_time.micros()
  }
}
