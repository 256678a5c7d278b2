// A pretend processor and link that work at the same time, with reports that arrive only when the
// work is done. Blocks finish in any order, but go to the link in the order that they were chosen.
import random
import shrinkorsend { Choice, Chooser, Queues, Workers }

pub table Level | megabytes_per_second: Int | percent_left: Int {
  fast          | 400                       | 50
  middle        | 60                        | 35
  best          | 3                         | 27
}

pub data Setup {
  link_megabytes_per_second: Int,
  // A block is handed over whenever fewer than this many are on their way.
  window: Int,
  workers: Workers = 1,
  // Each timing and output is off by up to this much.
  noise_percent: Int = 20,
  // Every third block is of a kind that doesn't shrink.
  has_video: Bool = false,
  // Each block has one of these sizes, picked at random.
  sizes: List<Size> = [1_200_000],
}

pub type Policy = adaptive | fixed(Level?)

pub data Trip {
  choice: Choice<Level>,
  output: Size,
  predicted: Duration?,
  chosen_at: Duration,
  compress_time: Duration,
  compressed_at: Duration,
  handed_over_at: Duration,
  send_time: Duration,
  delivered_at: Duration,
}

pub data Run { chooser: Chooser<Level>, trips: List<Trip> }

// Enough blocks for each kind's first trials to have been reported.
pub const warm_up = 100

pub fn Run.time_after_warm_up(self) -> Duration {
  @trips[@trips.size - 1].delivered_at - @trips[warm_up - 1].delivered_at
}

pub fn run(setup: Setup, policy: Policy, count: Size) -> Run {
  var chooser = Chooser<Level>.new(copy Level.all, workers: setup.workers), rng = random.new(7)
  var trips = List<Trip>(), unreported = List<Trip>(), handed_over = 0
  var workers_free = List.filled(setup.workers, 0s), handed_over_at = 0s, link_free = 0s

  // This is apart from the noise, so every policy gets the same blocks.
  var size_rng = random.new(11)
  for at in 0..count {
    sent = max(at - setup.window + 1, 0)
    now = if sent > 0 { trips[sent - 1].delivered_at } else { 0s }
    if sent > 0 {
      chooser.record_send(trips[sent - 1].output, trips[sent - 1].send_time)
    }

    while unreported.size > 0 and unreported[0].compressed_at <= now {
      trip = unreported.remove(0)
      chooser.record_block(trip.choice, trip.output, trip.compress_time)
    }

    while trips.get(handed_over) is some(trip) and trip.handed_over_at <= now { handed_over += 1 }

    // A length that's counted back from the newest block can't show several workers' progress.
    queues = Queues {
      processor: trips[handed_over..].sum(trip => if setup.workers == 1 {
        bytes_to_compress(trip, now)
      } else {
        trip.choice.size
      }),
      link: trips[sent..handed_over].sum(trip => trip.output),
    }

    kind = if setup.has_video and at % 3 == 0 { "video" } else { "text" }
    block = setup.sizes[size_rng.below(setup.sizes.size)]
    before = copy chooser
    var choice = chooser.choose(kind, block, queues)
    predicted = before.predict(kind, block, queues, choice.level)?.delivery
    if policy is :fixed(level) { choice.level = level }

    // A block that's passed through needs no worker, and is reported when its turn comes.
    var output = block, compress_time = 0s, compressed_at = max(now, handed_over_at)
    if choice.level is some(level) {
      if kind == "text" {
        output = vary(block * level.percent_left / 100, setup, edit rng)
      }

      compress_time = vary(block / level.megabytes_per_second, setup, edit rng) * 1us
      workers_free.sort()
      compressed_at = max(now, workers_free[0]) + compress_time
      workers_free[0] = compressed_at
    }

    send_time = vary(output / setup.link_megabytes_per_second, setup, edit rng) * 1us
    handed_over_at = max(handed_over_at, compressed_at)
    link_free = max(handed_over_at, link_free) + send_time
    trip = Trip {
      choice,
      output,
      predicted,
      chosen_at: now,
      compress_time,
      compressed_at,
      handed_over_at,
      send_time,
      delivered_at: link_free,
    }

    unreported.insert(
      unreported.partition_point(other => other.compressed_at <= compressed_at),
      trip,
    )
    trips.push(trip)
  }

  Run { chooser, trips }
}

fn vary(amount: Int, setup: Setup, edit rng: random.Rng) -> Int {
  amount * (100 - setup.noise_percent + rng.below(2 * setup.noise_percent + 1)) / 100
}

fn bytes_to_compress(trip: Trip, now: Duration) -> Int {
  left = trip.compressed_at - now
  if left >= trip.compress_time {
    trip.choice.size
  } else {
    trip.choice.size * left.micros() / trip.compress_time.micros()
  }
}
