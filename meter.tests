fn is_near(actual: F64, expected: F64) -> Bool { (actual - expected).abs() <= expected * 0.02 }

fn steady(size: Size, output: Size, took: Duration) -> Meter {
  var meter = Meter()
  for _ in 0..100 { meter.add(size, output, took, :by_share) }
  meter
}

test "one sample gives the speed and the ratio" {
  var meter = Meter()
  expect not meter.is_measured() and meter.micros_per_byte() == 0.0 and meter.ratio() == 1.0
  meter.add(1000, 250, 2ms, :by_share)
  expect meter.is_measured() and meter.micros_per_byte() == 2.0 and meter.ratio() == 0.25
}

test "a lasting change is learned within forty samples" {
  var meter = steady(1000, 250, 2ms)
  for _ in 0..40 { meter.add(1000, 500, 8ms, :by_share) }
  expect is_near(meter.micros_per_byte(), 8.0) and is_near(meter.ratio(), 0.5)
}

test "one odd sample moves the estimate by an eighth" {
  var meter = steady(1000, 200, 1ms)
  meter.add(1000, 1000, 9ms, :by_share)
  expect is_near(meter.micros_per_byte(), 2.0) and is_near(meter.ratio(), 0.3)
}

test "tiny blocks don't erase what large ones showed" {
  var meter = steady(1_000_000, 250_000, 10ms)
  for _ in 0..500 { meter.add(10, 20, 1us, :by_share) }
  expect is_near(meter.ratio(), 0.25)
}

test "a collapse in speed is learned, though its samples are small" {
  var meter = steady(1_000_000, 1_000_000, 10ms)
  for _ in 0..100 { meter.add(1000, 1000, 10ms, :by_share) }
  expect is_near(meter.micros_per_byte(), 10.0)
}

test "blocks that are quicker than the clock average out" {
  var meter = Meter()
  for count in 0..200 { meter.add(100, 50, (count % 2) * 1us, :by_share) }
  expect 0.004 < meter.micros_per_byte() < 0.006
}

test "a stall counts as time, and a long one leaves the speed finite" {
  var meter = Meter()
  meter.add(1000, 1000, 1ms, :by_share)
  for _ in 0..9999 { meter.add(0, 0, 1ms, :by_share) }
  expect meter.micros_per_byte() == 10_000.0
}

test "estimates are always finite and never negative" (
  samples: List<(Size, Size, Duration)>,
  fading: Fading,
) {
  var meter = Meter()
  for (input, output, took) in samples {
    meter.add(input, output, took.abs(), fading)
    for estimate in [meter.micros_per_byte(), meter.ratio()] {
      expect estimate.is_finite() and estimate >= 0.0
    }
  }
}
