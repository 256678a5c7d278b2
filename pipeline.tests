// A link that sends a byte in a microsecond.
pub fn slow_link() -> Meter {
  var link = Meter()
  link.add(1000, 1000, 1ms, :promptly)
  link
}

pub fn work(compress_micros: Int, output: Int) -> Work {
  Work { compress_micros: F64(compress_micros), output: F64(output) }
}

test "compressing is free while the link is busy" {
  block = work(300, 200)
  expect predict(block, Waits { processor: 0s, link: 0s }, slow_link())
    == Prediction { compress_time: 300us, send_time: 200us, delivery: 500us }
  expect predict(block, Waits { processor: 0s, link: 1ms }, slow_link()).delivery == 1200us
  expect predict(block, Waits { processor: 900us, link: 1ms }, slow_link()).delivery == 1400us
}
