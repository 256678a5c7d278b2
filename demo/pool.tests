import system { FakeLog, FakeStdout }

test "more workers shorten the waits, and a finished block waits its turn" {
  var stdout = FakeStdout.new()
  code = with Console = edit stdout, Log = FakeLog.new() { main() }
  expect code == 0
  expect stdout.out.utf8_lossy().lines() == [
    "sent block 1",
    "2 workers: processor 16ms, link 17ms",
    "4 workers: processor 8ms, link 9ms",
    "4 workers: processor 0s, link 8ms",
    "sent block 2",
    "sent block 3",
    "sent block 4",
    "sent block 5",
  ]
}
