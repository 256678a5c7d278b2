import system { FakeLog, FakeStdout }

test "effort falls as the link speeds up, and video is passed through" {
  var stdout = FakeStdout.new()
  code = with Console = edit stdout, Log = FakeLog.new() { main() }
  expect code == 0
  expect stdout.out.utf8_lossy().lines() == [
    "       kind  link kB/s     passed       fast     middle       best bottleneck",
    "       logs        200          0          6          6        488       link",
    "       logs     10,000          0          5        460         35  processor",
    "       logs    100,000          0        405         95          0   balanced",
    "       logs  2,000,000        477         22          1          0       link",
    "      video     10,000        486          6          6          2       link",
    "Saved 241,522,220 of 625,000,000 bytes.",
  ]
}
