import shrinkorsend { Chooser, Options, Queues }
import ./helpers { block, compress_text, idle, run_block, trained }

const often = Options { retest_interval: 5 }

fn compress_noise(_level: Text?) -> (Size, Duration) { (block, 1ms) }

// Runs `count` blocks, and returns the position and level of each trial.
fn trials(
  edit chooser: Chooser<Text>,
  kind: Str,
  count: Size,
  compress: fn(Text?) -> (Size, Duration),
) -> List<Text> {
  var found = List<Text>()
  for at in 0..count {
    choice = run_block(edit chooser, kind, compress)
    if choice.reason is :trial { found.push("{at} {choice.level else "none"}") }
  }

  found
}

test "an incompressible kind is passed through, apart from a retest of each level on schedule" {
  var chooser = trained(1s, often)
  fast_trials = [0, 11, 22, 34, 45, 56, 67, 79, 90]
  for at in 0..100 {
    choice = run_block(edit chooser, "video", compress_noise)
    expect (choice.level, choice.reason)
      == if fast_trials.has(at) {
        (some("fast"), :trial)
      } else if fast_trials.has(at - 1) {
        (some("best"), :trial)
      } else {
        (none, :incompressible)
      }
  }
}

test "retests go on before the link has been measured" {
  var chooser = Chooser<Text>.new(["fast"], often)
  expect trials(edit chooser, "video", 13, compress_noise) == ["0 fast", "6 fast", "12 fast"]
}

test "one retest is enough to notice that a kind has begun to shrink" {
  var chooser = trained(1s, often)
  _ = trials(edit chooser, "video", 11, compress_noise)
  expect chooser.is_incompressible("video")
  expect trials(edit chooser, "video", 2, compress_text) == ["0 fast", "1 best"]
  expect chooser.choose("video", block, idle).level == "best"
}

test "the level in use needs no trial, and a level that takes twice as long waits twice as long" {
  var chooser = trained(100ms, often)  // A block takes 60 ms at "fast", and 125 ms at "best".
  expect trials(edit chooser, "text", 50, compress_text) == ["20 best", "41 best"]
}

test "a level that has become quicker is noticed" {
  var chooser = trained(100ms, often)
  _ = trials(edit chooser, "text", 21, level => {
    if level == "best" { (250_000, 12ms) } else { compress_text(level) }
  })

  expect chooser.choose("text", block, idle).level == "best"
}

test "a freak timing puts a retest off by no more than a thousand times" {
  var chooser = Chooser<Text>.new(["fast"], Options { retest_interval: 1 })
  chooser.record_send(block, 1s)
  _ = run_block(edit chooser, "text", _ => (500_000, 24h))
  expect trials(edit chooser, "text", 1002, compress_text) == ["1000 fast"]
  expect chooser.choose("text", block, idle).level == "fast"
}

test "a trial that's never reported is tried again" {
  var chooser = trained(1s, often)
  expect chooser.choose("new", block, idle).level == "fast"
  expect trials(edit chooser, "new", 11, compress_text) == ["0 best", "10 fast"]
}

test "trials that fell on tiny blocks are repeated on the first large ones" {
  var chooser = trained(1s)
  for _ in 0..2 {
    chooser.record_block(chooser.choose("new", 10, idle), 30, 1us)
  }

  expect chooser.is_incompressible("new")
  expect trials(edit chooser, "new", 3, compress_text) == ["0 fast", "1 best"]
  expect chooser.choose("new", block, idle).level == "best"
}

test "one kind's blocks don't bring another's retest forward" {
  var chooser = trained(1s, often)
  _ = trials(edit chooser, "video", 2, compress_noise)
  _ = trials(edit chooser, "text", 100, compress_text)
  expect trials(edit chooser, "video", 10, compress_noise) == ["9 fast"]
}

test "retests are as many blocks apart, whatever the size of the blocks" {
  size = each(1, 4096, 64 * block, 1 << 33, 1 << 56)
  var chooser = Chooser<Text>.new(["fast"], often)
  for at in 0..30 {
    choice = chooser.choose("video", size, idle)
    expect (choice.reason is :trial) == [0, 6, 12, 19, 25].has(at)
    chooser.record_block(choice, size, 1ms)
  }
}

test "a wait of 2^63 - 2 bytes ends, and a longer one never does" {
  (retest_interval, retest) = each<(Int, Int?)>((Int.max_value() - 1, 129), (Int.max_value(), none))
  var chooser = Chooser<Text>.new(["fast"], Options { retest_interval })
  expect chooser.choose("disk", 1, idle).reason == :trial
  choices = List.filled_by(200, _ => chooser.choose("disk", 1 << 56, idle))
  expect choices.first_where(choice => choice.reason is :trial)?.number == retest
}

test "a trial on a large block isn't repeated until small ones have made up its interval" {
  var chooser = Chooser<Text>.new(["fast"], often)
  chooser.record_block(chooser.choose("video", 100 * block, idle), 100 * block, 100ms)
  expect trials(edit chooser, "video", 510, compress_noise) == ["500 fast", "506 fast"]
}

// After each whole block, which goes to "fast", a queue for the link makes "best" worth it for a
// smaller one. Returns how many such pairs go by before "best" is retested.
fn pairs_before_retest(size: Size) -> Int? {
  var chooser = trained(100ms, often)
  for at in 0..200 {
    if run_block(edit chooser, "text", compress_text).reason is :trial { return at }
    choice = chooser.choose("text", size, Queues { link: block })
    expect choice.level == "best"
    if choice.reason is :trial { return at }
    chooser.record_block(choice, size / 4, size / 10 * 1us)
  }

  none
}

test "a level that's only chosen for the odd tiny block is still retested" {
  // The 20th whole block makes up the wait, and the tiny one of the same pair goes past it.
  expect pairs_before_retest(1000) == 19
}

test "a level's use only stands in for its retest from a quarter of the largest block up" {
  expect pairs_before_retest(each(30_000, 100_000, 249_999)) == 19
  expect pairs_before_retest(250_000) is none  // It gets more bytes than trials could give it.
}

type Kind = text | video
type Small = Int where 0 <= it <= 9

// A block's report is lost if it has no output.
type Step = compress(Kind, Small, Small?, Small) | send(Small, Small)

test "whatever is reported, a level's trials are a whole interval of bytes apart" (
  steps: List<Step>,
) {
  var chooser = Chooser<Int>.new([1, 9], Options { retest_interval: 2 })
  var bytes_seen = Map<Kind, Int>(), not_before = Map<(Kind, Int), Int>()
  for _ in 0..5 {
    for step in steps {
      match step {
        :send(bytes, micros) => chooser.record_send(bytes, micros * 1us)
        :compress(kind, size, output, micros) => {
          choice = chooser.choose(kind.name, size, idle)
          if output is some(bytes) { chooser.record_block(choice, bytes, micros * 1us) }
          seen = (bytes_seen.get(kind) else 0) + size
          bytes_seen[kind] = seen
          if choice.reason is :trial {
            level = choice.level else panic("a trial has a level")
            expect seen > (not_before.get((kind, level)) else 0)
            not_before[(kind, level)] = seen + 2 * 2 * size
          }
        }
      }
    }
  }
}
