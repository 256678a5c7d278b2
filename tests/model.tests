// A slow, plain chooser that follows README.md and NOTES.md. It keeps every choice and report, and
// works each answer out from them afresh. It shares no code with the package, and mustn't.
import shrinkorsend { Bottleneck, Choice, Options, Prediction, Waits }

pub data Sample { input: Size, output: Size, micros: Size }
pub data Report { choice: Choice<Int>, sample: Sample }

// The processor's time and the output, for a block or for a byte.
pub data Price { micros: F64, output: F64 }

// Bytes in the processor's queue. They have no choice or price if no choice accounts for them.
pub data Waiting { choice: Choice<Int>?, size: Size, left: Size, price: Price? }

pub data Model {
  levels: List<Int>,
  options: Options,
  workers: Int = 1,
  marked: List<Text> = [],
  // Each marked block that would have been a level's trial, by its number and the level's position.
  held_back: List<(Int, Size)> = [],
  choices: List<Choice<Int>> = [],
  reports: List<Report> = [],
  sends: List<Sample> = [],
}

data Estimate { per_byte: Price, saves_enough: Bool }

// The link's samples and the recent blocks are shared by all kinds.
fn Model.estimate(self, samples: [Sample], is_shared: Bool = false) -> Estimate? {
  var input = 0.0, output = 0.0, micros = 0.0, margin = 0.0
  for sample in samples {
    var share = 0.0
    if sample.input > 0 and input > 0.0 { share = F64(sample.input) / input }
    if sample.input > 0 and micros > 0.0 { share = max(share, F64(sample.micros) / micros) }
    var kept = max(1.0 - 2.0 * share, 7.0 / 8.0)
    if is_shared and sample.input >= 256 { kept = 7.0 / 8.0 }
    input = input * kept + F64(sample.input)
    output = output * kept + F64(sample.output)
    micros = micros * kept + F64(sample.micros)
    needed = max(sample.input * @options.min_savings_percent, 1)
    margin = margin * kept + F64((sample.input - sample.output) * 100 - needed)
  }

  if input == 0.0 { return none }
  Estimate {
    per_byte: Price { micros: micros / input, output: output / input },
    saves_enough: margin >= 0.0,
  }
}

fn Model.reports_of(self, kind: Str, level: Int) -> List<Report> {
  @reports.filter(report => report.choice.kind == kind and report.choice.level == level)
}

fn Model.known(self, kind: Str, level: Int) -> Estimate? { @known_from(@reports_of(kind, level)) }

fn Model.known_from(self, own: [Report]) -> Estimate? {
  var since = 0
  for at, report in own {
    is_overtaken = own[..at].any(other => other.choice.number > report.choice.number)
    if report.choice.reason is :trial and not is_overtaken { since = at }
  }

  @estimate(own[since..].map(report => report.sample))
}

// The time for a byte that was known before the first sudden report that no retest has settled.
fn Model.micros_before_sudden(self, kind: Str, level: Int) -> F64? {
  own = @reports_of(kind, level)
  var settled = 0
  for at, report in own {
    if at < settled or report.sample.input == 0 { continue }
    before = @known_from(own[..at])?.per_byte.micros else continue
    if before == 0.0 { continue }
    if F64(report.sample.micros) / F64(report.sample.input) <= 10.00000000001 * before { continue }
    retest = own[at..].find_where(next => {
      next.choice.reason is :trial and next.choice.number > report.choice.number
    })

    settled = at + 1 + (retest else return before)
  }

  none
}

fn Model.recent_blocks(self) -> Price? {
  @estimate(@reports.map(report => report.sample), is_shared: true)?.per_byte
}

fn Model.link_micros(self) -> F64? { @estimate(@sends, is_shared: true)?.per_byte.micros }

fn Price.times(self, size: Size) -> Price {
  Price { micros: @micros * F64(size), output: @output * F64(size) }
}

const untouched = Price { micros: 0.0, output: 1.0 }

pub fn Model.recent_price(self, size: Size) -> Price {
  (@recent_blocks() else untouched).times(size)
}

pub fn Model.price(self, kind: Str, size: Size, level: Int?) -> Price? {
  named = level else return untouched.times(size)
  known = try @known(kind, named)
  output = if known.saves_enough { known.per_byte.output } else { 1.0 }
  Price { micros: known.per_byte.micros, output }.times(size)
}

fn rounded(micros: F64) -> Duration { micros.round().to_int_clamped(0, 1 << 60) * 1us }

// The output that was last reported for a queued block, if it's finished.
fn Model.finished_output(self, waiting: Waiting) -> Size? {
  number = try waiting.choice?.number
  @reports.last_where(report => report.choice.number == number)?.sample.output
}

fn Model.has_free_worker(self, queue: [Waiting]) -> Bool {
  if queue.any(waiting => waiting.choice is none and waiting.left > 0) { return false }
  unfinished = queue.filter(waiting => @finished_output(waiting) is none)
  unfinished.count(waiting => waiting.choice?.level is not none) < @workers
}

pub fn Model.waits(self, queue: [Waiting], unsent: Size) -> Waits {
  per_byte = @link_micros() else 0.0
  var ahead = 0.0, link = F64(unsent) * per_byte
  for waiting in queue {
    var price = waiting.price else @recent_price(waiting.left)
    if waiting.price is not none and waiting.left < waiting.size {
      price.micros = price.micros * F64(waiting.left) / F64(waiting.size)
    }

    if @finished_output(waiting) is some(output) {
      price = Price { micros: 0.0, output: F64(output) }
    }

    ahead += price.micros
    link = max(link, ahead / F64(@workers)) + price.output * per_byte
  }

  processor = if @has_free_worker(queue) { 0s } else { rounded(ahead / F64(@workers)) }
  Waits { processor, link: rounded(link) }
}

pub fn Model.predict(self, kind: Str, size: Size, waits: Waits, level: Int?) -> Prediction? {
  price = try @price(kind, size, level)
  compress_time = rounded(price.micros)
  send_time = rounded(price.output * (@link_micros() else 0.0))
  delivery = max(waits.processor + compress_time, waits.link) + send_time
  Prediction { compress_time, send_time, delivery }
}

fn Model.mark_holds(self, kind: Str) -> Bool {
  @marked.has(kind) and @levels.all(level => @known(kind, level)?.saves_enough != true)
}

pub fn Model.is_incompressible(self, kind: Str) -> Bool {
  @mark_holds(kind) or @levels.all(level => @known(kind, level)?.saves_enough == false)
}

pub fn Model.bottleneck(self) -> Bottleneck? {
  recent = try @recent_blocks()
  sending = recent.output * (try @link_micros())
  compressing = recent.micros / F64(@workers)
  if max(compressing, sending) <= min(compressing, sending) * 1.25 { return :balanced }
  if sending > compressing { :link } else { :processor }
}

// Passing through, and then each level.
pub fn Model.efforts(self) -> List<Int?> {
  var efforts: List<Int?> = [none]
  for level in @levels { efforts.push(level) }
  efforts
}

// How many times as long as the quickest choice a level takes, if it shrinks a block at least as
// well as the levels before it do.
fn Model.slowdown(self, kind: Str, at: Size) -> Int {
  link = @link_micros() else return 1
  var prices = @efforts().map(level => @price(kind, 1, level))
  var own = prices[at + 1] else return 1
  if @micros_before_sudden(kind, @levels[at]) is some(before) and before < own.micros {
    own.micros = before
    prices[at + 1] = own
  }

  output = prices[1..at + 2].filter_map(price => price?.output).min() else panic("its own is one")
  times = prices.filter_map(price => price.map(known => known.micros + known.output * link))
  quickest = times.min() else panic("passing through has a price")
  ((own.micros + output * link) / quickest).round().to_int_clamped(1, 1000)
}

fn Model.is_due(self, kind: Str, size: Size, at: Size) -> Bool {
  gap = @options.retest_interval * @levels.size
  var trials = 0, trial_size = 0, gone_by = 0, largest = 0, is_owed = false
  for choice in @choices {
    if choice.kind != kind { continue }
    largest = max(largest, choice.size)
    if @held_back.has((choice.number, at)) { is_owed = true }
    if choice.level != @levels[at] {
      gone_by += choice.size
    } else if choice.reason is :trial {
      trials += 1
      trial_size = choice.size
      gone_by = 0
      largest = 0
      is_owed = false
    } else if choice.size >= largest.ceil_div(4) {
      gone_by = max(gone_by - gap * choice.size, 0)
    }
  }

  // Neither speeds nor earlier large blocks put off a trial that has already fallen due.
  if is_owed { largest = 0 }
  n = if is_owed { 1 } else { @slowdown(kind, at) }
  wait = if (trials + 1) % 4 == 0 and not is_owed and n != 1000 { gap * n + 1 } else { gap * n }
  for_largest = if trial_size < 4096 { 0 } else { wait * max(largest, size) / 4 }
  size > 0 and gone_by + size > max(wait * trial_size, for_largest)
}

pub fn Model.add_choice(edit self, choice: Choice<Int>) {
  for at in 0..@levels.size {
    if @mark_holds(choice.kind) and @is_due(choice.kind, choice.size, at) {
      @held_back.push((choice.number, at))
    }
  }

  @choices.push(choice)
}

pub fn Model.choice(self, kind: Str, size: Size, waits: Waits) -> Choice<Int> {
  number = @choices.size + 1
  if @mark_holds(kind) {
    return Choice { kind, size, level: none, reason: :incompressible, number }
  }

  for at, level in @levels {
    if @is_due(kind, size, at) { return Choice { kind, size, level, reason: :trial, number } }
  }

  if @is_incompressible(kind) {
    return Choice { kind, size, level: none, reason: :incompressible, number }
  }

  var ranked = List<(Duration, Size)>()
  for at, level in @efforts() {
    if @predict(kind, size, waits, level) is some(prediction) {
      ranked.push((prediction.delivery, at))
    }
  }

  ranked.sort()
  Choice { kind, size, level: @efforts()[ranked[0].1], reason: :earliest, number }
}
