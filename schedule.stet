// Says when one level is due for a trial on one kind. It counts bytes and not blocks, so a trial
// that fell on a tiny block, and showed little, is soon followed by another.

pub type Count = Int where it >= 0

pub type Schedule {
  // The size of the last trial's block, or 0 before the first.
  pub readonly trial_size: Size = 0,
  // The bytes that have gone to other levels since then, less what `note_use` took off.
  pub readonly bytes_since: Count = 0,
}

pub fn Schedule.new() -> Schedule { Schedule {} }

// `gap` is how many bytes must pass between two trials, for each byte of the earlier one. The block
// that goes past that mark is the trial. Counts stop at 2^63 bytes, which is as good as never.
pub fn Schedule.is_due(self, size: Size, gap: Count) -> Bool {
  size > 0 and @bytes_since.saturating_add(size) > gap.saturating_mul(@trial_size)
}

pub fn Schedule.note_trial(edit self, size: Size) {
  @trial_size = size
  @bytes_since = 0
}

// A level that's chosen on its merits is measured anyway, so each use puts its trial off.
pub fn Schedule.note_use(edit self, size: Size, gap: Count) {
  @bytes_since = max(@bytes_since - gap.saturating_mul(size), 0)
}

pub fn Schedule.note_skip(edit self, size: Size) {
  @bytes_since = @bytes_since.saturating_add(size)
}

// Claims about retests are written in terms of these definitions, which are never compiled.

pub spec fn Schedule.allows_trial(self, size: Int, gap: Int) -> Bool {
  size > 0 and @bytes_since + size > gap * @trial_size
}

pub spec fn Schedule.is_overdue(self, size: Int, gap: Int) -> Bool {
  size > 0 and min(@bytes_since + size, Int.max_value()) > 1000 * gap * @trial_size
}

// Whether this is `before` with one more block counted. `is_ours` says that it went to this level.
pub spec fn Schedule.has_counted(
  self,
  before: Schedule,
  size: Int,
  is_ours: Bool,
  is_trial: Bool,
  gap: Int,
) -> Bool {
  if is_ours and is_trial { return @trial_size == size and @bytes_since == 0 }
  count = if is_ours { before.bytes_since - gap * size } else { before.bytes_since + size }
  @trial_size == before.trial_size and @bytes_since == min(max(count, 0), Int.max_value())
}
