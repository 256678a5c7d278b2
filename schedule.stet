// Says when one level is due for a trial on one kind. It counts bytes and not blocks, so a trial
// that fell on a tiny block, and showed little, is soon followed by another.

import ./count { Count }

// A smaller trial shows too little to rely on, so large blocks don't put off its retest.
const least_reliable_trial = 4096

// A wait goes by no less than the largest block's size divided by this, and no smaller block puts a
// trial off.
const size_spread = 4

// Evenly spaced trials could all fall on the same part of a cycle in the content. So they come in
// rounds of this many, and the last of each waits a little longer.
const trials_per_round = 4

pub type Schedule {
  // How many of this round's trials have been chosen.
  pub readonly trials_in_round: Size = 0,
  // The size of the last trial's block, or 0 before the first.
  pub readonly trial_size: Size = 0,
  // The bytes that have gone to other levels since then, less what `note_use` took off.
  pub readonly bytes_since: Count = 0,
  // The size of the largest block since then, whichever level it went to.
  pub readonly largest_since: Size = 0,
  // The next trial fell due while the kind's mark held, so only the block that it would fall on can
  // be too large for it.
  pub is_owed: Bool = false,
}

pub fn Schedule.new() -> Schedule { Schedule {} }

// `gap` is how many bytes must pass between two trials, for each byte of the earlier one, or of a
// quarter of the largest block since, if that's more. The block that goes past that mark is the
// trial. Counts stop at 2^63 bytes, which is as good as never.
pub fn Schedule.is_due(self, size: Size, gap: Count) -> Bool {
  count = @bytes_since.saturating_add(size)
  if size == 0 or count <= gap.saturating_mul(@trial_size) { return false }
  largest = if @is_owed { size } else { max(@largest_since, size) }
  @trial_size < least_reliable_trial or i128(count) * size_spread > i128(gap) * largest
}

pub fn Schedule.next_ends_round(self) -> Bool { @trials_in_round == trials_per_round - 1 }

pub fn Schedule.note_trial(edit self, size: Size) {
  @trials_in_round = (@trials_in_round + 1) % trials_per_round
  @trial_size = size
  @bytes_since = 0
  @largest_since = 0
  @is_owed = false
}

// A level that's chosen on its merits is measured anyway, so a use puts its trial off. But a block
// that's much smaller than the largest barely changes what's known, and can't stand in for a trial.
pub fn Schedule.note_use(edit self, size: Size, gap: Count) {
  if size * size_spread >= @largest_since {
    @bytes_since = max(@bytes_since - gap.saturating_mul(size), 0)
  }

  @largest_since = max(@largest_since, size)
}

pub fn Schedule.note_skip(edit self, size: Size) {
  @bytes_since = @bytes_since.saturating_add(size)
  @largest_since = max(@largest_since, size)
}

// Claims about retests are written in terms of these definitions, which are never compiled.

pub spec fn Schedule.allows_trial(self, size: Int, gap: Int) -> Bool {
  count = min(@bytes_since + size, Int.max_value())
  size > 0
    and count > gap * @trial_size
    and if @trial_size >= 4096 {
      (@is_owed or 4 * count > gap * @largest_since) and 4 * count > gap * size
    }
}

pub spec fn Schedule.is_overdue(self, size: Int, gap: Int) -> Bool {
  @allows_trial(size, 1000 * gap) or (@is_owed and @allows_trial(size, gap))
}

// Whether this is `before` with one more block counted. `is_ours` says that it went to this level.
pub spec fn Schedule.has_counted(
  self,
  before: Schedule,
  size: Int,
  is_ours: Bool,
  is_trial: Bool,
  mark_holds: Bool,
  gap: Int,
) -> Bool {
  if is_ours and is_trial {
    return @trial_size == size
      and @bytes_since == 0
      and @largest_since == 0
      and not @is_owed
      and @trials_in_round == (before.trials_in_round + 1) % 4
  }

  put_off = if 4 * size >= before.largest_since { gap * size } else { 0 }
  count = if is_ours { before.bytes_since - put_off } else { before.bytes_since + size }
  @trial_size == before.trial_size
    and @trials_in_round == before.trials_in_round
    and @bytes_since == min(max(count, 0), Int.max_value())
    and @largest_since == max(before.largest_since, size)
    and if @is_owed {
      before.is_owed or (mark_holds and before.allows_trial(size, gap))
    } else {
      not before.is_owed and not (mark_holds and before.is_overdue(size, gap))
    }
}
