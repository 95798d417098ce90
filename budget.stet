// Decides when a timetable has so much memory left over from jobs that are gone that it should be
// written afresh. No answer depends on this. Sizes are in bytes.

// A timetable this small is left alone.
pub const small_size = 200_000

// A timetable may grow to this many percent of what it would take if it were written afresh.
const allowed_percent = 270

// While a backlog is just running out, it's allowed this many times more. Otherwise most of its
// jobs would be booked again before they ran.
const running_out_factor = 3

// A job seldom needs more than this. It may seem to if it's long, and spans the many small pages
// that short jobs have left.
const ample_size_per_job = 3000

// A timetable's size, about the least that it could be, and how many jobs it has.
pub data Usage { size: Int, least_size: Int, jobs: Int }

pub type Budget {
  // What's allowed, as a percentage of the least size. Each rewrite sets this, since some jobs
  // leave more room unused than others.
  percent: Int = allowed_percent,
  checked_size: Int = 0,
  recheck_size: Int = 0,
  ended_since_check: Int = 0,
  cancelled_since_check: Int = 0,
}

pub fn Budget.new() -> Budget { Budget {} }

// Returns the budget for a timetable that has just been written afresh.
pub fn Budget.after_rewrite(usage: Usage) -> Budget { usage.budget(usage.fresh_percent()) }

pub fn Budget.note_ended(edit self, count: Int) { @ended_since_check += count }

pub fn Budget.note_cancelled(edit self, count: Int) { @cancelled_since_check += count }

// Finding the least size takes a look at every page, so it waits until a lot has changed.
pub fn Budget.is_due(self, size: Int, jobs: Int) -> Bool {
  size > small_size
    and (size > @recheck_size or @ended_since_check > jobs or @has_cancelled_some_of(jobs))
}

// Cancelling reads every job anyway, so it can afford more checks.
fn Budget.has_cancelled_some_of(self, jobs: Int) -> Bool { @cancelled_since_check > jobs / 16 }

// Returns whether the timetable should be written afresh.
pub fn Budget.check(edit self, usage: Usage) -> Bool {
  is_running_out = usage.size <= @checked_size and not @has_cancelled_some_of(usage.jobs)
  self = usage.budget(min(@percent, usage.fresh_percent()))
  usage.size * 100 > usage.needed(if is_running_out { running_out_factor } else { 1 }) * @percent
}

fn Usage.needed(self, factor: Int = 1) -> Int {
  max(min(factor * @least_size, ample_size_per_job * @jobs), small_size * 100 / allowed_percent)
}

// Returns what would be allowed if none of this size were left over.
fn Usage.fresh_percent(self) -> Int { max(allowed_percent * @size / @needed(), allowed_percent) }

fn Usage.budget(self, percent: Int) -> Budget {
  recheck_size = max(@needed() * percent / 100, @size + @size / 16)
  Budget { percent, checked_size: @size, recheck_size }
}
