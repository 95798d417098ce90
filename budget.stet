// Decides when a scheduler gives back memory. No answer depends on this.
//
// There are three steps, each rarer and costlier than the one before. A *sweep* frees the past for
// reuse. After some sweeps the timetable is *measured*, which takes a look at every page. If that
// finds too much left over from jobs that are gone, the timetable is *rewritten* from the rest.

import ./timetable { Timetable }

// A sweep is due after this much turnover.
pub const sweep_interval = 256

// A timetable this small is left alone.
const small_bytes = 200_000

// A timetable may grow to this many percent of what it would take if it were rewritten.
const allowed_percent = 270

// While a backlog is just running out, it's allowed this many times more. Otherwise most of its
// jobs would be booked again before they ran.
const running_out_factor = 3

// A job seldom needs more than this. It may seem to if it's long, and spans the many small pages
// that short jobs have left.
const ample_bytes_per_job = 3000

// Growth only calls for measuring again once it's over one byte in this many. Otherwise a timetable
// that's near its allowance would be measured at every sweep.
const growth_ratio = 16

// Cancelling reads every job anyway, so it can afford to have the timetable measured once it has
// removed one job in this many. That's over any number of requests, and has nothing to do with when
// one request drops the search trees.
const cancelled_ratio = 16

// What a measurement finds: the timetable's bytes, about the fewest that would do, and its jobs.
pub type Usage { allocated_bytes: Int, least_bytes: Int, jobs: Int }

pub fn Usage.measure(timetable: Timetable, jobs: Int) -> Usage {
  Usage { allocated_bytes: timetable.allocated_bytes(), least_bytes: timetable.least_bytes(), jobs }
}

fn Usage.needed_bytes(self, factor: Int = 1) -> Int {
  max(min(factor * @least_bytes, ample_bytes_per_job * @jobs), small_bytes * 100 / allowed_percent)
}

// Returns what would be allowed if none of these bytes were left over.
fn Usage.fresh_percent(self) -> Int {
  max(allowed_percent * @allocated_bytes / @needed_bytes(), allowed_percent)
}

pub type Budget {
  // How many times a job may have left pages behind, by ending or by being restored.
  turnover: Int = 0,
  swept_turnover: Int = 0,     // What it was at the last sweep.
  measured_turnover: Int = 0,  // What had been swept at the last measurement.
  cancelled_since_measured: Int = 0,
  measured_bytes: Int = 0,
  remeasure_bytes: Int = 0,
  // What's allowed, as a percentage of what's needed. Each rewrite sets this, since some jobs leave
  // more room unused than others.
  percent: Int = allowed_percent,
}

pub fn Budget.new() -> Budget { Budget {} }

// Notes jobs that have finished or are lost.
pub fn Budget.note_ended(edit self, count: Int) { @turnover += count }

// A restored job is still waiting, but the slot that it had lost may have left pages behind.
pub fn Budget.note_restored(edit self, count: Int) { @turnover += count }

pub fn Budget.note_cancelled(edit self, count: Int) {
  @turnover += count
  @cancelled_since_measured += count
}

// The last few jobs to end don't fill an interval, but they too may leave a lot behind.
pub inline fn Budget.needs_sweep(self, timetable: Timetable, jobs: Int) -> Bool {
  unswept = @turnover - @swept_turnover
  unswept >= sweep_interval or (unswept > jobs and timetable.allocated_bytes() > small_bytes)
}

pub fn Budget.note_swept(edit self) { @swept_turnover = @turnover }

// Measuring waits until a lot has changed.
pub fn Budget.needs_measuring(self, timetable: Timetable, jobs: Int) -> Bool {
  allocated = timetable.allocated_bytes()
  allocated > small_bytes
    and (allocated > @remeasure_bytes
      or @turnover - @measured_turnover > jobs
      or @has_cancelled_some_of(jobs))
}

fn Budget.has_cancelled_some_of(self, jobs: Int) -> Bool {
  @cancelled_since_measured > jobs / cancelled_ratio
}

pub fn Budget.needs_rewrite(self, usage: Usage) -> Bool {
  is_running_out =
    usage.allocated_bytes <= @measured_bytes and not @has_cancelled_some_of(usage.jobs)
  needed = usage.needed_bytes(if is_running_out { running_out_factor } else { 1 })
  usage.allocated_bytes * 100 > needed * @percent
}

// Notes a measurement that didn't lead to a rewrite. That can only lower what's allowed.
pub fn Budget.note_measured(edit self, usage: Usage) {
  @start_from(usage, min(@percent, usage.fresh_percent()))
}

// Notes the measurement of a timetable that has just been rewritten.
pub fn Budget.note_rewritten(edit self, usage: Usage) { @start_from(usage, usage.fresh_percent()) }

fn Budget.start_from(edit self, usage: Usage, percent: Int) {
  allocated = usage.allocated_bytes
  @measured_turnover = @swept_turnover
  @cancelled_since_measured = 0
  @measured_bytes = allocated
  @remeasure_bytes = max(usage.needed_bytes() * percent / 100, allocated + allocated / growth_ratio)
  @percent = percent
}
