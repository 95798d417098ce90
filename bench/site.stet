// A long run of a busy site, with about 100,000 jobs waiting throughout.
//
// Usage: site [--restore] PROCESSORS [ARRIVALS] [TICK_SCALE]
// The last multiplies every time, as if the caller counted in a finer unit. With --restore, the
// site restores protection after each failure and each repair.

import backupslots { Booking, Job, Scheduler }
import random
import ../test/helpers/checks { add_to_checksum }

const booked_ahead = 100_000
const arrivals_between_failures = 100_000
const load_percent = 70
const mean_length = 55

type Site {
  scheduler: Scheduler,
  rng: random.Rng,
  scale: Int,
  checksum: Int = 0,  // It covers every answer, so that two builds can be compared.
}

// Returns the time that this many arrivals take.
fn Site.time_of(self, arrivals: Int) -> Int {
  arrivals * mean_length * 100 * @scale / (load_percent * @scheduler.processor_count())
}

// Offers a job that's ready at some time in the next `notice` ticks.
fn Site.offer(edit self, notice: Int) {
  ready = @scheduler.now + @rng.below(notice)
  length = 10 * @scale + @rng.below(90 * @scale + 1)
  job = Job { ready, length, deadline: ready + 3 * length + @rng.below(5 * length + 1) }
  @note(@scheduler.admit(job) catch _ { return })
}

fn Site.note(edit self, booking: Booking) { @checksum = add_to_checksum(@checksum, booking) }

fn Site.note_all(edit self, bookings: [Booking]) {
  for booking in bookings { @note(booking) }
}

// Returns a summary of all that happened.
pub fn run(processors: Size, arrivals: Int, scale: Int, restores: Bool = false) -> Text {
  var site = Site { scheduler: Scheduler.new(processors), rng: random.new(1), scale }

  // Half of the arrivals wait for half of this on average, which keeps the backlog steady.
  horizon = site.time_of(4 * booked_ahead)
  for _ in 0..booked_ahead { site.offer(horizon) }

  var outage: (Size, Int)? = none
  for arrival in 1..=arrivals {
    site.offer(if site.rng.below(2) == 0 { 1000 * scale } else { horizon })
    if arrival % 4 == 0 {
      site.note_all(site.scheduler.advance_to(site.time_of(arrival)))
    }

    if outage is some((processor, until)) and until <= site.scheduler.now {
      site.scheduler.repair(processor)
      if restores { site.note_all(site.scheduler.restore()) }
      outage = none
    }

    if arrival % arrivals_between_failures == 0 {
      processor = site.rng.below(processors)
      impact = site.scheduler.fail_processor(processor)
      site.note_all(impact.activated)
      site.note_all(impact.unprotected)
      site.note_all(impact.lost)
      if restores { site.note_all(site.scheduler.restore()) }
      outage = (processor, site.scheduler.now + 3000 * scale)
    }
  }

  totals = site.scheduler.totals
  waiting = totals.accepted - totals.finished_on_primary - totals.finished_on_backup - totals.lost
  "{totals.accepted} accepted, {waiting} waiting, {totals.lost} lost,"
    + " {totals.saved_ticks} ticks saved, checksum {site.checksum}"
}

fn main() {
  args = Env.args()
  restores = args.any(arg => arg == "--restore")
  numbers = args
    .filter(arg => arg != "--restore")
    .map(arg => arg.to_int() else panic("the other arguments are numbers"))

  (processors, arrivals, scale) =
    (numbers.get(0) else 4, numbers.get(1) else 2_000_000, numbers.get(2) else 1)
  start = Clock.monotonic()
  Console.print(run(processors, arrivals, scale, restores))
  Log.line("{(Clock.monotonic() - start).ms()} ms")
}
