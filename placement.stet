// Chooses where a job goes. Nothing here changes a calendar.

import ./booking { Job, Slot, is_safe_pair }
import ./calendar { Calendar }
import ./gaps { Length, Span, Tick }

// Whether backups may overlap. Keeping them separate is only good for seeing what sharing gains.
pub type Backups = shared | separate

// `shared` counts the ticks of the backup that other backups already hold.
pub data Placement { primary: Slot, backup: Slot, shared: Int }

// Finds the earliest primary that can be given a backup, or returns none if there's no such pair.
// An early primary releases its backup soon, and leaves the most time for it.
pub fn place(calendars: [Calendar], backups: Backups, job: Job, now: Tick) -> Placement? {
  claim if result is some(found) {
    is_safe_pair(job, found.primary, found.backup) and found.primary.start >= now
  }

  window = Span { start: max(job.ready, now), end: try Tick.of(job.deadline - job.length) }

  // A later primary on the same processor would only leave less time for the backup, so there's
  // one to try on each.
  var tried: Slot? = none
  while next_primary(calendars, window, job.length, tried) is some(primary) {
    if with_backup(calendars, backups, job, primary) is some(placement) { return placement }
    tried = primary
  }

  none
}

// Of each processor's earliest free slot, returns the first that comes after `tried`.
fn next_primary(calendars: [Calendar], window: Span, length: Length, tried: Slot?) -> Slot? {
  claim if result is some(slot) { slot.span().fits(window, length) }

  var best: Slot? = none
  for processor, calendar in calendars {
    slot = Slot.of(processor, calendar.earliest_free(window, length) else continue)
    if tried is some(other) and not comes_before(other, slot) { continue }
    if best is some(other) and comes_before(other, slot) { continue }
    if slot.start == window.start { return slot }  // Nothing can beat this.
    best = slot
  }

  best
}

fn comes_before(a: Slot, b: Slot) -> Bool {
  a.start < b.start or (a.start == b.start and a.processor < b.processor)
}

// Each other processor offers its latest slot, which is the least likely to be in the way of a
// primary before it's released. The one that shares the most wins, and then the latest.
fn with_backup(calendars: [Calendar], backups: Backups, job: Job, primary: Slot) -> Placement? {
  claim if result is some(found) {
    found.primary == primary
      and found.backup.processor != primary.processor
      and found.backup.span().fits(Span { start: primary.end, end: job.deadline }, job.length)
  }

  window = Span { start: primary.end, end: job.deadline }
  var best: Placement? = none
  for processor, calendar in calendars {
    if processor == primary.processor { continue }
    latest = match backups {
      :shared => calendar.latest_for_backup(primary.processor, window, job.length)
      :separate => calendar.latest_free(window, job.length)
    }

    span = latest else continue
    shared = calendar.ticks_held(span)
    if best is some(other) and (other.shared, other.backup.start) >= (shared, span.start) {
      continue
    }

    best = Placement { primary, backup: Slot.of(processor, span), shared }
    if shared == job.length and span.end == job.deadline { break }  // Nothing can beat this.
  }

  best
}
