// Chooses where a job goes. Nothing here changes a reservation.

import ./bank { Bank, are_followed_by, are_tidy, is_open }
import ./booking { Booking, Job, Processor, Slot, is_safe_pair }
import ./far_search { Shortcuts }
import ./near_search { Lanes, Offer }
import ./offsets { Offset }
import ./page { Held, Holder, backups_of, outright }
import ./ticks { Length, Span, Tick }

// Whether backups may overlap. Keeping them separate is only good for seeing what sharing gains.
pub type Backups = shared | separate

// Returns who holds the backup of a job whose primary is on this processor.
internal fn Backups.holder(self, primary: Processor) -> Holder {
  if self == :shared { backups_of(primary) } else { outright }
}

// Returns the reservation for the slot that a job runs in.
pub fn running(booked: Booking) -> Held {
  slot = booked.running_slot()
  Held { lane: slot.processor, span: slot.span(), holder: outright }
}

// This is one of the job's reservations.
internal spec fn Backups.reserves(self, booked: Booking, held: Held) -> Bool {
  held == running(booked) or (booked.status == :protected and held == @spare(booked))
}

// Returns the reservation that a protected job has for its backup.
internal fn Backups.spare(self, booked: Booking) -> Held {
  Held {
    lane: booked.backup.processor,
    span: booked.backup.span(),
    holder: @holder(booked.primary.processor),
  }
}

// `shared` counts the ticks of the backup that other backups already hold.
pub data Placement { primary: Slot, backup: Slot, shared: Int }

spec fn can_search<T: Offset, n, w>(
  banks: [Bank<T, n, w>],
  shortcuts: [Shortcuts],
  from: Tick,
) -> Bool {
  are_tidy(banks, from) and are_followed_by(banks, shortcuts, from)
}

// Whatever has been added to the shortcuts agrees with the banks.
spec fn are_still_right<T: Offset, n, w>(
  banks: [Bank<T, n, w>],
  shortcuts: [Shortcuts],
  earlier: [Shortcuts],
) -> Bool {
  every now: Tick {
    if are_followed_by(banks, earlier, now) { are_followed_by(banks, shortcuts, now) }
  }
}

// Finds the earliest primary that can be given a backup, or returns none if there's no such pair.
// An early primary releases its backup soon, and leaves the most time for it.
pub inline fn place<T: Offset, n, w>(
  banks: [Bank<T, n, w>],
  edit shortcuts: [Shortcuts],
  backups: Backups,
  job: Job,
  now: Tick,
) -> Placement? {
  proved require can_search(banks, shortcuts, now)
  claim are_still_right(banks, shortcuts, old shortcuts)
  claim if result is some(found) {
    is_safe_pair(job, found.primary, found.backup)
      and found.primary.start >= now
      and is_open(banks, found.primary.processor)
      and is_open(banks, found.backup.processor)
  }

  window = Span { start: max(job.ready, now), end: try Tick.of(job.deadline - job.length) }
  first =
    try earliest_primary(banks, edit shortcuts, window, job.length, index => banks[index].lanes)
  with_backup(banks, edit shortcuts, backups, job, first)
    else with_later_primary(banks, edit shortcuts, backups, job, first)
}

// Returns the earliest free slot, on the first processor that has it.
inline fn earliest_primary<T: Offset, n, w>(
  banks: [Bank<T, n, w>],
  edit shortcuts: [Shortcuts],
  window: Span,
  length: Length,
  lanes_of: fn(Size) -> Lanes<T, w>,
) -> Slot? {
  proved require can_search(banks, shortcuts, window.start)
  claim are_still_right(banks, shortcuts, old shortcuts)
  proved require every index, bank in banks {
    every lane in 0..w {
      bank.lanes.is_open(lane) or not lanes_of(index).is_open(lane)
    }
  }

  claim if result is some(slot) {
    slot.span().fits(window, length) and is_open(banks, slot.processor)
  }

  var best: Slot? = none, rest = window
  for index, bank in banks {
    invariant are_still_right(banks, shortcuts, old shortcuts)
    invariant rest.start == window.start and rest.end <= window.end

    lanes = lanes_of(index)
    offer = match near_search.earliest(bank.timeline, lanes, rest, length) {
      :found(offer) => offer
      :nothing => continue
      :too_far => far_primary(banks, index, lanes, edit shortcuts, rest, length) else continue
    }

    best = Slot { processor: index * n + offer.lane, start: offer.start, end: offer.start + length }
    if offer.start == window.start { break }  // Nothing can beat this.
    rest.end = offer.start + length - 1
  }

  best
}

fn far_primary<T: Offset, n, w>(
  banks: [Bank<T, n, w>],
  index: Size,
  lanes: Lanes<T, w>,
  edit shortcuts: [Shortcuts],
  window: Span,
  length: Length,
) -> Offer? {
  proved require can_search(banks, shortcuts, window.start)
  claim are_still_right(banks, shortcuts, old shortcuts)
  claim if result is some(offer) {
    offer.fits(window, length) and offer.lane < n and lanes.is_open(offer.lane)
  }

  bank = banks[index]
  var best: Offer? = none, rest = window
  for lane in 0..n {
    invariant are_still_right(banks, shortcuts, old shortcuts)
    invariant rest.start == window.start and rest.end <= window.end
    invariant best is not some(offer)
      or (offer.fits(window, length) and offer.lane < n and lanes.is_open(offer.lane))

    if not lanes.is_open(lane) { continue }
    span = far_search.find(
      bank.timeline,
      edit shortcuts[index * n + lane],
      lane,
      :primary,
      rest,
      length,
    ) else continue

    best = Offer { lane, start: span.start }
    rest.end = span.end - 1
  }

  best
}

// Tries the other processors' earliest slots in order, once `first` has been found to have no
// backup. A later slot on the same processor would only leave less time for one.
simd fn with_later_primary<T: Offset, n, w>(
  banks: [Bank<T, n, w>],
  edit shortcuts: [Shortcuts],
  backups: Backups,
  job: Job,
  first: Slot,
) -> Placement? {
  proved require can_search(banks, shortcuts, first.start)
  claim are_still_right(banks, shortcuts, old shortcuts)
  claim if result is some(found) {
    is_safe_pair(Job { ..job, ready: first.start }, found.primary, found.backup)
      and is_open(banks, found.primary.processor)
      and is_open(banks, found.backup.processor)
  }

  // A free slot that starts after the first has ended would have served as its backup.
  end = first.end + min(job.length, job.deadline - job.length - first.end)
  window = Span { start: first.start, end }
  var untried = banks.map(bank => bank.lanes), primary = first
  for _ in 1..shortcuts.size {
    invariant are_still_right(banks, shortcuts, old shortcuts)

    untried[primary.processor / n] = untried[primary.processor / n].without(primary.processor % n)
    primary =
      try earliest_primary(banks, edit shortcuts, window, job.length, index => untried[index])
    if with_backup(banks, edit shortcuts, backups, job, primary) is some(found) { return found }
  }

  none
}

// Each other processor offers its latest slot, which is the least likely to be in the way of a
// primary before it's released. The one that shares the most wins, and then the latest.
inline fn with_backup<T: Offset, n, w>(
  banks: [Bank<T, n, w>],
  edit shortcuts: [Shortcuts],
  backups: Backups,
  job: Job,
  primary: Slot,
) -> Placement? {
  proved require can_search(banks, shortcuts, primary.end)
  claim are_still_right(banks, shortcuts, old shortcuts)
  claim if result is some(found) {
    found.primary == primary
      and is_open(banks, found.backup.processor)
      and found.backup.processor != primary.processor
      and found.backup.span().fits(Span { start: primary.end, end: job.deadline }, job.length)
  }

  window = Span { start: primary.end, end: job.deadline }
  holder = backups.holder(primary.processor)
  var best: Placement? = none
  for index, bank in banks {
    invariant are_still_right(banks, shortcuts, old shortcuts)
    invariant best is not some(found) or is_open(banks, found.backup.processor)

    lanes = bank.lanes.without(primary.processor - index * n)
    offer = match near_search.best_backup(bank.timeline, lanes, holder, window, job.length) {
      :found(offer) => offer
      :nothing => continue
      :too_far => {
        far_backup(banks, index, lanes, edit shortcuts, holder, window, job.length) else continue
      }
    }

    if best is some(other) and (other.shared, other.backup.start) >= (offer.shared, offer.start) {
      continue
    }

    backup = Slot {
      processor: index * n + offer.lane,
      start: offer.start,
      end: offer.start + job.length,
    }

    best = Placement { primary, backup, shared: offer.shared }

    // Nothing can beat this.
    if offer.shared == job.length and backup.end == job.deadline { break }
  }

  best
}

fn far_backup<T: Offset, n, w>(
  banks: [Bank<T, n, w>],
  index: Size,
  lanes: Lanes<T, w>,
  edit shortcuts: [Shortcuts],
  holder: Holder,
  window: Span,
  length: Length,
) -> Offer? {
  proved require can_search(banks, shortcuts, window.start)
  claim are_still_right(banks, shortcuts, old shortcuts)
  claim if result is some(offer) {
    offer.fits(window, length) and offer.lane < w and lanes.is_open(offer.lane)
  }

  bank = banks[index]
  var best: Offer? = none
  for lane in 0..n {
    invariant are_still_right(banks, shortcuts, old shortcuts)

    if not lanes.is_open(lane) { continue }
    span = far_search.find(
      bank.timeline,
      edit shortcuts[index * n + lane],
      lane,
      :backup(holder),
      window,
      length,
    ) else continue

    shared = far_search.ticks_held(bank.timeline, shortcuts[index * n + lane], lane, span)
    if best is some(other) and (other.shared, other.start) >= (shared, span.start) { continue }
    best = Offer { lane, start: span.start, shared }
    if shared == length and span.end == window.end { break }  // Nothing can beat this.
  }

  best
}
