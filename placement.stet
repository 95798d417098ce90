// Chooses where a job goes. Nothing here changes a reservation.

part proofs/placement

import ./bank { Bank, are_followed_by, are_tidy, can_use, is_open, shared_in }
import ./booking { Booking, Job, Processor, Slot, is_safe_pair }
import ./choice { Placement, is_choice, is_no_later }
import ./far_search { Shortcuts, any_backup }
import ./free_time
import ./near_search { Lanes, Offer, is_best_offer, is_first_offer }
import ./offsets { Offset }
import ./page { Held, Holder, Purpose, backups_of, outright }
import ./ticks { Length, Span, Tick }
import ./timeline { Timeline }

// Whether backups may overlap. Keeping them separate is only good for seeing what sharing gains.
pub type Backups = shared | separate

// Returns who holds the backup of a job whose primary is on this processor.
internal fn Backups.holder(self, primary: Processor) -> Holder {
  if self == :shared { backups_of(primary) } else { outright }
}

// Returns the reservation for the slot that a job runs in.
pub fn running(booked: Booking) -> Held {
  slot = booked.running_slot()
  Held { lane: slot.processor, span: slot.span(), holder: outright }
}

// This is one of the job's reservations.
internal spec fn Backups.reserves(self, booked: Booking, held: Held) -> Bool {
  held == running(booked) or (booked.status == :protected and held == @spare(booked))
}

// Returns the reservation that a protected job has for its backup.
internal fn Backups.spare(self, booked: Booking) -> Held {
  Held {
    lane: booked.backup.processor,
    span: booked.backup.span(),
    holder: @holder(booked.primary.processor),
  }
}

// The slots suit the job, and nothing is in their way.
pub spec fn can_book<T: Offset, n, w>(
  banks: [Bank<T, n, w>],
  backups: Backups,
  job: Job,
  now: Tick,
  primary: Slot,
  backup: Slot,
) -> Bool {
  is_safe_pair(job, primary, backup)
    and primary.start >= now
    and can_use(banks, :primary, primary)
    and can_use(banks, :backup(backups.holder(primary.processor)), backup)
}

// Finds the earliest primary that can be given a backup, or returns none if there's no such pair.
// An early primary releases its backup soon, and leaves the most time for it.
pub inline fn place<T: Offset, n, w>(
  banks: [Bank<T, n, w>],
  edit shortcuts: [Shortcuts],
  backups: Backups,
  job: Job,
  now: Tick,
) -> Placement? {
  proved require can_search(banks, shortcuts, now)
    and max(job.ready, now) + job.length < job.deadline
  claim are_still_right(banks, shortcuts, old shortcuts)
  claim is_choice(
    result,
    (primary, backup) => can_book(banks, backups, job, now, primary, backup),
    slot => shared_in(banks, slot),
  )

  window = Span { start: max(job.ready, now), end: job.deadline - job.length }
  first = try earliest_primary(banks, edit shortcuts, window, job.length, :all)
  with_backup(banks, edit shortcuts, backups, job, first)
    else with_later_primary(banks, edit shortcuts, backups, job, first)
}

// Where a job that has one slot left is to get its second.
pub type Round = primary_before | backup_after

// The slots suit the job. One is the kept slot, and nothing is in the other's way.
pub spec fn can_add<T: Offset, n, w>(
  banks: [Bank<T, n, w>],
  backups: Backups,
  job: Job,
  now: Tick,
  kept: Slot,
  round: Round,
  primary: Slot,
  backup: Slot,
) -> Bool {
  is_safe_pair(job, primary, backup) and match round {
    :primary_before => backup == kept and primary.start >= now and can_use(banks, :primary, primary)
    :backup_after =>
      primary == kept and can_use(banks, :backup(backups.holder(kept.processor)), backup)
  }
}

// Finds a second slot for a job that has only the one that's `kept`.
pub inline fn place_beside<T: Offset, n, w>(
  banks: [Bank<T, n, w>],
  edit shortcuts: [Shortcuts],
  backups: Backups,
  job: Job,
  now: Tick,
  kept: Slot,
  round: Round,
) -> Placement? {
  proved require can_search(banks, shortcuts, now)
    and now < kept.end
    and is_open(banks, kept.processor)
  proved require job.can_run_in(kept)
  claim are_still_right(banks, shortcuts, old shortcuts)
  claim is_choice(
    result,
    (primary, backup) => can_add(banks, backups, job, now, kept, round, primary, backup),
    slot => if round == :backup_after { shared_in(banks, slot) } else { 0 },
  )

  match round {
    :primary_before => with_primary(banks, edit shortcuts, job, now, kept)
    :backup_after => with_backup(banks, edit shortcuts, backups, job, kept)
  }
}

// Finds the earliest primary that a job's one slot can be the backup of.
inline fn with_primary<T: Offset, n, w>(
  banks: [Bank<T, n, w>],
  edit shortcuts: [Shortcuts],
  job: Job,
  now: Tick,
  kept: Slot,
) -> Placement? {
  proved require can_search(banks, shortcuts, now) and is_open(banks, kept.processor)
  proved require job.can_run_in(kept)
  claim are_still_right(banks, shortcuts, old shortcuts)
  claim is_choice(
    result,
    (its, backup) => can_add(banks, :shared, job, now, kept, :primary_before, its, backup),
    _ => 0,
  )

  window = Span { start: max(job.ready, now), end: kept.start }
  if window.end - window.start < job.length { return none }

  others = lanes_without(banks, kept.processor)
  primary = try earliest_primary(banks, edit shortcuts, window, job.length, :only(others))
  Placement { primary, backup: kept, shared: 0 }
}

// Which working processors a search tries: all of them, or only these lanes of each bank.
type Among<T: Offset, w> = all | only([Lanes<T, w>])

inline fn Among.lanes_in<T: Offset, w, n>(
  self,
  banks: [Bank<T, n, w>],
  index: Size,
) -> Lanes<T, w> {
  match self {
    :all => banks[index].lanes
    :only(lanes) => lanes[index]
  }
}

// Returns each bank's working lanes, but for this processor's.
inline fn lanes_without<T: Offset, n, w>(
  banks: [Bank<T, n, w>],
  processor: Processor,
) -> List<Lanes<T, w>> {
  var lanes = banks.map(it => it.lanes)
  lanes[processor / n] = lanes[processor / n].without(processor % n)
  lanes
}

// Returns the earliest free slot, on the first processor that has it.
inline fn earliest_primary<T: Offset, n, w>(
  banks: [Bank<T, n, w>],
  edit shortcuts: [Shortcuts],
  window: Span,
  length: Length,
  among: Among<T, w>,
) -> Slot? {
  proved require can_search(banks, shortcuts, window.start) and window.start < window.end
  proved require is_within(among, banks)
  claim are_still_right(banks, shortcuts, old shortcuts)
  claim if result is some(slot) {
    is_candidate(banks, window, length, slot) and is_among<T, n, w>(among, slot)
  }

  claim every slot: Slot {
    if is_candidate(banks, window, length, slot) and is_among<T, n, w>(among, slot) {
      result is some(it) and is_no_later(it, slot)
    }
  }

  var best: Slot? = none, rest = window
  for index in 0..banks.size {
    invariant if best is some(it) {
      it.processor / n < index
        and window.start < it.start
        and rest.end == it.end - 1
        and is_candidate(banks, window, length, it)
        and is_among<T, n, w>(among, it)
    } else {
      rest == window
    }

    invariant every slot: Slot {
      if is_candidate(banks, window, length, slot)
          and slot.processor / n < index
          and is_among<T, n, w>(among, slot) {
        best is some(it) and is_no_later(it, slot)
      }
    }

    slot = primary_in_bank(banks, index, among.lanes_in(banks, index), edit shortcuts, rest, length)
      else continue
    best = slot
    if slot.start == window.start { break }  // Nothing can beat this.
    rest.end = slot.end - 1
  }

  best
}

inline fn primary_in_bank<T: Offset, n, w>(
  banks: [Bank<T, n, w>],
  index: Size,
  lanes: Lanes<T, w>,
  edit shortcuts: [Shortcuts],
  window: Span,
  length: Length,
) -> Slot? {
  proved require can_search(banks, shortcuts, window.start) and window.start < window.end
  proved require index < banks.size
    and every lane: Size { banks[index].lanes.is_open(lane) or not lanes.is_open(lane) }
  claim are_still_right(banks, shortcuts, old shortcuts)
  claim if result is some(slot) {
    is_candidate(banks, window, length, slot)
      and slot.processor / n == index
      and lanes.is_open(slot.processor % n)
  }

  claim every slot: Slot {
    if is_candidate(banks, window, length, slot)
        and slot.processor / n == index
        and lanes.is_open(slot.processor % n) {
      result is some(it) and is_no_later(it, slot)
    }
  }

  found: Offer? = match near_search.earliest(banks[index].timeline, lanes, window, length) {
    :found(near) => near
    :nothing => none
    :too_far => far_primary(banks, index, lanes, edit shortcuts, window, length)
  }

  proof first_offer_is_earliest(banks, index, lanes, window, length, found)
  slot_for(try found, index * n, length)
}

// `first` is the processor in lane 0.
inline fn slot_for(offer: Offer, first: Processor, length: Length) -> Slot {
  Slot { processor: first + offer.lane, start: offer.start, end: offer.start + length }
}

fn far_primary<T: Offset, n, w>(
  banks: [Bank<T, n, w>],
  index: Size,
  lanes: Lanes<T, w>,
  edit shortcuts: [Shortcuts],
  window: Span,
  length: Length,
) -> Offer? {
  require index < banks.size
  proved require can_search(banks, shortcuts, window.start) and lanes.are_below(n)
  claim are_still_right(banks, shortcuts, old shortcuts)
  claim is_first_offer(banks[index].timeline, lanes, window, length, result, n)

  timeline = banks[index].timeline
  var best: Offer? = none, rest = window
  for lane in 0..n {
    invariant are_still_right(banks, shortcuts, old shortcuts) and rest.start == window.start
    invariant if best is some(it) {
      it.lane < lane and rest.end == it.start + length - 1
    } else {
      rest == window
    }

    if not lanes.is_open(lane) { continue }
    proof free_time.narrower_window(timeline.usable(lane, :primary), window, rest, length)
    span = far_search.find(timeline, edit shortcuts[index * n + lane], lane, :primary, rest, length)
      else continue

    best = Offer { lane, start: span.start }
    rest.end = span.end - 1
  }

  best
}

// Tries the other processors' earliest slots in order, once `first` has been found to have no
// backup. A later slot on the same processor would only leave less time for one.
simd fn with_later_primary<T: Offset, n, w>(
  banks: [Bank<T, n, w>],
  edit shortcuts: [Shortcuts],
  backups: Backups,
  job: Job,
  first: Slot,
) -> Placement? {
  proved require can_search(banks, shortcuts, first.start) and is_open(banks, first.processor)
  proved require job.ready <= first.start
    and first.end == first.start + job.length
    and first.end + job.length <= job.deadline
  proved require every backup: Slot { not can_back_up(banks, backups, job, first, backup) }
  claim are_still_right(banks, shortcuts, old shortcuts)
  claim is_choice(
    result,
    (its, backup) => can_book(banks, backups, job, first.start, its, backup),
    slot => shared_in(banks, slot),
  )

  // A free slot that starts after the first has ended would have served as its backup.
  proof bank.free_time_suits_any_backup(banks, backups.holder(first.processor))
  end = first.end + min(job.length, job.deadline - job.length - first.end)
  window = Span { start: first.start, end }
  var untried = lanes_without(banks, first.processor)
  var primary = try earliest_primary(banks, edit shortcuts, window, job.length, :only(untried))

  // In a full schedule, each of these primaries would search the same crowded time in vain.
  hosts = find_hosts(banks, edit shortcuts, job, first.end)
  if hosts is :few(few) {
    proof hosts_serve_later_primaries(banks, backups, job, first, few)
    if few.is_empty() { return none }
  }

  loop {
    // Only untried processors can have a primary with a backup, and this is their earliest.
    invariant is_candidate(banks, window, job.length, primary)
    invariant every slot: Slot {
      every backup: Slot {
        if can_book(banks, backups, job, first.start, slot, backup) {
          is_among<T, n, w>(:only(untried), slot) and slot.end <= end and is_no_later(primary, slot)
        }
      }
    }

    if may_host(banks, edit shortcuts, backups, job, primary, hosts)
        and with_backup(banks, edit shortcuts, backups, job, primary) is some(found) {
      return found
    }

    untried[primary.processor / n] = untried[primary.processor / n].without(primary.processor % n)
    primary = try earliest_primary(banks, edit shortcuts, window, job.length, :only(untried))
  }
}

// The processors that could have room for a job's backup, if they're few enough to ask one by one.
type Hosts = few(List<Processor>) | many

// With more processors than this to ask, it's quicker to search whole banks.
const few_hosts = 8

// Returns the processors that would have room for a backup after this time, if it could share with
// any other.
fn find_hosts<T: Offset, n, w>(
  banks: [Bank<T, n, w>],
  edit shortcuts: [Shortcuts],
  job: Job,
  from: Tick,
) -> Hosts {
  proved require can_search(banks, shortcuts, from)
  claim are_still_right(banks, shortcuts, old shortcuts)
  claim result is not :few(few) or has_every_host(banks, job, from, few)

  if shortcuts.size <= few_hosts { return :many }
  var hosts = List<Processor>()
  for processor in 0..banks.size * n {
    // Each that's left out has no room, even if only what's held outright is in the way.
    invariant every it in 0..processor {
      hosts.has(it) or is_full(banks, job, from, any_backup, it)
    }

    if has_room(banks, edit shortcuts, job, from, any_backup, processor) { hosts.push(processor) }
    if hosts.size > few_hosts { return :many }
  }

  proof others_cannot_host(banks, job, from, hosts)
  :few(hosts)
}

// Returns false if the hosts are few, and none of them has room for this primary's backup.
fn may_host<T: Offset, n, w>(
  banks: [Bank<T, n, w>],
  edit shortcuts: [Shortcuts],
  backups: Backups,
  job: Job,
  primary: Slot,
  hosts: Hosts,
) -> Bool {
  proved require can_search(banks, shortcuts, primary.end)
  proved require hosts is not :few(few) or has_every_host(banks, job, primary.end, few)
  claim are_still_right(banks, shortcuts, old shortcuts)
  claim result or every backup: Slot { not can_back_up(banks, backups, job, primary, backup) }

  :few(few) = hosts else return true
  purpose = Purpose.backup(backups.holder(primary.processor))
  for done, host in few {
    invariant every at in 0..done {
      few[at] == primary.processor or is_full(banks, job, primary.end, purpose, few[at])
    }

    if host == primary.processor { continue }
    if has_room(banks, edit shortcuts, job, primary.end, purpose, host) { return true }
  }

  false
}

// Returns whether a processor has room for the job after this time, for this purpose.
fn has_room<T: Offset, n, w>(
  banks: [Bank<T, n, w>],
  edit shortcuts: [Shortcuts],
  job: Job,
  from: Tick,
  purpose: Purpose,
  processor: Processor,
) -> Bool {
  proved require can_search(banks, shortcuts, from)
  claim are_still_right(banks, shortcuts, old shortcuts)
  claim result or is_full(banks, job, from, purpose, processor)

  (own, lane) = (banks[processor / n], processor % n)
  if not own.lanes.is_open(lane) { return false }
  window = Span { start: from, end: job.deadline }
  found =
    far_search.find(own.timeline, edit shortcuts[processor], lane, purpose, window, job.length)
  prove found is not none or is_full(banks, job, from, purpose, processor)
  found is not none
}

// Each other processor offers its latest slot, which is the least likely to be in the way of a
// primary before it's released. The one that shares the most wins, and then the latest.
inline fn with_backup<T: Offset, n, w>(
  banks: [Bank<T, n, w>],
  edit shortcuts: [Shortcuts],
  backups: Backups,
  job: Job,
  primary: Slot,
) -> Placement? {
  proved require can_search(banks, shortcuts, primary.end)
  claim are_still_right(banks, shortcuts, old shortcuts)
  claim is_best_among(banks, backups, job, primary, primary.end, 0, banks.size * n, result)

  window = Span { start: primary.end, end: job.deadline }
  var best: Placement? = none, rest = window
  for index in 0..banks.size {
    // `best` is the answer for the banks so far, and only what's in `rest` can beat it.
    invariant is_best_among(banks, backups, job, primary, primary.end, 0, index * n, best)
    invariant rest == window
      or (best is some(it)
        and it.shared == job.length
        and rest == Span { ..window, start: it.backup.start })

    found = backup_in_bank(banks, index, edit shortcuts, backups, job, primary, rest) else continue
    if best is some(other)
        and (other.shared, other.backup.start) >= (found.shared, found.backup.start) {
      continue
    }

    best = found
    rest = worth_searching(window, job.length, found.backup.start, found.shared)

    // Nothing can beat this.
    if found.shared == job.length and found.backup.end == job.deadline { break }
  }

  best
}

// Returns the part of a window where a backup could beat the one that has this start, and shares
// this many ticks. Only a later backup can beat one that's wholly shared.
inline fn worth_searching(window: Span, length: Length, start: Tick, shared: Int) -> Span {
  if shared == length { Span { ..window, start } } else { window }
}

// Returns the best of a bank's backups that lie in `rest`, the part of the window that's still
// worth searching.
inline fn backup_in_bank<T: Offset, n, w>(
  banks: [Bank<T, n, w>],
  index: Size,
  edit shortcuts: [Shortcuts],
  backups: Backups,
  job: Job,
  primary: Slot,
  rest: Span,
) -> Placement? {
  proved require can_search(banks, shortcuts, rest.start)
  proved require primary.end <= rest.start and rest.end == job.deadline
  claim are_still_right(banks, shortcuts, old shortcuts)
  claim is_best_among(banks, backups, job, primary, rest.start, index * n, index * n + n, result)

  // The limit goes by the whole window. The rest is no less crowded for being narrow, but by itself
  // it could be allowed far more pages before the trees take over.
  max_pages = near_search.page_limit(Span { start: primary.end, end: job.deadline }, job.length)
  holder = backups.holder(primary.processor)
  lanes = banks[index].lanes.without(primary.processor - index * n)
  found: Offer? = match near_search.best_backup(
    banks[index].timeline,
    lanes,
    holder,
    rest,
    job.length,
    max_pages,
  ) {
    :found(near) => near
    :nothing => none
    :too_far => far_backup(banks, index, lanes, edit shortcuts, holder, rest, job.length)
  }

  proof best_offer_is_best(banks, index, backups, job, primary, rest, found)
  offer = try found
  backup = slot_for(offer, index * n, job.length)
  proof offer_is_latest(banks, backups, job, primary, rest, offer, backup)
  Placement { primary, backup, shared: offer.shared }
}

fn far_backup<T: Offset, n, w>(
  banks: [Bank<T, n, w>],
  index: Size,
  lanes: Lanes<T, w>,
  edit shortcuts: [Shortcuts],
  holder: Holder,
  window: Span,
  length: Length,
) -> Offer? {
  require index < banks.size
  proved require can_search(banks, shortcuts, window.start) and lanes.are_below(n)
  claim are_still_right(banks, shortcuts, old shortcuts)
  claim is_best_offer(banks[index].timeline, lanes, holder, window, length, result, n)

  timeline = banks[index].timeline
  var best: Offer? = none, rest = window
  for lane in 0..n {
    invariant are_still_right(banks, shortcuts, old shortcuts)
      and (best is not some(it) or it.lane < lane)
    invariant near_search.is_worth_searching(window, length, best, rest)

    if not lanes.is_open(lane) { continue }
    found = far_offer(timeline, edit shortcuts[index * n + lane], lane, holder, rest, length)
    proof near_search.rest_is_enough(timeline, lane, holder, window, length, best, rest, found)
    offer = found else continue
    if best is some(other) and (other.shared, other.start) >= (offer.shared, offer.start) {
      continue
    }

    best = offer
    rest = worth_searching(window, length, offer.start, offer.shared)

    // Nothing can beat this.
    if offer.shared == length and offer.start + length == window.end {
      prove every later: Size {
        later <= lane or near_search.is_no_better(timeline, later, holder, window, length, best)
      } by {
        near_search.nothing_beats(timeline, later, holder, window, length, offer, window.end)
      }

      break
    }
  }

  best
}

inline fn far_offer<T: Offset, n>(
  timeline: Timeline<T, n>,
  edit known: Shortcuts,
  lane: Size,
  holder: Holder,
  window: Span,
  length: Length,
) -> Offer? {
  proved require timeline.is_tidy(window.start) and known.follow(timeline, lane, window.start)
  claim every now: Tick {
    if (old known).follow(timeline, lane, now) { known.follow(timeline, lane, now) }
  }

  claim if result is some(offer) {
    offer.lane == lane and offer.is_made_by(timeline, holder, window, length)
  }

  claim near_search.is_no_better(timeline, lane, holder, window, length, result)

  span = try far_search.find(timeline, edit known, lane, :backup(holder), window, length)
  Offer { lane, start: span.start, shared: far_search.ticks_held(timeline, known, lane, span) }
}
