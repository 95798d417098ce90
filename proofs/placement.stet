// Why searching bank by bank, and trying only some primaries, makes the choice that the rule does.

part of placement

spec fn can_search<T: Offset, n, w>(
  banks: [Bank<T, n, w>],
  shortcuts: [Shortcuts],
  from: Tick,
) -> Bool {
  are_tidy(banks, from) and are_followed_by(banks, shortcuts, from)
}

// Whatever has been added to the shortcuts agrees with the banks.
spec fn are_still_right<T: Offset, n, w>(
  banks: [Bank<T, n, w>],
  shortcuts: [Shortcuts],
  earlier: [Shortcuts],
) -> Bool {
  every now: Tick {
    if are_followed_by(banks, earlier, now) { are_followed_by(banks, shortcuts, now) }
  }
}

spec fn is_among<T: Offset, n, w>(among: Among<T, w>, slot: Slot) -> Bool {
  among is not :only(all_lanes)
    or (all_lanes.get(slot.processor / n) is some(lanes) and lanes.is_open(slot.processor % n))
}

// There are lanes for each bank, and none is open that its bank has closed.
spec fn is_within<T: Offset, n, w>(among: Among<T, w>, banks: [Bank<T, n, w>]) -> Bool {
  :only(all_lanes) = among else return true
  all_lanes.size == banks.size and every index, lanes in all_lanes {
    every lane: Size { banks[index].lanes.is_open(lane) or not lanes.is_open(lane) }
  }
}

// A primary could have this slot.
spec fn is_candidate<T: Offset, n, w>(
  banks: [Bank<T, n, w>],
  window: Span,
  length: Length,
  slot: Slot,
) -> Bool {
  slot.span().fits(window, length) and can_use(banks, :primary, slot)
}

spec fn can_back_up<T: Offset, n, w>(
  banks: [Bank<T, n, w>],
  backups: Backups,
  job: Job,
  primary: Slot,
  backup: Slot,
) -> Bool {
  backup.processor != primary.processor
    and backup.span().fits(Span { start: primary.end, end: job.deadline }, job.length)
    and can_use(banks, :backup(backups.holder(primary.processor)), backup)
}

// After this time, the processor has no room for the job, for this purpose.
spec fn is_full<T: Offset, n, w>(
  banks: [Bank<T, n, w>],
  job: Job,
  from: Tick,
  purpose: Purpose,
  processor: Int,
) -> Bool {
  every slot: Slot {
    if slot.processor == processor and can_use(banks, purpose, slot) {
      not slot.span().fits(Span { start: from, end: job.deadline }, job.length)
    }
  }
}

// After this time, only these processors have room for a backup, whoever would hold it.
spec fn has_every_host<T: Offset, n, w>(
  banks: [Bank<T, n, w>],
  job: Job,
  from: Tick,
  hosts: [Processor],
) -> Bool {
  opaque
  every holder: Holder {
    every it: Processor {
      hosts.has(it) or is_full(banks, job, from, :backup(holder), it)
    }
  }
}

// Time that's held outright is in every holder's way.
proof fn others_cannot_host<T: Offset, n, w>(
  banks: [Bank<T, n, w>],
  job: Job,
  from: Tick,
  hosts: [Processor],
) {
  require every it in 0..banks.size * n {
    hosts.has(it) or is_full(banks, job, from, any_backup, it)
  }

  claim has_every_host(banks, job, from, hosts)
}

proof fn hosts_serve_later_primaries<T: Offset, n, w>(
  banks: [Bank<T, n, w>],
  backups: Backups,
  job: Job,
  first: Slot,
  hosts: [Processor],
) {
  require has_every_host(banks, job, first.end, hosts), first.end == first.start + job.length
  claim every later: Tick {
    later < first.end or has_every_host(banks, job, later, hosts)
  }

  claim every primary: Slot {
    every backup: Slot {
      if can_book(banks, backups, job, first.start, primary, backup) { hosts.size > 0 }
    }
  }
}

// A bank's first offer, in terms of processors.
proof fn first_offer_is_earliest<T: Offset, n, w>(
  banks: [Bank<T, n, w>],
  index: Size,
  lanes: Lanes<T, w>,
  window: Span,
  length: Length,
  offer: Offer?,
) {
  require index < banks.size, is_first_offer(banks[index].timeline, lanes, window, length, offer, n)
  claim every slot: Slot {
    if slot.processor / n == index
        and lanes.is_open(slot.processor % n)
        and is_candidate(banks, window, length, slot) {
      offer is some(it)
        and (it.start < slot.start or (it.start == slot.start and it.lane <= slot.processor % n))
    }
  } by {
    bank.usable_is_slot(banks, :primary, window, length, slot)
  }
}

// Of the backups on these processors that don't start before `from`, this is the best. It's only
// none if they have no such backups.
spec fn is_best_among<T: Offset, n, w>(
  banks: [Bank<T, n, w>],
  backups: Backups,
  job: Job,
  primary: Slot,
  from: Tick,
  first: Int,
  end: Int,
  best: Placement?,
) -> Bool {
  (best is not some(it)
      or (it.primary == primary
        and first <= it.backup.processor < end
        and it.backup.start >= from
        and is_latest_backup(banks, backups, job, primary, it.backup)
        and it.shared == shared_in(banks, it.backup)))
    and every other: Slot {
      if first <= other.processor < end
          and other.start >= from
          and can_back_up(banks, backups, job, primary, other) {
        best is some(found)
          and (not is_latest_backup(banks, backups, job, primary, other)
            or found.is_as_good_as(other, shared_in(banks, other)))
      }
    }
}

spec fn is_latest_backup<T: Offset, n, w>(
  banks: [Bank<T, n, w>],
  backups: Backups,
  job: Job,
  primary: Slot,
  backup: Slot,
) -> Bool {
  opaque

  claim if result { can_back_up(banks, backups, job, primary, backup) }

  choice.is_offered(primary, backup, (its, other) => can_back_up(banks, backups, job, its, other))
}

// A bank's best offer, in terms of processors.
proof fn best_offer_is_best<T: Offset, n, w>(
  banks: [Bank<T, n, w>],
  index: Size,
  backups: Backups,
  job: Job,
  primary: Slot,
  window: Span,
  offer: Offer?,
) {
  holder = backups.holder(primary.processor)

  require primary.end <= window.start, window.end == job.deadline
  require index < banks.size
  require every lane: Size {
    if banks[index].lanes.is_open(lane) and index * n + lane != primary.processor {
      near_search.is_no_better(banks[index].timeline, lane, holder, window, job.length, offer)
    }
  }

  claim every other: Slot {
    if other.processor / n == index
        and other.start >= window.start
        and can_back_up(banks, backups, job, primary, other) {
      offer is some(it)
        and (not is_latest_backup(banks, backups, job, primary, other) or it.is_as_good_as(Offer {
          lane: other.processor % n,
          start: other.start,
          shared: shared_in(banks, other),
        }))
    }
  } by {
    bank.usable_is_slot(banks, :backup(holder), window, job.length, other)
    prove every own: Offer {
      if own.is_made_by(banks[index].timeline, holder, window, job.length)
          and own.lane == other.processor % n
          and is_latest_backup(banks, backups, job, primary, other) {
        own.start == other.start and own.shared == shared_in(banks, other)
      }
    } by {
      offer_is_latest(banks, backups, job, primary, window, own, Slot {
        processor: other.processor,
        start: own.start,
        end: own.start + job.length,
      })
    }
  }
}

proof fn offer_is_latest<T: Offset, n, w>(
  banks: [Bank<T, n, w>],
  backups: Backups,
  job: Job,
  primary: Slot,
  window: Span,
  offer: Offer,
  slot: Slot,
) {
  holder = backups.holder(primary.processor)

  require primary.end <= window.start, window.end == job.deadline
  require is_open(banks, slot.processor), slot.processor != primary.processor
  require offer.lane == slot.processor % n,
    offer.start == slot.start,
    slot.end == slot.start + job.length
  require offer.is_made_by(banks[slot.processor / n].timeline, holder, window, job.length)

  claim is_latest_backup(banks, backups, job, primary, slot)
    and offer.shared == shared_in(banks, slot)

  prove every other: Slot {
    if can_back_up(banks, backups, job, primary, other) and other.processor == slot.processor {
      other.start <= slot.start
    }
  } by {
    bank.usable_is_slot(banks, :backup(holder), window, job.length, other)
  }
}
