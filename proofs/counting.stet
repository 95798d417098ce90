// Why the running counts of jobs stay right.

part of backupslots

spec fn is_listed(kind: Kind, bookings: [Booking], id: Int) -> Bool {
  any it in bookings { it.id == id and kind.has(it) }
}

// No id comes twice, and each is one that was given out.
spec fn are_distinct_jobs(bookings: [Booking], accepted: Int) -> Bool {
  every j in 0..bookings.size {
    0 <= bookings[j].id < accepted and every i in 0..j { bookings[i].id != bookings[j].id }
  }
}

// Jobs of a kind have joined the agenda from two lists, and left it by a third.
spec fn differs_by(
  kind: Kind,
  before: Agenda,
  after: Agenda,
  joined: [Booking],
  also_joined: [Booking],
  left: [Booking],
) -> Bool {
  every id: Int {
    Int(kind.has(after.get(id))) + Int(is_listed(kind, left, id))
      == Int(kind.has(before.get(id)))
        + Int(is_listed(kind, joined, id))
        + Int(is_listed(kind, also_joined, id))
  }
}

proof fn count_follows_lists(
  kind: Kind,
  before: Agenda,
  after: Agenda,
  accepted: Int,
  joined: [Booking],
  also_joined: [Booking],
  left: [Booking],
) {
  require accepted >= 0, differs_by(kind, before, after, joined, also_joined, left)
  require are_distinct_jobs(joined, accepted), are_distinct_jobs(also_joined, accepted)
  require are_distinct_jobs(left, accepted)
  claim count_jobs(kind, after, accepted) + left.count(it => kind.has(it))
    == count_jobs(kind, before, accepted)
      + joined.count(it => kind.has(it))
      + also_joined.count(it => kind.has(it))

  // Each list is counted by its ids, and then the counts are compared an id at a time.
  ids_count_alike(kind, joined, accepted)
  ids_count_alike(kind, also_joined, accepted)
  ids_count_alike(kind, left, accepted)  // These are the jobs that are taken away.
  counts_add_up(kind, before, after, accepted, joined, also_joined, left)
}

spec fn count_listed(kind: Kind, bookings: [Booking], accepted: Int) -> Int {
  range_list(0, accepted).count(id => is_listed(kind, bookings, id))
}

proof fn counts_add_up(
  kind: Kind,
  before: Agenda,
  after: Agenda,
  ids: Int,
  joined: [Booking],
  also_joined: [Booking],
  left: [Booking],
) {
  require ids >= 0, differs_by(kind, before, after, joined, also_joined, left)
  decreases ids
  claim count_jobs(kind, after, ids) + count_listed(kind, left, ids)
    == count_jobs(kind, before, ids)
      + count_listed(kind, joined, ids)
      + count_listed(kind, also_joined, ids)

  if ids > 0 {
    counts_add_up(kind, before, after, ids - 1, joined, also_joined, left)
  }
}

// Counting a list's jobs is the same as counting the ids that it has.
proof fn ids_count_alike(kind: Kind, bookings: [Booking], accepted: Int) {
  require accepted >= 0, are_distinct_jobs(bookings, accepted)
  decreases bookings.size
  claim count_listed(kind, bookings, accepted) == bookings.count(it => kind.has(it))

  if bookings.size > 0 {
    ids_count_alike(kind, bookings[..bookings.size - 1], accepted)
    last_job_adds_its_id(kind, bookings, accepted, accepted)
  }
}

proof fn last_job_adds_its_id(kind: Kind, bookings: [Booking], accepted: Int, ids: Int) {
  require bookings.size > 0, ids >= 0, are_distinct_jobs(bookings, accepted)
  decreases ids
  claim count_listed(kind, bookings, ids)
    == count_listed(kind, bookings[..bookings.size - 1], ids)
      + Int(bookings[bookings.size - 1].id < ids and kind.has(bookings[bookings.size - 1]))

  if ids > 0 { last_job_adds_its_id(kind, bookings, accepted, ids - 1) }
}

proof fn all_are_counted(bookings: [Booking]) {
  require every it in bookings { it.status != :protected }
  claim bookings.count(it => it.status != :protected) == bookings.size
}

proof fn admission_keeps_count(before: Agenda, after: Agenda, accepted: Int) {
  require accepted >= 0, after.get(accepted)?.status == :protected
  require every id: Int { id == accepted or after.get(id) == before.get(id) }
  claim count_jobs(:unprotected, after, accepted + 1) == count_jobs(:unprotected, before, accepted)
  claim count_jobs(:waiting, after, accepted + 1) == count_jobs(:waiting, before, accepted) + 1
}

proof fn same_jobs_count_alike(before: Agenda, after: Agenda, accepted: Int) {
  require every id: Int { after.get(id) == before.get(id) }
  claim every kind: Kind {
    count_jobs(kind, after, accepted) == count_jobs(kind, before, accepted)
  }
}

proof fn removal_lowers_count(before: Scheduler, after: Agenda, removed: [Booking]) {
  require after.is_left_of(before.pending, removed)
  require booking.is_in_finishing_order(removed) or booking.is_in_admission_order(removed)
  claim count_jobs(:unprotected, after, before.totals.accepted)
    == before.unprotected_count - removed.count(it => it.status != :protected)
  claim count_jobs(:waiting, after, before.totals.accepted)
    == count_jobs(:waiting, before.pending, before.totals.accepted) - removed.size

  prove every done in removed {
    before.booking(done.id) == done and after.get(done.id) is none
  }

  count_follows_lists(:unprotected, before.pending, after, before.totals.accepted, [], [], removed)
  count_follows_lists(:waiting, before.pending, after, before.totals.accepted, [], [], removed)
}

proof fn failure_changes_count(before: Scheduler, dead: Processor, after: Agenda, impact: Impact) {
  (activated, unprotected, lost) = (impact.activated, impact.unprotected, impact.lost)

  require follows_failure(after, before, dead), impact.is_in_order()
  require every id: Int { impact.describes(id, before.booking(id), after.get(id)) }

  claim count_jobs(:unprotected, after, before.totals.accepted)
    == before.unprotected_count + activated.size + unprotected.size - lost.size
  claim count_jobs(:waiting, after, before.totals.accepted)
    == count_jobs(:waiting, before.pending, before.totals.accepted) - lost.size

  prove every it: Booking {
    (was, is_now) = (before.booking(it.id), after.get(it.id))
    activated.has(it) == (it.status == :backup_only and is_now == it and was?.status == :protected)
      and unprotected.has(it)
        == (it.status == :primary_only and is_now == it and was?.status == :protected)
      and lost.has(it) == (it.status != :protected and is_now is none and was == it)
  } by {
    prove impact.describes(it.id, before.booking(it.id), after.get(it.id))
  }

  prove every id: Int {
    if before.booking(id) is some(booked) and after.get(id) != booked {
      if after.get(id) is some(kept) {
        kept.id == id and (activated.has(kept) or unprotected.has(kept))
      } else {
        lost.has(booked)
      }
    }
  }

  all_are_counted(activated)
  all_are_counted(unprotected)
  all_are_counted(lost)
  count_follows_lists(
    :unprotected, before.pending, after, before.totals.accepted, activated, unprotected, lost,
  )
  count_follows_lists(:waiting, before.pending, after, before.totals.accepted, [], [], lost)
}

internal proof fn lookalikes_count_alike(a: Scheduler, b: Scheduler) {
  require a.looks_like(b)
  claim a.unprotected_count == b.unprotected_count
}
