// Lets the plain scheduler take times of any size. Where it would try every tick, this sorts the
// reservations of one processor and sweeps over them.

import backupslots { Job, Refusal, Slot }
import ./plain { Plain, PlainJob, overlap }

// Returns the reservations that overlap `window`, in order. It leaves out the backups that a job
// may share if its primary is on `sharer`.
fn in_the_way(plain: Plain, window: Slot, sharer: Size?) -> List<Slot> {
  var slots = List<Slot>()
  for job in plain.jobs {
    if job.primary is some(slot) and overlap(slot, window) { slots.push(slot) }
    if job.backup is some(slot) and overlap(slot, window) {
      is_shared = sharer is some(own) and job.primary is some(its) and its.processor != own
      if not (plain.may_share and is_shared) { slots.push(slot) }
    }
  }

  slots.sorted_by(it => it.start)
}

fn gaps(plain: Plain, window: Slot, sharer: Size?) -> List<Slot> {
  var found = List<Slot>(), start = window.start
  for taken in in_the_way(plain, window, sharer) {
    if start < taken.start { found.push(Slot { ..window, start, end: taken.start }) }
    start = max(start, taken.end)
  }

  if start < window.end { found.push(Slot { ..window, start }) }
  found
}

fn size(slot: Slot) -> Int { slot.end - slot.start }

fn ticks_shared(plain: Plain, slot: Slot) -> Int { size(slot) - gaps(plain, slot, none).sum(size) }

fn working(plain: Plain) -> List<Size> {
  List.filled_by(plain.is_working.size, it => Size(it)).filter(it => plain.is_working[it])
}

// Returns each working processor's first free slot that's over by `end`, earliest first.
fn primaries(plain: Plain, job: Job, end: Int) -> List<Slot> {
  firsts = working(plain).filter_map(processor => {
    free = gaps(plain, Slot { processor, start: max(job.ready, plain.now), end }, none)
    gap = try free.first_where(it => size(it) >= job.length)
    Slot { ..gap, end: gap.start + job.length }
  })

  firsts.sorted_by(it => it.start)
}

// Chooses a backup for this primary, and counts its time.
fn choose_backup(edit plain: Plain, job: Job, primary: Slot) -> Slot? {
  offers = working(plain).filter(it => it != primary.processor).filter_map(processor => {
    window = Slot { processor, start: primary.end, end: job.deadline }
    usable = gaps(plain, window, primary.processor)
    gap = try usable.last_where(it => size(it) >= job.length)
    slot = Slot { ..gap, start: gap.end - job.length }
    (slot, ticks_shared(plain, slot))
  })

  (backup, shared) = try offers.min_by(it => (-it.1, -it.0.start, it.0.processor))
  plain.totals.backup_ticks += job.length
  plain.totals.saved_ticks += shared
  backup
}

// Returns why the job is refused, or none if it's accepted.
pub fn admit(edit plain: Plain, job: Job) -> Refusal? {
  from = max(job.ready, plain.now)
  if i128(from) + 2 * i128(job.length) > job.deadline { return :too_tight }
  if plain.is_working.count(it => it) < 2 { return :too_few_processors }

  for primary in primaries(plain, job, job.deadline) {
    backup = choose_backup(edit plain, job, primary) else continue
    plain.jobs.push(PlainJob { id: plain.totals.accepted, primary, backup })
    plain.accepted.push(job)
    plain.totals.accepted += 1
    return none
  }

  :no_room
}

// Returns the jobs that are given a second slot.
pub fn restore(edit plain: Plain) -> List<PlainJob> {
  var ids = Set<Int>()
  for index in 0..plain.jobs.size {
    (id, kept) = (plain.jobs[index].id, plain.jobs[index].kept() else continue)
    earlier = primaries(plain, plain.accepted[id], kept.start)
    primary = earlier.first_where(it => it.processor != kept.processor) else continue
    plain.jobs[index] = PlainJob { id, primary, backup: kept }
    ids.add(id)
  }

  for index in 0..plain.jobs.size {
    (id, kept) = (plain.jobs[index].id, plain.jobs[index].kept() else continue)
    job = plain.accepted[id]
    backup = choose_backup(edit plain, job, kept) else continue
    plain.jobs[index] = PlainJob { id, primary: kept, backup }
    ids.add(id)
  }

  plain.totals.restorations += ids.size
  plain.jobs.filter(job => ids.has(job.id))
}

fn end_of(job: PlainJob) -> Int {
  (job.primary else job.backup)?.end else panic("it has a slot")
}

// Returns the jobs that finish, in the order that they do.
pub fn advance_to(edit plain: Plain, time: Int) -> List<PlainJob> {
  plain.now = time
  done = plain.jobs.filter(job => end_of(job) <= time).sorted_by(end_of)
  plain.jobs.retain(job => end_of(job) > time)
  plain.totals.finished_on_primary += done.count(job => job.primary is not none)
  plain.totals.finished_on_backup += done.count(job => job.primary is none)
  done
}
