// A slow, plain scheduler to test against. It keeps one list of jobs, tries every start on every
// processor, and runs a tick at a time. It uses the package's data types and none of its code.

import backupslots { Job, Refusal, Slot, Totals }

// A slot that the job no longer holds is none.
pub data PlainJob { id: Int, primary: Slot?, backup: Slot? }

pub data Plain {
  is_working: List<Bool>,
  may_share: Bool,
  now: Int = 0,
  jobs: List<PlainJob> = [],
  accepted: List<Job> = [],  // What each job asked for, by its id.
  totals: Totals = Totals {},
}

pub fn overlap(a: Slot?, b: Slot?) -> Bool {
  a is some(x)
    and b is some(y)
    and x.processor == y.processor
    and x.start < y.end
    and y.start < x.end
}

pub fn PlainJob.has_one_slot(self) -> Bool { @primary is none or @backup is none }

// Every slot of this length on a working processor, earliest first.
fn Plain.all_slots(self, from: Int, job: Job) -> List<Slot> {
  var slots = List<Slot>()
  for start in from..=job.deadline - job.length {
    for processor, is_working in @is_working {
      if is_working {
        slots.push(Slot { processor, start, end: start + job.length })
      }
    }
  }

  slots
}

fn Plain.is_free(self, slot: Slot) -> Bool {
  not @jobs.any(job => overlap(job.primary, slot) or overlap(job.backup, slot))
}

fn Plain.can_back_up(self, primary: Slot, slot: Slot) -> Bool {
  slot.processor != primary.processor and @jobs.all(job => {
    can_share = @may_share and job.primary is some(its) and its.processor != primary.processor
    not overlap(job.primary, slot) and (can_share or not overlap(job.backup, slot))
  })
}

fn Plain.ticks_shared(self, slot: Slot) -> Int {
  var shared = 0
  for tick in slot.start..slot.end {
    if not @is_free(Slot { processor: slot.processor, start: tick, end: tick + 1 }) { shared += 1 }
  }

  shared
}

// Chooses a backup for this primary, and counts its time.
fn Plain.choose_backup(edit self, job: Job, primary: Slot) -> Slot? {
  usable = @all_slots(primary.end, job).filter(slot => @can_back_up(primary, slot))
  latest = usable.filter(slot => {
    not usable.any(other => other.processor == slot.processor and other.start > slot.start)
  })

  backup = try latest.min_by(it => (-@ticks_shared(it), -it.start, it.processor))
  @totals.backup_ticks += job.length
  @totals.saved_ticks += @ticks_shared(backup)
  backup
}

// Returns why the job is refused, or none if it's accepted.
pub fn Plain.admit(edit self, job: Job) -> Refusal? {
  from = max(job.ready, @now)
  if from + 2 * job.length > job.deadline { return :too_tight }
  if @is_working.count(it => it) < 2 { return :too_few_processors }

  for primary in @all_slots(from, job) {
    if not @is_free(primary) { continue }
    backup = @choose_backup(job, primary) else continue
    @jobs.push(PlainJob { id: @totals.accepted, primary, backup })
    @accepted.push(job)
    @totals.accepted += 1
    return none
  }

  :no_room
}

// Returns the jobs that finish at the end of this tick.
pub fn Plain.tick(edit self) -> List<PlainJob> {
  @now += 1
  now = @now
  done = @jobs.filter(job => (job.primary else job.backup)?.end == now)
  @jobs.retain(job => not done.has(job))
  @totals.finished_on_primary += done.count(job => job.primary is not none)
  @totals.finished_on_backup += done.count(job => job.primary is none)
  done
}

pub fn Plain.kill(edit self, processor: Size) {
  @is_working[processor] = false
  for edit job in @jobs {
    if job.primary?.processor == processor { job.primary = none }
    if job.backup?.processor == processor { job.backup = none }
  }

  needed = @jobs.filter(job => job.primary is none)
  for edit job in @jobs {
    if job.primary is not none and needed.any(other => overlap(other.backup, job.backup)) {
      job.backup = none
    }
  }

  @totals.lost += @jobs.count(job => job.primary is none and job.backup is none)
  @jobs.retain(job => job.primary is not none or job.backup is not none)
}

// Returns the slot of a job that has only one.
pub fn PlainJob.kept(self) -> Slot? {
  if @has_one_slot() { @primary else @backup } else { none }
}

// Returns the jobs that are given a second slot.
pub fn Plain.restore(edit self) -> List<PlainJob> {
  before = copy @jobs
  for index in 0..@jobs.size {
    kept = @jobs[index].kept() else continue
    job = @accepted[@jobs[index].id]
    primary = @all_slots(max(job.ready, @now), job).first_where(slot => {
      slot.processor != kept.processor and slot.end <= kept.start and @is_free(slot)
    }) else continue

    @jobs[index] = PlainJob { id: @jobs[index].id, primary, backup: kept }
  }

  for index in 0..@jobs.size {
    (id, kept) = (@jobs[index].id, @jobs[index].kept() else continue)
    backup = @choose_backup(@accepted[id], kept) else continue
    @jobs[index] = PlainJob { id, primary: kept, backup }
  }

  restored = @jobs.filter(job => not before.has(job))
  @totals.restorations += restored.size
  restored
}

// Returns the jobs that are cancelled.
pub fn Plain.cancel(edit self, ids: [Int]) -> List<PlainJob> {
  now = @now
  cancelled = @jobs.filter(job => {
    ids.has(job.id) and (job.primary else job.backup) is some(due) and due.start >= now
  })

  @jobs.retain(job => not cancelled.has(job))
  @totals.cancelled += cancelled.size
  cancelled
}
