// Ways to check and measure a scheduler, for both tests and scripts.

import backupslots { Booking, Job, Refusal, Scheduler }
import bytes

// A script has no `expect`, so it uses this.
pub fn check(holds: Bool, rule: Str) {
  if not holds { panic("broken: {rule}") }
}

// A case takes a few times as long as admitting its jobs. If each step read the whole backlog, that
// would be thousands of times. Comparing the two keeps the check fair on a slow machine.
const allowed_ratio = 40

// Checks that all that came after admitting a backlog didn't take far longer than that did.
pub fn check_time(start: MonotonicTime, admitted: MonotonicTime, rule: Str) {
  check(Clock.monotonic() - admitted < (admitted - start) * allowed_ratio, rule)
}

pub fn memory_of(scheduler: Scheduler) -> Int {
  bytes.memory_size(scheduler) else panic("a scheduler can be measured")
}

// Offers a job. Returns why it's refused, or none if it's accepted.
pub fn refusal_of(edit scheduler: Scheduler, job: Job) -> Refusal? {
  _ = scheduler.admit(job) catch refusal { return refusal }
  none
}

// Returns the checksum once it covers this job's id and slots too.
pub fn add_to_checksum(checksum: Int, booking: Booking) -> Int {
  slots = booking.primary.start +% booking.backup.start *% 3 +% booking.backup.processor
  checksum *% 31 +% slots *% 17 +% booking.primary.processor +% booking.id
}
