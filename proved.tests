import random
import ./backupslots { Job, Scheduler }

test "admission keeps the rule that the proofs rely on" (seed: u32) {
  var rng = random.new(seed), scheduler = Scheduler.new(2 + rng.below(7))
  restores = each(false, true)
  for _ in 0..150 {
    if restores and rng.below(20) == 0 { scheduler.restore() }
    processor = rng.below(scheduler.processor_count())
    match rng.below(40) {
      0 => scheduler.fail_processor(processor)
      1..=4 => scheduler.repair(processor)
      5..=10 => scheduler.advance_to(scheduler.now + rng.below(5))
      else => {
        ready = scheduler.now + rng.below(10)
        job = Job { ready, length: 1 + rng.below(5), deadline: ready + rng.below(24) }
        others = scheduler.bookings()
        booked = scheduler.admit(job) catch _ { continue }
        claim every other in others { can_coexist(booked, other) }
      }
    }
  }
}
