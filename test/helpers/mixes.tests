// Draws random histories of calls. Generated lists are too short to fill a schedule, so each step
// is drawn from a seed.

import backupslots { Job }
import random

// The jobs to cancel are given by their ages. The newest job's is 1.
pub type Step = arrive(Job) | wait(Int) | kill(Size) | repair(Size) | restore | cancel(List<Int>)

// How often each step comes. The first four columns are weights, and the last two mean "one in".
pub table Pace | kill: Int | repair: Int | wait: Int | arrive: Int | restore: Int | cancel: Int {
  eventful     | 1         | 4           | 8         | 27          | 20           | 12
  steady       | 1         | 10          | 10        | 79          | 70           | 25
  crowded      | 24        | 39          | 39        | 898         | 180          | 64
}

// When jobs are due.
pub type Due =
  | within_ticks(Int)    // After they're ready, whatever their lengths.
  | within_lengths(Int)  // After they could first have ended.
  | mostly_at(Int)

const usual_laxity = 8

// A kind of history. Jobs are up to `longest` ticks long, and are ready within `notice` ticks of a
// time that's `lateness` ticks ago. Some can't meet their deadlines.
pub data Mix {
  processors: Size,
  start: Int = 0,
  longest: Int,
  notice: Int,
  lateness: Int = 0,
  due: Due = :within_lengths(usual_laxity),
  pace: Pace = :steady,
  restores: Bool = false,
  cancels: Bool = false,
}

// Its times are small enough for a model to try every tick.
pub fn small_mix(processors: Size) -> Mix {
  Mix { processors, longest: 5, notice: 12, lateness: 2, due: :within_ticks(24), pace: :eventful }
}

pub const mixes = [
  Mix { processors: 4, longest: 100, notice: 5000 },
  Mix { processors: 16, longest: 100, notice: 600 },
  Mix { processors: 7, longest: 3, notice: 40, start: (1 << 24) - 30 },
  Mix { processors: 35, longest: 50, notice: 30, due: :within_lengths(4) },
  Mix { processors: 10, longest: 8, notice: 8, due: :within_lengths(4) },
  Mix { processors: 3, longest: 20, notice: 1, due: :within_lengths(3000) },
  Mix { processors: 3, longest: 3, notice: 1, due: :mostly_at(100_000) },
  Mix { processors: 6, longest: 300, notice: 1, due: :mostly_at(300_000) },
  Mix { processors: 2, longest: 4000, notice: 100_000, due: :within_lengths(100) },
  Mix { processors: 9, longest: 8300, notice: 100_000 },
  Mix { processors: 3, longest: 100, notice: 1 << 61 },
  Mix { processors: 5, longest: 1 << 36, notice: 1 << 41, start: 1 << 60 },
  Mix { processors: 4, longest: 1 << 58, notice: 1 << 62, due: :within_lengths(16) },
  Mix { processors: 4, longest: 100, notice: 5000, start: Int.max_value() - 6000 },
]

// Has the test run four times. Restoring leaves far fewer jobs with one slot, and cancelling leaves
// more room, so each is tried both ways.
pub fn Mix.each_variant(self) -> Mix {
  Mix { ..self, restores: each(false, true), cancels: each(false, true) }
}

// Adds two times, but stops at the end of time.
pub fn later(time: Int, ticks: Int) -> Int { time + min(ticks, Int.max_value() - time) }

fn Due.random_deadline(self, edit rng: random.Rng, ready: Int, length: Int) -> Int {
  match self {
    :within_ticks(ticks) => later(ready, rng.below(ticks))
    :within_lengths(laxity) => later(ready, length + rng.below(laxity * length))
    :mostly_at(tick) if rng.below(8) > 0 => tick
    :mostly_at(_) => Due.within_lengths(usual_laxity).random_deadline(edit rng, ready, length)
  }
}

// One job in five is far shorter than the rest, and one in twenty has been ready since tick 0.
fn Mix.random_job(self, edit rng: random.Rng, now: Int) -> Job {
  length = 1 + rng.below(if rng.below(5) == 0 { @longest.isqrt() } else { @longest })
  ready = later(max(now - @lateness, 0), rng.below(@notice))
  deadline = @due.random_deadline(edit rng, ready, length)
  Job { ready: if rng.below(20) == 0 { 0 } else { ready }, length, deadline }
}

// Most are of recent jobs. Some repeat, and some are of ids that haven't been given out.
fn random_ages(edit rng: random.Rng) -> List<Int> {
  oldest = 4 << rng.below(8)
  List.filled_by(rng.below(12), _ => rng.below(oldest))
}

pub fn Mix.random_step(self, edit rng: random.Rng, now: Int) -> Step {
  if @restores and rng.below(@pace.restore) == 0 { return :restore }
  if @cancels and rng.below(@pace.cancel) == 0 { return :cancel(random_ages(edit rng)) }
  (kills, repairs, waits) = (@pace.kill, @pace.repair, @pace.wait)
  processor = rng.below(@processors)
  roll = rng.below(kills + repairs + waits + @pace.arrive)
  if roll < kills { return :kill(processor) }
  if roll < kills + repairs { return :repair(processor) }
  if roll < kills + repairs + waits { return :wait(rng.below(max(@longest, @notice / 20))) }
  :arrive(@random_job(edit rng, now))
}
