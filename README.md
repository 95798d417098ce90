# backupslots

A scheduler whose jobs meet their deadlines even if a processor dies. It books each job twice: a primary slot, and a later backup slot on another simulated processor. Backups share time when their primaries are on different processors, since one failure can't need both, and a primary that succeeds releases its backup at once.

Add it to a Stet program with `stet add PATH_TO_THIS_FOLDER farm/backupslots`.

```stet
import farm/backupslots { Job, Scheduler }

fn main() {
  var barge = Scheduler.new(3)
  for _ in 0..4 {
    booked = barge.admit(Job { length: 5, deadline: 10 }) catch refusal {
      Console.print("refused: {refusal}")
      continue
    }

    Console.print("job {booked.id}: {booked.primary}, or else {booked.backup}")
  }

  barge.advance_to(2)
  barge.fail_processor(1)
  for done in barge.advance_to(10) {
    if done.status == :backup_only { Console.print("job {done.id} ran its backup") }
  }

  Console.print("sharing saved {barge.totals.saved_ticks} of {barge.totals.backup_ticks} ticks")
}
```
```text
job 0: 0..5 on processor 0, or else 5..10 on processor 1
job 1: 0..5 on processor 1, or else 5..10 on processor 0
job 2: 0..5 on processor 2, or else 5..10 on processor 0
refused: no primary and backup fit around the other reservations
job 1 ran its backup
sharing saved 5 of 15 ticks
```

demo/main.stet draws a feed barge's schedule before and after a controller dies. Build it with `stet build demo/main.stet -o tmp/demo`, and run `tmp/demo`.

## The calls
Time is in whole ticks of any unit that you like. The processors are all equally fast, and a job runs without a break for exactly its `length`, somewhere between its `ready` and its `deadline`.

| Call | What it does |
|-|-|
| `Scheduler.new(n)` | Makes n idle processors, at least 2, numbered from 0. With `:separate` as a second argument, backups never overlap, which shows what sharing gains. |
| `admit(job)` | Returns the job's Booking, or fails with `:too_tight`, `:too_few_processors` or `:no_room`. |
| `advance_to(tick)` | Runs the clock forward, and returns the jobs that finished. Their `running_slot()` is where they ran. |
| `fail_processor(p)` | Kills a processor now. Returns the jobs that will run their backups, those that lost their backups, and those lost to a second failure. |
| `repair(p)` | Brings a dead processor back, empty. |
| `bookings()` | Lists the jobs that are waiting or running. A Booking is a snapshot, and its `status` says which slots the job held then. |
| `totals` | Counts how jobs ended. `saved_ticks` is the backup time that other backups already held when it was booked. |

A tick in the past for `advance_to`, or a processor that doesn't exist, is a caller's mistake, and panics.

A job gets the earliest primary that can be given a backup. Each other processor then offers its latest backup slot, and the one that shares the most wins. A slot never moves once it's booked, so a job may be refused that would have fitted in another arrangement.

## Speed
Each processor has one ordered gap list, which also says who holds the time between its gaps, so it serves both primaries and backups. The lists of up to 16 processors lie side by side in pages of time, and one vector instruction takes a step along all of them. A list that's often searched over long distances also gets a B-tree, which skips short gaps in logarithmic time. Waiting jobs are kept in a timing wheel, most of them in 24 bytes. A failure makes one pass over the pages and one over the jobs.

It's fastest while jobs are at most 8,000 ticks long, since times are then stored in 16 bits. The first longer job moves everything to 64 bits for good, and so do jobs that are scattered over a vast time. That takes up to two or three times the time and memory, and changes no answer. Booking a job also takes a step for each page that it spans.

bench/site.stet, which is built like the demo, runs two million arrivals at a site that has about 100,000 jobs waiting, with a failure after every 100,000. These times are from a shared 2.1 GHz Xeon. About 10 MB of each peak comes from reporting a failure.

| Processors | Whole run | Peak memory |
|-|-|-|
| 4 | 1.7 s | 18 MB |
| 16 | 2.5 s | 24 MB |

bench/main.stet runs a million jobs for each row. The first four rows offer enough work to fill 90% of the processors, 1,000 ticks before it's ready, and time admitting and finishing it. The last two book every job before the clock starts, with wide windows, and time admission.

| Processors | Time for a job | Backup time saved | Accepted | Accepted without sharing |
|-|-|-|-|-|
| 2 | 0.4 µs | 0% | 40% | 40% |
| 4 | 0.5 µs | 35% | 55% | 43% |
| 16 | 1 µs | 81% | 85% | 46% |
| 64 | 2.6 µs | 95% | 100% | 47% |
| 4, backlog | 2.6 µs | 46% | 99.8% | |
| 16, backlog | 8 µs | 84% | 99.8% | |

A failure in those backlogs takes 1.2 s and 1.4 s, and the larger needs 510 MB. Two processors can never share. When the same jobs arrive with no notice, backups are released so soon that sharing lets no more of them in.

bench/unusual.stet times other shapes of input. The slowest are jobs that all share one wide window, and jobs whose lengths differ a millionfold, at up to 8 µs each on 16 processors.

## What's proved
- A booking's primary and backup are on different processors. Each is as long as the job, neither starts before the job is ready, and both end by its deadline. The backup starts no earlier than the primary ends. The slots that `admit` returns don't start in the past.
- A refused job leaves the scheduler exactly as it was, apart from a cache that speeds up long searches.
- A job is refused as `:too_tight` exactly when there isn't time to run it twice.
- The rule that decides what a failure leaves of a booking is safe (proved.stet). Whichever processor dies, a job that holds both slots is left with one on another processor, in time. If two such jobs overlap only in backups whose primaries are on different processors, they're never left needing the same time.

## What's only tested
- That admission overlaps nothing but such backups, and that the scheduler applies the failure rule to every job. So the whole promise, that every accepted job finishes on time despite any one failure, is tested and not proved.
- That a job is refused only if nothing fits, that success frees a backup's time, and the reports and totals.
- That the cache changes no answer, and that a job is later reported with the slots that it was given.

Random histories of arrivals, failures and repairs are compared with a plain scheduler that tries every tick, and are checked for jobs that ran late, at the same time or on a dead processor. Longer ones, with times of every size, are compared with one that sorts and sweeps. The pages, both searches, the trees and the wheel each have a plain model too. test/scale.stet runs a million jobs through a failure, and test/site.stet checks that a busy site gets the answers that the first version gave.

Indexes and arithmetic that aren't proved safe are checked at run time, and so is that time was reserved before it's released. That time is free before it's reserved is only tested.
