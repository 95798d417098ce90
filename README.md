# backupslots

This package is a scheduler whose jobs meet their deadlines even if a processor dies. It's for work such as closing a feed barge's valves on time when one of its controllers fails. The processors and the clock are simulated: you offer jobs, move the clock and report failures, and it tells you what runs where and when.

It books each job twice, in a primary slot and in a later backup slot on another processor. Backups share time when their primaries are on different processors, since one failure can't need both, and a primary that succeeds releases its backup at once. After a failure or a repair, you can restore the jobs that are left with one slot, which gives them a second. You can also cancel jobs that are no longer wanted.

## Getting started
In the folder of your Stet program, run `stet add PATH_TO_THIS_FOLDER farm/backupslots`. Put this in src/main.stet, and run it with `stet run src/main.stet`. It offers four jobs to three processors, and then one processor dies.

```stet
import farm/backupslots { Job, Scheduler }

fn main() {
  var barge = Scheduler.new(3)
  for _ in 0..4 {
    booked = barge.admit(Job { length: 5, deadline: 10 }) catch refusal {
      Console.print("refused: {refusal}")
      continue
    }

    Console.print("job {booked.id}: {booked.primary}, or else {booked.backup}")
  }

  barge.advance_to(2)
  barge.fail_processor(1)
  for done in barge.advance_to(10) {
    if done.status == :backup_only { Console.print("job {done.id} ran its backup") }
  }

  Console.print("sharing saved {barge.totals.saved_ticks} of {barge.totals.backup_ticks} ticks")
}
```
```text
job 0: 0..5 on processor 0, or else 5..10 on processor 1
job 1: 0..5 on processor 1, or else 5..10 on processor 0
job 2: 0..5 on processor 2, or else 5..10 on processor 0
refused: no primary and backup fit around the other reservations
job 1 ran its backup
sharing saved 5 of 15 ticks
```

For a longer example, run `stet run demo/main.stet` in this folder. It draws a feed barge's schedule before and after a controller dies, and after restoring.

## What's proved
These hold after any history of calls, for any times and any number of processors. The proofs are about calls that return. They don't show that a call never panics or that it ends, and they say nothing of time or memory. They take the claims of Stet's standard library as given.

The main promises are stated in proved.stet:
- **An accepted job finishes by its deadline despite any one failure,** whichever processor dies, whenever it does, and whatever other calls are made, unless the caller asks to cancel that very job. So does a restored job, despite one further failure. A second failure can lose a job that hasn't been restored since the first, even if the first processor has been repaired.
- **A refusal changes no reservation, and no later answer.** Every later call returns what it would have if the job had never been offered.
- **A job that `cancel` returns never runs.** No later call lists it or reports it.
- **Every accepted job is exactly one of these: waiting or running, finished, lost, or cancelled.** Either it's still listed, or just one call has reported its end. The totals count it just once too.

The rest are stated on `Scheduler`, its methods and `Booking`:
- A job's primary and backup are on different processors, and the backup starts no earlier than the primary ends. Each is as long as the job, and lies between its `ready` and its `deadline`. A new slot never starts in the past.
- No processor is double-booked, after any number of failures. Two jobs share time only in backups that neither needs yet, and only if their primaries are on different processors. With `:separate` they share no time at all. No job holds a slot on a dead processor.
- A job is refused exactly when no primary and backup fit around the slots that other jobs still hold. So a success frees its backup at once, and cancelling frees both slots. The reason is `:too_tight` if there isn't time to run the job twice, or else `:too_few_processors` if fewer than two are working, or else `:no_room`.
- An accepted job gets just the slots that the rule under "The calls" gives (choice.stet).
- When a processor dies, each protected job whose primary was on it switches to its backup. A job loses its backup only if that was on the dead processor, or overlaps a backup that's now needed. A job is lost only if its last slot was on the dead processor.
- Restoring only changes a job by giving it a second slot. The job keeps the slot that it had, and is due to finish no later. That slot may become a shared backup, though, so two further failures can lose a job that would have survived them without restoring.
- A restored job gets just the slot that the two rounds under "Restoring" give it (restore_rule.stet). Afterward, a job has one slot only if no second one fits before or after it.
- `cancel` removes just the jobs that were named and aren't under way, and changes no other. It returns them as they were.
- `fail_processor`, `restore` and `cancel` each return just the jobs that they changed or removed, each once, in order of admission.
- `advance_to` returns just the jobs that have finished, each once, in the order that they did. `bookings()` lists all that are waiting or running. Nothing but a failure or restoring changes the booking of such a job.
- `unprotected_count` is always the number of waiting or running jobs that have one slot.
- The totals are exact, including the ticks that sharing saved.

## What's only tested
- Valid calls are only tested to return. Indexes and arithmetic that aren't proved safe are checked at run time. So is that time was reserved, and just once, before it's released.
- The bounds under "Memory" are only tested, with backlogs and passing jobs of many kinds. So is that a long run needs no more memory than a short one, and that bursts of like jobs and scattered jobs take a bounded amount each.
- Speed is only tested. The tests time restoring, cancelling, refusals and long jobs, and check that long searches get their trees.

The tests also go over what's proved. Random histories of arrivals, failures and repairs, with and without restoring and cancelling, are compared with a plain scheduler that tries every tick. Longer ones, with times of every size, are compared with one that sorts and sweeps. Both kinds are also checked for jobs that ran late, at the same time or on a dead processor, or that lost a slot to restoring or to another job's cancellation. One script runs a million jobs through a failure, and another checks that a busy site gets the answers that earlier versions gave.

## The calls
Time is in whole ticks of any unit that you like. The processors are all equally fast, and a job runs without a break for exactly its `length`, somewhere between its `ready` and its `deadline`.

| Call | What it does |
|-|-|
| `Scheduler.new(n)` | Makes n idle processors, at least 2, numbered from 0. With `:separate` as a second argument, backups never overlap, which shows what sharing gains. |
| `admit(job)` | Returns the job's Booking, or fails with `:too_tight`, `:too_few_processors` or `:no_room`. |
| `advance_to(tick)` | Runs the clock forward, and returns the jobs that finished. Their `running_slot()` is where they ran. |
| `fail_processor(p)` | Kills a processor now. Returns the jobs that will run their backups, those that lost their backups, and those lost to a second failure. |
| `repair(p)` | Brings a dead processor back, empty. |
| `restore()` | Gives a second slot to each waiting or running job that has only one, where there's room. Returns those jobs as they now are, in order of admission. |
| `cancel(ids)` | Removes the jobs with these ids that aren't under way, and frees their time at once. Returns them as they were just before, each once and in order of admission. |
| `bookings()` | Lists the jobs that are waiting or running. A Booking is a snapshot, and its `status` says which slots the job held then. |
| `unprotected_count` | Counts how many of those have only one slot now, whether that's a primary or a backup. It's kept up to date, so reading it costs nothing. |
| `totals` | Counts how jobs ended, including those `cancelled`, and `restorations` counts each time that one was restored. `saved_ticks` is the backup time that other backups already held when it was booked. |

A tick in the past for `advance_to`, or a processor that doesn't exist, is a caller's mistake, and panics.

A job is refused while fewer than two processors are working, since it couldn't have a backup. Otherwise it gets the earliest primary that can be given a backup. Each other processor then offers its latest backup slot, and the one that shares the most wins. A slot never moves once it's booked, so a job may be refused that would have fitted in another arrangement.

### Restoring
Failures and repairs don't restore by themselves, so call `restore()` after them, or at any other time. It's never refused, though it helps nobody while fewer than two processors are working. A job keeps the slot that it has, whichever of its two that was. There are two rounds. Each takes the jobs that still have one slot in order of admission, and each job sees what was booked before its turn.

1. The job gets the earliest wholly free slot on another working processor that's over by the time the kept slot starts, and isn't before now or its `ready`. The lowest processor wins a tie. That's its primary, and the kept slot becomes a backup that others may share.
2. The kept slot becomes the primary, even if it's running, and gets the backup that admission would choose for it. Only this round adds to `backup_ticks` and `saved_ticks`.

A job that neither round helps stays as it was, and the next call tries it again. A restored job keeps its id and is like any other protected job, so it counts as finishing on its primary or its backup by what that slot is then.

### Cancelling
A job is under way if its `running_slot()` started before now, and then it's left to finish. So a job that starts on this very tick can be cancelled, and so can one whose primary was cut short and whose backup is still to come.

A request isn't remembered. So a job that was too late to cancel runs its backup if its processor then fails, unless you cancel it again.

`cancel` never fails. The ids may repeat and come in any order, and it passes over one whose job is under way, finished, lost or already cancelled, or that was never given out. That has no effect on a job that gets the id later, and ids are never used again. No other job moves or is restored, so call `restore()` afterward if the room might help. No total changes but `cancelled`, so a cancelled job still counts in `accepted`, `backup_ticks` and `saved_ticks`.

## Limits
Any number of processors gets the right answers, but the scheduler is only meant to be quick for up to a few dozen. The times here are measurements from one machine, and an older one has taken three times as long. bench/README.md has the rest of the figures.

### Speed
Admitting or refusing a job usually takes a few microseconds or less. These things take longer:

- **A failure** reads every job. Among a million jobs it takes up to 1.4 s.
- **`restore()`** returns at once if no job has one slot. Otherwise, on up to a few dozen processors, it takes at most about twice as long as a failure plus offering the backlog.
- **`cancel`** reads every job, however few ids it's given, so put them all in one request. Among a million jobs, cancelling one takes about 0.1 s, and cancelling them all up to 2.4 s.
- **Giving memory back** books every waiting job again. So now and then one call of `advance_to` or `cancel` can take nearly as long as admitting the waiting jobs did.
- **A refusal in a crowded window** can take 7 ms on 64 processors, or 30 ms with 64-bit times. That grows with the jobs in the window, and at least with the square of the number of processors. Among a million backups, just after a failure or a large `cancel`, refusals have taken 0.1 to 0.4 s, and once 4.5 s.
- **A long job that lies over many short ones** costs 3 to 8 ns for each job that has a slot during its own, on any processor. So it's slow over more than a few thousand, as it may be if they share its deadline: 100,000 long jobs take 30 s over 100,000 short ones, and 0.02 s alone.
- **A backlog with one deadline** is costly on many processors. A million such jobs take 2 s and 200 MB on 4 processors, and 16 s and 1.2 GB on 48.

Times are stored in 16 bits while jobs are at most 8,000 ticks long. The first longer job moves everything to 64 bits for good, and so do jobs that are scattered over a vast time. That changes no answer, but can take about four times the time and memory.

### Memory
Memory follows the jobs that are waiting, however many others have come and gone. A job usually takes 50 to 400 bytes, or up to about 3,000 if it's far from any other.

- **A scheduler takes at most three times what its waiting jobs need, plus a megabyte, except after many jobs finish bit by bit.** The memory of such a burst or backlog is kept for later jobs. It's given back in a few large steps, usually by the time a sixteenth of the jobs are left, so it can stay for as long as other jobs are waiting. On 16 processors, beside 100,000 waiting jobs (17 MB), bursts of a million that finished bit by bit left 155 MB. The bound holds even if the clock never moves, and however far off the deadlines were. It doesn't count a move to 64 bits, or the trees that long searches build.
- **With up to 20 jobs waiting,** a scheduler of up to 64 processors holds under 1 MB. The memory of lost jobs is given back by the next `advance_to` or `cancel`.
- **A long backup** also takes memory for the jobs that it lies over. If every processor has one over the same 40,000 short jobs, that takes 45 MB on 16 processors, and 960 MB on 256.

## Working on the package
backupslots.stet has the calls, and NOTES.md has the rules that must always hold. A change has to pass `stet prove --thorough`, and then `stet test --thorough --scripts`.

Each processor has one ordered gap list, which also says who holds the time between its gaps, so it serves both primaries and backups. The lists of up to 16 processors lie side by side in pages of time, and one vector instruction takes a step along all of them. A list that's often searched over long distances also gets B-trees, which skip short gaps in logarithmic time. Waiting jobs are kept in a timing wheel, and budget.stet decides when memory is given back.

### Where a check belongs
| To check | Put it in |
|-|-|
| One module, with its private parts | The .tests file beside that module |
| What a caller sees | A .tests file in test/. The models are plain.tests and sweep.tests, and they share no code with the scheduler |
| A schedule too large for a test | A script in test/, which is a .stet file with a `main` |
| A time that needs optimized code | A file in test/timed/ with a `pub fn run`, which test/timed.sh builds and runs |

What several checks share is in test/helpers/, including the one way to draw a random history (mixes.tests). The programs in bench/ only print measurements.

### Reading the proofs
Each layer says what it holds by one spec function, and the layer above relies on its claims about that. Most lemmas are in proofs/, and `stet doc FILE --code` prints a file without its proofs.

| Layers, from the bottom up | Described by |
|-|-|
| pool, trie | `Trie.page`: which page has a tick |
| page, timeline, bank, timetable | `holds`: which reservations have a tick |
| gaps, far_search, near_search, placement | the ticks that a search may use (free_time.stet) |
| packed, stacks, buckets, wheel, agenda | `Agenda.get`: the job that has an id |
| restore_rounds | `Schedule`: every job, while some are out of the agenda (restore_rule.stet) |
