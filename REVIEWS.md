# Reviews

## 2027-01-08, at 3ce1656
I found no wrong answer, panic or hang. There's one small bug, in speed.

### What I tried
- 84,000 random histories of up to 60,000 calls, with 37 million accepted jobs. They had 2 to 130 processors, both kinds of backups, lengths up to 2^61, times at the end of an Int and beside powers of two, and every call mixed in. Each checked that a job ends just once, runs alone and on time, and is lost only after two failures.
- 14 shapes of backlog on 2, 4, 16 and 48 processors, timing admission, cancelling, a failure, restoring and running them out. They included ties, one shared window, no real deadline, and long jobs among short ones.
- Cancelling with millions of ids that repeat or are spaced by powers of two, and with the least and greatest Int. Schedulers of 32,767, 32,768 and 100,000 processors.
- README.md's example, from another project by `stet add`, and the demo.

### Bugs
1. **Restoring takes five or six times its stated cost on a few dozen processors.**
   - Input: on `Scheduler.new(48)`, for each i from 0 to 999,999, offer `Job { length: 1 + i % 100, deadline: 300 + (i * 7919) % 4_166_666 }`. 881,658 are accepted. Call `fail_processor(0)`, which leaves 869,407 with one slot, and then `repair(0)` and `restore()`.
   - Right answer: about 12 s at most. NOTES.md says that restoring costs about as much as a failure plus admitting those jobs, and that it has to be quick for a few dozen processors. README.md allows about twice that. The failure took 0.5 s, and admitting the jobs 3 s. Offering them again to a copy, in place of restoring, took 5 s.
   - What it did: `restore()` took 30 s. With 200,000,000 / processors as the modulus, it took 24 s on 36 processors, against 5 s for the failure and offering them again. On 4 and 16 it was within about twice.

### For the owner to decide
I saw each of these. They look deliberate, but could hurt a user. A job is written (ready, length, deadline).

1. **After two more failures, restoring can cost a job that would have survived.** On 3 processors, admit (0, 5, 10) three times, fail 1 and repair 1. Then fail 2 and fail 1. Without restoring, job 2 is lost. With `restore()` after the repair, job 1 is lost instead, since the slot that it had to itself became a shared backup. NOTES.md heads its rule 7 "Restoring harms nobody".
2. **A repair doesn't protect jobs again.** On 2 processors, admit (1000, 5, 1020), fail 1 and repair 1. Advance to 900 and fail 0: the job is lost, though processor 1 has been idle throughout. The caller has to remember `restore()`.
3. **A job that was too late to cancel can start again from the beginning.** On 2 processors, admit (0, 5, 20), advance to 1 and cancel it: it's passed over. Fail 0, and it runs its whole backup at 15..20, for a pen that's off feed.
4. **Some memory does stay behind.** On 2 processors, admit (10i, 2, 10i + 10) a million times, and cancel them all. The empty scheduler holds 33 MB, where a new one holds under 1 kB, and keeps it after advancing to the end of time. Finished jobs leave about as much, and later jobs reuse it, so it doesn't grow. But README.md and NOTES.md say that none is left.
5. **Very long jobs are slow when they share a deadline with a backlog of short ones.** On 4 processors, admit (2^49 + 10i, 2, 2^50) for 100,000 values of i. Then, 25,000 times, admit (0, 100,000, 2^50) four times and advance by 100,000. That takes 96 s, and 0.05 s without the backlog. README.md says only that a booking takes a step for each page that it spans.

## 2027-01-08, second review, at 609b234
I found no wrong answer, hang or panic in a valid call. There are two new bugs, one in speed and one in memory. The code hasn't changed since the review above, so its bug is still open. A job is written (ready, length, deadline), and sizes are from `bytes.memory_size`.

### What I tried
- 3,000 pairs of schedulers that got the same history in different units, with times multiplied by up to a billion and shifted as far as the end of an Int. The histories had bursts of up to 4,000 offers between failures, repairs, restoring and cancelling, on 2 to 48 processors, with 32 million accepted jobs. Each pair's answers agreed.
- 11 shapes of backlog on 4 and 48 processors, each with shared backups, with separate ones, and after one job of 8,001 ticks. I measured memory, the time spent refusing, the slowest single admission, and admitting just after a failure.
- Refusals where every processor has room for a primary and none has room for a backup.
- Millions of jobs that finish or are cancelled while a backlog stays waiting.
- bench/site.stet before and after cancelling was added. Its answers, time and memory are the same.
- backupslots.tests as JavaScript and as Wasm, and the tests of histories, restoring and cancelling as Wasm. They pass.

### Bugs
1. **A refusal can take 500 times as long as README.md says, on a few dozen processors.**
   - Input: on `Scheduler.new(64)`, for each even t from 100 to 2,998, admit (t, 1, t + 2) 64 times. All 92,800 are accepted, in 0.1 s. Then offer (0, 100, 3000) 10,000 times. Each is rightly refused with `:no_room`.
   - Right answer: about 0.2 s. README.md says that a refusal that tries each primary against each backup "takes about 20 µs on 64 processors", and matters only once there are hundreds. NOTES.md says that it has to be quick for a few dozen.
   - What it did: 102 s, which is 10 ms for each, and more than README.md gives for 1,024 processors. The same input took 22 s on 36 processors, and 3.3 s on 16. It doesn't need a large backlog: on 48 processors, with (t, 10, t + 20) 48 times for every 20th t from 100 to 980, refusing (0, 100, 1000) takes 0.6 ms among 2,160 jobs.
2. **While other jobs are waiting, cancelled jobs pile up memory, to ten times what the waiting jobs need.**
   - Input: on `Scheduler.new(16)`, admit (10i, 2, 10i + 10) for each i from 0 to 999,999, which takes 169 MB. Then, 1,161 times, admit the jobs for the next 10,000 values of i, and cancel those 10,000 in one request. The clock never moves.
   - Right answer: about 170 MB throughout, since the same million jobs are waiting after each request. TICKET.md and NOTES.md say that cancelled jobs leave no memory behind, and NOTES.md adds "even if the clock never moves".
   - What it did: it grew by 1.4 MB with each request, to 1,747 MB. The next request brought it back to 169 MB, and it began to grow again. With 100,000 jobs waiting it goes from 16 MB to 175 MB, over and over. Beside such a backlog, 570,000 jobs that finish 10,000 ticks apart, each 10^12 ticks before its deadline, take it from 16 MB to 240 MB. This isn't the memory of item 4 above, which is reused and doesn't grow.

### For the owner to decide
I saw each of these. They look deliberate, or no page rules them out, but they could hurt a user.

1. **A job that can wait keeps out an urgent one.** On 2 processors, admit (0, 100, 1,000,000) twice. Then (0, 5, 100) is refused, since both were given 0..100 and slots never move.
2. **Restoring can leave an urgent job unprotected for the sake of one that can wait.** On 2 processors, admit (0, 10, 1000) and (0, 5, 15). Advance to 2, fail 0, repair 0 and restore. Job 0 gets 2..12 on 0, so job 1 gets no second slot, and failing 1 then loses it. Both would have fitted, with job 0 at 15..25.
3. **A barge with two controllers takes no new work once one has died.** On 2 processors, fail 0. Then (0, 5, 1000) is refused, though processor 1 is idle. There's no way to ask for just one slot.
4. **After a failure, a job with no real deadline may never run.** On 2 processors, admit (0, 5, `Int.max_value()`) and fail 0. It's now due in the last five ticks of time, though processor 1 is idle. `restore()` only helps after a repair.
5. **A clock that steps back ends the caller's program.** `advance_to(10)` and then `advance_to(9)` panics, as README.md says. A caller that passes a wall clock has to guard against that.
6. **The totals can hide a backup that ran, and count savings that were never used.** On 2 processors, admit (0, 5, 20) three times, advance to 6 and fail 0, so that job 2 starts its backup at 10. Advance to 12, repair 0 and restore: it finishes with `finished_on_backup` still 0. On 3 processors, admit (0, 5, 10) twice, and then admit and cancel a third 1,000 times. The totals say that sharing saved 5,000 of 5,010 ticks, though the two jobs that are left share nothing.
7. **A backlog with one deadline is costly on dozens of processors.** With h = 100,000,000 / processors, offer ((i * 7919) % h, 10 + i % 91, h + 1000) for a million values of i. That takes 3 s and 192 MB on 4 processors, and 23 s and 1.2 GB on 48. After a failure, 20,000 more such offers take 0.5 s and 11 s. README.md says that the costs of more processors matter once there are hundreds.
