# Reviews

## 2027-01-08, at 3ce1656
I found no wrong answer, panic or hang. There's one small bug, in speed.

### What I tried
- 84,000 random histories of up to 60,000 calls, with 37 million accepted jobs. They had 2 to 130 processors, both kinds of backups, lengths up to 2^61, times at the end of an Int and beside powers of two, and every call mixed in. Each checked that a job ends just once, runs alone and on time, and is lost only after two failures.
- 14 shapes of backlog on 2, 4, 16 and 48 processors, timing admission, cancelling, a failure, restoring and running them out. They included ties, one shared window, no real deadline, and long jobs among short ones.
- Cancelling with millions of ids that repeat or are spaced by powers of two, and with the least and greatest Int. Schedulers of 32,767, 32,768 and 100,000 processors.
- README.md's example, from another project by `stet add`, and the demo.

### Bugs
1. **Restoring takes five or six times its stated cost on a few dozen processors.**
   - Input: on `Scheduler.new(48)`, for each i from 0 to 999,999, offer `Job { length: 1 + i % 100, deadline: 300 + (i * 7919) % 4_166_666 }`. 881,658 are accepted. Call `fail_processor(0)`, which leaves 869,407 with one slot, and then `repair(0)` and `restore()`.
   - Right answer: about 12 s at most. NOTES.md says that restoring costs about as much as a failure plus admitting those jobs, and that it has to be quick for a few dozen processors. README.md allows about twice that. The failure took 0.5 s, and admitting the jobs 3 s. Offering them again to a copy, in place of restoring, took 5 s.
   - What it did: `restore()` took 30 s. With 200,000,000 / processors as the modulus, it took 24 s on 36 processors, against 5 s for the failure and offering them again. On 4 and 16 it was within about twice.

### For the owner to decide
I saw each of these. They look deliberate, but could hurt a user. A job is written (ready, length, deadline).

1. **After two more failures, restoring can cost a job that would have survived.** On 3 processors, admit (0, 5, 10) three times, fail 1 and repair 1. Then fail 2 and fail 1. Without restoring, job 2 is lost. With `restore()` after the repair, job 1 is lost instead, since the slot that it had to itself became a shared backup. NOTES.md heads its rule 7 "Restoring harms nobody".
2. **A repair doesn't protect jobs again.** On 2 processors, admit (1000, 5, 1020), fail 1 and repair 1. Advance to 900 and fail 0: the job is lost, though processor 1 has been idle throughout. The caller has to remember `restore()`.
3. **A job that was too late to cancel can start again from the beginning.** On 2 processors, admit (0, 5, 20), advance to 1 and cancel it: it's passed over. Fail 0, and it runs its whole backup at 15..20, for a pen that's off feed.
4. **Some memory does stay behind.** On 2 processors, admit (10i, 2, 10i + 10) a million times, and cancel them all. The empty scheduler holds 33 MB, where a new one holds under 1 kB, and keeps it after advancing to the end of time. Finished jobs leave about as much, and later jobs reuse it, so it doesn't grow. But README.md and NOTES.md say that none is left.
5. **Very long jobs are slow when they share a deadline with a backlog of short ones.** On 4 processors, admit (2^49 + 10i, 2, 2^50) for 100,000 values of i. Then, 25,000 times, admit (0, 100,000, 2^50) four times and advance by 100,000. That takes 96 s, and 0.05 s without the backlog. README.md says only that a booking takes a step for each page that it spans.
