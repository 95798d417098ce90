# Notes

## Open questions
1. Memory has to follow the waiting jobs, and ordinary work has to stay as quick. Keeping within three times while a backlog just runs out made that work 20% to 55% slower, so memory is given back later then. Is that the right choice?
2. A long job is slow if its slots lie over thousands of short jobs. Is curing that worth slower searches wherever long and short jobs mix?

## Rules that must always hold
These hold in any history of admissions, failures, repairs, restoring and cancelling.
1. A job that was accepted, and isn't cancelled, finishes by its deadline, even if any one processor dies at any moment.
2. A job's backup is on another processor than its primary, and starts only once the primary would have ended.
3. Two reservations share time on a processor only if both are backups that aren't yet needed, and their primaries are on different processors. So no processor is ever asked to run two jobs at once.
4. A refused job leaves every reservation exactly as it was, and changes no later answer.
5. When a primary succeeds, its backup's time is free at once, apart from what other backups still hold. So is all of a cancelled job's time.
6. A job is refused only if no primary and backup fit around the reservations that are already there.
7. Restoring harms nobody: every job keeps each slot that it held, none is due to finish later than before, and jobs that were protected don't change.
8. A restored job that isn't cancelled finishes by its deadline despite any one further failure.
9. After restoring, a job has one slot only if no second one fits before or after it.
10. A cancelled job never runs, and is never listed or reported again.
11. Every accepted job is exactly one of these: waiting or running, finished, lost, or cancelled.
12. Memory follows the jobs that are waiting, however many others have finished or been cancelled.

## Other rules
- A job that ends on the very tick when its processor fails has succeeded.
- A failure is noticed at once, and a backup still runs at the time that was booked for it.
- A job that was ready in the past is ready now.
- A job is lost only if two processors fail between its admission, or its latest restoration, and its end. A lost job is always reported, and stays lost.
- A job that's left with one slot gets another only when the caller asks to restore. Failures, repairs and cancelling don't do that by themselves.
- Restoring is never refused. It first looks for a primary before each job's kept slot, and then for a backup after it, both times in order of admission. Which of the two the kept slot used to be doesn't matter.
- A job counts as finishing on its primary or its backup by what that slot is when it finishes.
- The last working processor refuses new jobs, since an accepted job has to be a protected one.
- Slots never move to fit a new job.
- Counting the jobs that have one slot is immediate, and so is restoring when there are none. Otherwise restoring costs at most about twice as much as a failure plus offering the backlog, on up to a few dozen processors.
- A job can be cancelled unless the slot that it's due to run in started before now. A primary that a failure cut short doesn't count.
- Cancelling never fails. An id that it passes over isn't remembered, so it has no effect on a job that's given that id later, or on one that's no longer under way after a failure.
- Cancelling changes no other job, and no total but the count of cancelled jobs. Ids are never used again.
- One request to cancel costs about as much as a failure, plus a little for each id.
- Any number of processors gets the right answers, but it only has to be quick for a few dozen.
