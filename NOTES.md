# Notes

## Open questions
None.

## Rules that must always hold
These hold in any history of admissions, failures, repairs and restoring.
1. A job that was accepted finishes by its deadline, even if any one processor dies at any moment.
2. A job's backup is on another processor than its primary, and starts only once the primary would have ended.
3. Two reservations share time on a processor only if both are backups that aren't yet needed, and their primaries are on different processors. So no processor is ever asked to run two jobs at once.
4. A refused job leaves every reservation exactly as it was, and changes no later answer.
5. When a primary succeeds, its backup's time is free at once, apart from what other backups still hold.
6. A job is refused only if no primary and backup fit around the reservations that are already there.
7. Restoring harms nobody: every job keeps each slot that it held, none is due to finish later than before, and jobs that were protected don't change.
8. A restored job finishes by its deadline despite any one further failure.
9. After restoring, a job has one slot only if no second one fits before or after it.

## Other rules
- A job that ends on the very tick when its processor fails has succeeded.
- A failure is noticed at once, and a backup still runs at the time that was booked for it.
- A job that was ready in the past is ready now.
- A job is lost only if two processors fail between its admission, or its latest restoration, and its end. A lost job is always reported, and stays lost.
- A job that's left with one slot gets another only when the caller asks to restore. Failures and repairs don't do that by themselves.
- Restoring is never refused. It first looks for a primary before each job's kept slot, and then for a backup after it, both times in order of admission. Which of the two the kept slot used to be doesn't matter.
- A job counts as finishing on its primary or its backup by what that slot is when it finishes.
- The last working processor refuses new jobs, since an accepted job has to be a protected one.
- Slots never move to fit a new job.
- Counting the jobs that have one slot is immediate, and so is restoring when there are none. Otherwise restoring costs about as much as a failure plus admitting those jobs.
- Any number of processors gets the right answers, but it only has to be quick for a few dozen.
