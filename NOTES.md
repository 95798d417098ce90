# Notes

## Rules that must always hold
These hold in any history of admissions, failures, repairs, restoring and cancelling.
1. An accepted job that isn't cancelled finishes by its deadline, unless two processors fail between its admission, or its latest restoration, and its end.
2. A job's backup is on another processor than its primary, and starts only once the primary would have ended.
3. Two reservations share time on a processor only if both are backups that aren't yet needed, and their primaries are on different processors. So no processor is ever asked to run two jobs at once.
4. A refused job leaves every reservation exactly as it was, and changes no later answer.
5. When a primary succeeds, its backup's time is free at once, apart from what other backups still hold. So is all of a cancelled job's time.
6. A job is refused, or left with one slot by restoring, only if the slots that it needs don't fit around the reservations that are already there.
7. Restoring only adds slots: every job keeps each slot that it held, none is due to finish later than before, and jobs that were protected don't change.
8. Every accepted job is exactly one of these: waiting or running, finished, lost, or cancelled. Its end is reported just once, and after that it never runs and is never listed or reported again.
9. Memory follows the jobs that are waiting, however many others have finished or been cancelled, within the bounds that README.md gives.

## Other rules
- A job that ends on the very tick when its processor fails has succeeded.
- A failure is noticed at once, and a backup still runs at the time that was booked for it.
- A job that was ready in the past is ready now.
- One request to cancel costs about as much as a failure, plus a little for each id.
- The scheduler only has to be quick for up to a few dozen processors.
