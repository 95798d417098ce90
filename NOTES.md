# Notes

## Open questions
- **What happens after the one failure?** SPEC.md promises nothing. Here the scheduler goes on: a job is lost only if two processors fail between its admission and its end, and a lost job is always reported. A job that loses its backup isn't given a new one.
- **Should a last working processor take new jobs?** It can't give them a backup, so they're refused. A barge with two controllers therefore takes no new work until the dead one is repaired.
- **How many processors does it have to be quick for?** SPEC.md gives no number. Any number gets the right answers, but it's built for up to a few dozen. README.md gives the two costs that grow beyond that.

## Rules that must always hold
1. A job that was accepted finishes by its deadline, even if any one processor dies at any moment.
2. A job's backup is on another processor than its primary, and starts only once the primary would have ended.
3. Two reservations share time on a processor only if both are backups that aren't yet needed, and their primaries are on different processors. So no processor is ever asked to run two jobs at once.
4. A refused job leaves every reservation exactly as it was, and changes no later answer.
5. When a primary succeeds, its backup's time is free at once, apart from what other backups still hold.
6. A job is refused only if no primary and backup fit around the reservations that are already there.

## Other rules
- A job that ends on the very tick when its processor fails has succeeded.
- A failure is noticed at once, and a backup still runs at the time that was booked for it.
- A job that was ready in the past is ready now.
