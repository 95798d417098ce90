# Benchmarks

To run one, build it from the package's folder, as in `stet build bench/site.stet -o tmp/site`, and then run `tmp/site`.

The times here are measurements, and not limits. Unless they say otherwise they're from a shared AMD EPYC, and an older machine has taken three times as long.

## Ordinary work
bench/site.stet runs two million arrivals at a site that has about 100,000 jobs waiting, with a failure after every 100,000. These times are from a shared 2.1 GHz Xeon. About 10 MB of each peak comes from reporting a failure.

| Processors | Whole run | Peak memory |
|-|-|-|
| 4 | 1.7 s | 19 MB |
| 16 | 2.5 s | 26 MB |

With `--restore`, the site restores after each failure and each repair. Far fewer jobs are lost, and fewer are accepted, since the second slots take room. These times are from another machine, a shared AMD EPYC.

| Processors | Restoring | Whole run | Jobs lost | Jobs accepted |
|-|-|-|-|-|
| 4 | no | 0.9 s | 207,694 | 1,865,994 |
| 4 | yes | 1.5 s | 256 | 1,671,217 |
| 16 | no | 1.4 s | 34,002 | 2,053,343 |
| 16 | yes | 2.1 s | 0 | 2,028,606 |

bench/main.stet runs a million jobs for each row. The first four rows offer enough work to fill 90% of the processors, 1,000 ticks before it's ready, and time admitting and finishing it. The last two book every job before the clock starts, with wide windows, and time admission. These times are from an older machine.

| Processors | Time for a job | Backup time saved | Accepted | Accepted without sharing |
|-|-|-|-|-|
| 2 | 0.4 µs | 0% | 40% | 40% |
| 4 | 0.5 µs | 35% | 55% | 43% |
| 16 | 1 µs | 81% | 85% | 46% |
| 64 | 2.6 µs | 95% | 100% | 47% |
| 4, backlog | 2.6 µs | 46% | 99.8% | |
| 16, backlog | 8 µs | 84% | 99.8% | |

A failure in those backlogs takes 1.2 s and 1.4 s, and the larger needs 510 MB. Two processors can never share. When the same jobs arrive with no notice, backups are released so soon that sharing lets no more of them in.

bench/unusual.stet times other shapes of input. The slowest are jobs that all share one wide window, and jobs whose lengths differ a millionfold, at up to 8 µs each on 16 processors.

## The slowest calls
bench/slowest.stet times most of these. A job is written (ready, length, deadline).

**A refusal** usually takes a few microseconds or less, and costs a few searches of the job's window. On 64 processors, with 92,800 short jobs in that window, it takes 50 µs, though the first few take up to 10 ms while they build trees.

The slowest kind costs a search for each processor. Then many processors have room for the primary, and more than eight would have room for the backup, but that's taken by other backups that it can't share. On 64 processors:

| In the job's window | Each refusal | With 64-bit times |
|-|-|-|
| 4,000 backups | 30 µs | 170 µs |
| 100,000 short jobs or more | up to 7 ms | up to 30 ms |
| A million backups, while the trees are built again after a failure or `cancel` | 0.1 s, and once 0.3 s | 0.4 s, and once 4.5 s |

That grows with the number of jobs in the window, and at least with the square of the number of processors: the first row takes 2 ms on 256.

**A long job costs 3 to 8 ns for each other job that has a slot during its own,** whichever processors those are on. So it's slow once its primary or its backup lies over more than a few thousand jobs, as it may if they share its deadline. On 4 processors, admit (2^49 + 10i, 2, 2^50) for many values of i. Then, 25,000 times, admit (0, 100,000, 2^50) four times and advance by 100,000:

| Short jobs | The 100,000 long jobs take |
|-|-|
| none | 0.02 s |
| 1,000 | 0.4 s |
| 10,000 | 2.7 s |
| 100,000 | 30 s, or 104 s on an older machine |

Such a backup also takes memory for the jobs that it lies over. If every processor has one over the same 40,000 short jobs, that takes 45 MB on 16 processors, and 960 MB on 256.

**A backlog with one deadline** needs a tree for each pair of processors. A million such jobs, ready at different times, take 2 s and 200 MB on 4 processors, 6 s and 600 MB on 16, and 16 s and 1.2 GB on 48.
