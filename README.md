# Thread Pool Checkup

Groups a Linux server's threads into pools by their names, samples them for a while, and says which
pools are saturated, oversized, unevenly loaded or waiting for a processor. Each pool gets a
diagnosis, the evidence for it and a suggested size.

    stet release -o out/poolcheck     # builds it
    out/poolcheck PID                 # 100 samples, about 100ms apart
    out/poolcheck PID -n 600 -i 1s    # ten minutes. Ctrl-C stops early and still reports

Run it while the server is under the load that you care about. It prints a table, and then a section
for each pool that isn't a lone healthy thread:

    workload (process 7787): 100 samples in 14.0s
    Processors: 3.92 used of 4.00 available

    POOL             THREADS   BUSY  PEAK  RUNNING  QUEUED  SUGGESTED  DIAGNOSIS
    spin-*                16  16.00    16     3.93   12.11          4  waiting for a processor
    disk-*                 4   4.00     4     0.00    0.00          6  saturated
    shard-*                8   1.00     1     0.00    0.00          8  unevenly loaded
    idle-*               300   0.00     0     0.00    0.00          1  oversized
    workload (main)        1   0.00     0     0.00    0.00          1  healthy
    BUSY, RUNNING and QUEUED are average numbers of threads. PEAK is the most busy at once.

    spin-*: waiting for a processor
      Its threads were queued for 75% of the time that they wanted a processor.
      More threads won't help. It needs more processors, or less competition for them.
      Suggested size: 4, down from 16.
      Samples, by how many threads were busy at once:
             16 busy  ########################################   100

It exits with 0 after a report, 1 if the process can't be sampled, and 2 for a wrong command line.
A sample of 300 threads takes about 10ms of processor time, and one of 10,000 about 240ms.

## Diagnoses
A thread is busy if it's running, queued for a processor or in an uninterruptible wait. **One that
sleeps on a lock or a network reply looks idle.** A pool needs 20 samples, and then gets the first
of these that fits.

| Diagnosis | When | Suggested size |
|-|-|-|
| waiting for a processor | It's queued for at least a quarter of the time that it wants a processor | Its size less the threads that are queued on average, but no fewer than the processors, and never more than it has |
| saturated | In half of the samples or more, at least 90% of the threads that it had then were busy | Half as many again, or as many as the idle processors can run |
| unevenly loaded | One thread is busy at least half of the time, and a quarter of them have a quarter of its load or less | Unchanged |
| oversized | Its peak, and a quarter more, is at most half of its size | Its peak, and a quarter more |
| healthy | Otherwise | Unchanged |

NOTES.md has the finer rules, and those for names.

## What's proved and what's tested
Proved:
- Grouping puts every thread of a sample in exactly one pool.
- The running time that a thread gives to its pools adds up to just what the kernel's total for it
  grew by, however it's renamed. Its queued time is divided in the same way, from one total for the
  thread. That total includes waits that the kernel hasn't reported yet, and finding those is only
  tested.
- A pool that was measured to be queued for longer than it ran is never advised to exceed its usual
  size, or its latest.
- A pool with fewer than 20 samples gets no diagnosis and no size.
- No suggestion is below 1. None is below the most threads seen busy at once, unless the pool was
  queued for longer than it ran, or is diagnosed as waiting.

The compiler checks that it changes no file and runs no program, and it can read only /proc, the
list of online processors and /sys/fs/cgroup.

Only tested: reading /proc, which names make one pool, adding up a pool's samples and times, which
diagnosis fits, the exact sizes, and the printed report. test/live.sh tries the built program on
real threads. Processor quotas are tested only on simulated cgroup files.
