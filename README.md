# Thread Pool Checkup

Groups a Linux server's threads into pools by their names, samples them for a while, and says which
pools are saturated, oversized, unevenly loaded or waiting for a processor. Each pool gets a
diagnosis, the evidence for it and a suggested size.

    stet release -o out/poolcheck     # builds it
    out/poolcheck PID                 # 100 samples, about 100ms apart
    out/poolcheck PID -n 600 -i 1s    # ten minutes. Ctrl-C stops early and still reports

Run it while the server is under the load that you care about, and with `-i 2s` if it's on
`nohz_full` processors. It prints a table, and then a section for each pool that isn't a lone
healthy thread:

    workload (process 7787): 100 samples in 14.0s
    Processors: 3.92 used of 4.00 available

    POOL             THREADS   BUSY  PEAK  RUNNING  QUEUED  SUGGESTED  DIAGNOSIS
    spin-*                16  16.00    16     3.93   12.11          4  waiting for a processor
    disk-*                 4   4.00     4     0.00    0.00          6  saturated
    shard-*                8   1.00     1     0.00    0.00          8  unevenly loaded
    idle-*               300   0.00     0     0.00    0.00          1  oversized
    workload (main)        1   0.00     0     0.00    0.00          1  healthy
    BUSY, RUNNING and QUEUED are average numbers of threads. PEAK is the most busy at once.

    spin-*: waiting for a processor
      Its threads were queued for 75% of the time that they wanted a processor.
      More threads won't help. It needs more processors, or less competition for them.
      Suggested size: 4, down from 16.
      Samples, by how many threads were busy at once:
             16 busy  ########################################   100

It exits with 0 after a report, 1 if the process can't be sampled, and 2 for a wrong command line.
A sample of 300 threads takes about 10ms of processor time, and one of 10,000 about 240ms.

## Diagnoses
A thread is busy if it's running, queued for a processor or in an uninterruptible wait. **One that
sleeps on a lock or a network reply looks idle.** A pool needs 20 samples, and then gets the first
of these that fits.

| Diagnosis | When | Suggested size |
|-|-|-|
| waiting for a processor | It's queued for at least a quarter of the time that it wants a processor | Its size less the threads that are queued on average, but no fewer than the processors, and never more than it has |
| saturated | In half of the samples or more, at least 90% of the threads that it had then were busy | Half as many again, or as many as its spare processors can run. A main thread stays at 1 |
| unevenly loaded | One thread is busy at least half of the time, and a quarter of them have a quarter of its load or less | Unchanged |
| oversized | Its peak, and a quarter more, is at most half of its size | Its peak, and a quarter more |
| healthy | Otherwise | Unchanged |

A saturated pool's spare processors are the lesser of those that the server could use and didn't,
and those that were idle, on average, of the online ones that any of the pool's threads may use. One
that only waits for a disk is idle. **If the idle times or the pool's own processors can't be found
out, only the first figure is used, so the pool may be told to grow onto processors that it can't
have.** That happens if /proc/stat is hidden or lacks one of the pool's processors, or if all of its
threads end before their affinities can be read. With none to spare, a saturated pool still gets the
largest size that it had, and one that uses no processor time still grows.

Threads that end between samples take their waits with them, so a pool of short-lived ones may be
queuing unseen. It's never told to grow. If holding it to its size would put it below its peak, and
it wasn't seen to wait, it has "-" for a size. Try a shorter interval then.

NOTES.md has the finer rules, and those for names.

## What's proved and what's tested
The proofs begin with the samples, as they were read, and end with each pool's diagnosis and sizes.

Proved:
- **One pool for each thread.** A sample has no thread twice, and grouping puts each of its threads
  in exactly one pool. Every pool of every sample gets one finding in the report.
- **No time counted twice.** Recording a sample charges each of its threads once, to the pool that
  it's in, and charges no other thread. A pool's running and queued times are the sums of just what
  was charged to it. However a thread is renamed, its pools together get just the running time that
  the kernel's total for it grew by, up to its highest value. The first sample brings no time.
- **Nor a wait that the kernel reports late.** However a thread is renamed, its pools together get
  all of its reported waiting since it was first counted, and no more than really happened. At most
  one interval's worth of that is from before the checkup. This takes some things of Linux on trust:
  no total goes down, a wait is reported once it has ended and not before it has happened, a thread
  that stays runnable without running is queued all that time, and none waits longer than the
  interval between two of its samples.
- **No growth for a pool that mostly waits.** If its threads were charged more queued time than
  running time, or seem to have queued unseen (NOTES.md says when), no size that it's given is above
  its median size over the samples, or its size in the last sample that it was in. That includes an
  unevenly loaded pool's second size.
- **No growth without room.** If a pool is told to have more threads than it has ever had, the ones
  added to its median size fit, to the nearest thread, in the processors that the server didn't use,
  and in the idle ones that were found for it. Each is taken to want as much of a processor as the
  present ones did. Finding those processors is only tested.
- **One main thread.** A pool that the main thread has been in gets no size but 1. That it never has
  a second thread is checked at run time.
- **No diagnosis from too few samples.** A pool gets no diagnosis and no size unless it had a thread
  that wasn't stopped in at least 20 samples. With that many it gets a diagnosis, unless the time
  that it was watched for is zero.
- **No cut that's too deep.** No suggested size is below 1. Neither size is below the number of the
  pool's threads that any sample found busy, unless it's diagnosed as waiting, or was charged more
  queued time than running time.
- **A size whenever one is safe.** A diagnosis comes without a size just when the pool seems to have
  queued unseen, the rule on cuts applies, and its PEAK is above its median size or its latest. It
  then has no second size either. That PEAK isn't too high is only tested.
- **The numbers shown.** A pool's row and its "Suggested size" line have the size that was decided
  on. With no size, they have "-" and "No size is suggested". A pool with no diagnosis has "-" too,
  and no section.

The compiler checks that it changes no file, and starts or signals no program. It can read only
/proc, the list of online processors and /sys/fs/cgroup, which is also checked at run time. So are
overflows and the ranges of numbers, such as that a second size is at least 1.

Only tested:
- Reading /proc, timing the samples, and telling when the process has ended.
- Telling one thread from another. The proofs take a thread's identity as given. A thread that calls
  exec gets the main thread's, and noticing that is only tested. An exec that falls between the
  readings of the two threads in one sample can go unnoticed, and its past is then counted again.
- Which names make one pool, and that a pool keeps its name as its size changes.
- How long a pool was watched, its smallest and largest sizes, how often it was full, and its
  members' loads.
- Each pool's own processors, how many of them were idle, and the figure that's shown as spare.
- Which diagnosis fits, and the exact sizes.
- The rest of the report's wording, including the line with the second size, and putting its rows
  and sections together.

test/live.sh tries the built program on real threads. Processor quotas are tested only on simulated
cgroup files.
