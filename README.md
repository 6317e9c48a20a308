# Thread Pool Checkup

Three hundred threads with numbered names tell a server's owner very little. This Linux program
groups a running server's threads into pools by their names, and samples them for a while. It then
says which pools are saturated, oversized, unevenly loaded, waiting for a processor or waiting on
the network. Each pool gets a diagnosis, the evidence for it and a suggested size.

## A first checkup
These commands build the program and a stand-in for a server, and check the stand-in. Run them from
the top of a checkout. They need `stet` and a C compiler.

    stet release -o out/poolcheck
    cc -O1 -pthread -o out/workload test/workload.c
    out/workload idle 300 db 8 disk 4 shard 8 spin 16 > /dev/null &
    sleep 2
    out/poolcheck $!
    kill $!

The build takes a minute or two, and the checkup about 15 seconds. It prints a table, and then a
section for each pool that isn't a lone healthy thread. On four processors, the report begins like
this:

    workload (process 7787): 100 samples in 14.0s
    Processors: 3.92 used of 4.00 available

    POOL             THREADS   BUSY  PEAK  RUNNING  QUEUED  NETWORK  SUGGESTED  DIAGNOSIS
    db-*                   8   8.00     8     0.00    0.00     8.00          8  waiting on the network
    spin-*                16  16.00    16     3.93   12.11     0.00          4  waiting for a processor
    disk-*                 4   4.00     4     0.00    0.00     0.00          6  saturated
    shard-*                8   1.00     1     0.00    0.00     0.00          8  unevenly loaded
    idle-*               300   0.00     0     0.00    0.00     0.00          1  oversized
    workload (main)        1   0.00     0     0.00    0.00     0.00          1  healthy
    BUSY, RUNNING, QUEUED and NETWORK are average numbers of threads. PEAK is the most busy at once.

    db-*: waiting on the network
      All or nearly all of its threads were busy in 100% of the samples.
      They spent 100% of their busy time in network waits, on:
        100%  127.0.0.1:59931
      The processors that it may use had 0.00 to spare.
      Suggested size: 8, as it is.
      If they await replies and the other end can take more, try 12.
      Samples, by how many threads were busy at once:
              8 busy  ########################################   100

    spin-*: waiting for a processor
      Its threads were queued for 75% of the time that they wanted a processor.
      More threads won't help. It needs more processors, or less competition for them.
      Suggested size: 4, down from 16.
      Samples, by how many threads were busy at once:
             16 busy  ########################################   100

## Checking your own server
Give the program the server's process ID, while the server is under the load that you care about:

    out/poolcheck PID                 # 100 samples, about 100ms apart
    out/poolcheck PID -n 600 -i 1s    # ten minutes. Ctrl-C stops early and still reports
    out/poolcheck PID --pool 'w*-io'  # w1-io, w2-io and so on are one pool

You may need to run it as root for it to see network waits. Add `-i 2s` if the server is on
`nohz_full` processors.

It exits with 0 after a report, 1 if the process can't be sampled, and 2 for a wrong command line.

A sample of 300 threads takes about 12ms of processor time, and one of 10,000 about 300ms. If each
of them waits on a TCP connection, that's about 27ms and 600ms. While any thread does, each sample
reads the kernel's whole TCP tables, which takes about 6ms, and more if the server's network has
thousands of sockets, even other programs'. Each name that hasn't been seen before is remembered,
which takes about 0.4 KB, or 2 KB if it makes a new pool.

## Naming a pool
Pools are found from the numbers in threads' names, which leaves `w1-io`, `db1conn` or `worker-a`
alone. With `--pool PATTERN`, the threads whose names match make one pool, which has the pattern for
its name and is judged like any other. Give it once for each pool, in quotes for the shell's sake:

    out/poolcheck PID --pool 'db*conn' --pool 'worker-*'

- `*` stands for any run of bytes, even none. Every other character stands for itself, and case
  matters. An empty pattern is a wrong command line.
- **The pattern has to match the whole name as Linux keeps it, which is at most 15 bytes.** So
  `replication-10-reader` matches `replication-*`, but not `replication-*-reader`. If no thread
  matches a pattern in any sample, it has no row, and the heading says so.
- Each sample goes by the name that a thread has then.
- A thread that matches several patterns goes to the first, so give the narrowest first. The main
  thread always stays in its own pool. A pattern that's left with no thread for those reasons has no
  row, and no line in the heading.
- Other threads are grouped as usual. If their pool would have a pattern's name, "(not the pattern)"
  is added to it.

Ten patterns add up to about a tenth to the cost of a sample.

## Diagnoses
A thread is busy if it's running, queued for a processor, in an uninterruptible wait or in a network
wait. **One that sleeps on a lock looks idle.** A pool needs 20 samples, and then gets the first of
these that fits.

| Diagnosis | When | Suggested size |
|-|-|-|
| waiting on the network | It's full often enough to be saturated, and spent over half of its busy time in network waits | Unchanged. If it would get more as a saturated pool, that's given as a size to try |
| waiting for a processor | It's queued for at least a quarter of the time that it wants a processor, unless it hardly wants one (see below), or its queue is tiny beside both its size and its spare processors | Its size less the threads that are queued on average, but no fewer than the processors, and no more than it has |
| saturated | In half of the samples or more, at least 90% of the threads that it had then were busy | Half as many again, or as many as its spare processors can run. A main thread stays at 1 |
| unevenly loaded | One thread is busy at least half of the time, and a quarter of them have a quarter of its load or less | Unchanged |
| oversized | Its peak, and a quarter more, is at most half of its size | Its peak, and a quarter more |
| healthy | Otherwise | Unchanged |

A pool's spare processors are the lesser of those that the server could use and didn't, and those
that were idle, on average, of the online ones that any of the pool's threads may use. One that only
waits for a disk is idle. **If the idle times or the pool's own processors can't be found out, only
the first figure is used, so the pool may be told to grow onto processors that it can't have.** That
happens if /proc/stat is hidden or lacks one of the pool's processors, or if all of its threads end
before their affinities can be read. With none to spare, a saturated pool still gets the largest
size that it had, and one that uses no processor time still grows.

Both figures cover just the time that the pool is judged on: from the first sample that it's in to
the last, apart from those in which it's stopped. The heading covers the whole checkup. **Spare
processors are still an average, so a pool that works in bursts may be told to grow onto the time
between them.**

The rules on waiting use these terms:

- A pool *hardly wants a processor* if it wanted one for under a tenth of its busy time, both by the
  kernel's totals and by the states in the samples. None of the other terms applies to it then. It's
  never waiting for a processor, however few are spare, so it gets the next diagnosis that fits, and
  at least its peak.
- A pool *mostly waits* if it's queued for longer than it runs.
- It was *seen to wait* if it mostly waits, or is diagnosed as waiting for a processor.
- It *may be queuing unseen* if the samples found it wanting a processor for much longer than the
  kernel's totals show. That happens to short-lived threads, since those that end between samples
  take their waits with them.
- It's *held* if it was seen to wait or may be queuing unseen, and is then never told to grow. If
  holding it would put it below its peak, and it wasn't seen to wait, it has "-" for a size. Try a
  shorter interval then.

NOTES.md has the finer rules, and those for names.

## Network waits
A thread is in one if a sample finds it asleep in a call that receives from, sends to or connects a
TCP socket, over IPv4 or IPv6, or that polls exactly one descriptor. A pool's section lists up to
three other ends, those that it waited on most. Each is an address, the clients of a port that's
listened on in the server's network, or "unknown".

- **Every other sleep is idle,** including accept, epoll, select, io_uring, a poll of several
  descriptors, UDP, Unix sockets, pipes and locks.
- **A thread that listens on a connection can't be told from one that awaits a reply,** so both
  count. A pool that only holds idle connections open can be waiting on the network.
- A poll of one descriptor counts whatever that is, even a pipe or a listening socket, and its end
  is "unknown".
- So is that of a socket that closed before it was looked up, at the end of the sample. That's usual
  for connections that last a few milliseconds. Unix and UDP sockets are normally ruled out sooner,
  but another kind that closes so soon can count.
- A sample looks sockets up in one network namespace, that of a thread that's waiting on one. A wait
  on a socket that was made in another looks idle, with no warning.

Seeing waits takes the right to trace the server, which often means running as root, though nothing
is traced. Calls are understood for 64-bit programs on x86, Arm and RISC-V, and sockets from Linux
5.14 on. Otherwise the checkup still succeeds, and those threads count as idle. Their pools have "-"
under NETWORK, and the heading says so.

## Limits
These four are known bugs:

- A pool can be split if a longer number pushes out all the rest of its threads' names, as with
  `async-worker[10`. `--pool 'async-worker*'` joins it.
- If the checkup itself is suspended, one sample can decide a pool's share of network waits, with no
  warning.
- Different names that aren't UTF-8 can share a pool.
- Network waits may be unseen in a statically linked server whose stacks are at low addresses.
  Running as root doesn't help then, though the warning suggests it.

These follow from the rules, but can mislead:

- Threads that never end can be taken to be queuing unseen if they run in very short bursts, as when
  they call fsync in a loop. Their pool may then be held in one checkup, and told to grow in the
  next.
- A pool that's waiting for a processor keeps a thread for each of the server's processors, and not
  just its own. So four threads that are pinned to one processor of four get "4, as it is".
- Threads that await replies in `select` or on Unix sockets look idle, so their pool can be called
  oversized, with a warning only about locks.
- A pool whose threads are all replaced every few seconds isn't found to be unevenly loaded, and can
  be called oversized instead.
- A thread that ends while a sample is being taken isn't in it, so a pool of very short-lived
  threads looks smaller than it is.
- A starved server starves the checkup too, which prints nothing meanwhile. Against 1,000 spinning
  threads on four processors, 20 samples took three minutes. The suggested size also drifts up, to
  10 in that case.

## What's proved and what's tested
You can rely on these things, because they're proved. Every thread in a sample is in exactly one
pool, and renaming a thread never gets its time counted twice. A pool that mostly waits for a
processor is never told to grow. No pool is cut below the most threads that a sample found busy in
it, unless it was seen to wait. Fewer than 20 samples give no diagnosis. The compiler also checks
that the program changes no file, signals nothing and makes no connection.

The proofs take the samples as given, so reading them from Linux and telling one thread from another
are only tested. So are which names make a pool, most of the choice among diagnoses, the exact sizes
and most of the report's words. The rest of this section gives the details.

### Proved
The proofs begin with the samples, as they were read, and end with each pool's diagnosis and sizes.
Some figures that the rules use are only tested: how long a pool was watched, its largest size, how
often it was full, and how many processors were spare.

These are about what's counted:

- **One pool for each thread.** A sample has no thread twice, and each of its threads is in exactly
  one pool. Every pool of every sample is judged once.
- **Just the right threads in a pattern's pool.** Names are matched by the rule on `*` above. In
  each sample, a pattern's pool has just the threads that it's the first to match, apart from the
  main one. With no patterns, a thread's pool is the one that's found from its name. A pattern is
  recorded as unmatched just if no thread matched it in any sample.
- **No time counted twice.** Each sample gives a thread's new time to the pool that it's in, and to
  no other. A pool's running and queued times are the sums of what it was given. However a thread is
  renamed, its pools together get just the running time that the kernel's total for it grew by. The
  first sample brings no time.
- **Nor a wait that the kernel reports late.** However a thread is renamed, its pools together get
  all of its reported waiting since it was first counted, and no more than really happened. At most
  one interval's worth of that is from before the checkup. This takes some things of Linux on trust:
  no total goes down, a wait is reported once it has ended and not before it has happened, a thread
  that stays runnable without running is queued all that time, and none waits longer than the
  interval between two of its samples.
- **Each network wait counted once.** A sample counts a thread as busy in one way at most. A pool's
  count for each other end is just the number of waits that the samples found on it, and those
  counts add up to all of its waits. Ranking and printing them is only tested.

These are about diagnoses and sizes:

- **When a pool is waiting on the network.** It gets that diagnosis just if it was full in at least
  half of the samples, and spent over half of its busy time in network waits. It then keeps its
  largest size, unless the next rule holds it back. No other pool gets a size to try.
- **No growth for a pool that mostly waits.** If it was seen to wait, or may be queuing unseen, no
  size that it's given is above its median size or its latest, and it gets no size to try. For a
  pool whose size varied, that can be a deep cut.
- **No call for more processors from a tiny queue.** A pool isn't diagnosed as waiting for a
  processor if its own idle processors are known, and its average queue is both under a hundredth of
  its size and under a tenth of its spare processors.
- **Nor for a pool that hardly wants a processor.** It's never diagnosed as waiting for one. It gets
  just the diagnosis and the sizes that it would if it had been running whenever it was queued, with
  the same processors to spare.
- **No growth without room, on average.** If a pool is told to have or to try more than its largest
  size, the threads added to its median size fit in its spare processors, to the nearest thread.
  Each is taken to want as much of a processor as the present ones did by the kernel's totals, or by
  the states in the samples if that's more. Spare processors are an average, so they may not have
  been free while the pool was busy.
- **No spare time from outside a pool's own.** The runs of samples over which its spare processors
  are measured begin once it's there, end by the last sample that it's in, and have none in which
  it's stopped. That they leave out no more, and the averages over them, are only tested.
- **One main thread.** A pool that the main thread has been in gets no size but 1. That it never has
  a second thread is checked at run time.
- **No diagnosis from too few samples.** A pool gets no diagnosis and no size unless it had a thread
  that wasn't stopped in at least 20 samples. With that many it gets a diagnosis, unless it was
  watched for no time at all.
- **No cut below the peak, unless the pool was seen to wait.** Any other pool's sizes are at least
  the number of its threads that any sample found busy, network waits included. No suggested size is
  below 1. A pool that hardly wants a processor gets a size with any diagnosis, and keeps its peak.
- **When there's no size.** A diagnosis comes without a size just if the pool may be queuing unseen,
  wasn't seen to wait, and has a PEAK above its median size or its latest. It then has no other size
  either. That PEAK isn't too high is only tested.

These are about what's printed:

- **The size shown.** A pool's row and its "Suggested size" line have the size that was decided on.
  With no size, they have "-" and "No size is suggested". A pool with no diagnosis has "-" too, and
  no section.
- **A cut is called a cut.** If that size is below the pool's latest, its line goes on with "down
  from". A size to try is never below the latest.
- **The most is the most.** That line goes on with "the most that it had" only if the size is the
  pool's largest.

### Checked by the compiler or at run time
The compiler checks that the program changes no file, starts or signals no other program, and makes
no connection. It can read only /proc, the list of online processors and /sys/fs/cgroup, which is
also checked at run time. So are overflows and the ranges of numbers, such as that a second size is
at least 1.

### Only tested
Tests cover these jobs, and no proof does:

- Reading /proc, timing the samples, and telling when the process has ended.
- Which sleeps are network waits, their other ends, and noticing when they can't be seen.
- That finding them reads none of the server's memory or traffic, which /proc could also reach.
- Telling one thread from another. The proofs take a thread's identity as given. A thread that calls
  exec gets the main thread's, and noticing that is only tested. An exec that falls between the
  readings of the two threads in one sample can go unnoticed, and its past is then counted again.
- Which names make one pool where no pattern takes them, that patterns don't regroup those threads,
  and that a pool keeps its name as its size changes.
- Reading patterns from the command line, and printing the lines for those that were unmatched.
- A pool's smallest size, and its members' loads.
- Which of the other diagnoses fits, including when a pool is "waiting for a processor", and the
  exact sizes, including when there is one to try.
- The rest of the report: the table's other figures, the other words after a size, such as "as it
  is", the reasons given for each diagnosis, the lines with a second size or a size to try, and
  putting its rows and sections together.

test/live.sh tries the built program on real threads. slow/renames.sh, which is run by hand, checks
that its cost stays in step with the samples while threads keep taking new names. Processor quotas
are tested only on simulated cgroup files, and the calls of Arm and RISC-V only against the numbers
in the kernel's headers. It hasn't been tried on a real machine with a hidden /proc/stat or
`nohz_full` processors, or on a server in another namespace.
