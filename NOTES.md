# Notes

## Rules that must always hold
Every rule on sizes holds for a size to try too.

1. Every thread in a sample belongs to exactly one pool. That's never the pool of a pattern that its
   name, in that sample, doesn't match.
2. Nothing is counted twice. A thread's time counts once, however often it's renamed. A sample
   counts it as busy in one way at most, and each network wait goes to exactly one other end.
3. A pool that mostly waits for a processor, or may be queuing unseen, is never advised to grow.
4. Fewer than 20 samples of a pool produce no diagnosis, and no suggested size.
5. Nobody is told to cut a pool below its peak, which includes network waits, unless it's diagnosed
   as waiting for a processor or mostly waits. A pool that hardly wants a processor is neither, and
   is never told that it needs more processors. No pool is cut to no threads at all.
6. The checkup only reads. It never changes or signals the server, never reads its memory or its
   traffic, and makes no connection.
7. No growth counts on a processor that was busy, or that the pool may not use, where that can be
   found out, nor on time from before the pool was there, after it had gone, or while it was
   stopped. Growth is rounded to the nearest thread, and threads that use no processor need none.
8. A main thread is never given a size other than 1.
9. A size below the pool's latest is always worded as a cut, and "the most that it had" is said only
   of its largest size.

## Other rules
These are the ones that neither SPEC.md nor README.md gives.

Patterns
- A pattern is compared byte by byte, so it needn't be UTF-8. It may begin with a dash. One that's
  given twice counts once, in its first place.
- The lines for unmatched patterns come right after the heading's line on processors and before any
  warning, in the order given.
- " (not the pattern)" is added to a pool's name until that's none of the patterns. It's needed
  since, with `--pool '*_dirty_io_sche'`, `10_dirty_io_sch` can be in a pool of that name and not
  match it.

Names, where no pattern takes the thread
- The last number in a name is the member's own, so `worker-1` and `worker-2` make `worker-*`, and
  `pool-1-thread-*` is apart from `pool-2-thread-*`. Threads with no number are grouped by name.
- Digits inside a word, as in `G1 Service` and `log4j`, aren't a member's number.
- Linux keeps 15 bytes of a name. One of that length that doesn't end in a digit has lost its
  member's number if it ends in a separator, if its number follows `-nio-`, `-nio2-`, `-apr-` or
  `-bio-` as Tomcat's ports do, or once several threads have had it at the same time. So
  `http-nio-8080-e` is apart from `http-nio-8443-e`. Pools whose names differ only after 15 bytes
  can't be told apart.
- A longer number pushes more of a name out, so `9_dirty_io_sche` and `10_dirty_io_sch` make one
  pool, for numbers of up to seven digits (but see README.md's limits). A name that fits several
  pools joins the first seen.
- Nothing tells a lone `pool-1-worker-t` from `shard-1-compact`, so its number is taken as the
  member's, in `pool-*-worker-t`. If a second thread gets the same name, both are in
  `pool-1-worker-t` from then on, and earlier samples stay where they were. So `shard-1-compact`
  leaves its pool for good if it starts a thread that inherits its name.
- A name that's cut at a separator, such as `Thread-1 (read_`, is a pool of its own, since it looks
  like `pool-10-thread-`.
- A thread that isn't renamed stays in its pool, except when its cut name is first shared.
- Apart from the main thread, those that have the name that the process had at the start make one
  pool.
- If another thread has the name of the main thread's pool, such as `node (main)`, the later of the
  two pools is called `node (main) (namesake)`. In a tie, the main thread's keeps the name.

Samples and time
- Each pause is a random 75% to 125% of the interval, which is at least 20ms. A sample reads the
  threads one after another, so it isn't quite one instant.
- Time between two samples goes to the pool that the thread is in at the second.
- A thread that starts during the checkup counts from its start. One that ends loses its time since
  the last sample, and the report says so if that's a tenth of the process's running time or more.
- A thread that's runnable in two samples and didn't run between them was queued all that time.
- `nohz_full` processors aren't detected. Their totals are updated once a second, so a thread that
  runs flat out on one is also counted as queued, unless the interval is 2s or more.
- A thread that calls exec takes over the main thread's number. That's assumed if the main thread's
  totals fall. It's also assumed if the other threads have all ended, and the main thread's running
  time outruns the clock by over 10ms, or its new time could be what one of them was counted for.
  It then counts from that sample, so a false alarm loses one interval of the main thread's time.
- Any other total that goes down is taken to stand still until it passes its highest value.
- A wait that began before the checkup counts only from the first sample, and at most up to the
  sample after it ends.
- A pool that goes and comes back is idle in the samples between. It's stopped in a sample only if
  all of its threads are.
- Dead threads are in no sample. If the process ends, the report covers what was seen.
- A sample that finds no thread, or one that's being killed, is taken again, since an exec looks
  like that too. After a second of that, the process counts as ended.
- A thread's ID in place of the process's is refused, and so is a kernel that keeps no queue times.

Network waits
- Whether a thread is asleep is decided by its state alone. Its call only tells what kind of sleep
  that is. If it's awake both times that its call is read, and asleep between them, it's idle.
- `sendfile` and `splice` count if either descriptor is a TCP socket.
- NETWORK is an average over the samples, as BUSY is. The share of busy time goes by the clock, so
  a wait in the first sample is in NETWORK and in the list of other ends, but brings no time.
- A port is listened on if any TCP socket in the server's network listens on it, at any address,
  over IPv4 or IPv6.
- A descriptor that has closed before anything is known of it counts, as "unknown", only if the call
  is one that takes nothing but sockets. So `recv` counts and `read` doesn't.
- A pool with "-" under NETWORK still has the waits that were seen, in its diagnosis and its list.
- A lone healthy thread has no section, even if it had network waits.

Diagnoses and sizes
- A pool's size is its median over the samples that it's in.
- Each of the two measures of whether a pool hardly wants a processor is a share of its own whole:
  the time that it found the pool wanting a processor, and that in uninterruptible or network waits.
  It makes no difference whether the pool's own idle processors can be found out.
- Unless it hardly wants a processor, a pool may be queuing unseen if the samples found it runnable
  for over twice as long as it was seen to run, with a tenth of a thread unexplained. That includes
  a pool whose threads are too short-lived for their running to be seen.
- A pool isn't diagnosed as waiting for a processor if less than a tenth of a thread is queued on
  average, or if it spends longer in uninterruptible waits than wanting a processor. Rule 3 still
  holds for it, as it does for one whose queue is tiny.
- Loads are compared only among the threads that were in the pool for half of its time or more.
- An oversized pool has at least two threads to spare. Its average of running and queued threads
  stands in for its peak if that's higher.
- Where a pool's size varied, "unchanged" means its largest size, and a saturated pool gets at least
  that.
- A pool that's held gets the size that its diagnosis gives, its median or its latest, whichever is
  lowest. If it gets no size, it keeps its section.
- A size that's at least a pool's median, but below its latest size, is "down from 12 when it was
  last seen". The latest size can be from a sample in which it was stopped, and so above its
  largest.
- A pool that's waiting on the network doesn't lose its size to try by being queued for a quarter to
  a half of the time that it wants a processor.
- An unevenly loaded pool is also told how many threads would do if any could take any job: its peak
  and a quarter more, up to its largest size. That's left out if it's more than the suggested size.
- The available processors are those online that any of its threads may use, or the tightest cgroup
  quota if that's less, as at the start. The cgroup is the main thread's, or another's if that has
  ended.
- If a pool is saturated or waiting on the network, its section gives its spare processors just
  before the suggestion, even if it gets no size, but a main thread's doesn't. Pools that share a
  spare processor each count it, so grow one pool at a time.
- Both figures behind a pool's spare processors are averaged over the intervals that begin and end
  with a sample that it's judged on. So they leave out the interval before its first sample, and
  those on both sides of one in which it's stopped. If that leaves none, it has none to spare, and
  its idle processors can't be found out. A stop that no sample catches goes unnoticed.
- Idle time is to the nearest hundredth of a processor. The checkup's own work isn't idle time, nor
  is time that a hypervisor takes from a busy processor. A processor counts only if it was online at
  the start of the checkup, and at both ends of a run of those intervals.
- A pool's own processors are those of every thread that it has had since the second sample. Each
  thread's are read when it's first seen in the pool, and again at the end if it's still there. One
  that ends before it can be read adds none.
