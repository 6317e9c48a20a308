# Reviews

## 2027-01-06, at cc48864
I ran the built program on real threads, on an otherwise idle virtual machine with four processors.

Nothing was wrong with patterns (dashes, commas, control characters, cut UTF-8, overlaps, a pool's
own name), the thread names of common servers, 13,000 threads, 2,000 connections while others came
and went, IPv6, exec, a main thread or a process that ends, Ctrl-C, wrong IDs or a full output disk.
I didn't try quotas, other namespaces, a hidden /proc/stat, `nohz_full` or other kinds of processor.

### Bugs
1. **A pool that fills every processor is told to grow, if it's there for only part of the
   checkup.**
   - Input: `batch-1` to `batch-4` start about 6s into a default checkup, and spin from then on.
     It's the same if they spin for the first 4s and end, or if the server gets SIGSTOP after 4s.
   - Right: 4, with none to spare, as when they spin throughout. All four processors were busy in
     every sample that the pool is judged on, and rule 7 says that no growth counts on a busy one.
     NOTES.md does average idle time over the whole checkup, but it also says that a pool is judged
     only from its first sample to its last, and not while it's stopped.
   - Seen: BUSY 4.00, RUNNING 3.91, "The processors that it may use had 2.25 to spare" and
     "Suggested size: 6, up from 4." With six such threads, the next checkup says "waiting for a
     processor" and "4, down from 6".
2. **A cut from 64 threads to 16 is worded as no change.**
   - Input: 16 threads `db-N` each make one TCP request after another, with replies after 50ms.
     About 6s into a default checkup, 48 more join them and stay. All are busy in every sample.
     They're queued a little longer than they run (0.03 against 0.01), so the pool is held to its
     median.
   - Right: if the size is 16, the line must say that it's fewer than the pool has. It has 64, and
     NOTES.md says that "unchanged" means its largest size.
   - Seen: "Suggested size: 16, as it is.", two lines after "64 when it was last seen".
3. **Samples get slower and slower if threads put a job's tag in their names.**
   - Input: 300 threads that rename themselves every 100ms, as in `worker-12:qhzkt`, with five new
     random letters each time. Check them with `-n 600 --pool 'worker-*'`. The report has two rows.
   - Right: about 7s of processor time, at README.md's 12ms a sample. It takes 6s with fixed
     names, or with hexadecimal tags.
   - Seen: 114s of processor time, on the server's own machine, and 173s in place of 66s by the
     clock. A checkup of 150 samples takes 10s of processor time, and one of 300 takes 34s.

### For the owner to decide
These follow README.md and NOTES.md, but could hurt someone who takes the advice.
- **Should a tiny wait for a processor hold a pool back?** A pool "mostly waits" if it's queued for
  longer than it runs, however small both are. So in bug 2, 64 threads that spend 99% of their busy
  time on the network get 16, with 3.88 processors to spare and no reason given. A pool of 32 that
  drained to 2 near the end got 2. A steady one of 64 got no size to try.
- **Should an almost idle pool be "waiting for a processor"?** 300 threads that only wake every
  100ms got that, with 0.02 of 4 processors used and QUEUED about 0.2. They were told that they need
  more processors, and "300, as it is". Another run, with QUEUED 0.08, said oversized and 5.
- **Should spare processors count only while the pool is full?** Four threads that spin together for
  0.6s of each second are told 6, because of the idle time between their bursts.
- **Should threads that never end be "queuing unseen"?** Four that call fsync in a loop, with three
  processors to spare, were held to 4 for that reason in four runs of five, and got 6 in the other.
- **Should a waiting pool's floor be its own processors?** Four spinning threads that are pinned to
  one get "4, as it is", since the main thread may use all four.
- **Should a poll of one pipe or listening socket be a network wait?** Eight idle threads that each
  poll a pipe are "waiting on the network", with "try 12". Eight that await replies in `select` or
  on Unix sockets are oversized and told 1, with a warning only about locks.
- **Should the report mention a pattern that got no thread?** `--pool '*' --pool 'w*'` says nothing
  of `w*`. This is an open question in NOTES.md too.
