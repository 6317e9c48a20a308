# Reviews

## 2027-01-06, at cc48864
I ran the built program on real threads, on an otherwise idle virtual machine with four processors.

Nothing was wrong with patterns (dashes, commas, control characters, cut UTF-8, overlaps, a pool's
own name), the thread names of common servers, 13,000 threads, 2,000 connections while others came
and went, IPv6, exec, a main thread or a process that ends, Ctrl-C, wrong IDs or a full output disk.
I didn't try quotas, other namespaces, a hidden /proc/stat, `nohz_full` or other kinds of processor.

### Bugs
1. **A pool that fills every processor is told to grow, if it's there for only part of the
   checkup.**
   - Input: `batch-1` to `batch-4` start about 6s into a default checkup, and spin from then on.
     It's the same if they spin for the first 4s and end, or if the server gets SIGSTOP after 4s.
   - Right: 4, with none to spare, as when they spin throughout. All four processors were busy in
     every sample that the pool is judged on, and rule 7 says that no growth counts on a busy one.
     NOTES.md does average idle time over the whole checkup, but it also says that a pool is judged
     only from its first sample to its last, and not while it's stopped.
   - Seen: BUSY 4.00, RUNNING 3.91, "The processors that it may use had 2.25 to spare" and
     "Suggested size: 6, up from 4." With six such threads, the next checkup says "waiting for a
     processor" and "4, down from 6".
2. **A cut from 64 threads to 16 is worded as no change.**
   - Input: 16 threads `db-N` each make one TCP request after another, with replies after 50ms.
     About 6s into a default checkup, 48 more join them and stay. All are busy in every sample.
     They're queued a little longer than they run (0.03 against 0.01), so the pool is held to its
     median.
   - Right: if the size is 16, the line must say that it's fewer than the pool has. It has 64, and
     NOTES.md says that "unchanged" means its largest size.
   - Seen: "Suggested size: 16, as it is.", two lines after "64 when it was last seen".
3. **Samples get slower and slower if threads put a job's tag in their names.**
   - Input: 300 threads that rename themselves every 100ms, as in `worker-12:qhzkt`, with five new
     random letters each time. Check them with `-n 600 --pool 'worker-*'`. The report has two rows.
   - Right: about 7s of processor time, at README.md's 12ms a sample. It takes 6s with fixed
     names, or with hexadecimal tags.
   - Seen: 114s of processor time, on the server's own machine, and 173s in place of 66s by the
     clock. A checkup of 150 samples takes 10s of processor time, and one of 300 takes 34s.

### For the owner to decide
These follow README.md and NOTES.md, but could hurt someone who takes the advice.
- **Should a tiny wait for a processor hold a pool back?** A pool "mostly waits" if it's queued for
  longer than it runs, however small both are. So in bug 2, 64 threads that spend 99% of their busy
  time on the network get 16, with 3.88 processors to spare and no reason given. A pool of 32 that
  drained to 2 near the end got 2. A steady one of 64 got no size to try.
- **Should an almost idle pool be "waiting for a processor"?** 300 threads that only wake every
  100ms got that, with 0.02 of 4 processors used and QUEUED about 0.2. They were told that they need
  more processors, and "300, as it is". Another run, with QUEUED 0.08, said oversized and 5.
- **Should spare processors count only while the pool is full?** Four threads that spin together for
  0.6s of each second are told 6, because of the idle time between their bursts.
- **Should threads that never end be "queuing unseen"?** Four that call fsync in a loop, with three
  processors to spare, were held to 4 for that reason in four runs of five, and got 6 in the other.
- **Should a waiting pool's floor be its own processors?** Four spinning threads that are pinned to
  one get "4, as it is", since the main thread may use all four.
- **Should a poll of one pipe or listening socket be a network wait?** Eight idle threads that each
  poll a pipe are "waiting on the network", with "try 12". Eight that await replies in `select` or
  on Unix sockets are oversized and told 1, with a warning only about locks.
- **Should the report mention a pattern that got no thread?** `--pool '*' --pool 'w*'` says nothing
  of `w*`. This is an open question in NOTES.md too.

## 2027-01-06, at 1eafc35
A second look, at what the review above didn't try, with the built program on the same kind of
machine. Its three bugs are still open, and the ones below are new.

Nothing was wrong with waits in `connect`, `send`, `sendfile`, `splice` or `readv`, or on a
half-closed connection. Sleeps on netlink, a terminal, inotify and an eventfd stayed idle. Nor did I
find a fault with replies after 0.1ms, starved or yielding threads, a checkup without the right to
trace, a server under strace, 230,000 threads that came and went, an exec every few milliseconds, a
kernel thread, the checkup's own ID, or odd values of `-n` and `-i`. Quotas, other namespaces, a
hidden /proc/stat, `nohz_full` and other kinds of processor are still untried.

### Bugs
1. **A pool of short-lived threads is told to grow past its spare processors.**
   - Input: three threads `job-N` each spin for about 120ms, then start a successor and end. Run a
     default checkup. It's the same with lives of 110ms or 130ms, or of 1.2s with `-i 1s`.
   - Right: no more than 4, which the same threads get if they never end. Each uses a whole
     processor, and one is spare (rule 7). Or 3, since README.md says that a pool of short-lived
     threads that may be queuing unseen is never told to grow.
   - Seen: "2.99 used of 4.00", BUSY 3.00, RUNNING 1.64, "0.98 to spare" and "Suggested size: 5, up
     from 3." The heading says that 45% of the time is in no pool, but not that the size is affected.
     Five such threads do queue. Lives of 60ms get 3, and of 200ms get 4.
2. **A pool is split in two if a longer number pushes all the rest of the name out.**
   - Input: `async-worker[1]` to `async-worker[16]`, so Linux keeps `async-worker[10` and so on. The
     first nine wait on TCP connections, and the others are idle. `pool-worker (1)` to
     `pool-worker (12)` are split too.
   - Right: one pool of 16 that's unevenly loaded, as with `worker[1]` to `worker[16]`. NOTES.md
     says that names make one pool when a longer number pushes more of them out.
   - Seen: `async-worker[*]` has 9 threads, is waiting on the network and is told "try 14".
     `async-worker[*` has 7, is oversized and is told 1. `--pool 'async-worker*'` gets it right.
3. **If the checkup is suspended for a while, one sample can decide the diagnosis.**
   - Input: one thread spins for 70ms and awaits a TCP reply for 30ms, over and over. Stop a default
     checkup after 2s (I sent SIGSTOP, to stand for Ctrl-Z), and let it go on 30s later. The server
     runs throughout.
   - Right: saturated, with about 30% of its busy time in network waits, as a checkup that ran
     beside it found. NOTES.md does say that the share goes by the clock, but the thread's load never
     changed, and it can't run for 70% of the time and wait for 54%.
   - Seen: 4 of 12 checkups said "waiting on the network" and 53% or 54%, beside RUNNING 0.70 and
     NETWORK of about 0.3. The other 8 said 5% to 11%. None warned of the gap.
4. **Different names that aren't UTF-8 can be put in one pool.**
   - Input: with names in Windows-1251, `чтение-1` and `чтение-2` spin, and `запись-1` to `запись-6`
     sleep. Nothing is cut, since each name has 8 bytes.
   - Right: two pools, as with the same names in UTF-8. One is saturated and gets 3, and the other
     is oversized and gets 1. The names differ in more than their numbers.
   - Seen: one pool of 8, named by six replacement characters and `-*`, which is unevenly loaded
     and gets "8, as it is".
5. **Network waits are missed in a 64-bit program whose stacks have low addresses.**
   - Input: a C program built with `gcc -static` for x86-64. Each of eight threads `db-N` calls
     `recv` on a TCP connection from a coroutine (`makecontext`), on a stack of 64 KB that the main
     thread got from `malloc`. The checkup runs as root.
   - Right: waiting on the network, with 8, as without `-static` or without the coroutines.
     README.md says that calls are understood for 64-bit programs.
   - Seen: oversized, and "Suggested size: 1, down from 8." It does warn that some waits couldn't be
     seen, but says "Try running as root."

### For the owner to decide
- **Should a pool whose threads are replaced still be found uneven?** Of eight threads, one does all
  the work. If they last, the pool is unevenly loaded and keeps 8. If each is replaced every 3s by
  one of the same name, it's oversized and told 2, since no thread is there for half of the time.
- **Should README.md say that a starved server starves the checkup too?** Against 1,000 spinning
  threads, 20 samples took 173s, though they used only 1s of processor time, and nothing is printed
  meanwhile. The size drifts too: 32 such threads were told 4, 300 were told 6, and 1,000 were told 10.
- **Should threads that end during a sample count toward the size?** A steady pool of 300 showed as
  "294 (280-300)" if each lived for 100ms, and as "270 (211-294)" if for 30ms. One of 2,000 that
  lived for 500ms was told "1942, as it is".
