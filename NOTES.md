# Notes

## Open questions about the spec
- **What is a busy thread?** The spec names only state, running time and queued time. Here a thread
  is busy when it's running, queued for a processor or in an uninterruptible wait (usually for a
  disk). One that sleeps on a lock or a network reply has the same state as one that waits for
  work, so it counts as idle. A pool that's stuck on a slow database can therefore look oversized,
  and the report says so beside each such diagnosis.
- **How few samples are too few?** Fewer than 20 of that pool.
- **What is "mostly waits"?** Its threads spent longer queued for a processor than running on one.
- **What is the size of a pool whose threads come and go?** The median over the samples that it's
  in.

## Rules that must always hold
1. Every thread in a sample belongs to exactly one pool.
2. A thread's time is never counted twice, however often it's renamed.
3. A pool that mostly waits for a processor is never advised to grow.
4. Too few samples produce no diagnosis, and no suggested size.
5. Nobody is told to cut a pool below the threads that it was seen to use at once, unless they were
   waiting for a processor, and never to no threads at all.
6. The checkup only reads. It never changes or signals the server.
