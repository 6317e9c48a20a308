// The rules on a pool's waits for a processor, each named as README.md names it.
//
// A function whose name ends in `_spec` is the spec of the one without that ending. The program
// runs the code, and claims use the spec. Keep them apart, or one slip would change both.
import ./diagnosis { Verdict }
import ./evidence { Evidence }
import ./spare/capacity { Capacity }

// It wanted a processor for under a tenth of its busy time, both by the kernel's totals and by the
// states in the samples. So more processors would make little difference to it.
pub spec fn hardly_wants_a_processor_spec(pool: Evidence) -> Bool {
  elsewhere = pool.blocked + pool.network
  10 * (pool.running + pool.queued) < pool.running + pool.queued + elsewhere
    and 10 * pool.runnable < pool.runnable + elsewhere
}

fn hardly_wants_a_processor(pool: Evidence) -> Bool {
  claim result == hardly_wants_a_processor_spec(pool)

  pool.demand() * 10 < pool.demand() + pool.blocked + pool.network
}

// Its threads were charged more waiting than running.
spec fn mostly_waits_spec(pool: Evidence) -> Bool {
  not hardly_wants_a_processor_spec(pool) and pool.queued > pool.running
}

fn mostly_waits(pool: Evidence) -> Bool {
  claim result == mostly_waits_spec(pool)

  pool.queued > pool.running and not hardly_wants_a_processor(pool)
}

pub spec fn was_seen_to_wait_spec(pool: Evidence, verdict: Verdict) -> Bool {
  verdict is :waiting or mostly_waits_spec(pool)
}

pub fn was_seen_to_wait(pool: Evidence, verdict: Verdict) -> Bool {
  claim result == was_seen_to_wait_spec(pool, verdict)

  mostly_waits(pool) or verdict is :waiting
}

// The samples found its threads runnable for over twice as long as they ran, and what was charged
// leaves a tenth of a thread of that unexplained. A thread that ends takes its last wait with it,
// so they may have been queued for the rest.
pub spec fn may_be_queuing_unseen_spec(pool: Evidence) -> Bool {
  not hardly_wants_a_processor_spec(pool)
    and pool.runnable > 2 * pool.running
    and 10 * (pool.runnable - pool.running - pool.queued) >= pool.watched
}

pub fn may_be_queuing_unseen(pool: Evidence) -> Bool {
  claim result == may_be_queuing_unseen_spec(pool)

  unexplained = pool.runnable - pool.running - pool.queued
  pool.runnable > pool.running * 2
    and unexplained * 10 >= pool.watched
    and not hardly_wants_a_processor(pool)
}

// A pool that's held is never advised to grow.
pub spec fn is_held_spec(pool: Evidence, verdict: Verdict) -> Bool {
  was_seen_to_wait_spec(pool, verdict) or may_be_queuing_unseen_spec(pool)
}

pub fn is_held(pool: Evidence, verdict: Verdict) -> Bool {
  claim result == is_held_spec(pool, verdict)

  was_seen_to_wait(pool, verdict) or may_be_queuing_unseen(pool)
}

// In a large pool, short waits add up to a tenth of a thread even while most processors are idle.
// The queue is then under a hundredth of its size, and under a tenth of its spare processors.
fn has_tiny_queue(pool: Evidence, capacity: Capacity) -> Bool {
  // Without the idle times, other programs may be using all that the server didn't.
  if capacity.idle is none { return false }

  pool.queued * 100 < pool.size * pool.watched
    and pool.queued * 1000 < capacity.spare() * pool.watched
}

// Any thread waits a little each time that it wakes, so the wait has to add up to a tenth of a
// thread before it matters. And a pool that spends longer on the disk, or that hardly wants a
// processor, is held up by something else.
pub fn is_waiting_for_a_processor(pool: Evidence, capacity: Capacity) -> Bool {
  wanted = pool.running + pool.queued
  pool.queued * 4 >= wanted
    and pool.queued * 10 >= pool.watched
    and pool.blocked <= wanted
    and not hardly_wants_a_processor(pool)
    and not has_tiny_queue(pool, capacity)
}
