// The rules that turn a pool's evidence into a diagnosis and a suggested size.
import ./evidence { Evidence, Threads }
import ./processors { Hundredths }
import ./spare/capacity { Capacity }
import ./waiting {
  hardly_wants_a_processor_spec, is_held_spec, may_be_queuing_unseen_spec, was_seen_to_wait_spec,
}

pub const min_samples = 20

// These are in the order in which they're tried.
pub table Verdict | title: Str {
  network         | "waiting on the network"
  waiting         | "waiting for a processor"
  saturated       | "saturated"
  uneven          | "unevenly loaded"
  oversized       | "oversized"
  healthy         | "healthy"
}

// Why a saturated pool gets no more than its usual size.
pub type Obstacle = one_main_thread | unseen_queue | no_processor

// Every size that the report advises is here, so that the claims on `diagnose` cover it.
pub data Diagnosis {
  verdict: Verdict,
  suggested_size: Threads?,         // It's none if the samples can't settle on a safe one.
  size_if_spread: Threads? = none,  // What an uneven pool needs if any thread can take any job.
  size_to_try: Threads? = none,     // For a pool on the network, if the other end can take more.
  spare: Hundredths? = none,        // The processors that a full pool could grow onto.
  obstacle: Obstacle? = none,       // For a saturated pool whose suggested size is its usual one.
}

fn is_saturated(pool: Evidence) -> Bool { pool.full_samples * 2 >= pool.samples_spanned() }

fn is_on_network(pool: Evidence) -> Bool {
  is_saturated(pool) and pool.network * 2 > pool.busy_time()
}

// Counts the members that had at most a quarter of the busiest one's load.
pub fn underused_members(pool: Evidence) -> Size {
  busiest = pool.loads.first() else return 0
  pool.loads.count(load => load.percent * 4 <= busiest.percent)
}

fn is_uneven(pool: Evidence) -> Bool {
  busiest = pool.loads.first() else return false
  busiest.percent >= 50 and underused_members(pool) * 4 >= pool.loads.size
}

// The most that were busy at once, and a quarter more. The samples can miss short jobs, but the
// kernel's totals don't, so their average counts if it's higher.
fn needed_size(pool: Evidence) -> Threads {
  require pool.watched > 0

  busy = max(pool.most_busy, (pool.running + pool.queued).ceil_div(pool.watched))
  max(busy + busy.ceil_div(4), 1)
}

// It isn't worth anyone's while to remove a single thread.
fn is_oversized(pool: Evidence) -> Bool {
  needed = needed_size(pool)
  needed * 2 <= pool.size and pool.size - needed >= 2
}

fn verdict_on(pool: Evidence, capacity: Capacity) -> Verdict {
  if is_on_network(pool) { return :network }
  if waiting.is_waiting_for_a_processor(pool, capacity) { return :waiting }
  if is_saturated(pool) { return :saturated }
  if is_uneven(pool) { return :uneven }
  if is_oversized(pool) { return :oversized }
  :healthy
}

fn nearest(dividend: Int, divisor: Int) -> Int { (dividend + divisor / 2) / divisor }

// Removes the threads that were only queuing. It leaves one for each processor, since with fewer
// the pool would just lose its share to whatever it competes with.
fn size_without_queue(pool: Evidence, capacity: Capacity) -> Threads {
  floor = max(capacity.available.ceil_div(100), 1)
  min(pool.size, max(pool.size - nearest(pool.queued, pool.watched), floor))
}

// Adds half as many threads again, or as many as the spare processors can run if that's fewer. Each
// new thread is taken to want as much of a processor as the present ones do.
fn grown_size(pool: Evidence, spare: Hundredths) -> Threads {
  require pool.watched > 0
  claim every processors: Int { processors < spare or has_room(pool, result, processors) }

  wanted = pool.size.ceil_div(2)
  demand = pool.demand() * 100 / pool.watched
  affordable = if demand == 0 { wanted } else { nearest(spare * pool.size, demand) }
  max(pool.largest, pool.size + min(wanted, affordable))
}

// Only a full pool has any use for more threads, and a process has only one main thread.
fn could_grow(pool: Evidence, verdict: Verdict) -> Bool {
  verdict is :saturated | :network and not pool.is_main
}

// The size that goes with the verdict, before a pool is held.
fn proposed_size(pool: Evidence, verdict: Verdict, capacity: Capacity) -> Threads {
  match verdict {
    :waiting => size_without_queue(pool, capacity)
    :saturated if could_grow(pool, verdict) => grown_size(pool, capacity.spare())
    :oversized => needed_size(pool)
    :network | :saturated | :uneven | :healthy => pool.largest
  }
}

// A pool that's held gets no more than its usual size or its latest. If that's below its peak, it
// gets no size at all, unless it was seen to wait.
fn suggested_size(pool: Evidence, verdict: Verdict, proposed: Threads) -> Threads? {
  if not waiting.is_held(pool, verdict) { return proposed }

  held = min(proposed, min(pool.size, pool.last_size))
  if held >= pool.most_busy or waiting.was_seen_to_wait(pool, verdict) { held } else { none }
}

// It's left out if it's more than the suggested size, since the pool may have been held.
fn size_if_spread(pool: Evidence, verdict: Verdict, suggested: Threads?) -> Threads? {
  if verdict is not :uneven { return none }

  enough = min(needed_size(pool), pool.largest)
  if enough <= (try suggested) { enough } else { none }
}

// What a pool on the network would get if it were saturated, so long as that's growth.
fn size_to_try(pool: Evidence, verdict: Verdict, capacity: Capacity) -> Threads? {
  if verdict is not :network or not could_grow(pool, verdict) or waiting.is_held(pool, verdict) {
    return none
  }

  grown = grown_size(pool, capacity.spare())
  if grown > pool.largest and grown >= pool.last_size { grown } else { none }
}

// Several may apply. Nothing would help a main thread, so that comes first. An unseen queue comes
// before one that was seen, since a shorter interval may change the figures.
fn obstacle_for(pool: Evidence) -> Obstacle {
  if pool.is_main { return :one_main_thread }
  if waiting.may_be_queuing_unseen(pool) { return :unseen_queue }
  :no_processor  // It mostly waits, or too few are spare.
}

// It's held only because it may be queuing unseen, and had more busy at once than its usual size or
// its latest. So any size would either grow a pool that may be waiting, or choke one that may not
// be.
pub spec fn has_no_safe_size(pool: Evidence, verdict: Verdict) -> Bool {
  may_be_queuing_unseen_spec(pool)
    and not was_seen_to_wait_spec(pool, verdict)
    and (pool.most_busy > pool.size or pool.most_busy > pool.last_size)
}

// These hundredths of a processor could run the threads that are added, to the nearest thread, if
// the present ones wanted a processor for this long.
spec fn could_run(pool: Evidence, size: Int, processors: Int, wanted: Int) -> Bool {
  pool.watched > 0
    and (2 * (size - pool.size) - 1) * (wanted * 100 / pool.watched) <= 2 * processors * pool.size
}

// The pool has had this size already, or there's room for it, both by the kernel's totals and by
// the states in the samples.
spec fn has_room(pool: Evidence, size: Int, processors: Int) -> Bool {
  size <= pool.largest
    or (could_run(pool, size, processors, pool.running + pool.queued)
      and could_run(pool, size, processors, pool.runnable))
}

// The size counts on no more than the server left unused, or than the pool's own idle processors.
pub spec fn fits(pool: Evidence, size: Int, capacity: Capacity) -> Bool {
  has_room(pool, size, max(capacity.available - capacity.used, 0))
    and (if capacity.idle is some(own) { has_room(pool, size, own) })
}

// Returns none if there are too few samples. The claims go from the verdict to the suggested size,
// and then to the other sizes.
pub fn diagnose(pool: Evidence, capacity: Capacity) -> Diagnosis? {
  claim (result is none) == (pool.samples < 20 or pool.watched == 0)

  // The verdict: a pool is waiting on the network just if it was full in half of the samples, and
  // spent longer in network waits than on all else.
  claim if result is some(diagnosis) {
    (diagnosis.verdict is :network)
      == (2 * pool.full_samples >= pool.busy_at_once.sum(bar => bar.samples)
        and pool.network > pool.running + pool.queued + pool.blocked)
  }

  // Only a pool that wanted a processor for a tenth of its busy time is told that it needs more.
  claim if result is some(diagnosis) and diagnosis.verdict is :waiting {
    not hardly_wants_a_processor_spec(pool)
  }

  // No pool is told that it needs more processors for a queue that's tiny both beside its size and
  // beside the processors that it's known to have had to spare.
  claim if result is some(diagnosis)
      and diagnosis.verdict is :waiting
      and capacity.idle is some(own) {
    100 * pool.queued >= pool.size * pool.watched
      or 1000 * pool.queued >= min(capacity.available - capacity.used, own) * pool.watched
  }

  // The suggested size: there is one unless none is safe.
  claim if result is some(diagnosis) {
    (diagnosis.suggested_size is none) == has_no_safe_size(pool, diagnosis.verdict)
  }

  // Unless it was seen to wait, a pool keeps enough threads for all that it was seen to do at once.
  claim if result is some(diagnosis)
      and diagnosis.suggested_size is some(size)
      and not was_seen_to_wait_spec(pool, diagnosis.verdict) {
    size >= pool.most_busy
  }

  // A pool that's held isn't advised to grow, from its usual size or from its latest.
  claim if result is some(diagnosis)
      and diagnosis.suggested_size is some(size)
      and is_held_spec(pool, diagnosis.verdict) {
    size <= pool.size and size <= pool.last_size
  }

  // No growth counts on more than the spare processors.
  claim if result is some(diagnosis) and diagnosis.suggested_size is some(size) {
    fits(pool, size, capacity)
  }

  // Only a saturated pool is advised to outgrow what it has been, and an oversized one shrinks.
  claim if result is some(diagnosis) and diagnosis.suggested_size is some(size) {
    size >= 1
      and (size <= pool.largest or diagnosis.verdict is :saturated)
      and (size < pool.size or diagnosis.verdict is not :oversized)
  }

  // A pool that's waiting on the network isn't cut, unless it's held.
  claim if result is some(diagnosis)
      and diagnosis.verdict is :network
      and not is_held_spec(pool, diagnosis.verdict) {
    diagnosis.suggested_size == pool.largest
  }

  // A process has only one main thread.
  claim if result is some(diagnosis) and pool.is_main {
    diagnosis.suggested_size == 1 and diagnosis.spare is none
  }

  // The other sizes: an uneven pool's second size is never more than the suggestion, nor too few
  // for what the pool did at once.
  claim if result is some(diagnosis) and diagnosis.size_if_spread is some(second) {
    diagnosis.verdict is :uneven
      and diagnosis.suggested_size is some(size)
      and pool.most_busy <= second <= size
  }

  // A size to try is growth, and keeps every rule on that.
  claim if result is some(diagnosis) and diagnosis.size_to_try is some(larger) {
    diagnosis.verdict is :network
      and larger > pool.largest
      and larger >= pool.last_size
      and not is_held_spec(pool, diagnosis.verdict)
      and not pool.is_main
      and fits(pool, larger, capacity)
  }

  if pool.samples < min_samples or pool.watched == 0 { return none }

  verdict = verdict_on(pool, capacity)
  size = suggested_size(pool, verdict, proposed_size(pool, verdict, capacity))
  Diagnosis {
    verdict,
    suggested_size: size,
    size_if_spread: size_if_spread(pool, verdict, size),
    size_to_try: size_to_try(pool, verdict, capacity),
    spare: if could_grow(pool, verdict) { capacity.spare() } else { none },
    obstacle: if verdict is :saturated and size == pool.size { obstacle_for(pool) } else { none },
  }
}

// A pool that hardly wants a processor gets just the advice that it would if it had never queued,
// and had run for that time instead.
pub proof fn queue_is_irrelevant_if_it_hardly_wants_a_processor(
  pool: Evidence,
  capacity: Capacity,
) {
  require hardly_wants_a_processor_spec(pool) and Size.of(pool.running + pool.queued) is not none

  spec unqueued = Evidence { ..pool, running: pool.running + pool.queued, queued: 0 }
  claim if diagnose(pool, capacity) is some(found) and diagnose(unqueued, capacity) is some(other) {
    found == other
  }
}
