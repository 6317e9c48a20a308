// A pool's spare processors are the lesser of two figures: those that the server could use and
// didn't, and those of the pool's own that were idle. This folder measures both.
//
// - spans.stet finds the stretches of the checkup that a pool is judged on, and what the server
//   used in them. Both figures cover just those stretches.
// - affinity.stet finds which processors are a pool's own, and idle_times.stet reads how long each
//   processor has been idle.
// - own_processors.stet puts those together, and gives the second figure.
// - This file gathers a pool's figures into a Capacity, which is all that a diagnosis sees of them.
import ../processors { Hundredths }
import ./spans { Spans }

// What one pool had of the processors. `used` and `idle` are averages over just the time that it's
// judged on, whereas the report's heading gives what was used over the whole checkup.
pub data Capacity {
  available: Hundredths,     // Those that the server may use, as at the start.
  used: Hundredths,          // By all of the server's threads.
  idle: Hundredths? = none,  // Of the pool's own processors, if that can be found out.
}

// If a pool was stopped too often for the server's use to be measured, none is known to be spare.
pub fn capacity_for(
  pool: Str,
  spans: Spans,
  available: Hundredths,
  idle_by_pool: Map<Text, Hundredths>,
) -> Capacity {
  claim result.available == available and result.idle == idle_by_pool.get(pool)

  Capacity { available, used: spans.used_during(pool) else available, idle: idle_by_pool.get(pool) }
}

pub fn Capacity.spare(self) -> Hundredths {
  unused = max(@available - @used, 0)
  min(unused, @idle else unused)
}
