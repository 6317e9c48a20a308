// What was measured of one pool.
import ./occupancy { Bar }
import ./thread { OtherEnd }

pub type Threads = Int where it >= 1
pub type Percent = Int where 0 <= it <= 100

// How much of its time in the pool one member was busy.
pub data Load { thread: Int, percent: Percent }

// It covers the time from the first sample that the pool was in to the last. Times are in
// microseconds, and apart from `watched` they're added up over the members.
pub data Evidence {
  is_main: Bool,  // It's the process's main thread.

  samples: Size,  // Those in which it had members that weren't stopped.
  watched: Size,

  size: Threads,  // The median.
  smallest: Threads,
  largest: Threads,
  last_size: Threads,
  threads_seen: Threads,

  busy_at_once: List<Bar>,
  most_busy: Size,
  full_samples: Size,
  other_ends: Map<OtherEnd, Int>,  // How many network waits the samples found on each.
  has_unseen_waits: Bool,          // Some of the members that look idle may have been in one too.

  running: Size,
  queued: Size,
  runnable: Size,  // These three are estimated from the states that the samples caught.
  blocked: Size,
  network: Size,
  loads: List<Load>,  // Busiest first, of the members that were there at least half of the time.
} where size <= largest and most_busy <= largest and (not is_main or largest == 1)

// Unlike `samples`, this counts those between the first and the last in which it had no members.
pub fn Evidence.samples_spanned(self) -> Int { @busy_at_once.sum(bar => bar.samples) }

pub fn Evidence.network_waits(self) -> Int { @other_ends.values().sum() }

pub fn Evidence.busy_time(self) -> Int { @running + @queued + @blocked + @network }

// The kernel's totals miss the last moments of a thread that ends, and the samples miss short jobs.
// So this is the more that either found of the time that its members wanted a processor.
pub fn Evidence.demand(self) -> Int { max(@running + @queued, @runnable) }
