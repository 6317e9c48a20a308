// What the samples showed of a pool, for claims to compare its evidence with. A history has the
// pools of each sample, oldest first. The program doesn't keep one.
import ./patterns { matches }
import ./pools { Pools }
import ./thread { OtherEnd, Thread }

pub spec fn is_active(members: [Thread]) -> Bool {
  any member in members { member.state is not :stopped }
}

pub spec fn is_stopped_in(sample: Pools, pool: Str) -> Bool {
  sample.get(pool) is some(members) and not is_active(members)
}

// Counts the samples in which the pool had a member that wasn't stopped.
pub spec fn samples_of(history: [Pools], pool: Str) -> Int {
  history.count(sample => sample.get(pool) is some(members) and is_active(members))
}

// Counts those of them in which it had fewer than `limit` members.
pub spec fn samples_below(history: [Pools], pool: Str, limit: Int) -> Int {
  history.count(
    sample => sample.get(pool) is some(members) and is_active(members) and members.size < limit
  )
}

// It had fewer members in less than half of its samples, and more in no more than half.
pub spec fn is_usual_size(history: [Pools], pool: Str, size: Int) -> Bool {
  2 * samples_below(history, pool, size)
    < samples_of(history, pool)
    <= 2 * samples_below(history, pool, size + 1)
}

// The pool's size in the last sample that it was in, or 0 if it was in none.
pub spec fn latest_size(history: [Pools], pool: Str) -> Int {
  last = history.last() else return 0
  if last.get(pool) is some(members) {
    members.size
  } else {
    latest_size(history[..history.size - 1], pool)
  }
}

pub spec fn busy_in(sample: Pools, pool: Str) -> Int {
  members = sample.get(pool) else return 0
  members.count(member => member.state is :runnable | :blocked | :on_network(_))
}

spec fn members_in(sample: Pools, pool: Str) -> [Thread] {
  if sample.get(pool) is some(members) { members } else { [] }
}

// Counts the network waits that the samples found in the pool.
pub spec fn network_waits(history: [Pools], pool: Str) -> Int {
  history.sum(sample => members_in(sample, pool).count(member => member.state is :on_network(_)))
}

// Counts those of them that were on this end.
pub spec fn waits_on(history: [Pools], pool: Str, end: OtherEnd) -> Int {
  history.sum(sample => members_in(sample, pool).count(member => member.state == :on_network(end)))
}

// Says that some thread's name matched the pattern in some sample, whichever pool it was in.
pub spec fn was_matched(history: [Pools], pattern: Str) -> Bool {
  any sample in history {
    any _, members in sample { members.any(member => matches(pattern, member.name)) }
  }
}
