// Finds how many of each pool's own processors were idle while it was judged.
import ../pools { Pools }
import ../processors { Hundredths }
import ../procfs { Pid }
import ./affinity { Affinities }
import ./idle_times { Reading }
import ./spans { Spans, Stretch }

pub type OwnProcessors {
  online: Set<Int>?,  // As at the start.
  first: Reading?,
  affinities: Affinities,
  latest_pools: Pools = Map(),
}

// Takes a reading from just before the first sample. Affinities are left to the second, since a
// longer first interval would let more of a wait from before the checkup count.
pub fn OwnProcessors.new(pid: Pid, reading: Reading?) -> OwnProcessors {
  OwnProcessors { online: processors.online(), first: reading, affinities: Affinities(pid) }
}

pub fn OwnProcessors.record(edit self, take pools: Pools) {
  @affinities.read_newcomers(pools)
  @latest_pools = pools
}

// A thread may have been pinned since it was first seen. Its process must still be running.
pub fn OwnProcessors.catch_up(edit self) { @affinities.read_all(@latest_pools) }

fn idle_during(stretches: [Stretch], own: Set<Int>) -> Hundredths? {
  var periods = List<(Reading, Reading)>()
  for stretch in stretches {
    periods.push((try stretch.first.reading, try stretch.last.reading))
  }

  idle_times.average(periods, own)
}

// Leaves out the pools for which it can't be found out.
pub fn OwnProcessors.idle_by_pool(self, spans: Spans) -> Map<Text, Hundredths> {
  var found = Map<Text, Hundredths>()
  listed = Set.of((@first else return found).totals.keys())

  // /proc/stat lists just those that are online too, but a container's may renumber them.
  online = @online else listed
  for pool in @affinities.pools() {
    own = @affinities.processors_of(pool).intersection(online)
    if not listed.has_all(own) { continue }
    if idle_during(spans.stretches_of(pool), own) is some(average) { found[pool] = average }
  }

  found
}
