// Finds how many of each pool's own processors were idle during a checkup.
import ./affinity { Affinities }
import ./idle { Reading }
import ./pools { Pools }
import ./processors { Hundredths }
import ./procfs { Pid }

pub type Headroom {
  online: Set<Int>?,  // As at the start.
  first: Reading?,
  latest: Reading? = none,
  affinities: Affinities,
  latest_pools: Pools = Map(),
}

// Takes a reading from just before the first sample. Affinities are left to the second, since a
// longer first interval would let more of a wait from before the checkup count.
pub fn Headroom.new(pid: Pid, reading: Reading?) -> Headroom {
  Headroom { online: processors.online(), first: reading, affinities: Affinities(pid) }
}

// Each sample brings its own reading, since the processors that a server frees by ending weren't
// there to be had.
pub fn Headroom.record(edit self, take reading: Reading?, take pools: Pools) {
  @latest = reading
  @affinities.read_newcomers(pools)
  @latest_pools = pools
}

// A thread may have been pinned since it was first seen. Its process must still be running.
pub fn Headroom.catch_up(edit self) { @affinities.read_all(@latest_pools) }

// Leaves out the pools for which it can't be found out.
pub fn Headroom.idle_by_pool(self) -> Map<Text, Hundredths> {
  var found = Map<Text, Hundredths>()
  first = @first else return found
  last = @latest else return found

  // /proc/stat lists just those that are online too, but a container's may renumber them.
  online = @online else Set.of(first.totals.keys())
  for pool in @affinities.pools() {
    own = @affinities.processors_of(pool).intersection(online)
    if idle.average(first, last, own) is some(average) { found[pool] = average }
  }

  found
}
