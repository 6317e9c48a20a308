// Finds the processors that each pool's threads may use.
import ../pools { Pools }
import ../processors
import ../procfs { Pid }
import ../thread { ThreadId }

// A thread's list of processors is kept under each pool that it has been in, since one that's
// renamed may be pinned again too. It's kept as text, such as "0-127", which is far smaller.
pub type Affinities { pid: Pid, lists: Map<Text, Map<ThreadId, List<u8>>> = Map() }

pub fn Affinities.new(pid: Pid) -> Affinities { Affinities { pid } }

// A thread that has ended, or whose status can't be read, keeps any list that it had.
fn Affinities.read_member(edit self, pool: Str, id: ThreadId) {
  list = processors.read_affinity(@pid, id.number) catch _ { return }
  @lists.get_or_insert(pool, Map())[id] = (list else return)
}

// Reading every thread's status in every sample would take half as long again.
pub fn Affinities.read_newcomers(edit self, pools: Pools) {
  for pool, members in pools {
    for member in members {
      if @lists.get(pool)?.has(member.id) != true { @read_member(pool, member.id) }
    }
  }
}

pub fn Affinities.read_all(edit self, pools: Pools) {
  for pool, members in pools {
    for member in members { @read_member(pool, member.id) }
  }
}

pub fn Affinities.pools(self) -> List<Text> { @lists.keys() }

// Returns those that any of the pool's threads is known to be allowed, even if they're offline.
pub fn Affinities.processors_of(self, pool: Str) -> Set<Int> {
  var allowed = Set<Int>()
  lists = @lists.get(pool) else return allowed
  for list in Set.of(lists.values()) { allowed.add_all(processors.parse_list(list) else continue) }
  allowed
}
