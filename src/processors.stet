// Finds how many processors a process may use.
import io
import ./procfs { Pid, Problem }
import ./thread { Thread }

// Hundredths of a processor or of a thread, since a quota or an average needn't be whole.
pub type Hundredths = Size

pub fn decimal(amount: Hundredths) -> Text { "{amount / 100}.{(amount % 100).zero_pad(2)}" }

// Reads a list such as "0-3,8".
pub fn parse_list(text: [u8]) -> Set<Int>? {
  var numbers = Set<Int>()
  for range in text.trim().split(',') {
    (low, high) = range.cut('-')
    first = try u16.of(try low.parse_digits(10))
    last = try u16.of(try (high else low).parse_digits(10))
    for number in Int(first)..=Int(last) { numbers.add(number) }
  }

  numbers
}

// Returns the list of processors that a thread may use, or none if it has ended.
pub fn read_affinity(pid: Pid, thread_number: Int) -> List<u8>? {
  procfs.read_status("/proc/{pid}/task/{thread_number}", "Cpus_allowed_list")
}

// Each thread has its own affinity, and a server may pin its main thread alone.
fn allowed_by_affinity(pid: Pid, threads: [Thread]) -> Set<Int> {
  var lists = Set<List<u8>>()
  for thread in threads {
    lists.add(read_affinity(pid, thread.id.number) else continue)
  }

  var allowed = Set<Int>()
  for list in lists {
    allowed.add_all(parse_list(list) else fail Problem.malformed("a thread's Cpus_allowed_list"))
  }

  allowed
}

fn read_if_present(path: Path) -> List<u8>? {
  io.read(path) catch io.Error { reason: :missing, .. } { return none }
}

// Returns none if the list is hidden.
pub fn online() -> Set<Int>? {
  path: Path = "/sys/devices/system/cpu/online"
  parse_list(try read_if_present(path)) else fail Problem.malformed("{path}")
}

// On a virtual machine, an affinity may also list processors that aren't plugged in.
fn count_online(allowed: Set<Int>) -> Size {
  allowed.intersection(online() else return allowed.size).size
}

type Hierarchy = v1 | v2

// Returns the quota that's set on this very cgroup, if any.
fn read_quota(hierarchy: Hierarchy, folder: Path) -> Hundredths? {
  text = match hierarchy {
    :v1 => concat([
      try read_if_present("{folder}/cpu.cfs_quota_us"),
      try read_if_present("{folder}/cpu.cfs_period_us"),
    ])
    :v2 => try read_if_present("{folder}/cpu.max")
  }

  if text.starts_with("max") or text.starts_with("-1") { return none }
  parse_quota(text) else fail Problem.malformed("the quota in {folder}")
}

// Reads the microseconds that may be used in each period, and then the period's length.
fn parse_quota(text: [u8]) -> Hundredths? {
  [quota, period] = text.words().list() else return none
  hundredfold = try (try quota.parse_digits(10)).checked_mul(100)
  length = try period.parse_digits(10)
  if length == 0 { none } else { Hundredths.of(hundredfold.ceil_div(length)) }
}

// A cgroup is held to the quotas of all those above it too.
fn quotas_along(hierarchy: Hierarchy, cgroup: Str) -> List<Hundredths> {
  names = cgroup.split('/').filter(name => not name.is_empty())
  if names.has("..") { return [] }  // It's outside our cgroup namespace, where we can't look.

  var folder: Path = if hierarchy is :v1 { "/sys/fs/cgroup/cpu" } else { "/sys/fs/cgroup" }
  var quotas = List<Hundredths>()
  if read_quota(hierarchy, folder) is some(quota) { quotas.push(quota) }
  for name in names {
    folder = "{folder}/{name}"
    if read_quota(hierarchy, folder) is some(quota) { quotas.push(quota) }
  }

  quotas
}

// Returns none if the thread has ended.
fn quotas_of_thread(folder: Path) -> List<Hundredths>? {
  memberships = (try procfs.read_if_alive(folder, "cgroup")).utf8_lossy()
  var found = List<Hundredths>()
  for line in memberships.lines() {
    (_, some(after_id)) = line.cut(':') else fail Problem.malformed("{folder}/cgroup")
    (controllers, some(cgroup)) = after_id.cut(':') else fail Problem.malformed("{folder}/cgroup")
    if controllers.is_empty() { found += quotas_along(:v2, cgroup) }
    if controllers.split(',').has("cpu") { found += quotas_along(:v1, cgroup) }
  }

  found
}

// Any living thread stands in for a main one that has ended, which cgroups v1 shows in the root.
fn quotas(pid: Pid, threads: [Thread]) -> List<Hundredths> {
  for number in threads.map(thread => thread.id.number).sorted_by(number => number != pid) {
    if quotas_of_thread("/proc/{pid}/task/{number}") is some(found) { return found }
  }

  []
}

// Returns none if all of the threads have ended.
pub fn available(pid: Pid, threads: [Thread]) -> Hundredths? {
  allowed = allowed_by_affinity(pid, threads)
  if allowed.is_empty() { return none }
  var limits = quotas(pid, threads)
  limits.push(count_online(allowed) * 100)
  limits.min()
}
