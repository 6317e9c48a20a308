// Discovers pools from the names of the threads in a sample.
import ./thread { Stat, Thread }

// The kernel keeps only this many bytes of a thread's name.
const max_name_bytes = 15

// Leaves room for the longest number that we expect in the middle of a name.
const max_digits = 3

const separators = ascii_set("-_#: ")

// Says whether the digits at `start..end` are a part of a word, as in "G1 Service" and "log4j".
fn is_in_word(name: [u8], start: Int, end: Int) -> Bool {
  follows_initial = start == 1 and name[0].is_letter()
  follows_initial or name[end].is_letter()
}

// Returns the name with a * in place of the member's own number, if it has one. `is_shared` says
// that several threads have exactly this name.
fn pattern(name: [u8], is_shared: Bool) -> List<u8> {
  end = (name.find_last_where(byte => byte.is_digit()) else return name) + 1
  var start = end
  while start > 0 and name[start - 1].is_digit() { start -= 1 }
  if end == name.size { return concat([name[..start], "*"]) }

  // In "http-nio-8080-e" and "pool-10-thread-", the member's number was cut off, and the one that's
  // left belongs to the pool.
  lost_its_number =
    name.size >= max_name_bytes and (is_shared or separators.has(name[name.size - 1]))
  if lost_its_number or is_in_word(name, start, end) { return name }

  // A longer number pushes more of the rest out, as in "9_dirty_io_sche" and "10_dirty_io_sch", so
  // keep only what every member has room for.
  room = max(max_name_bytes - start - max_digits, 0)
  concat([name[..start], "*", name[end..].first_items(room)])
}

fn readable(name: [u8]) -> Text { name.trim_partial_char().utf8_lossy() }

// A thread that was never named has the process's name. The main thread has it too, but does
// another job, and would keep the others from ever being all busy.
fn pool_name(thread: Thread, process: Stat, is_shared: Bool) -> Text {
  if thread.id.number == process.id.number { return "{readable(thread.name)} (main)" }
  if thread.name.is_empty() { return "(unnamed)" }
  if thread.name == process.name { return readable(thread.name) }
  readable(pattern(thread.name, is_shared))
}

fn shared_names(threads: [Thread]) -> Set<List<u8>> {
  var seen = Set<List<u8>>(), shared = Set<List<u8>>()
  for thread in threads {
    if seen.has(thread.name) { shared.add(thread.name) } else { seen.add(thread.name) }
  }

  shared
}

// Returns each pool's members, by the pool's name.
pub fn discover(threads: [Thread], process: Stat) -> Map<Text, List<Thread>> {
  // Every thread is in a pool, and in no second one.
  claim every thread in threads {
    any _, members in result { members.has(thread) }
  }

  claim every one, members in result {
    every other, others in result {
      every thread in members { one == other or not others.has(thread) }
    }
  }

  // No member is made up or repeated.
  claim every _, members in result {
    every thread in members { threads.has(thread) }
  }

  claim result.values().sum(members => members.size) == threads.size

  shared = shared_names(threads)
  found = threads.group_by(thread => pool_name(thread, process, shared.has(thread.name)))
  proof sum_by_groups(
    threads,
    thread => pool_name(thread, process, shared.has(thread.name)),
    found,
    _ => 1,
  )
  found
}
