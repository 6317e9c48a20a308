// Discovers pools from the names of the threads in a sample, and from the user's patterns.
import sorted { SortedMap }
import ./patterns { Pattern, matches }
import ./thread { Stat, Thread }

// The kernel keeps only this many bytes of a thread's name.
const max_name_bytes = 15

// The longest number that we expect in the middle of a name, which is a thread's ID.
const max_digits = 7

const separators = ascii_set("-_#: ")

// Tomcat puts a connector's port after one of these, as in "http-nio-8080-exec-1".
const connector_kinds: List<Text> = ["-nio-", "-nio2-", "-apr-", "-bio-"]

// Says whether the digits at `start..end` are a part of a word, as in "G1 Service" and "log4j".
fn is_in_word(name: [u8], start: Int, end: Int) -> Bool {
  follows_initial = start == 1 and name[0].is_letter()
  follows_initial or name[end].is_letter()
}

// A name with a * in place of the member's own number, if it has one. A longer number pushes more
// of the rest out, as in "9_dirty_io_sche" and "10_dirty_io_sch".
data Shape {
  head: List<u8>,  // The part that every member has room for.
  tail: List<u8> = [],
  may_be_cut: Bool = false,
}

fn Shape.fits(self, other: Shape) -> Bool {
  @head == other.head
    and (@tail == other.tail
      or (@may_be_cut and other.tail.starts_with(@tail))
      or (other.may_be_cut and @tail.starts_with(other.tail)))
}

// The shape that a pool is named after, and how many pools with that head were seen before it.
data Founder { shape: Shape, order: Size }

// The pools whose shapes have one head, by their tails.
type Founders = SortedMap<List<u8>, Founder>

// A server may make a new tail for every job, so this looks only at those that begin with this one,
// or that it begins with. Tails are short, so each founder is looked at for only a few shorter
// ones.
fn first_fit(known: Founders, own: Shape) -> Shape? {
  var related = sorted.with_byte_prefix(known.iter(), own.tail).map((_, founder) => founder)
  for size in 0..own.tail.size { related.push(known.get(copy own.tail[..size]) else continue) }
  related.filter(founder => founder.shape.fits(own)).min_by(founder => founder.order)?.shape
}

// `is_shared` says that several threads have had exactly this name.
fn shape_of(name: [u8], is_shared: Bool) -> Shape {
  end = (name.find_last_where(byte => byte.is_digit()) else return Shape { head: name }) + 1
  var start = end
  while start > 0 and name[start - 1].is_digit() { start -= 1 }
  if end == name.size { return Shape { head: concat([name[..start], "*"]) } }

  // In "http-nio-8080-e" and "pool-10-thread-", the member's number was cut off, and the one that's
  // left belongs to the pool.
  is_port = connector_kinds.any(kind => name[..start].ends_with(kind))
  may_be_cut = name.size >= max_name_bytes
  lost_its_number = may_be_cut and (is_shared or is_port or separators.has(name[name.size - 1]))
  if lost_its_number or is_in_word(name, start, end) { return Shape { head: name } }

  kept = name[end..].first_items(max(max_name_bytes - start - max_digits, 0))
  Shape { head: concat([name[..start], "*", kept]), tail: name[end + kept.size..], may_be_cut }
}

fn readable(name: [u8]) -> Text { name.trim_partial_char().utf8_lossy() }

// What a checkup knows about names. It lasts from one sample to the next, so that a pool keeps its
// name when it shrinks to one thread, or when the process is renamed.
pub type Naming {
  pub readonly patterns: List<Pattern>,
  pub readonly process: Stat,                 // As it was in the first sample.
  shared: Set<List<u8>> = Set(),              // The names that several threads have had at once.
  founders: Map<List<u8>, Founders> = Map(),  // By their heads.
  pool_names: Map<Shape, Text> = Map(),
  main_came_first: Map<Text, Bool> = Map(),  // For each pool name that's been wanted.
}

pub fn Naming.new(process: Stat, patterns: [Pattern] = []) -> Naming {
  Naming { patterns, process }
}

pub fn Naming.learn(edit self, threads: [Thread]) {
  // A name becomes shared just if two of these threads have it.
  claim @process == old @process and @patterns == old @patterns
  claim every name: List<u8> {
    @shared.has(name)
      == ((old @shared).has(name) or threads.count(thread => thread.name == name) >= 2)
  }

  var seen = Set<List<u8>>()
  for at, thread in threads {
    invariant every name: List<u8> {
      seen.has(name) == (threads[..at].count(other => other.name == name) >= 1)
    }

    if seen.has(thread.name) { @shared.add(thread.name) } else { seen.add(thread.name) }
  }

  // The longest go first, since a short one could fit two pools and so join them.
  found = threads.map(thread => shape_of(thread.name, @shared.has(thread.name)))
  for own in found.sorted_by(one => -one.tail.size) {
    if @pool_names.has(own) { continue }

    edit known = @founders.get_or_insert(own.head, SortedMap())
    first = first_fit(known, own) else own
    @pool_names[own] = readable(first.head + first.tail)
    if first == own {
      _ = known.put(own.tail, Founder { shape: own, order: known.size })
    }
  }

  for thread in threads.filter(one => @is_main(one)) { @reserve_name(thread) }
  for thread in threads { @reserve_name(thread) }
}

fn Naming.is_main(self, thread: Thread) -> Bool { thread.id.number == @process.id.number }

fn Naming.reserve_name(edit self, thread: Thread) {
  name = @wanted_name(thread)
  if not @main_came_first.has(name) { @main_came_first[name] = @is_main(thread) }
}

// A thread that was never named has the process's name. The main thread has it too, but does
// another job, and would keep the others from ever being all busy.
fn Naming.wanted_name(self, thread: Thread) -> Text {
  if @is_main(thread) { return "{readable(thread.name)} (main)" }
  if thread.name.is_empty() { return "(unnamed)" }
  if thread.name == @process.name { return readable(thread.name) }
  @pool_names[shape_of(thread.name, @shared.has(thread.name))]
}

// Any thread can call itself "node (main)", but that doesn't put it in the main thread's pool. No
// thread's name has room for both endings.
fn Naming.pool_without_patterns(self, thread: Thread) -> Text {
  name = @wanted_name(thread)
  if @main_came_first[name] == @is_main(thread) { name } else { "{name} (namesake)" }
}

// The main thread has none, since it would be given the size of the pattern's pool.
fn Naming.pattern_for(self, thread: Thread) -> Pattern? {
  if @is_main(thread) { return none }
  @patterns.first_where(pattern => matches(pattern, thread.name))
}

// Says that this is the right pool for the thread, as far as the patterns go.
pub spec fn suits(pool: Str, thread: Thread, given: [Pattern], main_thread: Int) -> Bool {
  if thread.id.number == main_thread or not given.any(pattern => matches(pattern, thread.name)) {
    not given.has(pool)
  } else {
    given.first_where(pattern => matches(pattern, thread.name)) == pool
  }
}

fn Naming.pool_of(self, thread: Thread) -> Text {
  claim suits(result, thread, @patterns, @process.id.number)
  claim if @patterns.is_empty() { result == @pool_without_patterns(thread) }

  if @pattern_for(thread) is some(pattern) { return pattern }

  // "10_dirty_io_sch" can be in a pool called "*_dirty_io_sche", but doesn't match that pattern.
  // The ending is too long for a thread's name, so it can't make two pools into one.
  var name = @pool_without_patterns(thread)
  while @patterns.has(name) { name.add(" (not the pattern)") }
  name
}

// Each pool's members in one sample, by the pool's name.
pub type Pools = Map<Text, List<Thread>>

// No thread, by its identity, is in a pool twice or in two pools.
pub spec fn are_disjoint(pools: Pools) -> Bool {
  (every _, members in pools { members.all_distinct(member => member.id) })
    and every one, members in pools {
      every other, others in pools {
        every a in members {
          every b in others { one == other or a.id != b.id }
        }
      }
    }
}

pub spec fn follow_patterns(pools: Pools, given: [Pattern], main_thread: Int) -> Bool {
  every pool, members in pools {
    every member in members { suits(pool, member, given, main_thread) }
  }
}

// The naming has to have learned these threads.
pub fn discover(threads: [Thread], naming: Naming) -> Pools {
  // Every thread is in a pool, and in no second one.
  claim every thread in threads {
    any _, members in result { members.has(thread) }
  }

  claim every one, members in result {
    every other, others in result {
      every thread in members { one == other or not others.has(thread) }
    }
  }

  // No member is made up or repeated.
  claim every _, members in result {
    every thread in members { threads.has(thread) }
  }

  claim result.values().sum(members => members.size) == threads.size
  claim every _, members in result { members.size > 0 }
  claim if threads.all_distinct(thread => thread.id) { are_disjoint(result) }

  // A pattern's pool has just the threads that it's the first to match, and not the main one.
  claim follow_patterns(result, naming.patterns, naming.process.id.number)

  var found = Pools()
  for at, thread in threads {
    invariant every pool, members in found {
      every member in members { pool == naming.pool_of(member) and threads[..at].has(member) }
    }

    found.get_or_insert(naming.pool_of(thread), []).push(thread)
  }

  found
}
