import ./thread { ThreadId, Times }

const process = Stat {
  id: ThreadId { number: 1, started: 0s },
  name: copy "python3".bytes,
  state: :asleep,
  used: 0s,
}

// Cuts the name as the kernel does.
fn named(number: Int, name: [u8]) -> Thread {
  id = ThreadId { number, started: 0s }
  Thread { id, name: name.first_items(15), state: :asleep, times: Times {} }
}

fn discover_afresh(threads: [Thread], patterns: [Pattern] = []) -> Map<Text, List<Thread>> {
  var naming = Naming(process, patterns)
  naming.learn(threads)
  discover(threads, naming)
}

fn summary(threads: [Thread], patterns: [Pattern] = []) -> Text {
  discover_afresh(threads, patterns).map((name, members) => "{name}={members.size}").join(", ")
}

fn pools_of(names: [Str], patterns: [Pattern] = []) -> Text {
  summary(List.filled_by(names.size, at => named(at + 2, names[at])), patterns)
}

test "members are told apart by the number at the end" {
  expect pools_of(["worker-1", "worker-20", "io_0", "worker-3"]) == "worker-*=3, io_*=1"
  expect pools_of(["GC Thread#0", "GC Thread#1", "w1", "w2", "7"]) == "GC Thread#*=2, w*=2, *=1"
  expect pools_of(["pool-1-thread-1", "pool-1-thread-12", "pool-2-thread-1"])
    == "pool-1-thread-*=2, pool-2-thread-*=1"
}

test "a member's number can be anywhere, however much of the name it pushes out" {
  expect pools_of(["1_scheduler", "12_scheduler", "1_aux"]) == "*_scheduler=2, *_aux=1"
  expect pools_of(["9_dirty_io_scheduler", "10_dirty_io_scheduler", "100_dirty_io_scheduler"])
    == "*_dirty_io_sche=3"
  expect pools_of(["shard3-io", "shard4-io", "shard3-log"]) == "shard*-io=2, shard*-log=1"
}

test "names that differ only in their last bytes are in different pools" {
  expect pools_of(["connection-1-rx", "connection-1-tx", "connection-2-rx", "connection-2-tx"])
    == "connection-*-rx=2, connection-*-tx=2"
}

test "a pool isn't split where its members' numbers reach four digits" {
  expect pools_of(["conn-999-reader", "conn-1000-reader"]) == "conn-*-reader=2"
}

test "a name that fits two pools doesn't join them" {
  expect pools_of(["partition-100-rd", "partition-1-rd", "partition-1-rw"])
    == "partition-*-rd=2, partition-*-rw=1"
}

test "a name that has lost its member's number keeps its pool's" {
  expect pools_of([
    "http-nio-8080-exec-1",
    "http-nio-8080-exec-2",
    "http-nio-8443-exec-1",
    "http-nio-8443-exec-2",
  ]) == "http-nio-8080-e=2, http-nio-8443-e=2"
  expect pools_of(["pool-10-thread-1", "pool-11-thread-1"])
    == "pool-10-thread-=1, pool-11-thread-=1"
  expect pools_of(["tokio-runtime-worker", "tokio-runtime-worker"]) == "tokio-runtime-w=2"
}

test "a lone thread's number is its pool's only if it's a connector's port" {
  expect pools_of(["http-nio-80-exec-1", "ajp-nio-8009-exec-1", "http-nio2-81-exec-1"])
    == "http-nio-80-exe=1, ajp-nio-8009-ex=1, http-nio2-81-ex=1"
  expect pools_of(["conn-8080-reader", "conn-8443-reader"]) == "conn-*-reade=2"
  expect pools_of(["io-nio-1", "io-nio-2", "io-nio-1-w", "io-nio-2-w"])
    == "io-nio-*=2, io-nio-*-w=2"
}

test "a digit in a word is no member's number" {
  expect pools_of(["C1 CompilerThread0", "C2 CompilerThread0", "log4j-flush"])
    == "C1 CompilerThre=1, C2 CompilerThre=1, log4j-flush=1"
  expect pools_of(["#1 io", "#2 io"]) == "#* io=2"
}

test "the main thread is apart from the threads that inherited its name" {
  expect summary([named(1, "python3"), named(2, "python3"), named(3, "python3"), named(4, "")])
    == "python3 (main)=1, python3=2, (unnamed)=1"
}

test "the main thread is apart from its pool's namesakes, and whoever had the name first keeps it" {
  both = [named(2, "app (main)"), named(1, "app")]
  expect summary(both) == "app (main) (namesake)=1, app (main)=1"

  var naming = Naming(process)
  naming.learn([named(2, "app (main)"), named(1, "python3")])
  naming.learn(both)
  expect discover(both, naming).keys() == ["app (main)", "app (main) (namesake)"]
}

test "a character that the kernel cut in two is dropped" {
  expect pools_of(["обработчик-1", "обработчик-2"]) == "обработ=2"
}

table Piece | text: Str {
  word      | "pool"
  letter    | "a"
  dash      | "-"
  digit     | "1"
  digits    | "20"
  wide      | "é"
}

test "every thread is in exactly one pool" (names: List<List<Piece>>, raw: List<u8>) {
  var threads = [named(0, raw)] + List<Thread>()
  for at, pieces in names {
    threads.push(named(at + 1, pieces.map(piece => piece.text).join("")))
  }

  var numbers = discover_afresh(threads).values().flat_map(all => all.map(one => one.id.number))
  numbers.sort()
  expect numbers == threads.map(thread => thread.id.number)
}

// The two pools' names are alike but for their last letter, and members join one sample at a time.
test "members are together whatever their numbers, and apart wherever their names show it" {
  stem = "connection".first_bytes(each(2..=10)) + "-"
  rest = "-" + "readwrite".first_bytes(each(0..=9))
  numbers = each([1, 23, 456, 7890, 1234567], [1234567, 7890, 456, 23, 1])
    .filter(number => "{stem}{number}-".size < 15)

  var naming = Naming(process), left = List<Thread>(), right = List<Thread>()
  for number in numbers {
    left.push(named(2 * number, "{stem}{number}{rest}a"))
    right.push(named(2 * number + 1, "{stem}{number}{rest}b"))
    naming.learn(left)
    naming.learn(right)
  }

  expect discover(left, naming).keys() == discover_afresh(left[..1]).keys()
  if left[0].name != right[0].name {
    distinct = right.filter(thread => thread.name.ends_with("b"))
    expect discover(left + distinct, naming).values() == [left, distinct]
  }
}

type Letter = a | b

// The stem and the number leave room for up to three letters, so a name may be cut or not.
data Suffixed { digits: Digits, letters: [Letter?; 3] }
type Digits = Int where 1 <= it <= 4

fn Suffixed.name(self) -> Text {
  rest = @letters.filter_map(letter => letter?.name).join("")
  "replicate-{"1".repeat(@digits)}.{rest}"
}

test "a name joins the first pool that it fits, as a plain search finds it" (
  names: List<Suffixed>,
) {
  var naming = Naming(process), firsts = List<Shape>()
  for name in names {
    thread = named(2, name.name())
    own = shape_of(thread.name, false)
    if not firsts.any(first => first.fits(own)) { firsts.push(own) }
    first = firsts.first_where(one => one.fits(own)) else panic("it fits itself")
    naming.learn([thread])
    expect discover([thread], naming).keys() == [readable(first.head + first.tail)]
  }
}

test "the threads that match a pattern make one pool, even if they have the process's name or none" {
  expect pools_of(["w1-io", "t-1", "w2-io", "t-2"], ["w*-io"]) == "w*-io=2, t-*=2"
  expect pools_of(["python3", "", "t-1"], ["*"]) == "*=3"
}

test "a thread that matches several patterns goes to the first" {
  expect pools_of(["w1-io", "w2-io", "w3-net"], ["*-io", "w*"]) == "*-io=2, w*=1"
  expect pools_of(["w1-io", "w2-io", "w3-net"], ["w*", "*-io"]) == "w*=3"
}

test "no pattern takes the main thread" {
  pattern: Pattern = each("*", "py*", "python3")
  expect summary([named(1, "python3"), named(2, "python3")], [pattern])
    == "python3 (main)=1, {pattern}=1"
}

test "a pool that has a pattern's name is kept apart from the pattern's" {
  expect pools_of(["9_dirty_io_scheduler", "10_dirty_io_scheduler"], ["*_dirty_io_sche"])
    == "*_dirty_io_sche=1, *_dirty_io_sche (not the pattern)=1"
  expect pools_of(["", "(unnamed)"], ["(unnamed)", "(unnamed) (not the pattern)"])
    == "(unnamed) (not the pattern) (not the pattern)=1, (unnamed)=1"
  expect summary([named(1, "app"), named(2, "app (main)")], ["app (main)"])
    == "app (main) (not the pattern)=1, app (main)=1"
}

// The names overlap, and some are those of other threads' pools.
const awkward_names: List<Text> = [
  "", "(unnamed)", "app", "app (main)", "python3", "w-1", "w-2", "w-*", "9_dirty_io_scheduler",
  "10_dirty_io_scheduler", "partition-1-rd", "partition-1-rw", "partition-100-rd", "обработчик",
]

const awkward_patterns: List<Text> = [
  "(unnamed)",
  "app*",
  "app (main)",
  "app (main) (namesake)",
  "app (main) (not the pattern)",
  "w-*",
  "*1*",
  "9*",
  "*_dirty_io_sche",
  "*-rd",
  "partition-*-rd",
  "обработ",
]

test "a pattern's pool has just its own threads, and the others are together as without it" (
  name_picks: [u8; 8],
  pattern_picks: [u8; 3],
) {
  threads =
    List.filled_by(8, at => named(at + 1, awkward_names[Int(name_picks[at]) % awkward_names.size]))
  given = pattern_picks.map(pick => awkward_patterns[Int(pick) % awkward_patterns.size])
  found = discover_afresh(threads, given)

  var left = copy threads
  for pattern in Set.of(given) {
    taken = left.filter(thread => thread.id.number != 1 and matches(pattern, thread.name))
    expect (found.get(pattern) else []) == taken
    left.retain(thread => not taken.has(thread))
  }

  usual = discover_afresh(threads).values().map(members => members.filter(one => left.has(one)))
  expect Set.of(found.filter((name, _) => not given.has(name)).values())
    == Set.of(usual.filter(members => not members.is_empty()))
}
