import system { FakeDisk }
import ../fixtures/kernel { put }
import ../thread { Thread, Times }

with Fs, Disk, FileInfo, FileControl = FakeDisk.new()

fn pin(number: Int, list: Str) {
  put("/proc/7/task/{number}/status", "Name:\tw\nCpus_allowed_list:\t{list}\n")
}

fn pools_of(a: [Int], b: [Int] = []) -> Pools {
  Map.of_pairs([("a", a.map(numbered)), ("b", b.map(numbered))])
}

fn numbered(number: Int) -> Thread {
  Thread { id: ThreadId { number, started: 0s }, name: [], state: :runnable, times: Times {} }
}

fn Affinities.listed(self, pool: Str) -> List<Int> { @processors_of(pool).keys().sorted() }

test "a pool may use what any of its own threads may, even one that came late and has gone" {
  var affinities = Affinities(7)
  pin(8, "0-1")
  pin(9, "4")
  affinities.read_newcomers(pools_of([8], [9]))
  pin(10, "1,3")
  affinities.read_newcomers(pools_of([8, 10], [9]))
  _ = Fs.files.swap_remove("/proc/7/task/10/status")
  affinities.read_all(pools_of([8, 10], [9]))
  expect affinities.listed("a") == [0, 1, 3] and affinities.listed("b") == [4]
}

test "a thread is read once in a pool, until all are read again" {
  var affinities = Affinities(7)
  pin(8, "0-3")
  affinities.read_newcomers(pools_of([8]))
  pin(8, "2")
  affinities.read_newcomers(pools_of([8]))
  expect affinities.listed("a") == [0, 1, 2, 3]

  affinities.read_all(pools_of([8]))
  expect affinities.listed("a") == [2]
}

test "a thread that's renamed and pinned again takes no processors from one pool to the other" {
  var affinities = Affinities(7)
  pin(8, "0")
  affinities.read_newcomers(pools_of([8]))
  pin(8, "1")
  affinities.read_newcomers(pools_of([], [8]))
  affinities.read_all(pools_of([], [8]))
  expect affinities.listed("a") == [0] and affinities.listed("b") == [1]
}

test "a thread whose list can't be found out adds no processors" {
  var affinities = Affinities(7)
  pin(8, "0")
  pin(9, "1-x")
  pin(10, "2")
  put("/proc/7/task/11/status", "")
  Fs.read.answer_next(:failed(:denied))
  affinities.read_newcomers(pools_of([8, 9, 10, 11, 12], [13]))
  expect affinities.listed("a") == [2] and affinities.listed("b").is_empty()
}
