import ./thread { Stat, ThreadId, Times }

const process = Stat { id: ThreadId { number: 1, started: 0s }, name: [], state: :asleep, used: 0s }

// Each thread is its number, its running time and its queued time.
fn sample_at(uptime: Duration, threads: [(Int, Size, Size)]) -> Sample {
  Sample(uptime, process, threads.map(((number, running, queued)) => Thread {
    id: ThreadId { number, started: 0s },
    name: [],
    state: :asleep,
    times: Times { running, queued },
  }))
}

// The samples are 100ms apart.
fn is_takeover(before: [(Int, Size, Size)], after: [(Int, Size, Size)]) -> Bool {
  sample = marked(sample_at(2s, after), sample_at(1s, before), 100_000)
  sample.threads.any(thread => thread.id.taken_over is not none)
}

test "it's a takeover if the other threads have ended and the main one's totals jump" {
  before: List<(Int, Size, Size)> = [(1, 50, 50), (2, 900_000, 0)]
  expect is_takeover(before, [(1, 110_051, 50), (3, 0, 0)])
  expect is_takeover(before, [(1, 49, 50)])
  expect is_takeover(before, [(1, 50, 49)])

  expect not is_takeover(before, [(1, 110_050, 900_000)])
  expect not is_takeover(before, [(1, 50, 50)])
  expect not is_takeover(before, [(1, 900_000, 50), (2, 900_000, 0)])
  expect not is_takeover([(1, 50, 50)], [(1, 900_000, 50)])
}

test "a main thread that had ended can only come back by a takeover" {
  expect is_takeover([(2, 9, 9)], [(1, 9, 9)])
  expect not is_takeover([(1, 9, 9), (2, 9, 9)], [(2, 9, 9)])
}

test "the new main thread keeps its identity, and no other thread's changes" {
  first = sample_at(1s, [(1, 50, 0), (2, 9, 0)])
  second = marked(sample_at(2s, [(1, 10, 0)]), first, 100_000)
  third = marked(sample_at(3s, [(1, 20, 0), (3, 0, 0)]), second, 100_000)
  expect third.threads.map(thread => thread.id.taken_over) == [2s, none]
}
