import ./fixtures/samples { process, worker }
import ./watch { Watch }

// Each thread is its number, its running time and its queued time.
fn sample_at(uptime: Duration, threads: [(Int, Size, Size)]) -> Sample {
  Sample(
    uptime,
    process,
    threads.map(
      ((number, running, queued)) => worker(number, "", :asleep, running, queued, started: 0s)
    ),
  )
}

// The samples are 100ms apart.
fn marked_after(previous: Sample, sample: Sample) -> Sample {
  marked(sample, previous, 100_000, Watch(previous).ledger)
}

fn is_takeover(before: [(Int, Size, Size)], after: [(Int, Size, Size)]) -> Bool {
  sample = marked_after(sample_at(1s, before), sample_at(2s, after))
  sample.threads.any(thread => thread.id.taken_over is not none)
}

test "the main thread is taken over if the others have ended and its totals jump" {
  before: List<(Int, Size, Size)> = [(1, 50, 50), (2, 900_000, 0)]
  expect is_takeover(before, [(1, 110_051, 50), (3, 0, 0)])
  expect is_takeover(before, [(1, 49, 50)])
  expect is_takeover(before, [(1, 50, 49)])

  expect not is_takeover(before, [(1, 110_050, 900_000)])
  expect not is_takeover(before, [(1, 50, 50)])
  expect not is_takeover(before, [(1, 900_000, 50), (2, 900_000, 0)])
  expect not is_takeover([(1, 50, 50)], [(1, 900_000, 50)])
}

test "a busy main thread keeps its identity as its short-lived helpers end" {
  expect not is_takeover([(1, 900_000, 500), (2, 800, 40)], [(1, 990_000, 900), (3, 0, 0)])
}

test "a main thread that had ended can only come back by a takeover" {
  expect is_takeover([(2, 9, 9)], [(1, 9, 9)])
  expect not is_takeover([(1, 9, 9), (2, 9, 9)], [(2, 9, 9)])
}

test "the new main thread keeps its identity, and no other thread's changes" {
  first = sample_at(1s, [(1, 50, 0), (2, 9, 0)])
  second = marked_after(first, sample_at(2s, [(1, 10, 0)]))
  third = marked_after(second, sample_at(3s, [(1, 20, 0), (3, 0, 0)]))
  expect third.threads.map(thread => thread.id.taken_over) == [2s, none]
}

// Returns all the time that pools get from these samples, which are 1ms apart.
fn charged(samples: [List<Thread>]) -> Times {
  var latest = Sample(1s, process, samples[0])
  var watch = Watch(latest)
  for at in 1..samples.size {
    latest = marked(Sample(1s + 1ms * at, process, samples[at]), latest, 1000, watch.ledger)
    _ = watch.record(latest, 1000)
  }

  pools = watch.evidence_by_pool().values()
  Times { running: pools.sum(pool => pool.running), queued: pools.sum(pool => pool.queued) }
}

fn runnable(number: Int, running: Size, queued: Size) -> Thread {
  worker(number, "", :runnable, running, queued, started: 0s)
}

data Past { running: u16, queued: u16 }
type Few = Int where 0 <= it <= 3

// The usurper is stalled for some intervals, runs for a microsecond and calls exec. If it has no
// past, it started after the last of those samples.
test "whichever thread calls exec, no time is made up, and what follows is counted" (
  leader: Past,
  usurper: Past?,
  stalls: Few,
) {
  var before =
    [Thread { ..runnable(1, leader.running, leader.queued), state: :asleep }] + List<Thread>()
  if usurper is some(past) { before.push(runnable(2, past.running, past.queued)) }
  waited = if usurper is none { 0 } else { stalls * 1000 }
  running = Int(usurper?.running else 0) + 1
  queued = Int(usurper?.queued else 0) + waited

  var samples = List.filled(stalls + 1, before)
  samples.push([runnable(1, running, queued)])
  at_exec = charged(samples)
  expect at_exec.running <= 1 and at_exec.queued == waited

  samples.push([runnable(1, running + 900, queued + 100)])
  expect charged(samples) == Times { running: at_exec.running + 900, queued: waited + 100 }
}
