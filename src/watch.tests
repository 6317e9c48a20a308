import ./evidence { Load }
import ./fixtures/samples { sample_of, watch_from, watch_of, worker }
import ./occupancy { Bar }
import ./thread { OtherEnd, State, Times }

test "a pool's evidence allows for a member that comes and goes" {
  watch = watch_of([
    [worker(2, "w-1", :runnable, 90, 10)],
    [worker(2, "w-1", :runnable, 150, 50), worker(3, "w-2", :asleep, 5)],
    [worker(2, "w-1", :blocked, 150, 50)],
  ])
  expect watch.evidence_by_pool()["w-*"] == Evidence {
    is_main: false,
    samples: 3,
    watched: 300,
    size: 1,
    smallest: 1,
    largest: 2,
    last_size: 1,
    threads_seen: 2,
    busy_at_once: [Bar { value: 1, samples: 3 }],
    most_busy: 1,
    full_samples: 2,
    other_ends: Map(),
    has_unseen_waits: false,
    running: 155,
    queued: 50,
    runnable: 200,
    blocked: 100,
    network: 0,
    loads: [Load { thread: 2, percent: 100 }],
  }
}

test "a pool is idle while it's away, but not before it comes or after it has gone" {
  pool = watch_of([[], [worker(2, "a", :runnable)], [], [], [worker(3, "a", :runnable)], []])
    .evidence_by_pool()["a"]
  expect pool.busy_at_once == [Bar { value: 0, samples: 2 }, Bar { value: 1, samples: 2 }]
  expect pool.samples == 2 and pool.samples_spanned() == 4 and pool.watched == 400
}

test "a thread that's listed twice is in one pool, and its stalled wait counts once" {
  starved = worker(2, "a", :runnable)
  found = watch_of([[starved], [starved, starved, worker(2, "b", :runnable)]]).evidence_by_pool()
  expect found.keys() == ["a"] and found["a"].largest == 1 and found["a"].queued == 100
}

test "samples of a stopped pool don't count" {
  pool = watch_of([[worker(2, "a", :stopped)], [worker(2, "a", :stopped)]]).evidence_by_pool()["a"]
  expect pool.samples == 0 and pool.watched == 0 and pool.size == 1 and pool.loads.is_empty()
}

test "a pool that comes back stopped was still idle while it was away" {
  pool =
    watch_of([[worker(2, "a", :runnable)], [], [worker(2, "a", :stopped)]]).evidence_by_pool()["a"]
  expect pool.samples == 1 and pool.samples_spanned() == 2 and pool.watched == 200
}

test "loads are busiest first, each over the member's own time, if that's half of the pool's" {
  pool = watch_of([
    [worker(2, "a", :asleep, 10), worker(3, "a", :asleep, 60), worker(4, "a", :asleep, 99)],
    [worker(2, "a", :asleep, 20), worker(3, "a", :asleep, 120)],
    [worker(2, "a", :asleep, 30)],
    [worker(2, "a", :asleep, 40)],
  ]).evidence_by_pool()["a"]
  expect pool.loads == [Load { thread: 3, percent: 60 }, Load { thread: 2, percent: 10 }]
}

// It ran for half of the time, but both samples happened to catch it blocked.
test "a member isn't busy for more than all of the time" {
  watch = watch_of([[worker(2, "a", :blocked, 50)], [worker(2, "a", :blocked, 100)]])
  expect watch.evidence_by_pool()["a"].loads == [Load { thread: 2, percent: 100 }]
}

test "a network wait is busy time, in a member's own load too" {
  waiting = worker(2, "a", :on_network(:unknown), 10)
  pool = watch_of([[waiting], [worker(2, "a", :asleep, 10)]]).evidence_by_pool()["a"]
  expect pool.network == 100 and pool.blocked == 0 and pool.runnable == 0
  expect pool.loads == [Load { thread: 2, percent: 55 }]
}

test "a process's total that goes down is counted up to its highest, as a thread's is" {
  (first, fallen) = (sample_of([], used: 30s), sample_of([], used: 310ms))
  expect watch_from(first, [fallen]).process_running() == 0
  expect watch_from(first, [fallen, sample_of([], used: 31s), fallen]).process_running()
    == 1_000_000
}

// What one of three threads did in an interval. It's none if the sample missed the thread.
type Name = red | green
data Step { name: Name, activity: Activity, ran: u8, waited: u8 }

table Activity | state: State              | is_busy: Bool {
  running      | :runnable                 | true
  polling      | :on_network(:unknown)     | true
  serving      | :on_network(:clients(80)) | true
  hidden       | :unseen                   | false
  resting      | :asleep                   | false
}

test "a pool's evidence agrees with a plain model as threads come, go and are renamed" (
  rounds: List<[Step?; 3]>,
) {
  var totals = [Times {}; 3], samples = List<List<Thread>>()
  for round in rounds {
    var threads = List<Thread>()
    for at, slot in round {
      step = slot else continue
      totals[at].running += Int(step.ran) + 1
      totals[at].queued += step.waited
      state = step.activity.state
      threads.push(
        worker(at + 2, "{step.name.name}-{at}", state, totals[at].running, totals[at].queued)
      )
    }

    samples.push(threads)
  }

  found = watch_of(samples).evidence_by_pool()
  for name in Name.all {
    present = rounds
      .map(round => round.filter_map(slot => slot).filter(step => step.name == name))
      .filter(steps => not steps.is_empty())
    expect found.has("{name.name}-*") == not present.is_empty()
    pool = found.get("{name.name}-*") else continue

    busy = present.map(steps => steps.count(step => step.activity.is_busy))
    expect pool.samples == present.size
    expect pool.running == present.sum(steps => steps.sum(step => Int(step.ran) + 1))
    expect pool.queued == present.sum(steps => steps.sum(step => Int(step.waited)))
    expect pool.size == present.map(steps => steps.size).sorted()[(present.size - 1) / 2]
    expect pool.last_size == present[present.size - 1].size
    expect pool.most_busy == busy.max()
    expect pool.busy_at_once.sum(bar => bar.value * bar.samples) == busy.sum()
    expect pool.full_samples == present.count(steps => steps.all(step => step.activity.is_busy))

    polls = present.sum(steps => steps.count(step => step.activity is :polling))
    served = present.sum(steps => steps.count(step => step.activity is :serving))
    ends = Map.of_pairs([(OtherEnd.unknown, polls), (OtherEnd.clients(80), served)])
    expect pool.other_ends == ends.filter((_, waits) => waits > 0)
    expect pool.network == 100 * (polls + served)
    expect pool.has_unseen_waits
      == present.any(steps => steps.any(step => step.activity is :hidden))
  }
}

// Each sample is a list of names, which are cut as the kernel cuts them. A thread's number is its
// position. This returns each pool's name, its number of samples and its latest size.
fn pools_over(samples: [List<Str>]) -> Text {
  watch = watch_of(
    samples.map(
      names => List.filled_by(names.size, at => worker(at + 2, names[at].first_bytes(15), :asleep))
    )
  )
  watch.evidence_by_pool()
    .map((name, pool) => "{name}: {pool.samples} samples, {pool.last_size} last")
    .join("; ")
}

test "a connector's pool keeps its name as it grows from one thread and shrinks again" {
  lone: List<Str> = ["http-nio-8080-exec-1", "http-nio-8443-exec-1"]
  expect pools_over([lone, lone + ["http-nio-8080-exec-2"], lone])
    == "http-nio-8080-e: 3 samples, 1 last; http-nio-8443-e: 3 samples, 1 last"
}

test "a pool whose name was cut keeps it when it shrinks to one thread" {
  both: List<Str> = ["pool-1-worker-thread-1", "pool-1-worker-thread-2"]
  expect pools_over([both, ["pool-1-worker-thread-1"], [], ["pool-1-worker-thread-3"]])
    == "pool-1-worker-t: 3 samples, 1 last"
}

test "a pool whose members' numbers weren't cut off keeps its name at any size" {
  (one, two) = each(("w-1", "w-2"), ("9_dirty_io_scheduler", "10_dirty_io_scheduler"))
  pools = pools_over([[one], [one, two], [one]])
  expect pools.ends_with(": 3 samples, 1 last") and not pools.contains(";")
}

// Until then, nothing tells "pool-1-worker-t" from a member such as "shard-1-compact".
test "a cut name that may have a member's number gets its own pool from when it's first shared" {
  lone: List<Str> = ["pool-1-worker-thread-1"]
  both = lone + ["pool-1-worker-thread-2"]
  expect pools_over([lone, both, lone, both, lone])
    == "pool-*-worker-t: 1 samples, 1 last; pool-1-worker-t: 4 samples, 1 last"
}

test "threads that inherited the process's name stay in their pool when it's renamed" {
  threads = [worker(2, "python3", :asleep)]
  watch = watch_from(sample_of(threads, name: "python3"), [sample_of(threads, name: "shop")])
  expect watch.evidence_by_pool().keys() == ["python3"]
}
