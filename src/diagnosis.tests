import ./fixtures/figures { diagnosed, steady, with_loads }
import ./occupancy { Bar }

// Returns the verdict, the suggested size and any size to try.
fn advice(pool: Evidence, processors: Size = 4) -> Text {
  diagnosis = diagnosed(pool, processors * 100)
  size = diagnosis.suggested_size else return "{diagnosis.verdict.name} -"
  "{diagnosis.verdict.name} {size}{diagnosis.size_to_try.map(larger => ", try {larger}") else ""}"
}

test "a diagnosis takes 20 samples" {
  expect diagnose(Evidence { ..steady(8, 0), samples: 19 }, Capacity { available: 400, used: 0 })
    is none
  expect advice(Evidence { ..steady(8, 0), samples: 20 }) == "oversized 1"
}

test "a saturated pool grows as far as the processors allow" {
  expect advice(steady(8, 8, running: 800), processors: 64) == "saturated 12"
  expect advice(steady(8, 8, running: 800), processors: 10) == "saturated 10"
  expect advice(steady(8, 8, running: 790, queued: 10), processors: 8) == "saturated 8"
  expect advice(steady(1, 1, running: 100)) == "saturated 2"
  expect advice(steady(16, 16, running: 40, queued: 30, blocked: 1530)) == "saturated 24"
  expect advice(steady(4, 4, blocked: 400)) == "saturated 6"
}

test "a pool doesn't grow onto processors that the server's other pools use" {
  diagnosis = diagnosed(steady(2, 2, running: 200), used: 405)
  expect diagnosis
    == Diagnosis { verdict: :saturated, suggested_size: 2, spare: 0, obstacle: :no_processor }
}

test "a pool has the lesser of its own idle processors and those that the server didn't use" {
  (idle, spare, size) = each((0, 0, 8), (49, 49, 8), (50, 50, 9), (299, 299, 11), (900, 300, 11))
  obstacle = if size == 8 { Obstacle.no_processor } else { none }
  expect diagnosed(steady(8, 8, running: 800), available: 1100, idle: idle)
    == Diagnosis { verdict: :saturated, suggested_size: size, spare, obstacle }
}

test "a pool is saturated if it's full half of the time" {
  expect advice(Evidence { ..steady(2, 2, running: 120), full_samples: 50 }) == "saturated 3"
  expect advice(Evidence { ..steady(2, 2, running: 120), full_samples: 49 }) == "healthy 2"
}

test "a waiting pool loses its queue, down to a thread for each processor" {
  expect advice(steady(16, 16, running: 400, queued: 1190)) == "waiting 4"
  expect advice(steady(100, 10, running: 400, queued: 600)) == "waiting 94"
  expect advice(steady(8, 8, running: 100, queued: 700)) == "waiting 4"
  expect advice(steady(2, 2, queued: 200), processors: 64) == "waiting 2"
  expect advice(steady(4, 4, running: 300, queued: 100), processors: 64) == "waiting 4"
  expect advice(steady(4, 4, running: 301, queued: 99), processors: 64) == "saturated 6"
}

test "a pool that mostly waits doesn't grow under any other diagnosis" {
  expect advice(steady(16, 16, running: 70, queued: 90, blocked: 1440)) == "saturated 16"
  expect advice(Evidence { ..steady(3, 1, running: 1, queued: 2), largest: 9 }) == "healthy 3"
  expect advice(Evidence { ..steady(16, 16, running: 400, queued: 1200), last_size: 2 })
    == "waiting 2"
}

test "a pool doesn't grow if most of its runnable time may have been spent queued" {
  expect advice(Evidence { ..steady(4, 4, running: 199), runnable: 400 }, 64) == "saturated 4"
  expect advice(Evidence { ..steady(4, 4, running: 200), runnable: 400 }, 64) == "saturated 6"
  expect advice(Evidence { ..steady(4, 4, running: 1, blocked: 397), runnable: 3 }) == "saturated 6"
}

test "a pool that may be queuing unseen gets no size below its peak, unless it was seen to wait" {
  bursty = Evidence { ..steady(2, 1, running: 20), runnable: 100, largest: 5, most_busy: 3 }
  expect advice(bursty) == "healthy -"
  expect advice(Evidence { ..bursty, most_busy: 2 }) == "healthy 2"
  expect advice(Evidence { ..bursty, most_busy: 2, last_size: 1 }) == "healthy -"
  expect advice(Evidence { ..bursty, size: 20, largest: 20, last_size: 2 }) == "oversized -"
  expect advice(Evidence { ..bursty, queued: 10 }) == "waiting 2"
  expect advice(Evidence { ..bursty, queued: 20, blocked: 50 }) == "healthy -"
  expect advice(Evidence { ..bursty, queued: 21, blocked: 50 }) == "healthy 2"
}

test "a pool isn't waiting for a processor until a tenth of a thread is queued" {
  expect advice(steady(50, 1, running: 2, queued: 9)) == "oversized 2"
  expect advice(steady(50, 1, running: 2, queued: 10)) == "waiting 50"
}

// It has a peak of 6, and is queued for far longer than it runs.
fn almost_idle(size: Size) -> Evidence { steady(size, 6, running: 2, queued: 19) }

test "a large idle pool isn't waiting for a processor, though a tenth of a thread is queued" {
  expect diagnosed(almost_idle(300), idle: 390)
    == Diagnosis { verdict: :oversized, suggested_size: 8 }
}

test "a queue is tiny only under a hundredth of the pool's size, and a tenth of what's spare" {
  expect diagnosed(almost_idle(20), idle: 191).verdict == :oversized
  expect diagnosed(almost_idle(each(16, 19)), idle: 390).verdict == :waiting
  expect diagnosed(almost_idle(300), idle: each(150, 190)).verdict == :waiting
  expect diagnosed(almost_idle(300), available: 192, idle: 390).verdict == :waiting
  expect diagnosed(almost_idle(300), idle: none).verdict == :waiting
}

test "threads that are pinned to one processor are waiting for it, however idle the others are" {
  pool = steady(4, 4, running: 100, queued: 300)
  expect diagnosed(pool, idle: 0).verdict == :waiting
}

test "an oversized pool keeps its peak and a quarter more" {
  expect advice(steady(300, 8, running: 200)) == "oversized 10"
  expect advice(steady(20, 8, running: 200)) == "oversized 10"
  expect advice(steady(19, 8, running: 200)) == "healthy 19"
  expect advice(steady(2, 0)) == "healthy 2"
}

test "work that the samples missed still needs threads" {
  expect advice(steady(20, 0, running: 350)) == "oversized 5"
}

test "a pool is uneven if a quarter of its members do little beside a busy one" {
  pool = steady(8, 4, running: 200)
  expect advice(with_loads(pool, [100, 0, 0, 0, 0, 0, 0, 0])) == "uneven 8"
  expect advice(with_loads(pool, [80, 80, 80, 80, 80, 80, 20, 20])) == "uneven 8"
  expect advice(with_loads(pool, [80, 80, 80, 80, 80, 80, 21, 20])) == "healthy 8"
  expect advice(with_loads(pool, [49, 0, 0, 0, 0, 0, 0, 0])) == "healthy 8"
  expect advice(with_loads(pool, [100])) == "healthy 8"
}

test "a pool that adds threads as it needs them may keep its largest size" {
  expect advice(Evidence { ..steady(4, 3, running: 200), largest: 9 }) == "healthy 9"
}

test "a pool that spends longer on the disk than wanting a processor isn't waiting" {
  expect advice(steady(4, 4, running: 150, queued: 50, blocked: 200), 64) == "waiting 4"
  expect advice(steady(4, 4, running: 150, queued: 50, blocked: 201), 64) == "saturated 6"
}

test "a waiting pool keeps a thread for a part of a processor" {
  pool = steady(8, 8, running: 150, queued: 650)
  expect diagnosed(pool, available: 110, used: 110).suggested_size == 2
}

test "the samples in which a pool was away count against its being saturated" {
  bars = [Bar { value: 0, samples: 101 }, Bar { value: 2, samples: 100 }]
  expect advice(Evidence { ..steady(2, 2, running: 100), busy_at_once: bars }) == "healthy 2"
}

test "a saturated pool gets at least its largest size" {
  expect advice(Evidence { ..steady(4, 4, running: 400), largest: 9 }, 64) == "saturated 9"
}

test "queued time counts toward what a pool wants of the processors" {
  expect advice(steady(20, 20, running: 800, queued: 200, blocked: 1000), 10) == "saturated 24"
  expect advice(steady(20, 0, running: 350, queued: 60)) == "oversized 7"
}

test "the states in the samples limit growth, if they show more demand than the totals" {
  pool = steady(3, 3, running: 171, queued: 1)
  expect diagnosed(Evidence { ..pool, runnable: 300 }, idle: 95, used: 305).suggested_size == 4
  expect diagnosed(Evidence { ..pool, runnable: 100 }, idle: 45, used: 305).suggested_size == 4
}

test "uneven comes after saturated, and before oversized" {
  expect advice(with_loads(steady(4, 4, running: 200), [100, 20, 20, 20])) == "saturated 6"
  expect advice(with_loads(steady(8, 1, running: 50), [50, 0, 0, 0, 0, 0, 0, 0])) == "uneven 8"
}

test "an uneven pool's second size is at most its largest" {
  pool = with_loads(Evidence { ..steady(4, 4, running: 200), full_samples: 1 }, [95, 95, 5, 5])
  expect diagnosed(pool) == Diagnosis { verdict: :uneven, suggested_size: 4, size_if_spread: 4 }
}

test "a full pool is waiting on the network if that's over half of its busy time" {
  expect advice(steady(4, 4, running: 200, network: 200)) == "saturated 6"
  expect advice(steady(4, 4, running: 199, network: 200)) == "network 4, try 6"
  expect advice(steady(4, 4, running: 90, queued: 10, blocked: 100, network: 200)) == "saturated 6"
  expect advice(Evidence { ..steady(4, 4, network: 300), full_samples: 50 }) == "network 4, try 6"
  expect advice(Evidence { ..steady(4, 4, network: 300), full_samples: 49 }) == "healthy 4"
}

test "the network comes before waiting for a processor, but a pool that mostly waits doesn't grow" {
  expect advice(steady(10, 10, running: 40, queued: 160, network: 800)) == "network 10"
  expect advice(steady(10, 10, running: 100, queued: 100, network: 800)) == "network 10, try 15"
}

test "a size to try is above the largest that the pool had" {
  expect advice(Evidence { ..steady(4, 4, network: 400), largest: 5 }) == "network 5, try 6"
  expect advice(Evidence { ..steady(4, 4, network: 400), largest: 6 }) == "network 6"
}

test "a pool that hardly wants a processor has a size to try, though it queued more than it ran" {
  pool = steady(64, 64, running: 2, queued: 8, network: 6390)
  expect advice(Evidence { ..pool, runnable: each(10, 23) }) == "network 64, try 96"
}

test "a pool hardly wants a processor only under a tenth of its busy time, by both measures" {
  expect advice(steady(10, 10, running: 30, queued: 60, network: 910)) == "network 10, try 15"
  expect advice(steady(10, 10, running: 40, queued: 60, network: 900)) == "network 10"
  expect advice(Evidence { ..steady(10, 10, running: 40, queued: 60, network: 900), runnable: 0 })
    == "network 10"

  unexplained = steady(10, 10, running: 5, network: 900)
  expect advice(Evidence { ..unexplained, runnable: 99 }) == "network 10, try 15"
  expect advice(Evidence { ..unexplained, runnable: 100 }) == "network 10"
  expect advice(Evidence { ..unexplained, runnable: 200, network: 800 }) == "network 10"
}

test "a pool that's mostly on the disk can hardly want a processor, and so grow" {
  expect advice(steady(16, 16, running: 30, queued: 40, blocked: 1530)) == "saturated 24"
}

test "a pool that hardly wants a processor keeps its largest size, though it has a real queue" {
  pool = Evidence { ..steady(16, 10, running: 10, queued: 60, network: 930), largest: 64 }
  expect advice(pool) == "healthy 64"
  expect advice(Evidence { ..pool, most_busy: 50, last_size: each(2, 16, 64) }) == "healthy 64"
}

type Few = Int where 1 <= it <= 12

// Its twin has the same time in uninterruptible waits, which need no processor either.
test "a pool on the network may try just what it would get as a saturated pool" (
  sizes: [Few; 3],
  times: [u8; 3],
  available: u8,
  idle: u8?,
) {
  twin = Evidence {
    ..steady(sizes[0], sizes[0], running: times[0], queued: times[1], blocked: 600),
    largest: max(sizes[0], max(sizes[1], sizes[2])),
    last_size: sizes[1],
    most_busy: max(sizes[0], sizes[2]),
    runnable: times[2],
  }

  own: Hundredths? = idle.map(amount => amount)
  saturated = diagnosed(twin, Int(available) * 4, own)
  found = diagnosed(Evidence { ..twin, blocked: 0, network: 600 }, Int(available) * 4, own)
  expect saturated.verdict is :saturated and found.verdict is :network
  expect (found.size_to_try else found.suggested_size) == saturated.suggested_size
  expect found.spare == saturated.spare
}
