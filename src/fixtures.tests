import ./evidence { Evidence, Load, Threads }
import ./occupancy { Bar }
import ./thread { OtherEnd }

// A pool that had the same size and number busy in 100 samples. Its times are in hundredths of a
// thread.
pub fn steady(
  size: Threads,
  busy: Size,
  running: Size = 0,
  queued: Size = 0,
  blocked: Size = 0,
  network: Size = 0,
) -> Evidence {
  Evidence {
    is_main: false,
    samples: 100,
    watched: 100,
    size,
    smallest: size,
    largest: size,
    last_size: size,
    threads_seen: size,
    busy_at_once: [Bar { value: busy, samples: 100 }],
    most_busy: busy,
    full_samples: if busy == size { 100 } else { 0 },
    other_ends: if network > 0 { Map.of_pairs([(OtherEnd.unknown, Int(network))]) } else { Map() },
    has_unseen_waits: false,
    running,
    queued,
    runnable: running + queued,
    blocked,
    network,
    loads: [],
  }
}

pub fn with_loads(pool: Evidence, percents: [Int]) -> Evidence {
  Evidence { ..pool, loads: percents.map(percent => Load { thread: 1, percent }) }
}
