import addr
import ./fixtures/figures { diagnosed, steady, with_loads }
import ./occupancy { Bar }
import ./processors { Hundredths }
import ./thread { OtherEnd }

// The lines above the chart, for a pool that has four processors to itself.
fn words_for(pool: Evidence) -> Text {
  explain(pool, diagnosed(pool)).join("\n").cut_text("\nSamples, by").0
}

// The verdict and the line with the size. Other programs leave `idle` of the processors.
fn outcome(pool: Evidence, idle: Hundredths? = 0, available: Hundredths = 400) -> Text {
  found = diagnosed(pool, available, idle)
  "{found.verdict.title}. {suggestion(pool, found)}"
}

test "a waiting pool is told how long it was queued, and that more threads won't help" {
  expect words_for(steady(16, 16, running: 400, queued: 1200)) == """
    Its threads were queued for 75% of the time that they wanted a processor.
    More threads won't help. It needs more processors, or less competition for them.
    Suggested size: 4, down from 16.
    """
}

test "a saturated pool is told how often it was full, and what was spare" {
  expect words_for(steady(4, 4, running: 400)) == """
    All or nearly all of its threads were busy in 100% of the samples.
    The processors that it may use had 0.00 to spare.
    Suggested size: 4, since more threads would only queue for a processor.
    """
  expect words_for(steady(4, 4, running: 40, blocked: 360)) == """
    All or nearly all of its threads were busy in 100% of the samples.
    They spent 90% of their busy time in uninterruptible waits, usually for a disk.
    The processors that it may use had 3.60 to spare.
    Suggested size: 6, up from 4.
    """
}

test "a saturated pool that gets no size is still told what was spare" {
  pool = Evidence {
    ..steady(2, 2, running: 5),
    runnable: 200,
    largest: 6,
    most_busy: 6,
    threads_seen: 9,
  }

  expect words_for(pool) == """
    All or nearly all of its threads were busy in 100% of the samples.
    Threads came and went: 9 in all, at most 6 at once, and 2 when it was last seen.
    The processors that it may use had 3.95 to spare.
    No size is suggested, since its threads may be queuing unseen. Try a shorter interval.
    """
}

test "a saturated main thread is told the same, whatever it's busy with" {
  pool = each(
    steady(1, 1, running: 100),
    steady(1, 1, blocked: 100),
    steady(1, 1, running: 5, queued: 15, blocked: 80),
    Evidence { ..steady(1, 1, running: 10), runnable: 100 },
  )
  words = words_for(Evidence { ..pool, is_main: true })
  expect words.ends_with("only one main thread. Move work off it, or run more processes.")
  expect not words.contains("to spare")
}

test "a main thread that's waiting for a processor is told what any thread would be" {
  pool = steady(1, 1, running: 50, queued: 50)
  expect words_for(Evidence { ..pool, is_main: true }) == words_for(pool)
}

test "an uneven pool is told of its busiest thread, and to spread the work" {
  expect words_for(with_loads(steady(4, 1, running: 100), [95, 5, 0, 0])) == """
    Thread 1 was busy 95% of the time, and 3 of 4 had a quarter of that load or less.
    Spread the work before resizing. But if any thread can take any job, 2 would do.
    Suggested size: 4, as it is.
    """
}

test "an uneven pool that mostly waits isn't given a larger second size" {
  pool = Evidence {
    ..steady(5, 4, running: 14, queued: 21, blocked: 280),
    largest: 9,
    last_size: 7,
    threads_seen: 9,
    most_busy: 5,
  }

  expect words_for(with_loads(pool, [95, 95, 95, 0, 0])) == """
    Thread 1 was busy 95% of the time, and 2 of 5 had a quarter of that load or less.
    Spread the work before resizing.
    Threads came and went: 9 in all, at most 9 at once, and 7 when it was last seen.
    Suggested size: 5, down from 7 when it was last seen.
    """
}

test "an uneven pool that mostly waits is still told if fewer threads would do" {
  pool = with_loads(steady(8, 1, running: 4, queued: 11, blocked: 80), [95, 0, 0, 0, 0, 0, 0, 0])
  expect words_for(pool).contains("if any thread can take any job, 2 would do.")
}

test "an uneven pool that gets no size gets no second size" {
  pool = Evidence { ..steady(8, 2, running: 60), runnable: 200, last_size: 1 }
  expect words_for(with_loads(pool, [60, 0, 0, 0])) == """
    Thread 1 was busy 60% of the time, and 3 of 4 had a quarter of that load or less.
    Spread the work before resizing.
    No size is suggested, since its threads may be queuing unseen. Try a shorter interval.
    """
}

test "an oversized pool is told its peak, and which waits look idle" {
  expect words_for(steady(300, 4, running: 100)) == """
    No more than 4 of its threads were seen busy at once.
    Threads that wait on a lock look idle, so rule that out first.
    Suggested size: 5, down from 300.
    """
  expect words_for(Evidence { ..steady(300, 4, running: 100), has_unseen_waits: true }).lines()[1]
    == "Threads that wait on a lock or the network look idle, so rule that out first."
}

test "a healthy pool whose threads come and go is told so, and keeps the most that it had" {
  expect words_for(Evidence { ..steady(4, 3, running: 200), largest: 9, threads_seen: 30 }) == """
    All or nearly all of its threads were busy in 0% of the samples.
    Threads came and went: 30 in all, at most 9 at once, and 4 when it was last seen.
    Suggested size: 9, the most that it had.
    """
}

test "a wide distribution is drawn in ranges" {
  bars = [
    Bar { value: 2, samples: 75 },
    Bar { value: 3, samples: 24 },
    Bar { value: 10, samples: 1 },
  ]
  expect chart(Evidence { ..steady(20, 10), busy_at_once: bars }) == [
    "      2-3 busy  ########################################    99",
    "      4-5 busy                                               0",
    "      6-7 busy                                               0",
    "      8-9 busy                                               0",
    "       10 busy  #                                            1",
  ]
}

test "a pool that never worked is told that no thread was ever seen busy" {
  expect words_for(steady(8, 0)).starts_with("None of its threads was ever seen busy.\n")
}

test "a pool that mostly waits and has already shrunk isn't told to shrink" {
  pool = Evidence { ..steady(4, 3, running: 1, queued: 2), smallest: 3, last_size: 3 }
  expect words_for(pool).ends_with("Suggested size: 3, as it was when last seen.")
}

test "a saturated pool that mostly waits is told why it isn't to grow" {
  pool = steady(16, 16, running: 70, queued: 90, blocked: 1440)
  expect words_for(pool)
    .ends_with("Suggested size: 16, since more threads would only queue for a processor.")
}

test "the samples in which a pool was away count toward how often it was full" {
  bars = [Bar { value: 0, samples: 25 }, Bar { value: 2, samples: 100 }]
  expect fullness(Evidence { ..steady(2, 2), busy_at_once: bars })
    .contains(" in 80% of the samples")
}

test "the second size is the diagnosis's own, for a pool whose size varied too" {
  pool = Evidence { ..steady(4, 1, running: 100), largest: 9 }
  expect words_for(with_loads(pool, [95, 5, 0, 0])).contains("any job, 2 would do.")
}

test "a pool on the network is told of its ends, its turnover, what was spare and a size to try" {
  expect words_for(Evidence { ..steady(8, 8, running: 10, network: 790), threads_seen: 9 }) == """
    All or nearly all of its threads were busy in 100% of the samples.
    They spent 98% of their busy time in network waits, on:
      100%  unknown
    Threads came and went: 9 in all, at most 8 at once, and 8 when it was last seen.
    The processors that it may use had 3.90 to spare.
    Suggested size: 8, as it is.
    If they await replies and the other end can take more, try 12.
    """
}

test "network waits are a part of a saturated pool's busy time, and follow its reasons" {
  expect words_for(steady(4, 4, blocked: 300, network: 100)).lines()[1..4] == [
    "They spent 75% of their busy time in uninterruptible waits, usually for a disk.",
    "They spent 25% of their busy time in network waits, on:",
    "  100%  unknown",
  ]
  expect not words_for(steady(4, 4, blocked: 200, network: 200)).contains("uninterruptible")
}

fn address(text: Str) -> OtherEnd { :address(addr.parse_endpoint(text) else panic("{text}")) }

test "the three most frequent ends are listed, with ties in byte order and shares rounded down" {
  other_ends = Map.of_pairs([
    (OtherEnd.unknown, 3),
    (address("9.0.0.1:80"), 3),
    (address("10.0.0.1:80"), 3),
    (OtherEnd.clients(8080), 24),
  ])
  expect network_lines(Evidence { ..steady(4, 4, network: 400), other_ends })[1..]
    == ["   72%  clients of port 8080", "    9%  10.0.0.1:80", "    9%  9.0.0.1:80"]
}

test "a pool whose only wait was in the first sample has no time to share out" {
  pool = Evidence { ..steady(4, 1), other_ends: Map.of_pairs([(address("[::1]:6379"), 1)]) }
  expect network_lines(pool)
    == ["They spent 0% of their busy time in network waits, on:", "  100%  [::1]:6379"]
}

// It had `usual` threads in 60 samples, and then `latest` in 40. All of them were always busy.
fn joined_late(
  usual: Size,
  latest: Size,
  running: Size,
  queued: Size,
  network: Size = 0,
) -> Evidence {
  Evidence {
    ..steady(usual, usual, running: running, queued: queued, network: network),
    largest: latest,
    last_size: latest,
    threads_seen: latest,
    busy_at_once: [Bar { value: usual, samples: 60 }, Bar { value: latest, samples: 40 }],
    most_busy: latest,
  }
}

test "a pool that hardly wants a processor keeps the threads that joined it late" {
  expect words_for(joined_late(16, 64, running: 1, queued: 4, network: 3515))
    .ends_with("\nSuggested size: 64, the most that it had.")
}

test "a pool that's held to its usual size is told that it has more now" {
  expect words_for(joined_late(4, 12, running: 400, queued: 320))
    .ends_with("\nSuggested size: 4, down from 12 when it was last seen.")
}

// A sample in which a pool is stopped gives its latest size, but doesn't count toward its largest.
test "no size is worded as growth if the pool had more when it was stopped" {
  expect words_for(Evidence { ..steady(4, 4, blocked: 400), last_size: 12 })
    .ends_with("\nSuggested size: 6, down from 12 when it was last seen.")
  expect words_for(Evidence { ..steady(4, 4, network: 400), last_size: 12 })
    .ends_with("\nSuggested size: 4, down from 12 when it was last seen.")
}

test "a pool that hardly wants a processor is healthy on a busy machine, as on an idle one" {
  pool = Evidence {
    ..steady(64, 38, running: 4, queued: 12, network: 5477),
    largest: 200,
    last_size: each(64, 200),
    threads_seen: 200,
    most_busy: 142,
  }

  expect outcome(pool, each(0, 90, 396, none))
    == "healthy. Suggested size: 200, the most that it had."
}

test "a pool that hardly wants a processor can be oversized" {
  pool = steady(200, 16, running: 4, queued: 12, network: 1584)
  expect outcome(pool) == "oversized. Suggested size: 20, down from 200."
}

test "a pool that hardly wants a processor can be unevenly loaded" {
  pool =
    with_loads(steady(8, 2, running: 3, queued: 12, network: 185), [100, 100, 0, 0, 0, 0, 0, 0])
  expect outcome(pool) == "unevenly loaded. Suggested size: 8, as it is."
  expect words_for(pool).contains("if any thread can take any job, 3 would do.")
}

test "a pool can be waiting for a processor once it wants one for a tenth of its busy time" {
  under = steady(20, 10, running: 30, queued: 60, network: 910)
  expect outcome(under) == "healthy. Suggested size: 20, as it is."

  by_totals = steady(20, 10, running: 40, queued: 60, network: 900)
  by_states = Evidence { ..steady(20, 10, running: 30, queued: 60, network: 800), runnable: 200 }
  pool = each(by_totals, by_states)
  expect outcome(pool) == "waiting for a processor. Suggested size: 19, down from 20."
}

test "an almost idle pool can be waiting for a processor, if that's all that it wants" {
  pool = steady(300, 6, running: 2, queued: 19)
  expect outcome(pool, 150) == "waiting for a processor. Suggested size: 300, as it is."
}

test "a saturated pool with none to spare is told that its largest size is the most that it had" {
  pool = Evidence {
    ..steady(4, 4, running: 100, blocked: 400),
    largest: 9,
    threads_seen: 9,
    busy_at_once: [Bar { value: 4, samples: 80 }, Bar { value: 9, samples: 20 }],
    most_busy: 9,
  }

  expect outcome(pool) == "saturated. Suggested size: 9, the most that it had."
}

test "a saturated pool that may be queuing unseen is told so, even if it mostly waits too" {
  pool = Evidence { ..steady(16, 16, running: 70, queued: 90, blocked: 1300), runnable: 300 }
  expect outcome(pool, 300)
    == "saturated. Suggested size: 16, since its threads may be queuing unseen. Try a shorter interval."
}

test "a pool on the network that may be queuing unseen is left as it is, with no size to try" {
  (running, idle, larger) = each((50, 300, none), (200, 200, some(12)))
  pool = Evidence { ..steady(8, 8, running: running, network: 600), runnable: 200 }
  expect outcome(pool, idle) == "waiting on the network. Suggested size: 8, as it is."
  expect diagnosed(pool, idle: idle).size_to_try == larger
}

test "a pool that mostly waits is held, even if its queue is too tiny to need more processors" {
  pool = Evidence {
    ..steady(300, 130, running: 60, queued: 70),
    largest: 400,
    last_size: 400,
    threads_seen: 400,
    busy_at_once: [Bar { value: 0, samples: 99 }, Bar { value: 130, samples: 1 }],
  }

  expect outcome(pool, 1500, available: 1600)
    == "healthy. Suggested size: 300, down from 400 when it was last seen."
}

test "an oversized pool that has shrunk is cut from its usual size, unless it's already there" {
  (latest, words) = each((5, "as it was when last seen"), (3, "down from 20"))
  pool = Evidence {
    ..steady(20, 4, running: 80),
    smallest: latest,
    last_size: latest,
    busy_at_once: [Bar { value: 0, samples: 80 }, Bar { value: 4, samples: 20 }],
  }

  expect outcome(pool, 320) == "oversized. Suggested size: 5, {words}."
}
