import ../thread { State, Thread, ThreadId, Times }

type Presence = away | active | stopped

fn members(presence: Presence) -> List<Thread> {
  id = ThreadId { number: 2, started: 0s }
  state = if presence is :stopped { State.stopped } else { :runnable }
  [Thread { id, name: [], state, times: Times {} }]
}

// Each round has what the pools "0" and "1" do in a sample, and how long the server ran before it.
fn spans_of(rounds: [([Presence; 2], u8)]) -> Spans {
  var spans = Spans(), running = 0
  for at, (pools, ran) in rounds {
    var found = Pools()
    for pool, presence in pools {
      if presence is not :away { found["{pool}"] = members(presence) }
    }

    running += ran
    progress = Progress { samples: at + 1, elapsed: 100 * at }
    spans.record(found, Mark { progress, running, reading: none })
  }

  spans
}

fn is_judged(samples: [Presence], at: Int) -> Bool {
  samples[at] is not :stopped
    and samples[..=at].any(presence => presence is not :away)
    and samples[at..].any(presence => presence is not :away)
}

test "an interval counts just if the pool is judged at both of its ends" (
  rounds: List<([Presence; 2], u8)>,
) {
  spans = spans_of(rounds)
  for pool in 0..2 {
    samples = rounds.map(round => round.0[pool])
    var expected = List<Int>(), found = List<Int>()
    for at in 1..samples.size {
      if is_judged(samples, at - 1) and is_judged(samples, at) { expected.push(at) }
    }

    for stretch in spans.stretches_of("{pool}") {
      for at in stretch.first.progress.samples..stretch.last.progress.samples { found.push(at) }
    }

    expect found == expected
    ran = expected.sum(at => Int(rounds[at].1))
    expect spans.used_during("{pool}")
      == if expected.is_empty() { none } else { ran / expected.size }
  }
}
