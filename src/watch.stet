// Adds up samples as they're taken, so that a long checkup doesn't have to keep them.
import ./evidence { Evidence, Load }
import ./ledger { Ledger, Member }
import ./occupancy { Headcount, Occupancy }
import ./pools { Naming, Pools }
import ./procfs { Sample }
import ./thread { Stat, Thread, ThreadId }

// How far a checkup has come. `elapsed` is in microseconds since its first sample.
pub data Progress { samples: Size = 0, elapsed: Size = 0 }

data Tally {
  occupancy: Occupancy = Occupancy(),
  watched: Size = 0,
  last_size: Size = 0,
  last_seen: Progress,
}

pub type Watch {
  pub readonly first: Stat,
  latest: Stat,
  pub readonly progress: Progress = Progress {},
  naming: Naming,
  ledger: Ledger,
  tallies: Map<Text, Tally> = Map(),
  pub readonly history: ProofOnly<List<Pools>> = proof_only([]),  // The pools in each sample.
}
  claim @history.size == @progress.samples
  claim every pool: Text { agrees(@tallies.get(pool), @history, pool) }
  claim every pool: Text { @tallies.has(pool) == @ledger.has_pool(pool) }

// Counts the samples in which the pool had a member that wasn't stopped.
pub spec fn samples_of(history: [Pools], pool: Str) -> Int {
  history.count(sample => sample.get(pool) is some(members) and is_active(members))
}

// Counts those of them in which it had fewer than `limit` members.
pub spec fn samples_below(history: [Pools], pool: Str, limit: Int) -> Int {
  history.count(
    sample => sample.get(pool) is some(members) and is_active(members) and members.size < limit
  )
}

// It had fewer members in less than half of its samples, and more in no more than half.
pub spec fn is_usual_size(history: [Pools], pool: Str, size: Int) -> Bool {
  2 * samples_below(history, pool, size)
    < samples_of(history, pool)
    <= 2 * samples_below(history, pool, size + 1)
}

// The pool's size in the last sample that it was in, or 0 if it was in none.
pub spec fn latest_size(history: [Pools], pool: Str) -> Int {
  last = history.last() else return 0
  if last.get(pool) is some(members) {
    members.size
  } else {
    latest_size(history[..history.size - 1], pool)
  }
}

pub spec fn busy_in(sample: Pools, pool: Str) -> Int {
  members = sample.get(pool) else return 0
  members.count(member => member.state is :runnable | :blocked)
}

spec fn agrees(tally: Tally?, history: [Pools], pool: Str) -> Bool {
  kept = tally else return every sample in history { not sample.has(pool) }
  kept.occupancy.samples_present() == samples_of(history, pool)
    and (every limit: Int {
      kept.occupancy.samples_below(limit) == samples_below(history, pool, limit)
    })
    and kept.last_size == latest_size(history, pool)
    and every sample in history {
      busy_in(sample, pool) == 0 or kept.occupancy.has_reached(busy_in(sample, pool))
    }
}

pub fn Watch.new(first: Sample) -> Watch {
  claim result.history.size == 1

  var watch = Watch {
    first: first.process,
    latest: first.process,
    naming: Naming(first.process),
    ledger: Ledger(first.uptime),
  }

  watch.record(first, 0)
  watch
}

// Adds a sample that was taken `interval` microseconds after the one before.
pub fn Watch.record(edit self, sample: Sample, interval: Size) {
  claim identical(@history, old @history + [pools.discover(sample.threads, @naming)])

  // Each thread of the sample is charged once, to the pool that it's in. No other thread is.
  claim every pool, members in pools.discover(sample.threads, @naming) {
    every member in members {
      @ledger.has_charged_once(old @ledger, pool, member, time_watched(members, interval))
    }
  }

  claim every id: ThreadId {
    sample.threads.any(thread => thread.id == id)
      or identical(@ledger.accounts.get(id), (old @ledger).accounts.get(id))
  }

  @latest = sample.process
  @naming.learn(sample.threads)
  found = pools.discover(sample.threads, @naming)

  before = @progress
  @progress = Progress { samples: before.samples + 1, elapsed: before.elapsed + interval }
  charge_pools(edit @ledger, found, interval)
  tally_pools(edit @tallies, found, before, @progress, interval, @history)
  @history = proof_only(@history + [found])
}

// A stopped pool would look idle, but it says nothing about how much work there is.
fn is_stopped(members: [Thread]) -> Bool { members.all(member => member.state is :stopped) }

spec fn is_active(members: [Thread]) -> Bool {
  any member in members { member.state is not :stopped }
}

spec fn time_watched(members: [Thread], interval: Size) -> Size {
  if is_active(members) { interval } else { 0 }
}

fn charge_pools(edit ledger: Ledger, found: Pools, interval: Size) {
  proved require pools.are_disjoint(found)
  claim every pool, members in found {
    every member in members {
      ledger.has_charged_once(old ledger, pool, member, time_watched(members, interval))
    }
  }

  claim every id: ThreadId {
    (any _, members in found { members.any(member => member.id == id) })
      or identical(ledger.accounts.get(id), (old ledger).accounts.get(id))
  }

  claim every pool: Text {
    ledger.has_pool(pool)
      == ((old ledger).has_pool(pool) or (found.get(pool) is some(members) and members.size > 0))
  }

  for pool, members in found {
    invariant every name: Text {
      ledger.has_pool(name)
        == ((old ledger).has_pool(name)
          or (not _rest.has(name) and found.get(name) is some(others) and others.size > 0))
    }

    invariant ledger.began == (old ledger).began
    invariant every done, others in found {
      _rest.has(done) or every member in others {
        ledger.has_charged_once(old ledger, done, member, time_watched(others, interval))
      }
    }

    invariant every id: ThreadId {
      (any done, others in found {
        not _rest.has(done) and others.any(member => member.id == id)
      }) or identical(ledger.accounts.get(id), (old ledger).accounts.get(id))
    }

    ledger.charge_all(pool, members, if is_stopped(members) { 0 } else { interval })
  }
}

fn tally_pools(
  edit tallies: Map<Text, Tally>,
  found: Pools,
  before: Progress,
  after: Progress,
  interval: Size,
  history: ProofOnly<List<Pools>>,
) {
  proved require every pool: Text { agrees(tallies.get(pool), history, pool) }
  claim every pool: Text { agrees(tallies.get(pool), history + [found], pool) }
  claim every pool: Text {
    tallies.has(pool) == ((old tallies).has(pool) or found.has(pool))
  }

  for pool, members in found {
    invariant every name: Text {
      agrees(tallies.get(name), if _rest.has(name) { history } else { history + [found] }, name)
    }

    edit tally = tallies.get_or_insert(pool, Tally { last_seen: before })
    tally.add_absence(before)
    if not is_stopped(members) { tally.add_sample(members, interval) }
    tally.last_size = members.size
    tally.last_seen = after
  }
}

// The whole process's running time in microseconds, including threads that no sample caught.
pub fn Watch.process_running(self) -> Size { (@latest.used - @first.used).micros() }

// A pool that went away and came back was idle meanwhile.
fn Tally.add_absence(edit self, until: Progress) {
  @occupancy.add(Headcount { members: 0, busy: 0 }, until.samples - @last_seen.samples)
  @watched += until.elapsed - @last_seen.elapsed
}

fn Tally.add_sample(edit self, members: [Thread], interval: Size) {
  busy = members.count(member => member.state.is_busy())
  @occupancy.add(Headcount { members: members.size, busy })
  @watched += interval
}

// A member that only passed through had too few jobs to be compared with the others.
fn loads(members: [Member], watched: Size) -> List<Load> {
  var found = List<Load>()
  for member in members {
    share = member.share
    if share.watched == 0 or share.watched * 2 < watched { continue }
    percent = (share.running + share.queued + share.blocked) * 100 / share.watched
    found.push(Load { thread: member.number, percent })
  }

  found.sorted_by(load => (-load.percent, load.thread))
}

spec fn adds_up(pool: Evidence, members: [Member]) -> Bool {
  pool.threads_seen == members.size
    and pool.running == members.sum(member => member.share.running)
    and pool.queued == members.sum(member => member.share.queued)
    and pool.runnable == members.sum(member => member.share.runnable)
    and pool.blocked == members.sum(member => member.share.blocked)
}

fn Tally.evidence(self, members: [Member]) -> Evidence {
  claim adds_up(result, members)
  claim result.samples == @occupancy.samples_present() and result.last_size == @last_size
  claim if result.samples > 0 {
    2 * @occupancy.samples_below(result.size)
      < result.samples
      <= 2 * @occupancy.samples_below(result.size + 1)
  }

  claim every busy: Size {
    if @occupancy.has_reached(busy) { busy <= result.most_busy }
  }

  // Both are empty if the pool was stopped in every sample.
  sizes = @occupancy.sizes()
  busy_at_once = @occupancy.busy_at_once()

  Evidence {
    samples: sizes.sum(bar => bar.samples),
    watched: @watched,
    size: occupancy.median(sizes) else @last_size,
    smallest: sizes.first()?.value else @last_size,
    largest: sizes.last()?.value else @last_size,
    last_size: @last_size,
    threads_seen: members.size,
    busy_at_once,
    most_busy: busy_at_once.last()?.value else 0,
    full_samples: @occupancy.count(headcount => headcount.is_full()),
    running: members.sum(member => member.share.running),
    queued: members.sum(member => member.share.queued),
    runnable: members.sum(member => member.share.runnable),
    blocked: members.sum(member => member.share.blocked),
    loads: loads(members, @watched),
  }
}

pub fn Watch.evidence_by_pool(self) -> Map<Text, Evidence> {
  // A pool has the shares that threads gave to it, and no others.
  claim every pool, evidence in result { adds_up(evidence, @ledger.members_of(pool)) }

  // Its samples are just those that it was in, and wasn't stopped.
  claim every pool, evidence in result { evidence.samples == samples_of(@history, pool) }

  // Its usual size is the median of those.
  claim every pool, evidence in result {
    evidence.samples == 0 or is_usual_size(@history, pool, evidence.size)
  }

  // Its latest size is the real one, and no sample had more of its members busy than its peak.
  claim every pool, evidence in result { evidence.last_size == latest_size(@history, pool) }
  claim every pool, evidence in result {
    every sample in @history { busy_in(sample, pool) <= evidence.most_busy }
  }

  // Every pool that was given a share is there.
  claim every pool: Text { result.has(pool) == @ledger.has_pool(pool) }

  members = @ledger.members_by_pool()
  var found = Map<Text, Evidence>()
  for pool, tally in @tallies { found[pool] = tally.evidence(members[pool]) }
  found
}
