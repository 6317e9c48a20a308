// Adds up samples as they're taken, so that a long checkup doesn't have to keep them.
import ./evidence { Evidence }
import ./history { busy_in, is_active, is_usual_size, latest_size, samples_of, was_matched }
import ./ledger { Ledger }
import ./patterns { Pattern, matches }
import ./pools { Naming, Pools }
import ./procfs { Sample }
import ./spare/idle_times { Reading }
import ./spare/spans { Mark, Spans }
import ./tally { Progress, Tally, adds_up, agrees, is_stopped, lists_each_wait, tally_pools }
import ./thread { Stat, Thread, ThreadId }

pub type Watch {
  pub readonly first: Stat,
  most_used: Duration,  // The process's highest total of running time.
  pub readonly progress: Progress = Progress {},
  naming: Naming,
  pub readonly unmatched: Set<Pattern>,  // Those that no thread has matched, in the order given.
  pub readonly ledger: Ledger,
  tallies: Map<Text, Tally> = Map(),
  pub readonly spans: Spans = Spans(),
  pub readonly history: ProofOnly<List<Pools>> = proof_only([]),  // The pools in each sample.
}
  claim @history.size == @progress.samples
  claim every sample in @history { pools.are_disjoint(sample) }
  claim every pool: Text { agrees(@tallies.get(pool), @history, pool) }
  claim every pool: Text { @tallies.has(pool) == @ledger.has_pool(pool) }
  claim identical(@spans.history, @history)
  claim @naming.process == @first
  claim every sample in @history {
    pools.follow_patterns(sample, @naming.patterns, @first.id.number)
  }

  // A pattern's pool never has a thread whose name, in that sample, doesn't match it.
  claim every sample in @history {
    every pool, members in sample {
      not @naming.patterns.has(pool) or members.all(member => matches(pool, member.name))
    }
  }

  // A pattern is unmatched just if no thread of any sample matched it.
  claim every pattern: Pattern {
    @unmatched.has(pattern)
      == (@naming.patterns.has(pattern) and not was_matched(@history, pattern))
  }

pub fn Watch.new(first: Sample, given: [Pattern] = [], take reading: Reading? = none) -> Watch {
  claim result.naming.patterns == given and result.first == first.process
  claim identical(result.history, [pools.discover(first.threads, result.naming)])

  // Whatever the clocks say, none of the time that's in the first sample is the checkup's.
  claim every thread in first.threads {
    result.ledger.accounts.get(thread.id) is some(account)
      and account.opening == thread.times
      and account.counted == thread.times
  }

  // Nor does the checkup begin any later than that sample shows.
  claim result.ledger.began >= first.uptime
  claim result.ledger.began == first.uptime
    or first.threads.any(thread => thread.id.started == result.ledger.began)

  // A container may have an uptime of its own, which is behind the clock that start times are on.
  newest = first.threads.map(thread => thread.id.started).max() else first.uptime
  var watch = Watch {
    first: first.process,
    most_used: first.process.used,
    naming: Naming(first.process, given),
    unmatched: Set.of(given),
    ledger: Ledger(max(first.uptime, newest)),
  }

  _ = watch.record(first, 0, reading)
  watch
}

// Adds a sample that was taken `interval` microseconds after the one before, and returns its pools.
// The idle times were read just before it.
pub fn Watch.record(
  edit self,
  sample: Sample,
  interval: Size,
  take reading: Reading? = none,
) -> Pools {
  claim @ledger.began == (old @ledger).began
  claim @naming.patterns == (old @naming).patterns and @first == old @first
  claim identical(@history, old @history + [pools.discover(sample.threads, @naming)])
  claim identical(result, pools.discover(sample.threads, @naming))

  // Each thread of the sample is charged once, to the pool that it's in. No other thread is.
  claim every pool, members in pools.discover(sample.threads, @naming) {
    every member in members {
      @ledger.has_charged_once(old @ledger, pool, member, time_watched(members, interval))
    }
  }

  claim every id: ThreadId {
    sample.threads.any(thread => thread.id == id)
      or identical(@ledger.accounts.get(id), (old @ledger).accounts.get(id))
  }

  @most_used = max(@most_used, sample.process.used)
  running = @process_running()
  @naming.learn(sample.threads)
  found = pools.discover(sample.threads, @naming)

  // A match counts even if the thread is in another pool.
  @unmatched.retain(pattern => not sample.threads.any(thread => matches(pattern, thread.name)))

  before = @progress
  @progress = Progress { samples: before.samples + 1, elapsed: before.elapsed + interval }
  @spans.record(found, Mark { progress: @progress, running, reading })
  charge_pools(edit @ledger, found, interval)
  tally_pools(edit @tallies, found, before, @progress, interval, @history)
  @history = proof_only(@history + [found])
  found
}

spec fn time_watched(members: [Thread], interval: Size) -> Size {
  if is_active(members) { interval } else { 0 }
}

fn charge_pools(edit ledger: Ledger, found: Pools, interval: Size) {
  proved require pools.are_disjoint(found)
  claim ledger.began == (old ledger).began
  claim every pool, members in found {
    every member in members {
      ledger.has_charged_once(old ledger, pool, member, time_watched(members, interval))
    }
  }

  claim every id: ThreadId {
    (any _, members in found { members.any(member => member.id == id) })
      or identical(ledger.accounts.get(id), (old ledger).accounts.get(id))
  }

  claim every pool: Text {
    ledger.has_pool(pool)
      == ((old ledger).has_pool(pool) or (found.get(pool) is some(members) and members.size > 0))
  }

  for pool, members in found {
    invariant every name: Text {
      ledger.has_pool(name)
        == ((old ledger).has_pool(name)
          or (not _rest.has(name) and found.get(name) is some(others) and others.size > 0))
    }

    invariant every done, others in found {
      _rest.has(done) or every member in others {
        ledger.has_charged_once(old ledger, done, member, time_watched(others, interval))
      }
    }

    invariant every id: ThreadId {
      (any done, others in found {
        not _rest.has(done) and others.any(member => member.id == id)
      }) or identical(ledger.accounts.get(id), (old ledger).accounts.get(id))
    }

    ledger.charge_all(pool, members, if is_stopped(members) { 0 } else { interval })
  }
}

// The whole process's running time in microseconds, including threads that no sample caught.
pub fn Watch.process_running(self) -> Size { (@most_used - @first.used).micros() }

pub fn Watch.evidence_by_pool(self) -> Map<Text, Evidence> {
  // A pool has the shares that threads gave to it, and no others.
  claim every pool, evidence in result { adds_up(evidence, @ledger.members_of(pool)) }

  // The main thread is known by its number, and not by its name.
  claim every pool, evidence in result {
    evidence.is_main == @ledger.members_of(pool).any(member => member.number == @first.id.number)
  }

  // Its samples are just those that it was in, and wasn't stopped.
  claim every pool, evidence in result { evidence.samples == samples_of(@history, pool) }

  // Its usual size is the median of those.
  claim every pool, evidence in result {
    evidence.samples == 0 or is_usual_size(@history, pool, evidence.size)
  }

  // Its latest size is the real one, and no sample had more of its members busy than its peak.
  claim every pool, evidence in result { evidence.last_size == latest_size(@history, pool) }
  claim every pool, evidence in result {
    every sample in @history { busy_in(sample, pool) <= evidence.most_busy }
  }

  claim every pool, evidence in result { lists_each_wait(evidence.other_ends, @history, pool) }

  // Every pool that was given a share is there.
  claim every pool: Text { result.has(pool) == @ledger.has_pool(pool) }

  members = @ledger.members_by_pool()
  var found = Map<Text, Evidence>()
  for pool, tally in @tallies {
    found[pool] = tally.evidence(members[pool], @first.id.number)
  }

  found
}
