// Keeps each pool's headcounts, and turns them and its members' shares into evidence.
part proofs/tallies

import ./evidence { Evidence, Load }
import ./history {
  busy_in, is_active, latest_size, samples_below, samples_of, network_waits, waits_on,
}
import ./ledger { Member }
import ./occupancy { Headcount, Occupancy }
import ./pools { Pools }
import ./thread { OtherEnd, Thread }

// How far a checkup has come. `elapsed` is in microseconds since its first sample.
pub data Progress { samples: Size = 0, elapsed: Size = 0 }

pub type Tally {
  pub readonly occupancy: Occupancy = Occupancy(),
  watched: Size = 0,
  pub readonly other_ends: Map<OtherEnd, Int> = Map(),
  pub readonly has_unseen_waits: Bool = false,
  pub readonly last_size: Size = 0,
  last_seen: Progress,
}

// Says that the tally is the right one for the pool after these samples.
pub spec fn agrees(tally: Tally?, history: [Pools], pool: Str) -> Bool {
  kept = tally else return every sample in history { not sample.has(pool) }
  kept.occupancy.samples_present() == samples_of(history, pool)
    and (every limit: Int {
      kept.occupancy.samples_below(limit) == samples_below(history, pool, limit)
    })
    and lists_each_wait(kept.other_ends, history, pool)
    and kept.last_size == latest_size(history, pool)
    and every sample in history {
      busy_in(sample, pool) == 0 or kept.occupancy.has_reached(busy_in(sample, pool))
    }
}

// Says that each of the pool's network waits is counted once, under its own other end.
pub spec fn lists_each_wait(other_ends: Map<OtherEnd, Int>, history: [Pools], pool: Str) -> Bool {
  other_ends.values().sum() == network_waits(history, pool)
    and every end: OtherEnd { (other_ends.get(end) else 0) == waits_on(history, pool, end) }
}

// A stopped pool would look idle, but it says nothing about how much work there is.
pub fn is_stopped(members: [Thread]) -> Bool { members.all(member => member.state is :stopped) }

pub fn tally_pools(
  edit tallies: Map<Text, Tally>,
  found: Pools,
  before: Progress,
  after: Progress,
  interval: Size,
  history: ProofOnly<List<Pools>>,
) {
  proved require every pool: Text { agrees(tallies.get(pool), history, pool) }
  claim every pool: Text { agrees(tallies.get(pool), history + [found], pool) }
  claim every pool: Text {
    tallies.has(pool) == ((old tallies).has(pool) or found.has(pool))
  }

  prove every pool: Text {
    found.has(pool) or agrees(tallies.get(pool), history + [found], pool)
  } by {
    absence_changes_nothing(tallies.get(pool), history, found, pool)
  }

  for pool, members in found {
    invariant every name: Text {
      agrees(tallies.get(name), if _rest.has(name) { history } else { history + [found] }, name)
    }

    invariant every name: Text {
      tallies.has(name) == ((old tallies).has(name) or (found.has(name) and not _rest.has(name)))
    }

    proof starts_empty(tallies.get(pool), history, pool, before)
    edit tally = tallies.get_or_insert(pool, Tally { last_seen: before })
    spec was = tally
    tally.record(members, before, after, interval)
    proof stays_right(was, tally, history, found, pool)
  }
}

fn Tally.record(edit self, members: [Thread], before: Progress, after: Progress, interval: Size) {
  claim has_added(old self, self, members)

  @add_absence(before)
  if not is_stopped(members) { @add_sample(members, interval) }
  count_waits(edit @other_ends, members)
  @last_size = members.size
  @last_seen = after
}

// A pool that went away and came back was idle meanwhile.
fn Tally.add_absence(edit self, until: Progress) {
  @occupancy.add(Headcount { members: 0, busy: 0 }, until.samples - @last_seen.samples)
  @watched += until.elapsed - @last_seen.elapsed
}

fn Tally.add_sample(edit self, members: [Thread], interval: Size) {
  busy = members.count(member => member.state.is_busy())
  @occupancy.add(Headcount { members: members.size, busy })
  @watched += interval
  if members.any(member => member.state is :unseen) { @has_unseen_waits = true }
}

fn count_waits(edit other_ends: Map<OtherEnd, Int>, members: [Thread]) {
  claim has_added_waits(old other_ends, other_ends, members)

  for member in members {
    if member.state is :on_network(end) { other_ends.get_or_insert(end, 0) += 1 }
  }
}

// A member that only passed through had too few jobs to be compared with the others.
fn loads(members: [Member], watched: Size) -> List<Load> {
  var found = List<Load>()
  for member in members {
    share = member.share
    if share.watched == 0 or share.watched * 2 < watched { continue }

    // The blocked and network times are estimates, so they can overlap the time that was measured.
    busy = share.running + share.queued + share.blocked + share.network
    percent = min(busy * 100 / share.watched, 100)
    found.push(Load { thread: member.number, percent })
  }

  found.sorted_by(load => (-load.percent, load.thread))
}

pub spec fn adds_up(pool: Evidence, members: [Member]) -> Bool {
  pool.threads_seen == members.size
    and pool.running == members.sum(member => member.share.running)
    and pool.queued == members.sum(member => member.share.queued)
    and pool.runnable == members.sum(member => member.share.runnable)
    and pool.blocked == members.sum(member => member.share.blocked)
    and pool.network == members.sum(member => member.share.network)
}

pub fn Tally.evidence(self, members: [Member], main_thread: Int) -> Evidence {
  claim adds_up(result, members)
  claim identical(result.other_ends, @other_ends)
  claim result.is_main == members.any(member => member.number == main_thread)
  claim result.samples == @occupancy.samples_present() and result.last_size == @last_size
  claim if result.samples > 0 {
    2 * @occupancy.samples_below(result.size)
      < result.samples
      <= 2 * @occupancy.samples_below(result.size + 1)
  }

  claim every busy: Size {
    if @occupancy.has_reached(busy) { busy <= result.most_busy }
  }

  // Both are empty if the pool was stopped in every sample.
  sizes = @occupancy.sizes()
  busy_at_once = @occupancy.busy_at_once()

  Evidence {
    is_main: members.any(member => member.number == main_thread),
    samples: sizes.sum(bar => bar.samples),
    watched: @watched,
    size: occupancy.median(sizes) else @last_size,
    smallest: sizes.first()?.value else @last_size,
    largest: sizes.last()?.value else @last_size,
    last_size: @last_size,
    threads_seen: members.size,
    busy_at_once,
    most_busy: busy_at_once.last()?.value else 0,
    full_samples: @occupancy.count(headcount => headcount.is_full()),
    other_ends: @other_ends,
    has_unseen_waits: @has_unseen_waits,
    running: members.sum(member => member.share.running),
    queued: members.sum(member => member.share.queued),
    runnable: members.sum(member => member.share.runnable),
    blocked: members.sum(member => member.share.blocked),
    network: members.sum(member => member.share.network),
    loads: loads(members, @watched),
  }
}
