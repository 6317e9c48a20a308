// Finds the parts of a checkup over which each pool's spare processors are measured. They go from
// the first sample that it's in to the last, and leave out the intervals on both sides of one in
// which it's stopped. It came, went, stopped or resumed at some unknown time in those left out.
part proofs/stretches

import ../history { is_stopped_in }
import ../pools { Pools }
import ../processors { Hundredths }
import ../tally { Progress, is_stopped }
import ./idle_times { Reading }

// The totals at one sample. `running` is the whole process's, in microseconds since the first.
pub data Mark { progress: Progress, running: Size, reading: Reading? }

// A run of samples that a pool is judged on.
pub data Stretch { first: Frozen<Mark>, last: Frozen<Mark> }

pub fn Stretch.elapsed(self) -> Int { @last.progress.elapsed - @first.progress.elapsed }

pub fn Stretch.running(self) -> Int { @last.running - @first.running }

// The pool was there by the stretch's first sample, and wasn't stopped in any. Unless it takes no
// time, the pool hadn't gone for good before its last.
pub spec fn is_within_judged(stretch: Stretch, history: [Pools], pool: Str) -> Bool {
  (first, last) = (stretch.first.progress.samples - 1, stretch.last.progress.samples - 1)
  0 <= first <= last < history.size
    and (any at in 0..first + 1 { history[at].has(pool) })
    and (first == last or any at in last..history.size { history[at].has(pool) })
    and every at in first..last + 1 { not is_stopped_in(history[at], pool) }
}

// `current` is none while the pool is stopped.
type Span { earlier: List<Stretch> = [], current: Stretch? = none }

fn Span.extend_to(edit self, mark: Frozen<Mark>) {
  @current = Stretch { first: @current?.first else mark, last: mark }
}

fn Span.end_at(edit self, mark: Frozen<Mark>) {
  if @current.take() is some(stretch) { @earlier.push(Stretch { ..stretch, last: mark }) }
}

pub type Spans {
  by_pool: Map<Text, Span> = Map(),
  latest: Frozen<Mark>? = none,
  stopped: List<Text> = [],  // In the latest sample.
  pub readonly history: ProofOnly<List<Pools>> = proof_only([]),
}
  claim @history.size == (@latest?.progress.samples else 0)
  claim every pool, span in @by_pool { is_sound(span, @history, pool) }

pub fn Spans.new() -> Spans { Spans {} }

// It doesn't visit every pool that there has been, since a server may keep making new names.
pub fn Spans.record(edit self, found: Pools, take mark: Mark) {
  proved require mark.progress.samples == @history.size + 1
  claim identical(@history, old @history + [found])

  now = Frozen.of(mark)
  prove every pool, span in @by_pool {
    found.has(pool) or is_sound(span, @history + [found], pool)
  } by {
    absence_changes_nothing(span, @history, found, pool)
  }

  // A pool that has gone is judged from here on, if it ever comes back.
  for pool in replace(edit @stopped, []) {
    if not found.has(pool) { @by_pool[pool].current = Stretch { first: now, last: now } }
  }

  for pool, members in found {
    invariant every name, span in @by_pool {
      is_sound(span, if _rest.has(name) { @history } else { @history + [found] }, name)
    }

    edit span = @by_pool.get_or_insert(pool, Span {})
    if is_stopped(members) {
      if @latest is some(previous) { span.end_at(previous) }
      @stopped.push(pool)
    } else {
      span.extend_to(now)
    }
  }

  @latest = now
  @history = proof_only(@history + [found])
}

// Returns those of the pool's stretches that have more than one sample.
pub fn Spans.stretches_of(self, pool: Str) -> List<Stretch> {
  claim every stretch in result { is_within_judged(stretch, @history, pool) }

  span = @by_pool.get(pool) else return []
  all = if span.current is some(stretch) { span.earlier + [stretch] } else { span.earlier }
  all.filter(stretch => stretch.first.progress.samples < stretch.last.progress.samples)
}

// Returns how many processors the whole server used on average during the pool's stretches, or none
// if they took no time.
pub fn Spans.used_during(self, pool: Str) -> Hundredths? {
  stretches = @stretches_of(pool)
  elapsed = stretches.sum(stretch => stretch.elapsed())
  if elapsed == 0 { none } else { stretches.sum(stretch => stretch.running()) * 100 / elapsed }
}
