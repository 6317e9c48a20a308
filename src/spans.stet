// Finds the parts of a checkup over which each pool's spare processors are measured. They go from
// the first sample that it's in to the last, and leave out the intervals on both sides of one in
// which it's stopped. It came, went, stopped or resumed at some unknown time in those left out.
import ./idle { Reading }
import ./pools { Pools }
import ./processors { Hundredths }
import ./tally { Progress, is_stopped }

// The totals at one sample. `running` is the whole process's, in microseconds since the first.
pub data Mark { progress: Progress, running: Size, idle: Reading? }

// A run of samples that a pool is judged on.
pub data Stretch { first: Frozen<Mark>, last: Frozen<Mark> }

pub fn Stretch.elapsed(self) -> Int { @last.progress.elapsed - @first.progress.elapsed }

pub fn Stretch.running(self) -> Int { @last.running - @first.running }

// `current` is none while the pool is stopped.
type Span { earlier: List<Stretch> = [], current: Stretch? = none }

fn Span.extend_to(edit self, mark: Frozen<Mark>) {
  @current = Stretch { first: @current?.first else mark, last: mark }
}

fn Span.end_at(edit self, mark: Frozen<Mark>) {
  if @current.take() is some(stretch) { @earlier.push(Stretch { ..stretch, last: mark }) }
}

pub type Spans {
  by_pool: Map<Text, Span> = Map(),
  latest: Frozen<Mark>? = none,
  stopped: List<Text> = [],  // In the latest sample.
}

pub fn Spans.new() -> Spans { Spans {} }

// It doesn't visit every pool that there has been, since a server may keep making new names.
pub fn Spans.record(edit self, found: Pools, take mark: Mark) {
  now = Frozen.of(mark)

  // A pool that has gone is judged from here on, if it ever comes back.
  for pool in replace(edit @stopped, []) {
    if not found.has(pool) { @by_pool[pool].extend_to(now) }
  }

  for pool, members in found {
    edit span = @by_pool.get_or_insert(pool, Span {})
    if is_stopped(members) {
      if @latest is some(previous) { span.end_at(previous) }
      @stopped.push(pool)
    } else {
      span.extend_to(now)
    }
  }

  @latest = now
}

// Returns those of the pool's stretches that have more than one sample.
pub fn Spans.stretches_of(self, pool: Str) -> List<Stretch> {
  span = @by_pool.get(pool) else return []
  all = if span.current is some(stretch) { span.earlier + [stretch] } else { span.earlier }
  all.filter(stretch => stretch.first.progress.samples < stretch.last.progress.samples)
}

// Returns how many processors the whole server used on average during the pool's stretches, or none
// if they took no time.
pub fn Spans.used_during(self, pool: Str) -> Hundredths? {
  stretches = @stretches_of(pool)
  elapsed = stretches.sum(stretch => stretch.elapsed())
  if elapsed == 0 { none } else { stretches.sum(stretch => stretch.running()) * 100 / elapsed }
}
