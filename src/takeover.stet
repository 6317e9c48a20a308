// When a thread other than the main one calls exec, Linux ends all the others, and gives it the
// main thread's number and start time. It keeps its own totals, which have been counted already, so
// it mustn't be charged to the old main thread's account.
import ./ledger { Ledger }
import ./procfs { Sample }
import ./thread { Thread, ThreadId, Times, tick }

fn is_main(thread: Thread, sample: Sample) -> Bool { thread.id.number == sample.process.id.number }

fn main_thread(sample: Sample) -> Thread? {
  sample.threads.first_where(thread => is_main(thread, sample))
}

fn has_fallen(before: Times, after: Times) -> Bool {
  after.running < before.running or after.queued < before.queued
}

// Says that the main thread's new totals could be `other`'s, and that some of what they grew by
// would then have been counted already.
fn could_repeat(other: Thread, before: Times, after: Times, ledger: Ledger) -> Bool {
  counted = ledger.accounts[other.id].counted
  not has_fallen(other.times, after)
    and (min(counted.running, after.running) > before.running
      or min(counted.queued, after.queued) > before.queued)
}

// The totals can't always tell. A false alarm only costs the main thread one interval of its time.
fn may_be_takeover(
  previous: Sample,
  sample: Sample,
  after: Times,
  interval: Size,
  ledger: Ledger,
) -> Bool {
  before = (main_thread(previous) else return true).times
  if has_fallen(before, after) { return true }

  others = previous.threads.filter(thread => not is_main(thread, previous))
  living = Set.of(sample.threads.map(thread => thread.id))
  if others.is_empty() or others.any(other => living.has(other.id)) { return false }

  // A running total can be up to a tick behind, so it may grow by that much more than the clock.
  after.running - before.running > interval + tick.micros()
    or others.any(other => could_repeat(other, before, after, ledger))
}

spec fn unmarked(thread: Thread) -> Thread {
  Thread { ..thread, id: ThreadId { ..thread.id, taken_over: none } }
}

// Returns the sample, with the time of the latest takeover in its main thread's identity.
// `previous` is what this returned `interval` microseconds earlier, and the ledger has been charged
// for it.
pub fn marked(take sample: Sample, previous: Sample, interval: Size, ledger: Ledger) -> Sample {
  // Every thread is kept, as it was read.
  claim every reading in (old sample).threads {
    result.threads.any(thread => thread.id.number == reading.id.number)
  }

  claim every thread in result.threads {
    (old sample).threads.any(reading => unmarked(reading) == unmarked(thread))
  }

  leader = main_thread(sample) else return sample
  taken_over = if may_be_takeover(previous, sample, leader.times, interval, ledger) {
    sample.uptime
  } else {
    main_thread(previous)?.id.taken_over
  }

  if taken_over is none { return sample }

  var threads = copy sample.threads
  for edit thread in threads {
    if is_main(thread, sample) { thread.id.taken_over = taken_over }
  }

  Sample(sample.uptime, sample.process, threads)
}
