// When a thread other than the main one calls exec, Linux ends all the others, and gives it the
// main thread's number and start time. It keeps its own totals, which have been counted already, so
// it mustn't be charged to the old main thread's account.
import ./procfs { Sample }
import ./thread { Thread, ThreadId, tick }

fn is_main(thread: Thread, sample: Sample) -> Bool { thread.id.number == sample.process.id.number }

fn main_thread(sample: Sample) -> Thread? {
  sample.threads.first_where(thread => is_main(thread, sample))
}

// A running total can be up to a tick behind, so it may grow by that much more than the clock did.
fn could_be_same(before: Thread, after: Thread, interval: Size) -> Bool {
  ran = after.times.running - before.times.running
  0 <= ran <= interval + tick.micros() and after.times.queued >= before.times.queued
}

// Says that there were threads besides the main one, and that none of them is left.
fn others_ended(previous: Sample, sample: Sample) -> Bool {
  others = Set.of(previous.threads.filter(one => not is_main(one, previous)).map(one => one.id))
  not others.is_empty() and not sample.threads.any(thread => others.has(thread.id))
}

spec fn unmarked(thread: Thread) -> Thread {
  Thread { ..thread, id: ThreadId { ..thread.id, taken_over: none } }
}

// Returns the sample, with the time of the latest takeover in its main thread's identity.
// `previous` is what this returned `interval` microseconds earlier.
pub fn marked(take sample: Sample, previous: Sample, interval: Size) -> Sample {
  // Every thread is kept, as it was read.
  claim every reading in (old sample).threads {
    result.threads.any(thread => thread.id.number == reading.id.number)
  }

  claim every thread in result.threads {
    (old sample).threads.any(reading => unmarked(reading) == unmarked(thread))
  }

  leader = main_thread(sample) else return sample
  taken_over = match main_thread(previous) {
    some(before) if could_be_same(before, leader, interval) or not others_ended(previous, sample) =>
      before.id.taken_over
    else => sample.uptime
  }

  if taken_over is none { return sample }

  var threads = copy sample.threads
  for edit thread in threads {
    if is_main(thread, sample) { thread.id.taken_over = taken_over }
  }

  Sample(sample.uptime, sample.process, threads)
}
