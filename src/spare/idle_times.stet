// Measures how many processors were idle, whoever else was using the machine.
import io
import ../processors { Hundredths }
import ../thread { tick }

// How long each online processor had been idle, by its number.
pub data Reading { at: MonotonicTime, totals: Map<Int, Duration> }

// After "cpu0" come its ticks of user, nice, system, idle and iowait time, and some others.
fn parse_totals(text: [u8]) -> Map<Int, Duration>? {
  var totals = Map<Int, Duration>()
  for line in text.split('\n') {
    // The line for all of them together has no number.
    if not line.starts_with("cpu") or line.starts_with("cpu ") { continue }

    [name, _, _, _, idle, iowait, ..] = line.words().list() else return none
    number = try name[3..].parse_digits(10)
    totals[number] = tick * (try idle.parse_digits(10)) + tick * (try iowait.parse_digits(10))
  }

  if totals.is_empty() { none } else { totals }
}

// Returns none if /proc/stat is hidden, or isn't in the form that Linux writes.
pub fn read() -> Reading? {
  text = io.read("/proc/stat") catch _ { return none }
  Reading { at: Clock.monotonic(), totals: try parse_totals(text) }
}

// Returns microseconds, or none if the processor was offline at either reading.
fn idle_between(first: Reading, last: Reading, number: Int) -> Int? {
  ((try last.totals.get(number)) - (try first.totals.get(number))).micros()
}

// Returns how many of these processors were idle on average, between the readings of each pair.
// It's none if there are no processors, or no time passed.
pub fn average(periods: [(Reading, Reading)], processors: Set<Int>) -> Hundredths? {
  elapsed = periods.sum(((first, last)) => (last.at - first.at).micros())
  if elapsed <= 0 or processors.is_empty() { return none }

  var idle = 0
  for number in processors {
    total = periods.filter_map(((first, last)) => idle_between(first, last, number)).sum()

    // The totals are in whole ticks, so one can outrun the clock. And iowait can go down.
    idle += total.clamp(0, elapsed)
  }

  (idle * 100 + elapsed / 2) / elapsed
}
