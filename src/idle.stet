// Measures how many processors were idle, whoever else was using the machine.
import io
import ./processors { Hundredths }
import ./thread { tick }

// How long each online processor had been idle, by its number.
pub data Reading { at: MonotonicTime, totals: Map<Int, Duration> }

// After "cpu0" come its ticks of user, nice, system, idle and iowait time, and some others.
fn parse_totals(text: [u8]) -> Map<Int, Duration>? {
  var totals = Map<Int, Duration>()
  for line in text.split('\n') {
    // The line for all of them together has no number.
    if not line.starts_with("cpu") or line.starts_with("cpu ") { continue }

    [name, _, _, _, idle, iowait, ..] = line.words().list() else return none
    number = try name[3..].parse_digits(10)
    totals[number] = tick * (try idle.parse_digits(10)) + tick * (try iowait.parse_digits(10))
  }

  if totals.is_empty() { none } else { totals }
}

// Returns none if /proc/stat is hidden, or isn't in the form that Linux writes.
pub fn read() -> Reading? {
  text = io.read("/proc/stat") catch _ { return none }
  Reading { at: Clock.monotonic(), totals: try parse_totals(text) }
}

// Returns how many of these processors were idle on average, or none if the readings don't say.
pub fn average(first: Reading, last: Reading, processors: Set<Int>) -> Hundredths? {
  elapsed = (last.at - first.at).micros()
  if elapsed <= 0 or processors.is_empty() { return none }

  var idle = 0
  for number in processors {
    before = try first.totals.get(number)
    after = last.totals.get(number) else continue  // It has gone offline.

    // The totals are in whole ticks, so one can outrun the clock. And iowait can go down.
    idle += (after - before).micros().clamp(0, elapsed)
  }

  (idle * 100 + elapsed / 2) / elapsed
}
