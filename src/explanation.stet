// Says what a diagnosis rests on, and what to do about it.
import ./diagnosis { Diagnosis, Obstacle }
import ./evidence { Evidence }
import ./processors { decimal }

const max_chart_rows = 8
const chart_width = 40
const max_other_ends = 3

// It rounds down, so that 100% means all.
fn percent(part: Int, whole: Int) -> Text { "{part * 100 / whole}%" }

fn waiting_reasons(pool: Evidence) -> List<Text> {
  queued = percent(pool.queued, pool.running + pool.queued)
  [
    "Its threads were queued for {queued} of the time that they wanted a processor.",
    "More threads won't help. It needs more processors, or less competition for them.",
  ]
}

fn fullness(pool: Evidence) -> Text {
  full = percent(pool.full_samples, pool.samples_spanned())
  "All or nearly all of its threads were busy in {full} of the samples."
}

fn saturated_reasons(pool: Evidence) -> List<Text> {
  busy = pool.busy_time()
  if pool.blocked * 2 <= busy { return [fullness(pool)] }

  blocked = percent(pool.blocked, busy)
  [
    fullness(pool),
    "They spent {blocked} of their busy time in uninterruptible waits, usually for a disk.",
  ]
}

fn uneven_reasons(pool: Evidence, found: Diagnosis) -> List<Text> {
  busiest = pool.loads[0]
  underused = diagnosis.underused_members(pool)
  alternative =
    found.size_if_spread.map(size => " But if any thread can take any job, {size} would do.")
  [
    "Thread {busiest.thread} was busy {busiest.percent}% of the time, "
      + "and {underused} of {pool.loads.size} had a quarter of that load or less.",
    "Spread the work before resizing.{alternative else ""}",
  ]
}

fn oversized_reasons(pool: Evidence) -> List<Text> {
  peak = if pool.most_busy == 0 {
    "None of its threads was ever seen busy."
  } else {
    "No more than {pool.most_busy} of its threads were seen busy at once."
  }

  hidden = if pool.has_unseen_waits { "a lock or the network" } else { "a lock" }
  [peak, "Threads that wait on {hidden} look idle, so rule that out first."]
}

fn reasons(pool: Evidence, found: Diagnosis) -> List<Text> {
  match found.verdict {
    :waiting => waiting_reasons(pool)
    :saturated => saturated_reasons(pool)
    :uneven => uneven_reasons(pool, found)
    :oversized => oversized_reasons(pool)
    :network | :healthy => [fullness(pool)]
  }
}

fn network_lines(pool: Evidence) -> List<Text> {
  waits = pool.network_waits()
  if waits == 0 { return [] }

  // A wait in the first sample brings no time, so there may be no busy time at all.
  share = if pool.network == 0 { "0%" } else { percent(pool.network, pool.busy_time()) }
  ends = pool.other_ends.map((end, count) => ("{end}", count)).sorted_by(end => (-end.1, end.0[..]))
  ["They spent {share} of their busy time in network waits, on:"]
    + ends.first_items(max_other_ends)
      .map(((end, count)) => "  {percent(count, waits).pad_start(4)}  {end}")
}

fn turnover(pool: Evidence) -> Text? {
  if pool.threads_seen == pool.smallest { return none }
  "Threads came and went: {pool.threads_seen} in all, at most {pool.largest} at once, "
    + "and {pool.last_size} when it was last seen."
}

type Side = below | at | above

fn side(size: Int, of: Int) -> Side {
  if size < of { :below } else if size == of { :at } else { :above }
}

type Change = already_cut | cut_from_usual | cut_from_latest | unchanged | to_largest | growth

// Places a size beside the pool's usual size and its latest. No two rows overlap, so their order
// doesn't matter. A pool whose size varied keeps its largest, which is above its usual size but
// isn't growth.
table change_of(beside_usual: Side, beside_latest: Side, is_largest: Bool) -> Change {
  :below        | :at              | _     => :already_cut
  :below        | :below or :above | _     => :cut_from_usual
  :at or :above | :below           | _     => :cut_from_latest
  :at           | :at or :above    | _     => :unchanged
  :above        | :at or :above    | true  => :to_largest
  :above        | :at or :above    | false => :growth
}

const queuing_unseen = "since its threads may be queuing unseen. Try a shorter interval."

const one_main_thread =
  "since a process has only one main thread. Move work off it, or run more processes."

table why_unchanged(obstacle: Obstacle?) -> Str {
  some(:one_main_thread) => one_main_thread
  some(:unseen_queue)    => queuing_unseen
  some(:no_processor)    => "since more threads would only queue for a processor."
  none                   => "as it is."
}

fn suggestion(pool: Evidence, found: Diagnosis) -> Text {
  claim match found.suggested_size {
    some(size) => result.starts_with("Suggested size: {size},")
    none => result.starts_with("No size is suggested,")
  }

  // A size below the pool's latest is always worded as a cut.
  claim if found.suggested_size is some(size) and size < pool.last_size {
    result.starts_with("Suggested size: {size}, down from ")
  }

  // Only its largest size is called the most that it had.
  claim if found.suggested_size is some(size) and size != pool.largest {
    not result.starts_with("Suggested size: {size}, the most")
  }

  size = found.suggested_size else return "No size is suggested, {queuing_unseen}"
  change = change_of(side(size, pool.size), side(size, pool.last_size), size == pool.largest)
  words: Text = match change {
    :already_cut => "as it was when last seen."
    :cut_from_usual => "down from {pool.size}."
    :cut_from_latest => "down from {pool.last_size} when it was last seen."
    :unchanged => why_unchanged(found.obstacle)
    :to_largest => "the most that it had."
    :growth => "up from {pool.size}."
  }

  "Suggested size: {size}, {words}"
}

// Draws the distribution of the number that were busy at once, in rows of equal ranges.
fn chart(pool: Evidence) -> List<Text> {
  fewest = pool.busy_at_once[0].value
  step = (pool.most_busy - fewest + 1).ceil_div(max_chart_rows)
  total = pool.samples_spanned()

  var rows = List<Text>()
  for low in Int(fewest)..=Int(pool.most_busy) by step {
    high = min(low + step - 1, pool.most_busy)
    samples = pool.busy_at_once.filter(bar => low <= bar.value <= high).sum(bar => bar.samples)
    label = if low == high { "{low}" } else { "{low}-{high}" }
    marks = "#".repeat((samples * chart_width).ceil_div(total))
    rows.push("{label.pad_start(9)} busy  {marks.pad_end(chart_width)} {"{samples}".pad_start(5)}")
  }

  rows
}

// Returns the lines of a pool's section in the report.
pub fn explain(pool: Evidence, found: Diagnosis) -> List<Text> {
  var lines = reasons(pool, found) + network_lines(pool)
  if turnover(pool) is some(line) { lines.push(line) }
  if found.spare is some(spare) {
    lines.push("The processors that it may use had {decimal(spare)} to spare.")
  }

  lines.push(suggestion(pool, found))
  if found.size_to_try is some(size) {
    lines.push("If they await replies and the other end can take more, try {size}.")
  }

  lines.push("Samples, by how many threads were busy at once:")
  lines + chart(pool)
}
