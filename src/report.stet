// Puts a checkup's findings into words.
import printf
import unicode
import ./diagnosis { Diagnosis, fits, has_no_safe_size, min_samples }
import ./evidence { Evidence }
import ./explanation
import ./history { busy_in, is_usual_size, latest_size, samples_of }
import ./processors { Hundredths, decimal }
import ./spare/capacity { capacity_for }
import ./tally { adds_up, lists_each_wait }
import ./waiting { is_held_spec, was_seen_to_wait_spec }
import ./watch { Watch }

data Finding { name: Text, pool: Evidence, diagnosis: Diagnosis? }

// Those that need attention come first, and those with no diagnosis last.
fn Finding.rank(self) -> Int {
  if @diagnosis is some(found) { Int(found.verdict) } else { diagnosis.Verdict.all.size }
}

// The spec's rules, from the samples that were recorded to the advice that's printed.
fn findings_of(watch: Watch, available: Hundredths, idle: Map<Text, Hundredths>) -> List<Finding> {
  // Every pool of every sample has a finding, and only one.
  claim every sample in watch.history {
    every pool, _ in sample {
      any finding in result { finding.name == pool }
    }
  }

  claim result.all_distinct(finding => finding.name)

  // Its times are just those of its members, while they were in it.
  claim every finding in result { adds_up(finding.pool, watch.ledger.members_of(finding.name)) }

  // Each network wait that a sample found in it goes to just its own other end.
  claim every finding in result {
    lists_each_wait(finding.pool.other_ends, watch.history, finding.name)
  }

  // It has a diagnosis only if it was in 20 samples, and always then, unless no time passed.
  claim every finding in result {
    (finding.diagnosis is none)
      == (samples_of(watch.history, finding.name) < 20 or finding.pool.watched == 0)
  }

  // A diagnosis comes with a size unless none is safe, and then it has no other size either.
  claim every finding in result {
    if finding.diagnosis is some(found) {
      (found.suggested_size is none) == has_no_safe_size(finding.pool, found.verdict)
        and (found.suggested_size is not none or found.size_if_spread is none)
        and (found.suggested_size is not none or found.size_to_try is none)
    }
  }

  // If it's held, no size that it's given is above its usual size or its latest.
  claim every finding in result {
    if finding.diagnosis is some(found) and is_held_spec(finding.pool, found.verdict) {
      most = max(found.suggested_size else 0, found.size_if_spread else 0)
      is_usual_size(watch.history, finding.name, finding.pool.size)
        and found.size_to_try is none
        and most <= finding.pool.size
        and most <= latest_size(watch.history, finding.name)
    }
  }

  // Unless it was seen to wait, no size is below the number that any sample found busy.
  claim every finding in result {
    if finding.diagnosis is some(found)
        and found.suggested_size is some(size)
        and not was_seen_to_wait_spec(finding.pool, found.verdict) {
      least = min(size, min(found.size_if_spread else size, found.size_to_try else size))
      every sample in watch.history { busy_in(sample, finding.name) <= least }
    }
  }

  // No growth counts on more than the server left unused, or than the pool's own idle processors.
  claim every finding in result {
    if finding.diagnosis is some(found) and found.suggested_size is some(size) {
      capacity = capacity_for(finding.name, watch.spans, available, idle)
      fits(finding.pool, size, capacity)
        and fits(finding.pool, found.size_to_try else size, capacity)
    }
  }

  // The main thread's size is 1, under whatever names it has had.
  claim every finding in result {
    if finding.diagnosis is some(found)
        and watch.ledger.members_of(finding.name)
          .any(member => member.number == watch.first.id.number) {
      found.suggested_size == 1
        and (found.size_if_spread else 1) == 1
        and found.size_to_try is none
        and found.spare is none
    }
  }

  watch.evidence_by_pool()
    .map((name, pool) => Finding {
      name,
      pool,
      diagnosis: diagnosis.diagnose(pool, capacity_for(name, watch.spans, available, idle)),
    })
    .sorted_by(finding => (finding.rank(), finding.name[..]))
}

fn average(total: Int, count: Int) -> Text {
  if count == 0 { "-" } else { (F64(total) / F64(count)).to_fixed(2) }
}

fn size_range(pool: Evidence) -> Text {
  if pool.smallest == pool.largest { return "{pool.size}" }
  "{pool.size} ({pool.smallest}-{pool.largest})"
}

fn network_cell(pool: Evidence) -> Text {
  if pool.has_unseen_waits { "-" } else { average(pool.network_waits(), pool.samples_spanned()) }
}

fn Finding.row(self) -> List<Text> {
  claim result.size == 9 and result[0] == @name
  claim match @diagnosis?.suggested_size {
    some(size) => result[7] == "{size}"
    none => result[7] == "-"
  }

  claim match @diagnosis {
    some(found) => result[8] == found.verdict.title
    none => result[8] == "too few samples"
  }

  [
    @name,
    size_range(@pool),
    average(@pool.busy_at_once.sum(bar => bar.value * bar.samples), @pool.samples_spanned()),
    "{@pool.most_busy}",
    average(@pool.running, @pool.watched),
    average(@pool.queued, @pool.watched),
    network_cell(@pool),
    if @diagnosis?.suggested_size is some(size) { "{size}" } else { "-" },
    if @diagnosis is some(found) { found.verdict.title } else { "too few samples" },
  ]
}

fn overview(findings: [Finding]) -> Text {
  var rows: List<List<Text>> = [
    ["POOL", "THREADS", "BUSY", "PEAK", "RUNNING", "QUEUED", "NETWORK", "SUGGESTED", "DIAGNOSIS"],
  ]
  for finding in findings { rows.push(finding.row()) }
  unicode.format_table(rows, [:left, :right, :right, :right, :right, :right, :right, :right])
    + "BUSY, RUNNING, QUEUED and NETWORK are average numbers of threads. "
    + "PEAK is the most busy at once.\n"
}

// A server has many lone threads with nothing wrong, and their rows say all that there is to say.
fn Finding.section(self) -> Text? {
  claim if @diagnosis is none { result is none }

  found = try @diagnosis
  if found.verdict is :healthy and @pool.largest == 1 { return none }

  lines = explanation.explain(@pool, found).map(line => "  {line}\n").join("")
  "\n{printf.replace_control_chars(@name)}: {found.verdict.title}\n{lines}"
}

// A thread's time since its last sample is lost when it ends, and a short-lived thread may be in no
// sample at all. The process's total is in whole ticks, so a small gap means nothing.
fn unseen_time_warning(total: Size, findings: [Finding]) -> Text? {
  unseen = total - findings.sum(finding => finding.pool.running)
  if unseen < 100ms.micros() or unseen * 10 < total { return none }
  "{unseen * 100 / total}% of its running time is in no pool, since threads ended between samples.\n"
}

fn unmatched_line(pattern: Str) -> Text {
  "No thread's name matched \"{printf.replace_control_chars(pattern)}\". "
    + "Linux keeps only 15 bytes of a name.\n"
}

// Its processors used cover the whole checkup, unlike those behind a pool's spare processors.
fn heading(watch: Watch, available: Hundredths) -> Text {
  elapsed = watch.progress.elapsed
  used = if elapsed == 0 { 0 } else { watch.process_running() * 100 / elapsed }
  name = printf.replace_control_chars(watch.first.name.utf8_lossy())
  samples = watch.progress.samples.with_noun("sample", "samples")
  seconds = (F64(elapsed) / 1e6).to_fixed(1)
  "{name} (process {watch.first.id.number}): {samples} in {seconds}s\n"
    + "Processors: {decimal(used)} used of {decimal(available)} available\n"
    + watch.unmatched.map(pattern => unmatched_line(pattern)).join("")
}

// `idle` has how many of each pool's own processors were idle, where that's known.
pub fn render(watch: Watch, available: Hundredths, idle: Map<Text, Hundredths>) -> Text {
  findings = findings_of(watch, available, idle)

  var text = heading(watch, available)
  if unseen_time_warning(watch.process_running(), findings) is some(warning) { text.add(warning) }
  if findings.any(finding => finding.pool.has_unseen_waits) {
    text.add(
      "Some network waits couldn't be seen, so those threads look idle. Try running as root.\n"
    )
  }

  text.add("\n{overview(findings)}")
  if findings.any(finding => finding.diagnosis is none) {
    text.add(
      "A diagnosis takes {min_samples} samples in which the pool exists and isn't stopped.\n"
    )
  }

  text + findings.filter_map(finding => finding.section()).join("")
}
