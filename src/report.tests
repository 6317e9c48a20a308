import random
import ./fixtures/figures { steady }
import ./fixtures/printed { row }
import ./fixtures/samples { sample_of, watch_from, watch_of, worker }
import ./patterns { Pattern }
import ./thread { State, Thread, Times }

// Makes a value for each round, counting from 1.
fn rounds<T>(count: Size, make: fn(Int) -> T) -> List<T> {
  List.filled_by(count, at => make(at + 1))
}

type Name = red | green

// What a thread does in each interval of a phase. Its times are in hundredths of the interval.
data Habit { name: Name, state: State, ran: u8, waited: u8 }

// A thread as the kernel accounts for it. A wait is reported only once it has ended.
data Simulated { reported: Times = Times {}, unreported: Size = 0, was_runnable: Bool = false }

// Lives through one interval, and returns how long the thread really waited in it.
fn Simulated.follow(edit self, habit: Habit) -> Size {
  is_still_queued = @was_runnable and habit.state is :runnable and habit.ran == 0
  waited: Size = if is_still_queued { 100 } else { habit.waited }
  @was_runnable = habit.state is :runnable
  @reported.running += habit.ran
  @unreported += waited
  if not is_still_queued { @reported.queued += replace(edit @unreported, 0) }
  waited
}

// Each phase lasts seven samples, in which each of four threads has one habit or is absent. It also
// returns how long each pool really waited.
fn watch_habits(phases: [[Habit?; 4]]) -> (Watch, Map<Name, Int>) {
  var kernel = [Simulated {}; 4], waits = Map<Name, Int>(), samples = List<List<Thread>>()
  for phase in phases {
    for _ in 0..7 {
      var threads = List<Thread>()
      for at, slot in phase {
        habit = slot else continue
        waits.get_or_insert(habit.name, 0) += kernel[at].follow(habit)
        times = kernel[at].reported
        threads.push(worker(at + 2, habit.name.name, habit.state, times.running, times.queued))
      }

      samples.push(threads)
    }
  }

  (watch_of(samples), waits)
}

const no_size =
  "\n  No size is suggested, since its threads may be queuing unseen. Try a shorter interval.\n"

// Returns every size that the report gives a pool, with the one in its row first.
fn sizes_advised(output: Str, row: Str, pool: Str) -> List<Int> {
  cell = row.words().filter(word => word == "-" or word.to_int() is not none).last()
  size = (cell else panic("{row}")).to_int()
  rest = output.cut_text("\n{pool}: ").1 else return [size else panic("no section for {row}")]
  section = rest.cut_text("\n\n").0

  var sizes = List<Int>()
  if size is some(first) {
    expect section.contains("Suggested size: {first},")
    sizes.push(first)
  } else {
    expect section.contains(no_size) and not section.contains(" would do")
    expect not section.contains(", try ")
  }

  if section.cut_text(" would do") is (before, some(_)) {
    sizes.push(before.cut_last(' ').1?.to_int() else panic("{section}"))
  }

  if section.cut_text("can take more, try ").1 is some(after) {
    sizes.push(after.cut('.').0.to_int() else panic("{section}"))
  }

  sizes
}

test "whatever the threads do, the printed advice keeps the rules" (phases: List<[Habit?; 4]>) {
  (watch, waits) = watch_habits(phases)
  output = render(watch, 6400, Map())
  for name in Name.all {
    members = phases
      .map(phase => phase.filter_map(slot => slot).filter(habit => habit.name == name))
      .filter(habits => not habits.is_empty())
    rows = output.lines().filter(line => line.starts_with("{name.name}  "))
    expect rows.size == min(members.size, 1)
    row = rows.first() else continue

    counted = members.count(habits => habits.any(habit => habit.state is not :stopped))
    expect row.ends_with("-  too few samples") == (counted * 7 < 20)
    expect counted * 7 >= 20 or not output.contains("\n{name.name}: ")

    if counted * 7 < 20 { continue }

    ran = 7 * members.sum(habits => habits.sum(habit => Int(habit.ran)))
    sizes = members
      .filter(habits => habits.any(habit => habit.state is not :stopped))
      .map(habits => habits.size)
      .sorted()
    peak = members
      .map(habits => habits.count(habit => habit.state is :runnable | :blocked | :on_network(_)))
      .max()
    runnable = 700 * members.sum(habits => habits.count(habit => habit.state is :runnable))
    busy = 700 * members.sum(habits => habits.count(habit => habit.state.is_busy()))
    wanted = ran + waits[name]
    hardly_wants = wanted * 10 < wanted + busy - runnable and runnable * 10 < busy
    mostly_waits = waits[name] > ran and not hardly_wants
    seems_queued = not hardly_wants
      and runnable > 2 * ran
      and waiting.may_be_queuing_unseen(watch.evidence_by_pool()[name.name])
    ceiling = min(members[members.size - 1].size, sizes[(sizes.size - 1) / 2])
    is_waiting = row.ends_with("waiting for a processor")
    was_seen_waiting = mostly_waits or is_waiting

    section = (output.cut_text("\n{name.name}: ").1 else "").cut_text("\n\n").0
    if hardly_wants {
      expect not is_waiting and not section.contains("more processors")
    }

    if section.contains("the most that it had") {
      expect section.contains("Suggested size: {sizes[sizes.size - 1]},")
    }

    advised = sizes_advised(output, row, name.name)
    expect advised.is_empty() == (seems_queued and not was_seen_waiting and ceiling < (peak else 0))
    for size in advised {
      if was_seen_waiting or seems_queued { expect 1 <= size <= ceiling }
      if not was_seen_waiting { expect size >= max(peak else 0, 1) }
    }
  }
}

// The pool "w-*" has three threads in 10 samples, is away for 5, and then has two in 10 more. One
// of them is always busy, and "late" is only in the last sample.
test "a report has a heading, a row for each pool and the sections, in that order" {
  var ran = 0
  samples = List.filled_by(25, round => {
    size = if round < 10 { 3 } else if round < 15 { 0 } else { 2 }
    if size > 0 { ran += 1 }
    var threads = List.filled_by(size, at => {
      state = if at == 0 { State.runnable } else { :asleep }
      worker(at + 2, "w-{at}", state, 40_000 * ran, 5000 * ran)
    })

    threads.push(worker(1, "shop", :asleep, started: 0s))
    if round == 24 { threads.push(worker(9, "late", :asleep)) }
    sample_of(threads, used: 11s, name: "shop")
  })

  watch = watch_from(sample_of([], used: 9s, name: "shop"), samples)
  expect render(watch, 400, Map()) == """
    shop (process 1): 26 samples in 2.5s
    Processors: 0.80 used of 4.00 available

    POOL         THREADS  BUSY  PEAK  RUNNING  QUEUED  NETWORK  SUGGESTED  DIAGNOSIS
    shop (main)        1  0.00     0     0.00    0.00     0.00          1  healthy
    w-*          2 (2-3)  0.80     1     0.80    0.10     0.00          3  healthy
    late               1  0.00     0     0.00    0.00     0.00          -  too few samples
    BUSY, RUNNING, QUEUED and NETWORK are average numbers of threads. PEAK is the most busy at once.
    A diagnosis takes 20 samples in which the pool exists and isn't stopped.

    w-*: healthy
      All or nearly all of its threads were busy in 0% of the samples.
      Threads came and went: 3 in all, at most 3 at once, and 2 when it was last seen.
      Suggested size: 3, the most that it had.
      Samples, by how many threads were busy at once:
              0 busy  ########                                     5
              1 busy  ################################            20

    """
}

test "unseen time is pointed out from a tenth of the whole, and from 100ms" {
  seen = [Finding { name: "a", pool: steady(1, 1, running: 900_000), diagnosis: none }]
  expect unseen_time_warning(1_000_000, seen)?.starts_with("10% of its running time") == true
  expect unseen_time_warning(999_999, seen) is none
  expect unseen_time_warning(100_000, []) is not none
  expect unseen_time_warning(99_999, []) is none

  more = [Finding { name: "a", pool: steady(1, 1, running: 9_000_001), diagnosis: none }]
  expect unseen_time_warning(10_000_000, more) is none
}

// Each job is caught by one sample, when it has run for 1ms, and ends before the next. The tenth of
// the 20 samples catches a burst.
fn report_on_jobs(usual: Size, burst: Size, asleep: Size = 0, waited: Duration = 0s) -> Text {
  samples = rounds(20, round => List.filled_by(if round == 10 { burst } else { usual }, at => {
    state = if at < asleep { State.asleep } else { :runnable }
    worker(round * burst + at, "job", state, 1ms.micros(), waited.micros())
  }))

  render(watch_of(samples, 100ms), 400, Map())
}

test "a pool whose threads end before their waits are reported isn't advised to grow" {
  size = each(2, 4)
  expect report_on_jobs(size, burst: size).contains(
    "Suggested size: {size}, since its threads may be queuing unseen. Try a shorter interval.\n"
  )
}

test "a pool that may be queuing unseen isn't advised to grow to the size of a burst" {
  asleep = each(0, 1)  // With none it's saturated, and with one it's healthy.
  output = report_on_jobs(4, burst: 30, asleep: asleep)
  expect output.contains(no_size) and not output.contains("Suggested size")
}

test "a pool that may be queuing unseen isn't cut below its peak, so it gets no size" {
  output = report_on_jobs(2, burst: 6)
  expect output.contains(
    "\njob   2 (2-6)  2.20     6     0.02    0.00     0.00          -  saturated\n"
  )
  expect output.contains("\njob: saturated\n") and output.contains(no_size)
  expect not output.contains("Suggested size") and not output.contains("A diagnosis takes")
}

test "a pool of short jobs whose waits are reported is held to its usual size" {
  output = report_on_jobs(2, burst: 6, waited: 50ms)
  expect output.contains(" 2  waiting for a processor\n")
  expect output.contains("Suggested size: 2, as it is.\n")
}

test "a wait that's reported after a rename stays with the pool that did the waiting" {
  starved = Habit { name: :red, state: :runnable, ran: 0, waited: 0 }
  working = Habit { name: :green, state: :runnable, ran: 90, waited: 3 }
  (watch, _) = watch_habits([[starved, none, none, none], [working, none, none, none]])
  expect watch.evidence_by_pool()["red"].queued == 600
  expect watch.evidence_by_pool()["green"].queued == 21
}

// The threads run all of the time, and have each list of names for 20 samples. The process is 1.
fn watch_spinning(phases: [List<Str>], first_number: Int) -> Watch {
  samples = rounds(20 * phases.size, round => {
    (names, ran) = (phases[(round - 1) / 20], 100ms * round)
    threads = List.filled_by(
      names.size,
      at => worker(first_number + at, names[at], :runnable, ran.micros()),
    )
    sample_of(threads, used: ran * names.size, name: "node")
  })

  watch_from(sample_of([], name: "node"), samples)
}

test "a pool doesn't grow past its quota, however many processors are idle" {
  watch = watch_spinning([["w-1", "w-2", "w-3", "w-4"]], first_number: 2)
  expect render(watch, 500, Map.of_pairs([("w-*", 1200)])).contains(
    "\n  The processors that it may use had 1.00 to spare.\n  Suggested size: 5, up from 4.\n"
  )
}

test "a busy main thread isn't told to become two, though another lone thread is" {
  watch = watch_spinning([["node", "gzip"]], first_number: 1)
  output = render(watch, 400, Map.of_pairs([("node (main)", 200), ("gzip", 200)]))
  expect output.contains(
    "\nnode (main)        1  1.00     1     1.00    0.00     0.00          1  saturated\n"
  )
  expect output.contains("""
    node (main): saturated
      All or nearly all of its threads were busy in 100% of the samples.
      Suggested size: 1, since a process has only one main thread. Move work off it, or run more processes.
    """)
  expect output.contains("""
    gzip: saturated
      All or nearly all of its threads were busy in 100% of the samples.
      The processors that it may use had 2.00 to spare.
      Suggested size: 2, up from 1.
    """)
}

table Alias | text: Str {
  node      | "node"
  app       | "app"
  like_node | "node (main)"
  like_app  | "app (main)"
}

// Three threads spin, and take new names every 20 samples. The first is the main thread.
test "whatever threads are named, just the main one is held to 1" (phases: [[Alias; 3]; 2]) {
  watch = watch_spinning(phases.map(names => names.map(name => name.text)), first_number: 1)
  for finding in findings_of(watch, 6400, Map()) {
    members = watch.ledger.members_by_pool()[finding.name].map(member => member.number)
    size = finding.diagnosis?.suggested_size else panic("{finding.name} has no size")
    expect if members.has(1) { members == [1] and size == 1 } else { size > 1 }
  }
}

// A pool db-* in 20 samples, 100ms apart. `state_of` takes the sample and the member, from 0. A
// runnable member runs for `percent` of the time, and is queued for the rest.
fn watch_pool(size: Size, state_of: fn(Int, Int) -> State, percent: Int = 100) -> Watch {
  var totals = List.filled(size, Times {})
  samples = List.filled_by(20, round => {
    threads = List.filled_by(size, at => {
      state = state_of(round, at)
      if state is :runnable {
        totals[at].running += 1000 * percent
        totals[at].queued += 1000 * (100 - percent)
      }

      worker(at + 2, "db-{at + 1}", state, totals[at].running, totals[at].queued)
    })

    sample_of(threads, used: 1us * totals.sum(times => times.running))
  })

  watch_from(sample_of([]), samples)
}

const polling = State.on_network(:unknown)

// Of 20 threads, this many are in network waits in each sample, and they take equal turns.
fn report_on_turns(waiting: Int) -> Text {
  watch = watch_pool(20, (round, at) => if (round + at) % 20 < waiting { polling } else { :asleep })
  render(watch, 400, Map())
}

test "network waits are in the peak that limits a cut" {
  expect row(report_on_turns(6), "db-*") == "20 6.00 6 0.00 0.00 6.00 8 oversized"
  expect row(report_on_turns(9), "db-*") == "20 9.00 9 0.00 0.00 9.00 20 healthy"
  expect report_on_turns(6)
    .contains("Threads that wait on a lock look idle, so rule that out first.")
}

test "one wait that couldn't be seen is pointed out, and those that were seen still count" {
  watch = watch_pool(4, (round, at) => if round == 7 and at == 0 { :unseen } else { polling })
  output = render(watch, 400, Map())
  expect output.lines()[2..4]
    == ["Some network waits couldn't be seen, so those threads look idle. Try running as root.", ""]
  expect row(output, "db-*") == "4 3.95 4 0.00 0.00 - 4 waiting on the network"
}

test "an oversized or healthy pool lists its other ends, and has no size to try" {
  (waiting, size) = each((6, "8, down from 20"), (9, "20, as it is"))
  expect report_on_turns(waiting).contains(
    "\n  They spent 100% of their busy time in network waits, on:\n    100%  unknown\n"
      + "  Suggested size: {size}.\n  Samples, by"
  )
}

fn spinning_first(spinning: Int, at: Int) -> State {
  if at < spinning { :runnable } else { polling }
}

test "a pool with two of four on the network is saturated" {
  output = render(watch_pool(4, (_, at) => spinning_first(2, at)), 400, Map())
  expect row(output, "db-*") == "4 4.00 4 2.00 0.00 2.00 6 saturated"
  expect output.contains("had 2.00 to spare.\n  Suggested size: 6, up from 4.\n  Samples, by")
}

test "a pool with three of four on the network is waiting on it, and may try more if there's room" {
  watch = watch_pool(4, (_, at) => spinning_first(1, at))
  output = render(watch, 400, Map.of_pairs([("db-*", 300)]))
  expect row(output, "db-*") == "4 4.00 4 1.00 0.00 3.00 4 waiting on the network"
  expect output.contains("They spent 75% of their busy time in network waits")
  expect output.contains(
    "had 3.00 to spare.\n  Suggested size: 4, as it is.\n"
      + "  If they await replies and the other end can take more, try 6.\n  Samples, by"
  )
  expect render(watch, 400, Map.of_pairs([("db-*", 0)]))
    .contains("had 0.00 to spare.\n  Suggested size: 4, as it is.\n  Samples, by")
}

// Two are runnable, eight are in network waits and any others sleep on a lock.
fn report_on_queuing(size: Size) -> Text {
  watch = watch_pool(size, (_, at) => if at < 10 { spinning_first(2, at) } else { :asleep }, 20)
  render(watch, 400, Map())
}

test "a pool on the network has no size to try if it queued for longer than it ran" {
  output = report_on_queuing(10)
  expect row(output, "db-*") == "10 10.00 10 0.40 1.60 8.00 10 waiting on the network"
  expect output.contains("They spent 80% of their busy time in network waits")
  expect output.contains("\n  Suggested size: 10, as it is.\n  Samples, by")
  expect row(report_on_queuing(20), "db-*")
    == "20 10.00 10 0.40 1.60 8.00 18 waiting for a processor"
}

// A pool of 64 has 200 threads from sample `joins` until sample `leaves`, of 100. Three in five are
// in network waits, by turns. The first is queued for 12ms of each interval, and runs for 4ms.
fn report_on_burst(joins: Int, leaves: Int) -> Text {
  samples = rounds(100, round => {
    var threads = List.filled_by(if joins <= round < leaves { 200 } else { 64 }, at => {
      state = if (round + at) % 5 < 3 { polling } else { :asleep }
      worker(at + 2, "db-{at + 1}", state)
    })

    threads[0].times = Times { running: (4ms * round).micros(), queued: (12ms * round).micros() }
    sample_of(threads, used: 4ms * round)
  })

  render(watch_from(sample_of([]), samples), 400, Map.of_pairs([("db-*", 0)]))
}

test "a pool that's mostly on the network keeps the most that it had, with no processor to spare" {
  (joins, leaves, busy) = each((41, 61, "54.72"), (61, 101, "71.04"))
  output = report_on_burst(joins, leaves)
  expect row(output, "db-*") == "64 (64-200) {busy} 120 0.04 0.12 {busy} 200 healthy"
  expect output.contains("\n  Suggested size: 200, the most that it had.\n")
  expect not output.contains("more processors")
}

// Reports on 40 samples of srv, whose threads sleep. `names_in` takes the sample, from 1, and
// returns the names of all but the main thread.
fn report_with(pattern: Pattern, names_in: fn(Int) -> List<Text>) -> Text {
  samples = rounds(40, round => {
    names: List<Text> = ["srv"] + names_in(round)
    threads = List.filled_by(names.size, at => worker(at + 1, names[at], :asleep, started: 0s))
    sample_of(threads, name: "srv")
  })

  render(watch_from(samples[0], samples[1..], given: [pattern]), 400, Map())
}

test "a thread is in a pattern's pool just while its name matches" {
  spare_in = each(1, 31)
  output = report_with("w*-io", sample => [
    "w1-io",
    "w2-io",
    "w3-io",
    if spare_in <= sample < spare_in + 10 { "spare" } else { "w4-io" },
  ])
  expect row(output, "w*-io") == "4 (3-4) 0.00 0 0.00 0.00 0.00 1 oversized"
  expect row(output, "spare") == "1 0.00 0 0.00 0.00 0.00 - too few samples"
}

test "a pattern that's matched in only some samples has a row, and no line in the heading" {
  (first, last) = each((31, 40), (1, 1), (15, 16))
  output =
    report_with("job-*", sample => if first <= sample <= last { ["job-a", "job-b"] } else { [] })
  expect row(output, "job-*").starts_with("2 ")
  expect row(output, "job-*").ends_with(" - too few samples")
  expect output.lines()[2] == ""
}

// Three threads spin, and each is replaced by one of the same name at the end of its life. Other
// programs leave them 0.95 of a processor to spare.
fn report_on_relay(life: Duration) -> Text {
  samples = rounds(100, round => {
    threads = List.filled_by(3, at => {
      spun = (100ms * round + 7ms * at).micros()
      worker(2 + at + 3 * (spun / life.micros()), "job-{at + 1}", :runnable, spun % life.micros())
    })

    sample_of(threads, used: 300ms * round)
  })

  render(watch_from(sample_of([]), samples), 400, Map.of_pairs([("job-*", 95)]))
}

test "short-lived threads each want a whole processor, though the totals miss much of that" {
  output = report_on_relay(120ms)
  expect row(output, "job-*") == "3 3.00 3 1.70 0.00 0.00 4 saturated"
  expect output.contains("had 0.95 to spare.\n  Suggested size: 4, up from 3.\n")
  expect report_on_relay(60ms)
    .contains("Suggested size: 3, since its threads may be queuing unseen.")
}

test "a pool that's stopped in every other sample has nothing that's known to be spare" {
  samples = rounds(40, round => {
    state = if round % 2 == 0 { State.runnable } else { :stopped }
    sample_of([worker(2, "w-1", state, (50ms * round).micros())], used: 50ms * round)
  })

  watch = watch_from(sample_of([]), samples)
  expect render(watch, 400, Map()).contains("had 0.00 to spare.\n  Suggested size: 1, since")
}

// Each name has a new tag of five letters, which may be cut short, and may come before its number.
// The test runs out of time if the work for a name grows with the number of earlier names or pools.
test "a checkup keeps up with threads that take a new name in every sample" {
  (before, after) = each(("worker-1:", ""), ("worker-100:", ""), ("", "-1"))
  given = each(List<Pattern>(), ["*"])
  var rng = random.new(1)
  samples = List.filled_by(200, _ => sample_of(List.filled_by(300, at => {
    tag = List.filled_by(5, _ => 'a' + u8(rng.below(26)))
    worker(at + 2, concat([before, tag, after]).first_items(15), :asleep)
  })))

  watch = watch_from(sample_of([]), samples, given: given)
  expect render(watch, 400, Map()).starts_with(" (process 1): 201 samples in 20.0s\n")
}
