// How many spare processors the real main finds for a pool, and how far it lets the pool grow.
import server/scenarios { write_file }
import ../fixtures/machine { with_machine }
import ../fixtures/phases { Phase, Use, Worker, checkup_of, checkup_through }
import ../fixtures/printed { advice_for, grows, row, stays }

// Makes a sleeping main thread, and a pool w-*.
fn server_with(size: Size, state: Str = "R", allowed: Str = "0-3") -> List<Worker> {
  [Worker { name: "shop", state: "S", allowed }]
    + List.filled_by(size, at => Worker { name: "w-{at + 1}", state, allowed })
}

// Who has a processor. A thread of pool a or b spins on it, and may also use those that it marks.
type Tenant = other(Use) | member(of_a: Bool, marks: [Bool; 5])
type Quota = Int where 1 <= it <= 6

fn decimal(hundredths: Int) -> Text { "{hundredths / 100}.{(hundredths % 100).zero_pad(2)}" }

table Doing | state: Str {
  away      | "Z"
  spinning  | "R"
  stopped   | "T"
}

// How many of four processors the whole server uses, and how many are idle.
type UpToFour = Int where 0 <= it <= 4
data Usage { used: UpToFour, idle: UpToFour }

// The pool w-* does one thing, on a machine of four processors.
fn phase_of(size: Size, doing: Doing, lasts: Duration, usage: Usage) -> Phase {
  processors = List.filled_by(4, number => if number < usage.idle { Use.idle } else { :busy })
  Phase { processors, workers: server_with(size, doing.state), lasts, used: usage.used }
}

// The pool is the only work on the machine.
fn alone(doing: Doing, lasts: Duration, size: UpToFour) -> Phase {
  used = if doing is :spinning { size } else { 0 }
  phase_of(size, doing, lasts, Usage { used, idle: 4 - used })
}

fn hundredths_after(output: Str, words: Str) -> Int {
  output.cut_text(words).1?.cut(' ').0.replace(".", "").to_int() else panic("{output}")
}

// In phases of a second or more, the totals' steps make an average wrong by a hundredth at most,
// for each of the four processors.
fn has_to_spare(output: Str, processors: Int) -> Bool {
  (hundredths_after(output, "may use had ") - processors * 100).abs() <= 4
}

test "a pool doesn't grow onto processors that another process keeps busy" with scenarios {
  with_machine(() => {
    (last, expected) = each((Use.busy, stays(2)), (Use.idle, grows("1.00", 3, from: 2)))
    expect advice_for(checkup_of([:busy, :busy, :busy, last], server_with(2)), "w-*") == expected
  })
}

test "a pool doesn't grow onto processors that it's pinned away from" with scenarios {
  with_machine(() => {
    output = checkup_of(
      [:busy, :busy, :busy, :busy, :idle, :idle, :idle, :idle],
      [
        Worker { name: "shop", state: "S", allowed: "0-7" },
        Worker { name: "a-1", allowed: "0-1" },
        Worker { name: "a-2", allowed: "0-1" },
        Worker { name: "b-1", allowed: "2-5" },
        Worker { name: "b-2", allowed: "2-5" },
      ],
    )
    expect output.lines()[1].ends_with(" used of 8.00 available")
    expect advice_for(output, "a-*") == stays(2)
    expect advice_for(output, "b-*") == grows("2.00", 3, from: 2)
  })
}

test "a pool that needs no processor grows with none to spare" with scenarios {
  with_machine(() => {
    expect advice_for(checkup_of([Use.busy; 4], server_with(4, state: "D")), "w-*")
      == grows("0.00", 6, from: 4)
  })
}

test "a pool that's pinned during the checkup has the processors that it ends with" with scenarios {
  with_machine(() => {
    free = Phase { processors: [:busy, :busy, :idle, :idle], workers: server_with(2), lasts: 1s }
    var pinned = Phase { ..free, lasts: 2s }
    for edit worker in pinned.workers[1..] { worker.allowed = "0-1" }
    output = checkup_through([free, pinned])
    expect advice_for(output, "w-*") == stays(2)
  })
}

test "a processor that isn't online isn't spare, even if a pool may use it" with scenarios {
  with_machine(() => {
    if each(true, false) { write_file("/sys/devices/system/cpu/online", "0-3\n") }
    output = checkup_of([:busy, :busy, :busy, :waits_for_disk], server_with(2, allowed: "0-127"))
    expect advice_for(output, "w-*") == grows("1.00", 3, from: 2)
  })
}

// Its threads come after the first sample, and need no processor. Processor 0 is the only idle one
// that they may use, until the process ends, which takes a second to be sure of.
test "a pool's processors are found if it comes late, and its server ends early" with scenarios {
  with_machine(() => {
    processors: List<Use> = [:idle, :busy, :idle, :idle]
    late = Worker { name: "w-1", state: "D", allowed: "0-1" }
    output = checkup_through([
      Phase { processors, workers: server_with(0), lasts: 50ms },
      Phase { processors, workers: server_with(0) + [late] },
      Phase {
        processors: [Use.idle; 4],
        workers: [Worker { name: "shop", state: "Z" }, Worker { ..late, state: "Z" }],
      },
    ])
    expect advice_for(output, "w-*") == grows("1.00", 2, from: 1)
  })
}

test "a processor that went offline before a pool came isn't spare" with scenarios {
  with_machine(() => {
    output = checkup_through([
      Phase { processors: [Use.idle; 4], workers: server_with(0), lasts: 0s },
      Phase { processors: [:busy, :idle], workers: server_with(0), lasts: 500ms },
      Phase { processors: [:busy, :idle], workers: server_with(1, state: "D") },
    ])
    expect has_to_spare(output, 1)
  })
}

test "a pool whose idle processors can't be found out has all that the server didn't use"
    with scenarios {
  with_machine(() => {
    (path, text) = each(
      ("/proc/stat", ""),
      ("/proc/stat", "cpu0 1 1 1 1 1\ncpu1 1 1 1 1 1\n"),
      ("/proc/7/task/8/status", "Name:\tw-1\n"),
    )
    write_file("/sys/devices/system/cpu/online", "0-3\n")
    before = Phase { processors: [Use.busy; 4], workers: server_with(0), lasts: 0s }
    work = Phase { processors: [Use.busy; 4], workers: server_with(1, state: "D") }
    output = checkup_through([before, work], overrides: [(path, text)])
    expect advice_for(output, "w-*") == grows("4.00", 2, from: 1)
  })
}

test "on any machine, a pool grows just as far as its own idle processors allow" (
  tenants: [Tenant; 5],
  quota: Quota?,
) with scenarios {
  processors = tenants.map(tenant => if tenant is :other(use) { use } else { Use.busy })
  var workers = [Worker { name: "shop", state: "S", allowed: "0-4" }] + List<Worker>()
  var pools = Map<Text, List<List<Int>>>()
  for own, tenant in tenants {
    :member(of_a, marks) = tenant else continue
    stem = if of_a { "a" } else { "b" }
    allowed = [0, 1, 2, 3, 4].filter(number => number == own or marks[number])
    workers.push(Worker { name: "{stem}-{own}", allowed: allowed.map(n => "{n}").join(",") })
    pools.get_or_insert("{stem}-*", []).push(allowed)
  }

  with_machine(() => {
    if quota is some(limit) {
      write_file("/proc/7/task/7/cgroup", "0::/shop\n")
      write_file("/sys/fs/cgroup/shop/cpu.max", "{limit}000 1000\n")
    }

    output = checkup_of(processors, workers)
    used = output.lines()[1].words().get(1)?.replace(".", "").to_int() else panic("{output}")
    unused = max(min(quota else 5, 5) * 100 - used, 0)
    for pool, members in pools {
      idle = Set.of(members.join([])).count(number => processors[number] is not :busy)
      spare = min(unused, idle * 100)
      size = members.size + min(members.size.ceil_div(2), (spare + 50) / 100)
      advice = advice_for(output, pool)
      expect advice.contains("Suggested size: {size},")
      expect advice.starts_with("The processors that it may use had {decimal(spare)} to spare.\n")
    }
  })
}

test "a pool that fills every processor doesn't grow onto the time when it wasn't at work"
    with scenarios {
  with_machine(() => {
    (work, before, after) = (alone(:spinning, 4s, 4), alone(:away, 6s, 4), alone(:stopped, 6s, 4))
    output = checkup_through(each([before, work], [work, before], [work, after]))
    expect row(output, "w-*").ends_with(" 4 saturated") and has_to_spare(output, 0)
    expect 155 <= hundredths_after(output, "Processors: ") <= 165
  })
}

test "a pool that comes late has what was spare from then on, within any quota" with scenarios {
  with_machine(() => {
    (quota, spare, size) = each(("max", 2, 3), ("2000", 0, 2))
    write_file("/proc/7/task/7/cgroup", "0::/shop\n")
    write_file("/sys/fs/cgroup/shop/cpu.max", "{quota} 1000\n")
    output = checkup_through([alone(:away, 6s, 2), alone(:spinning, 4s, 2)])
    expect row(output, "w-*").ends_with(" {size} saturated") and has_to_spare(output, spare)
  })
}

// The pool spins twice, and may do anything before, between and afterward. If it's away between
// them, it's judged on that time too.
test "whatever happens while a pool isn't judged, it has just what was spare while it was" (
  while_judged: Usage,
  rests: [(Doing, Usage); 3],
) with scenarios {
  work = phase_of(2, :spinning, 1.5s, while_judged)
  others = List.filled_by(3, at => {
    (doing, usage) = rests[at]
    is_judged = doing is :spinning or (doing is :away and at == 1)
    phase_of(2, doing, 1s, if is_judged { while_judged } else { usage })
  })

  with_machine(() => {
    output = checkup_through([others[0], work, others[1], work, others[2]])
    expect has_to_spare(output, min(4 - while_judged.used, while_judged.idle))
  })
}
