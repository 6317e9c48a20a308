import ./procfs { Sample }
import ./thread { Stat, State, Thread, ThreadId, Times }

type Name = red | green

// What a thread does in each interval of a phase. Its times are in hundredths of the interval.
data Habit { name: Name, state: State, ran: u8, waited: u8 }

// A thread as the kernel accounts for it. A wait is reported only once it has ended.
data Simulated { reported: Times = Times {}, unreported: Size = 0, was_runnable: Bool = false }

// Lives through one interval, and returns how long the thread really waited in it.
fn Simulated.follow(edit self, habit: Habit) -> Size {
  is_still_queued = @was_runnable and habit.state is :runnable and habit.ran == 0
  waited: Size = if is_still_queued { 100 } else { habit.waited }
  @was_runnable = habit.state is :runnable
  @reported.running += habit.ran
  @unreported += waited
  if not is_still_queued { @reported.queued += replace(edit @unreported, 0) }
  waited
}

// Each phase lasts seven samples, in which each of four threads has one habit or is absent. It also
// returns how long each pool really waited.
fn watch_of(phases: [[Habit?; 4]]) -> (Watch, Map<Name, Int>) {
  process = Stat { id: ThreadId { number: 1, started: 0s }, name: [], state: :asleep, used: 0s }
  var watch = Watch(Sample(1s, process, []))
  var kernel = [Simulated {}; 4], waits = Map<Name, Int>()
  for phase in phases {
    for _ in 0..7 {
      var threads = List<Thread>()
      for at, slot in phase {
        habit = slot else continue
        waits.get_or_insert(habit.name, 0) += kernel[at].follow(habit)
        threads.push(Thread {
          id: ThreadId { number: at + 2, started: 2s },
          name: habit.name.name.bytes,
          state: habit.state,
          times: kernel[at].reported,
        })
      }

      watch.record(Sample(2s, process, threads), 100)
    }
  }

  (watch, waits)
}

test "whatever the threads do, the printed advice keeps the rules" (phases: List<[Habit?; 4]>) {
  (watch, waits) = watch_of(phases)
  output = render(watch, 6400)
  for name in Name.all {
    members = phases
      .map(phase => phase.filter_map(slot => slot).filter(habit => habit.name == name))
      .filter(habits => not habits.is_empty())
    rows = output.lines().filter(line => line.starts_with("{name.name}  "))
    expect rows.size == min(members.size, 1)
    row = rows.first() else continue

    counted = members.count(habits => habits.any(habit => habit.state is not :stopped))
    expect row.ends_with("-  too few samples") == (counted * 7 < 20)
    expect counted * 7 >= 20 or not output.contains("\n{name.name}: ")

    ran = 7 * members.sum(habits => habits.sum(habit => Int(habit.ran)))
    if output.cut_text("\n{name.name}: ").1 is some(rest) and waits[name] > ran {
      section = rest.cut_text("\n\n").0
      suggested =
        section.cut_text("Suggested size: ").1?.cut(',').0.to_int() else panic("{section}")
      expect suggested <= members[members.size - 1].size
    }
  }
}

// Each job is caught once while it's queued, and then runs and ends before the next sample.
test "a pool whose threads end before their waits are reported isn't advised to grow" {
  process = Stat { id: ThreadId { number: 1, started: 0s }, name: [], state: :asleep, used: 0s }
  var watch = Watch(Sample(1s, process, []))
  for round in 1..=20 {
    threads = List.filled_by(4, at => Thread {
      id: ThreadId { number: round * 4 + at, started: 2s },
      name: "job".bytes,
      state: :runnable,
      times: Times { running: 1 },
    })

    watch.record(Sample(2s, process, threads), 100)
  }

  expect render(watch, 400).contains("Suggested size: 4, since its threads may be queuing unseen.")
}

test "a wait that's reported after a rename stays with the pool that did the waiting" {
  starved = Habit { name: :red, state: :runnable, ran: 0, waited: 0 }
  working = Habit { name: :green, state: :runnable, ran: 90, waited: 3 }
  (watch, _) = watch_of([[starved, none, none, none], [working, none, none, none]])
  expect watch.evidence_by_pool()["red"].queued == 600
  expect watch.evidence_by_pool()["green"].queued == 21
}
