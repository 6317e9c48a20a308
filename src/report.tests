import ./procfs { Sample }
import ./thread { Stat, State, Thread, ThreadId, Times }

type Name = red | green

// What a thread does in each interval of a phase. Its times are in hundredths of the interval.
data Habit { name: Name, state: State, ran: u8, waited: u8 }

// Each phase lasts seven samples, in which each of four threads has one habit or is absent.
fn watch_of(phases: [[Habit?; 4]]) -> Watch {
  process = Stat { id: ThreadId { number: 1, started: 0s }, name: [], state: :asleep, used: 0s }
  var watch = Watch(Sample { uptime: 1s, process, threads: [] }), totals = [Times {}; 4]
  for phase in phases {
    for _ in 0..7 {
      var threads = List<Thread>()
      for at, slot in phase {
        habit = slot else continue
        totals[at].running += habit.ran
        totals[at].queued += habit.waited
        id = ThreadId { number: at + 2, started: 2s }
        threads.push(Thread {
          id,
          name: habit.name.name.bytes,
          state: habit.state,
          times: totals[at],
        })
      }

      watch.record(Sample { uptime: 2s, process, threads }, 100)
    }
  }

  watch
}

test "whatever the threads do, the printed advice keeps the rules" (phases: List<[Habit?; 4]>) {
  output = render(watch_of(phases), 6400)
  for name in Name.all {
    members = phases
      .map(phase => phase.filter_map(slot => slot).filter(habit => habit.name == name))
      .filter(habits => not habits.is_empty())
    rows = output.lines().filter(line => line.starts_with("{name.name}  "))
    expect rows.size == min(members.size, 1)
    row = rows.first() else continue

    counted = members.count(habits => habits.any(habit => habit.state is not :stopped))
    expect row.ends_with("-  too few samples") == (counted * 7 < 20)
    expect counted * 7 >= 20 or not output.contains("\n{name.name}: ")

    waited = members.sum(habits => habits.sum(habit => Int(habit.waited)))
    ran = members.sum(habits => habits.sum(habit => Int(habit.ran)))
    if output.cut_text("\n{name.name}: ").1 is some(rest) and waited > ran {
      section = rest.cut_text("\n\n").0
      suggested =
        section.cut_text("Suggested size: ").1?.cut(',').0.to_int() else panic("{section}")
      expect suggested <= members[members.size - 1].size
    }
  }
}

// Each job is caught once while it's queued, and then runs and ends before the next sample.
test "a pool whose threads end before their waits are reported isn't advised to grow" {
  process = Stat { id: ThreadId { number: 1, started: 0s }, name: [], state: :asleep, used: 0s }
  var watch = Watch(Sample { uptime: 1s, process, threads: [] })
  for round in 1..=20 {
    threads = List.filled_by(4, at => Thread {
      id: ThreadId { number: round * 4 + at, started: 2s },
      name: "job".bytes,
      state: :runnable,
      times: Times { running: 1 },
    })

    watch.record(Sample { uptime: 2s, process, threads }, 100)
  }

  expect render(watch, 400).contains("Suggested size: 4, since its threads may be queuing unseen.")
}
