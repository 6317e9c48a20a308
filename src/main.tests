// How the real main takes its samples, and how a checkup begins and ends. The tests in scenes/ run
// it on other subjects.
import tasks
import server/scenarios { CommandResult, run_command, start_command, write_file }
import ./fixtures/kernel { stat_line }
import ./fixtures/machine { with_machine, write_server, write_thread }
import ./fixtures/printed { row, unseen_line }

fn refused(message: Str) -> CommandResult {
  CommandResult { exit_code: 1, stderr: "poolcheck: {message}\n" }
}

// Returns a pool's average numbers of running and queued threads, in tenths.
fn tenths_running_and_queued(output: Str, pool: Str) -> List<Int> {
  cells = row(output, pool).words().list().map(cell => "{cell}")
  cells[3..5].map(
    cell => ((cell.to_float() else panic("{output}")) * 10.0).round().to_int_clamped(0, 1000)
  )
}

test "threads that are dead, or end while they're read, are left out" with scenarios {
  with_machine(() => {
    write_server()
    write_thread(8, "worker-1", "R")
    write_thread(9, "worker-2", "Z")
    write_file("/proc/7/task/10/stat", stat_line(10, "worker-3", "R"))
    expect row(run_command("7 -n 1").stdout, "worker-*") == "1 1.00 1 - - 0.00 - too few samples"
  })
}

test "each pool gets a row, with those that need attention first" with scenarios {
  with_machine(() => {
    write_server()
    for at in 10..20 { write_thread(at, "idle-{at}", "S") }
    for at in 20..24 { write_thread(at, "disk-{at}", "D") }
    for at in 30..36 { write_thread(at, "starved-{at}", "R") }
    result = run_command("7")
    expect result.exit_code == 0 and result.stderr == ""
    expect result.stdout.starts_with("shop (process 7): 100 samples in ")
    expect result.stdout.lines()[1..8].join("\n") == """
      Processors: 0.00 used of 4.00 available

      POOL         THREADS  BUSY  PEAK  RUNNING  QUEUED  NETWORK  SUGGESTED  DIAGNOSIS
      starved-*          6  6.00     6     0.00    6.00     0.00          4  waiting for a processor
      disk-*             4  4.00     4     0.00    0.00     0.00          6  saturated
      idle-*            10  0.00     0     0.00    0.00     0.00          1  oversized
      shop (main)        1  0.00     0     0.00    0.00     0.00          1  healthy
      """
  })
}

// On cgroups v1, a main thread that has ended shows as being in the root cgroup.
test "a server's quota is found after its main thread has ended" with scenarios {
  with_machine(() => {
    write_server()
    write_thread(7, "shop", "Z")
    write_thread(8, "worker-1", "S")
    write_file("/proc/7/cgroup", "1:cpu:/\n")
    write_file("/proc/7/task/8/cgroup", "1:cpu:/shop\n")
    write_file("/sys/fs/cgroup/cpu/shop/cpu.cfs_quota_us", "100000\n")
    write_file("/sys/fs/cgroup/cpu/shop/cpu.cfs_period_us", "100000\n")
    expect run_command("7 -n 1").stdout.lines()[1] == "Processors: 0.00 used of 1.00 available"
  })
}

test "a name can't send control characters to the terminal" with scenarios {
  with_machine(() => {
    write_server()
    write_file("/proc/7/stat", stat_line(7, "\u{1b}[2J", "S"))
    write_thread(8, "\u{1b}[2J\n)", "D")
    output = run_command("7").stdout
    expect output.contains(": saturated\n") and not output.contains("\u{1b}")
  })
}

test "time that no sample caught is pointed out, before any unseen waits" with scenarios {
  with_machine(() => {
    write_server()
    checkup = start_command("7")
    _ = tasks.sleep(1s)
    write_thread(7, "shop", "S", running: 1s)
    write_file("/proc/7/task/7/syscall", "?\n")
    write_file("/proc/7/stat", stat_line(7, "shop", "S", used: 400))
    expect checkup.wait_for_exit(1m) == 0
    expect checkup.stdout().lines()[2]
      == "75% of its running time is in no pool, since threads ended between samples."
    expect checkup.stdout().lines()[3..5] == [unseen_line, ""]
  })
}

// The server has been running for a while, and its totals follow the clock. Its worker runs for
// 60% of the time and is queued for 20%.
test "a renamed thread's time is divided by the clock between its pools" with scenarios {
  with_machine(() => {
    write_server()
    write_file("/proc/7/stat", stat_line(7, "shop", "S", used: 3000))
    write_thread(8, "before-1", "S", running: 30s, queued: 9s)
    checkup = start_command("7 -n 1000 -i 200ms")
    for step in 1..=400 {
      _ = tasks.sleep(50ms)
      name = if step <= 200 { "before-1" } else { "after-1" }
      write_thread(8, name, "S", running: 30s + 30ms * step, queued: 9s + 10ms * step)
      write_file("/proc/7/stat", stat_line(7, "shop", "S", used: 3000 + 3 * step))
    }

    checkup.signal(:int)
    expect checkup.wait_for_exit(1s) == 0
    output = checkup.stdout()
    expect tenths_running_and_queued(output, "before-*") == [6, 2]
    expect tenths_running_and_queued(output, "after-*") == [6, 2]

    // The totals move in steps, and this figure is rounded down.
    expect output.lines()[1] is "Processors: 0.59 used of 4.00 available"
      | "Processors: 0.60 used of 4.00 available"
    expect output.lines()[2] == ""
  })
}

// They had been queued for 6s when the checkup began, and got a processor just afterward.
test "a wait from before the checkup doesn't make an idle pool look starved" with scenarios {
  with_machine(() => {
    write_server()
    for at in 10..14 { write_thread(at, "late-{at}", "R") }
    checkup = start_command("7")
    _ = tasks.sleep(50ms)
    for at in 10..14 { write_thread(at, "late-{at}", "S", running: 1ms, queued: 6s) }
    expect checkup.wait_for_exit(1m) == 0
    expect tenths_running_and_queued(checkup.stdout(), "late-*") == [0, 0]
    expect row(checkup.stdout(), "late-*").ends_with(" 4 healthy")
  })
}

test "a worker that calls exec doesn't bring its past to the main thread" with scenarios {
  with_machine(() => {
    write_server()
    write_thread(8, "worker-1", "S", running: 30s, queued: 9s)
    checkup = start_command("7 -n 3 -i 1s")
    _ = tasks.sleep(500ms)
    write_thread(8, "worker-1", "Z")
    write_thread(7, "shop", "S", running: 30s, queued: 9s)
    expect checkup.wait_for_exit(1m) == 0
    expect row(checkup.stdout(), "shop (main)") == "1 0.00 0 0.00 0.00 0.00 - too few samples"
  })
}

test "a starved worker that calls exec doesn't bring its past waits to the main thread"
    with scenarios {
  with_machine(() => {
    write_server()
    write_thread(8, "worker-1", "S", running: 5ms, queued: 9s)
    checkup = start_command("7 -n 3 -i 1s")
    _ = tasks.sleep(500ms)
    write_thread(8, "worker-1", "Z")
    write_thread(7, "shop", "S", running: 5ms, queued: 9s)
    expect checkup.wait_for_exit(1m) == 0
    expect tenths_running_and_queued(checkup.stdout(), "shop (main)") == [0, 0]
  })
}

test "a thread that starts and calls exec between two samples isn't taken to be stalled"
    with scenarios {
  with_machine(() => {
    write_server()
    write_thread(7, "shop", "S", running: 1h)
    checkup = start_command("7 -n 1000 -i 200ms")
    for step in 1..=200 {
      _ = tasks.sleep(50ms)
      write_thread(7, "shop", "R", running: 50ms * step)
    }

    checkup.signal(:int)
    expect checkup.wait_for_exit(1s) == 0
    expect tenths_running_and_queued(checkup.stdout(), "shop (main)") == [10, 0]
  })
}

// The machine has been up for 5,000 ticks when the checkup begins.
test "a late thread brings its past only if it started during the checkup" with scenarios {
  with_machine(() => {
    write_server()
    checkup = start_command("7 -n 2 -i 1s")
    _ = tasks.sleep(500ms)
    write_thread(8, "old", "S", running: 400ms, started: 5000)
    write_thread(9, "new", "S", running: 400ms, started: 5001)
    expect checkup.wait_for_exit(1m) == 0
    expect tenths_running_and_queued(checkup.stdout(), "old") == [0, 0]
    expect 3 <= tenths_running_and_queued(checkup.stdout(), "new")[0] <= 5
  })
}

// LXC gives a container its own uptime, but start times are still measured from the host's boot.
test "a thread in the first sample brings no past, whatever the uptime says" with scenarios {
  with_machine(() => {
    write_server()
    write_thread(8, "old", "S", running: 30s, queued: 40s, started: 900_000)
    expect row(run_command("7 -n 20").stdout, "old") == "1 0.00 0 0.00 0.00 0.00 1 healthy"
  })
}

test "the pauses vary, from 75% to 125% of the interval" {
  pauses = List.filled_by(1000, _ => next_pause(100ms))
  expect pauses.all(pause => 75ms <= pause <= 125ms)
  expect pauses.any(pause => pause < 80ms) and pauses.any(pause => pause > 120ms)
}

test "too few samples produce no diagnosis" with scenarios {
  with_machine(() => {
    write_server()
    expect row(run_command("7 -n 19").stdout, "shop (main)")
      == "1 0.00 0 0.00 0.00 0.00 - too few samples"
    expect row(run_command("7 -n 20").stdout, "shop (main)") == "1 0.00 0 0.00 0.00 0.00 1 healthy"
  })
}

test "a process that ends, or whose ID is reused, is reported as far as it was seen"
    with scenarios {
  with_machine(() => {
    write_server()
    checkup = start_command("7 -i 1s")
    _ = tasks.sleep(500ms)
    if each(true, false) {
      write_thread(7, "shop", "Z")
    } else {
      write_file("/proc/7/stat", stat_line(7, "shop", "S", started: 5001))
    }

    expect checkup.wait_for_exit(1m) == 0
    expect checkup.stderr() == "poolcheck: the process ended during the checkup\n"
    expect checkup.stdout().starts_with("shop (process 7): 1 sample in 0.0s\n")
  })
}

// A pass over its threads can find none, as when one of them calls exec and changes its number.
test "a process hasn't ended just because no thread was found for a moment" with scenarios {
  with_machine(() => {
    write_server()
    checkup = start_command("7")
    _ = tasks.sleep(1s)
    write_thread(7, "shop", "Z")
    _ = tasks.sleep(300ms)
    write_thread(7, "shop", "S")
    expect checkup.wait_for_exit(1m) == 0
    expect checkup.stderr() == "" and checkup.stdout().starts_with("shop (process 7): 100 samples")
  })
}

test "threads that are woken only to be killed aren't busy" with scenarios {
  with_machine(() => {
    write_server()
    for at in 10..14 { write_thread(at, "idle-{at}", "S") }
    checkup = start_command("7")
    _ = tasks.sleep(5s)
    for at in 10..14 {
      write_file("/proc/7/task/{at}/stat", stat_line(at, "idle-{at}", "R", signals: 256))
    }

    expect checkup.wait_for_exit(1m) == 0
    expect row(checkup.stdout(), "idle-*") == "4 0.00 0 0.00 0.00 0.00 1 oversized"
    expect checkup.stderr() == "poolcheck: the process ended during the checkup\n"
  })
}

test "a signal ends the sampling, and what was seen is reported" with scenarios {
  with_machine(() => {
    write_server()
    checkup = start_command("7 -n 100000")
    _ = tasks.sleep(5s)
    checkup.signal(each(:int, :term))
    expect checkup.wait_for_exit(1s) == 0
    expect row(checkup.stdout(), "shop (main)") == "1 0.00 0 0.00 0.00 0.00 1 healthy"
  })
}

test "a process that can't be sampled is refused" with scenarios {
  with_machine(() => {
    expect run_command("7") == refused("no process with the ID 7 is running")

    write_server()
    write_thread(7, "shop", "Z")
    expect run_command("7") == refused("no process with the ID 7 is running")

    write_file("/proc/7/task/7/stat", "7 (shop")
    expect run_command("7") == refused("/proc/7/task/7/stat isn't in the form that Linux writes")

    write_file("/proc/8/status", "Tgid:\t7\n")
    expect run_command("8") == refused("8 is a thread of process 7")

    write_file("/proc/self/schedstat", "0 0 0\n")
    expect run_command("7")
      == refused("this kernel doesn't report the time that threads wait for a processor")
  })
}

test "a wrong command line exits with 2" with scenarios {
  with_machine(() => {
    expect run_command(each("", "0", "shop", "7 -n 0", "7 -i 19ms")).exit_code == 2
  })
}
