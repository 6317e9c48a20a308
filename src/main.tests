// These tests run the real main on a simulated machine, whose /proc they write.
import server/scenarios { CommandResult, run_command, write_file }

fn with_machine(scene: fn()) {
  files: List<(Str, [u8])> = [("/proc/self/schedstat", "9 9 1\n"), ("/proc/uptime", "50.00 7.00\n")]
  scenarios.run(main, autostart: false, files: files, scene)
}

fn stat_line(number: Int, name: Str, state: Str, started: Int = 100, used: Int = 0) -> Text {
  "{number} ({name}) {state} 1 1 1 0 -1 0 0 0 0 0 {used} 0 0 0 20 0 1 0 {started} 0 0\n"
}

fn write_thread(number: Int, name: Str, state: Str, running: Duration = 0s, queued: Duration = 0s) {
  write_file("/proc/7/task/{number}/stat", stat_line(number, name, state))
  write_file(
    "/proc/7/task/{number}/schedstat",
    "{running.micros() * 1000} {queued.micros() * 1000} 1\n",
  )
}

// Process 7, with just its main thread.
fn write_server() {
  write_file("/proc/7/stat", stat_line(7, "shop", "S"))
  write_thread(7, "shop", "S")
}

fn refused(message: Str) -> CommandResult {
  CommandResult { exit_code: 1, stderr: "poolcheck: {message}\n" }
}

test "threads that are dead, or end while they're read, are left out" with scenarios {
  with_machine(() => {
    write_server()
    write_thread(8, "worker-1", "R")
    write_thread(9, "worker-2", "Z")
    write_file("/proc/7/task/10/stat", stat_line(10, "worker-3", "R"))
    expect run_command("7") == CommandResult { stdout: "shop (main): 1\nworker-*: 1\n" }
  })
}

test "a process that can't be sampled is refused" with scenarios {
  with_machine(() => {
    expect run_command("7") == refused("no process with the ID 7 is running")

    write_server()
    write_thread(7, "shop", "Z")
    expect run_command("7") == refused("no process with the ID 7 is running")

    write_file("/proc/7/task/7/stat", "7 (shop")
    expect run_command("7") == refused("/proc/7/task/7/stat isn't in the form that Linux writes")

    write_file("/proc/self/schedstat", "0 0 0\n")
    expect run_command("7")
      == refused("this kernel doesn't report the time that threads wait for a processor")
  })
}

test "a wrong command line exits with 2" with scenarios {
  with_machine(() => { expect run_command(each("", "0", "shop")).exit_code == 2 })
}
