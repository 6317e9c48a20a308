import sim
import system { FakeDisk }
import unix { FakeProcess, Process }
import ./fixtures/kernel { put, stat_line }
import ./thread { State }

with Fs, Disk, FileInfo, FileControl = FakeDisk.new(), Process = FakeProcess.new()

// What a thread's stat file shows as it's killed, or once it has ended by itself. A living thread
// may have any flag but PF_SIGNALED, and any pending signal but SIGKILL.
table Stage | state: Str | flags: Int  | signals: Int {
  alive     | "S"        | 0xffff_fbff | 0x7fff_feff
  woken     | "R"        | 0x40_0040   | 0x100
  exiting   | "R"        | 0x40_044c   | 0
  dumping   | "D"        | 0x40_0640   | 0
  killed    | "Z"        | 0x40_044c   | 0
  finished  | "Z"        | 0x40_004c   | 0
}

// `state` stands in for the stage's own.
fn Stage.stat(self, number: Int, state: Str? = none) -> Text {
  stat_line(number, "shop", state else @state, flags: @flags, signals: @signals)
}

const on_lock = "202 0x55d0c0 0x80 0x0 0x0 0x0 0x0 0x7ffeac04f758 0x7f3de0128929\n"
const in_poll = "7 0x55d0c0 0x1 0x0 0x0 0x0 0x0 0x7ffeac04f758 0x7f3de0128929\n"

// Process 7, with threads 7 and 8.
fn put_server() {
  put("/proc/uptime", "50.25 7.00\n")
  put("/proc/sys/kernel/arch", "x86_64\n")
  put("/proc/7/stat", Stage.alive.stat(7))
  for number in 7..=8 {
    put("/proc/7/task/{number}/stat", Stage.alive.stat(number))
    put("/proc/7/task/{number}/schedstat", "{number}000 2000 1\n")
    put("/proc/7/task/{number}/syscall", on_lock)
  }
}

test "a sample has the uptime, and each thread's own times" {
  put_server()
  sample = take_sample(7) else panic("no sample")
  expect sample.uptime == 50250ms
  expect sample.threads.map(one => (one.id.number, Int(one.times.running))) == [(7, 7), (8, 8)]
}

test "a sample is of a working process, and one that's still there is given time to recover" {
  sim.set_max_delay(0ms)
  put_server()
  (leader, worker, process) = (each(Stage.all), each(Stage.all), each(Stage.all))
  put("/proc/7/task/7/stat", leader.stat(7))
  put("/proc/7/task/8/stat", worker.stat(8))
  put("/proc/7/stat", process.stat(7))

  began = Clock.monotonic()
  sample = take_sample(7)
  living = [leader, worker].count(stage => stage is :alive)
  if living > 0 and [leader, worker, process].all(stage => stage is :alive | :finished) {
    expect sample?.threads.size == living and Clock.monotonic() - began < 10ms
  } else {
    expect sample is none and 1s <= Clock.monotonic() - began < 2s
  }
}

// Leaving a living thread out would make its pool look smaller than it is.
test "a file that can't be read is an error, unless its thread has ended" {
  put_server()
  Fs.read.answer_next(:failed(:other))
  expect read_if_alive("/proc/7/task/9", "stat") is none

  Fs.read.answer_next(:failed(each(:other, :denied, :too_many)))
  expect read_if_alive("/proc/7/task/8", "stat") fails io.Error { .. }
}

test "a list of threads that can't be read is an error, unless the process has ended" {
  put_server()
  expect take_sample(9) is none

  Fs.list.answer_next(:failed(:other))
  expect take_sample(9) is none

  Fs.list.answer_next(:failed(each(:other, :denied)))
  expect take_sample(7) fails io.Error { .. }
}

test "a damaged file is named, and isn't taken for a thread that has ended" {
  put_server()
  path = each("/proc/uptime", "/proc/7/stat", "/proc/7/task/8/stat", "/proc/7/task/8/schedstat")
  put(path, "?\n")
  expect take_sample(7) fails Problem.malformed(named) and named == path
}

test "a status file has to give the process's ID" {
  put("/proc/7/status", each("Name:\tshop\n", "Tgid:\t?\n"))
  expect process_of(7) fails Problem.malformed("/proc/7/status")
}

test "a kernel with no schedstat file is refused" {
  expect check_kernel() fails Problem.no_queue_times
}

fn states() -> List<State> {
  (take_sample(7) else panic("no sample")).threads.map(one => one.state)
}

test "a thread's call only matters if it's asleep" {
  put_server()
  (letter, state) = each(
    ("S", State.on_network(:unknown)),
    ("R", State.runnable),
    ("D", State.blocked),
    ("T", State.stopped),
  )
  put("/proc/7/task/8/stat", Stage.alive.stat(8, letter))
  put("/proc/7/task/8/syscall", in_poll)
  expect states() == [:asleep, state]
}

test "a call that's forbidden, missing or not understood is unseen" {
  put_server()
  path = "/proc/7/task/8/syscall"
  match each("forbidden", "missing", "damaged") {
    "forbidden" => Fs.denied = [path]
    "missing" => _ = Fs.files.swap_remove(path)
    else => put(path, "?\n")
  }

  expect states() == [:asleep, :unseen]
}

test "every call is unseen on an unfamiliar machine, which an older kernel names only by uname" {
  put_server()
  put("/proc/sys/kernel/arch", "s390x\n")
  expect states() == [:unseen, :unseen]

  _ = Fs.files.swap_remove("/proc/sys/kernel/arch")
  Process.uname.answer_next(:failed(:other))
  expect states() == [:unseen, :unseen]

  Process.uname.answer_next(:ok("x86_64"))
  expect states() == [:asleep, :asleep]
}

// An ending thread's files come to belong to root.
test "the call of a thread that wakes or ends while it's read isn't taken to be unseen" {
  put_server()
  put("/proc/7/task/8/syscall", "running\n")
  expect states() == [:asleep, :asleep]

  Fs.denied = ["/proc/7/task/8/syscall"]
  put("/proc/7/task/8/stat", Stage.alive.stat(8, "R"))
  expect states() == [:asleep, :runnable]

  _ = Fs.files.swap_remove("/proc/7/task/8/stat")
  expect states() == [:asleep]
}

test "a thread that falls asleep while it's read has its call read again" {
  put_server()
  put("/proc/7/task/8/syscall", in_poll)
  Fs.read.answer_next(:ok("running\n".bytes))
  expect read_thread("/proc/7/task/8", :x86_64) is some((_, some(:on_unknown)))

  Fs.denied = ["/proc/7/task/8/syscall"]
  Fs.read.answer_next(:ok("running\n".bytes))
  expect read_thread("/proc/7/task/8", :x86_64) is some((_, some(:idle)))
}
