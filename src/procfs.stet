// Takes samples of a process's threads from /proc.
import io
import tasks
import ./calls { Numbering }
import ./sleeps { Sleep }
import ./thread { Stat, Thread, ThreadId }

pub type Pid = Int where it >= 1

// One pass over a process's threads. `uptime` is usually on the same clock as their start times.
pub type Sample {
  pub readonly uptime: Duration,
  pub readonly process: Stat,
  pub readonly threads: List<Thread>,
}
  // No thread is in it twice.
  claim @threads.all_distinct(thread => thread.id)

// The kernel lists threads in several calls, and may repeat one if others come and go meanwhile.
// The second reading could have another name, and so put the thread in two pools.
pub fn Sample.new(uptime: Duration, process: Stat, take readings: List<Thread>) -> Sample {
  claim result.uptime == uptime and result.process == process
  claim every thread in result.threads { (old readings).has(thread) }
  claim every reading in old readings { result.threads.any(thread => thread.id == reading.id) }

  var seen = Set<ThreadId>(), threads = List<Thread>()
  for reading in take readings {
    invariant every thread in threads { seen.has(thread.id) and (old readings).has(thread) }
    invariant every id in seen { threads.any(thread => thread.id == id) }

    if seen.has(reading.id) { continue }
    seen.add(reading.id)
    threads.push(reading)
  }

  Sample { uptime, process, threads }
}

pub type Problem = no_queue_times | malformed(Text)

pub Problem is Shown {
  fn text(self) -> Text {
    match self {
      :no_queue_times => "this kernel doesn't report the time that threads wait for a processor"
      :malformed(file) => "{file} isn't in the form that Linux writes"
    }
  }
}

// Without CONFIG_SCHED_INFO the file is missing, and some older kernels fill it with zeros. Either
// would make a starved pool look as if it never waited.
pub fn check_kernel() {
  text = io.read("/proc/self/schedstat") catch io.Error { reason: :missing, .. } {
    fail Problem.no_queue_times
  }

  if text.trim() == "0 0 0".bytes { fail Problem.no_queue_times }
}

// Returns none if the thread or process that `folder` describes has ended.
pub fn read_if_alive(folder: Path, name: Str) -> List<u8>? {
  io.read("{folder}/{name}") catch e {
    // If it ends after the file is opened, the error is ESRCH, which arrives as `other`.
    if e.reason is :missing or (e.reason is :other and not io.exists(folder)) { return none }
    fail e
  }
}

// Returns one field of a status file, or none if its thread or process has ended.
pub fn read_status(folder: Path, field: Str) -> List<u8>? {
  text = try read_if_alive(folder, "status")
  for line in text.split('\n') {
    if line.strip_prefix("{field}:") is some(value) { return value.trim() }
  }

  fail Problem.malformed("{folder}/status")
}

// /proc also answers to a thread's number. This returns the ID of the process that it's in.
pub fn process_of(number: Pid) -> Int? {
  (try read_status("/proc/{number}", "Tgid")).parse_digits(10)
    else fail Problem.malformed("/proc/{number}/status")
}

fn read_stat(folder: Path) -> Stat? {
  thread.parse_stat(try read_if_alive(folder, "stat")) else fail Problem.malformed("{folder}/stat")
}

// A thread has a sleep if its stat file says that it's asleep.
fn read_thread(folder: Path, numbering: Numbering?) -> (Thread, Sleep?)? {
  // The call is read first. Otherwise a thread that woke between the two would be neither runnable
  // nor in a network wait, and a pool with quick replies would seldom be full.
  seen = sleeps.look(folder, numbering)
  stat = try read_stat(folder)
  if stat.state is :dead { return none }

  sleep = if stat.state is :asleep { seen else sleeps.look_again(folder, numbering) } else { none }
  times = thread.parse_schedstat(try read_if_alive(folder, "schedstat"))
    else fail Problem.malformed("{folder}/schedstat")
  (Thread { id: stat.id, name: stat.name, state: stat.state, times }, sleep)
}

fn read_uptime() -> Duration {
  text = io.read("/proc/uptime")
  hundredths =
    text.cut(' ').0.replace(".", "").parse_digits(10) else fail Problem.malformed("/proc/uptime")
  10ms * hundredths
}

fn list_threads(process: Path) -> List<Text> {
  io.list_names("{process}/task") catch e {
    if e.reason is :missing or (e.reason is :other and not io.exists(process)) { return [] }
    fail e
  }
}

fn read_threads(process: Path, numbering: Numbering?) -> List<Thread> {
  found = list_threads(process).filter_map(name => read_thread("{process}/task/{name}", numbering))
  tcp = sleeps.read_connections(found.filter_map(((_, sleep)) => sleep))
  found.map(((thread, sleep)) => Thread { ..thread, state: sleep?.state(tcp) else thread.state })
}

// An exec looks just like the end of a process until it's over, which takes less than this.
const exec_time = 1s
const retry_pause = 10ms

// Returns none if the process has ended. A thread that ends while it's being read is left out.
pub fn take_sample(pid: Pid) -> Sample? {
  folder: Path = "/proc/{pid}"
  numbering = sleeps.numbering()
  deadline = Clock.monotonic() + exec_time
  while Clock.monotonic() < deadline {
    uptime = read_uptime()
    threads = read_threads(folder, numbering)

    // This is read last, so that a process that took over the number meanwhile is noticed.
    process = try read_stat(folder)

    // Threads that are woken to be killed would look busy, and their pools would seem to shrink.
    is_dying = process.state is :killed or threads.any(thread => thread.state is :killed)
    if not is_dying and not threads.is_empty() { return Sample(uptime, process, threads) }
    if tasks.sleep(retry_pause) is not :woke { break }
  }

  none
}
