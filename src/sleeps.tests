import system { FakeDisk }
import unix { FakeProcess }
import ./fixtures/kernel { X86Call, call_line, fdinfo, put, tcp_table }

with Fs, Disk, FileInfo, FileControl = FakeDisk.new(), Process = FakeProcess.new()

fn remove(path: Str) { _ = Fs.files.swap_remove(path) }

// The thread's descriptor 3 is the socket 500, which is connected to a database.
fn put_thread(number: Int, call: X86Call) {
  put("/proc/7/task/{number}/syscall", call_line(call, 3))
  put("/proc/7/task/{number}/fdinfo/3", fdinfo(500))
  put("/proc/7/task/{number}/net/tcp", tcp_table([(500, "10.0.0.2:40000", "10.0.0.5:5432")]))
}

fn sleep_of(number: Int) -> Sleep {
  look("/proc/7/task/{number}", :x86_64) else panic("it's awake")
}

fn looked_up(sleeps: [Sleep]) -> Text {
  tcp = read_connections(sleeps)
  sleeps.map(sleep => "{sleep.state(tcp)}").join(", ")
}

test "a kernel needn't have IPv6" {
  put_thread(8, :read)
  expect looked_up([sleep_of(8)]) == "on_network(10.0.0.5:5432)"
}

test "a splice counts whichever of its ends is the socket" {
  put_thread(8, :splice)
  put("/proc/7/task/8/fdinfo/4", fdinfo(501, flags: "01"))
  put("/proc/7/task/8/syscall", each(call_line(:splice, 3, 0, 4), call_line(:splice, 4, 0, 3)))
  expect looked_up([sleep_of(8)]) == "on_network(10.0.0.5:5432)"
}

test "a socket that isn't in the tables is idle, unless it has closed meanwhile" {
  put_thread(8, :read)
  sleep = sleep_of(8)
  put("/proc/7/task/8/net/tcp", tcp_table([]))
  expect looked_up([sleep]) == "asleep"

  put("/proc/7/task/8/fdinfo/3", fdinfo(501))
  expect looked_up([sleep]) == "on_network(unknown)"

  remove("/proc/7/task/8/fdinfo/3")
  expect looked_up([sleep]) == "on_network(unknown)"
}

test "a wait for a datagram is idle, even if its socket closes before the tables are read" {
  put_thread(8, :recvfrom)
  put("/proc/7/task/8/net/tcp", tcp_table([]))
  (function, state) = each(
    ("__skb_wait_for_more_packets", "asleep"),
    ("wait_woken", "on_network(unknown)"),
    ("0", "on_network(unknown)"),
  )
  put("/proc/7/task/8/wchan", function)
  sleep = sleep_of(8)
  remove("/proc/7/task/8/fdinfo/3")
  expect looked_up([sleep]) == state
}

test "a descriptor that has already closed counts only if its call needs a socket" {
  (call, state) = each((X86Call.recvfrom, "on_network(unknown)"), (X86Call.read, "asleep"))
  put_thread(8, call)
  remove("/proc/7/task/8/fdinfo/3")
  expect looked_up([sleep_of(8)]) == state
}

test "threads that end before the tables are read hide nothing" {
  for number in 8..=9 { put_thread(number, :read) }
  sleeps = [sleep_of(8), sleep_of(9)]
  Fs.files.retain((path, _) => not path.starts_with("/proc/7/task/8/"))
  expect looked_up(sleeps) == "on_network(10.0.0.5:5432), on_network(10.0.0.5:5432)"

  Fs.files.retain((path, _) => not path.starts_with("/proc/7/task/9/"))
  expect looked_up(sleeps) == "on_network(unknown), on_network(unknown)"
}

test "a wait is unseen if its descriptor or either table is forbidden or damaged" {
  put_thread(8, :recvfrom)
  path = "/proc/7/task/8/{each("fdinfo/3", "net/tcp", "net/tcp6")}"
  put(path, "?\n")
  if each(true, false) { Fs.denied = [path] }
  expect looked_up([sleep_of(8)]) == "unseen"
}

test "the tables are read once for all the threads, and not at all if none is on a socket" {
  put_thread(8, :futex)
  _ = looked_up([sleep_of(8)])
  expect Fs.read.calls.size == 1

  for number in 9..=18 { put_thread(number, :read) }
  _ = looked_up(List.filled_by(10, at => sleep_of(at + 9)))
  expect Fs.read.calls.size == 1 + 10 * 3 + 2
}

// The server's memory, and its descriptors in fd/, are in /proc too.
test "nothing is read but what the kernel says about the call and the socket" {
  put_thread(8, each(X86Call.all))
  put("/proc/7/task/8/net/tcp", tcp_table([]))
  _ = looked_up([sleep_of(8)])
  allowed = ["syscall", "wchan", "fdinfo/3", "fdinfo/0", "net/tcp", "net/tcp6"]
  for call in Fs.read.calls {
    expect call.args.at is :path(path)
      and allowed.any(name => path.display() == "/proc/7/task/8/{name}")
  }
}
