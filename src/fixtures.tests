import addr
import ./evidence { Evidence, Load, Threads }
import ./occupancy { Bar }
import ./thread { OtherEnd }

// A pool that had the same size and number busy in 100 samples. Its times are in hundredths of a
// thread.
pub fn steady(
  size: Threads,
  busy: Size,
  running: Size = 0,
  queued: Size = 0,
  blocked: Size = 0,
  network: Size = 0,
) -> Evidence {
  Evidence {
    is_main: false,
    samples: 100,
    watched: 100,
    size,
    smallest: size,
    largest: size,
    last_size: size,
    threads_seen: size,
    busy_at_once: [Bar { value: busy, samples: 100 }],
    most_busy: busy,
    full_samples: if busy == size { 100 } else { 0 },
    other_ends: if network > 0 { Map.of_pairs([(OtherEnd.unknown, Int(network))]) } else { Map() },
    has_unseen_waits: false,
    running,
    queued,
    runnable: running + queued,
    blocked,
    network,
    loads: [],
  }
}

pub fn with_loads(pool: Evidence, percents: [Int]) -> Evidence {
  Evidence { ..pool, loads: percents.map(percent => Load { thread: 1, percent }) }
}

fn kernel_form(text: Str) -> Text {
  endpoint = addr.parse_endpoint(text) else panic("{text}")
  bytes = endpoint.address.bytes()
  words = List.filled_by(bytes.size / 4, at => (bytes.le32(at * 4) else panic("{text}")).hex(8))
  "{words.join("")}:{endpoint.port.hex(4)}".upper_ascii()
}

// Writes net/tcp or net/tcp6. Each socket has an inode, its own end and the other, whose port is 0
// for a listener.
pub fn tcp_table(sockets: [(Int, Str, Str)]) -> Text {
  var text = "  sl  local_address rem_address   st tx_queue rx_queue tr tm->when retrnsmt\n"
  for at, (inode, own, other) in sockets {
    state = if other.ends_with(":0") { "0A" } else { "01" }
    text.add("   {at}: {kernel_form(own)} {kernel_form(other)} {state} 0:0 0:0 0 0 0 {inode} 1\n")
  }

  text
}

// Writes a thread's syscall file, with its call's first three arguments.
pub fn call_line(call: X86Call, first: Int, second: Int = 0, third: Int = 0) -> Text {
  arguments = [first, second, third].map(argument => "0x{argument.hex(1)}").join(" ")
  "{call.number} {arguments} 0x0 0x0 0x0 0x7ffeac04f758 0x7f3de0128929\n"
}

// Writes a descriptor's fdinfo file. These flags are a socket's.
pub fn fdinfo(inode: Int, flags: Str = "02000002") -> Text {
  "pos:\t0\nflags:\t{flags}\nmnt_id:\t14\nino:\t{inode}\n"
}

pub table X86Call | number: Int {
  read            | 0
  poll            | 7
  select          | 23
  connect         | 42
  accept          | 43
  sendto          | 44
  recvfrom        | 45
  futex           | 202
  epoll_wait      | 232
  splice          | 275
}
