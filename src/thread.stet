// What the kernel says about a thread, and how to read that from the text of its files in /proc.
import addr { Endpoint }

// Linux gives start times and a process's running time in ticks of USER_HZ, which is 100 whatever
// rate the kernel's own timer has.
pub const tick = 10ms

// The kernel reuses thread numbers, so it takes the start time too to tell two threads apart.
pub data ThreadId {
  number: Int,
  started: Duration,
  taken_over: Duration? = none,  // When another thread got those two, by exec (takeover.stet).
}

// What a network wait is for.
pub type OtherEnd = clients(port: u16) | address(Endpoint) | unknown

pub OtherEnd is Shown {
  fn text(self) -> Text {
    match self {
      :clients(port) => "clients of port {port}"
      :address(endpoint) => "{endpoint}"
      :unknown => "unknown"
    }
  }
}

// A thread has one state in a sample, so it's busy in one way at most, and waits for one other end.
pub type State =
  | runnable  // Running, or queued for a processor. The kernel doesn't say which.
  | blocked   // In an uninterruptible wait, usually for a disk.
  | on_network(OtherEnd)
  | asleep
  | unseen   // Asleep, in a call that couldn't be made out.
  | stopped  // By a signal or a debugger.
  | killed   // Its process is ending, or another of its threads has called exec.
  | dead

pub fn State.is_busy(self) -> Bool { self is :runnable | :blocked | :on_network(_) }

// Time on a processor, and time in the queue for one, in microseconds.
pub data Times { running: Size = 0, queued: Size = 0 }

// A name is bytes, since the kernel may have cut it in the middle of a character.
pub data Thread { id: ThreadId, name: List<u8>, state: State, times: Times }

// The fields that we need from a stat file. In a process's own file, `used` is the running time of
// all its threads, including those that have ended.
pub data Stat { id: ThreadId, name: List<u8>, state: State, used: Duration }

table parse_state(letter: u8) -> State {
  'R'        => :runnable
  'D'        => :blocked
  'T' or 't' => :stopped
  'Z' or 'X' => :dead
  else       => :asleep
}

const pf_signaled: u64 = 0x400
const sigkill: u64 = 0x100

// The kernel wakes a thread with a pending SIGKILL, which turns into a flag once the thread runs.
fn is_killed(flags: u64, pending: u64) -> Bool {
  (pending & sigkill) != 0 or (flags & pf_signaled) != 0
}

fn parse_ticks(digits: [u8]) -> Duration? { tick * try digits.parse_digits(10) }

pub fn parse_stat(text: [u8]) -> Stat? {
  // The name is in parentheses, and may itself hold parentheses, spaces and line breaks.
  (number, some(after_number)) = text.cut_bytes(" (") else return none
  (name, some(after_name)) = after_number.cut_last(')') else return none

  // proc(5) numbers the fields from 1, and these begin with its third.
  fields = after_name.words().list()
  if fields.size < 29 { return none }

  used = (try parse_ticks(fields[11])) + (try parse_ticks(fields[12]))
  if Size.of(used.micros()) is none { return none }  // That's over 2,000 years.
  killed = is_killed(try fields[6].to_u64(), try fields[28].to_u64())
  Stat {
    id: ThreadId { number: try number.parse_digits(10), started: try parse_ticks(fields[19]) },
    name,
    state: if killed { :killed } else { parse_state(try fields[0].first()) },
    used,
  }
}

fn parse_nanoseconds(digits: [u8]) -> Size? { Size.of((try digits.to_u64()) / 1000) }

pub fn parse_schedstat(text: [u8]) -> Times? {
  [running, queued, ..] = text.words().list() else return none
  Times { running: try parse_nanoseconds(running), queued: try parse_nanoseconds(queued) }
}
