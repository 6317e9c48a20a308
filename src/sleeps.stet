// Finds out whether a sleeping thread is in a network wait. A failure to read isn't an error here,
// since a checkup can do without this.
import io
import unix { Process }
import ./calls { Numbering }
import ./connections { Connections }
import ./descriptors
import ./thread { State }

pub data Socket { thread: Path, descriptor: u32, inode: Int }

// What a thread's own files say about its sleep. A socket has yet to be looked up.
pub type Sleep = idle | unseen | on_unknown | on_socket(Socket)

// An emulator or setarch can change what uname says, but kernels before 6.1 have only that.
fn machine() -> Text? {
  text = io.read_text("/proc/sys/kernel/arch") catch _ {
    :ok(name) = Process.uname(:machine) else return none
    return name
  }

  text.trim()
}

// Returns none if this kernel's calls aren't understood.
pub fn numbering() -> Numbering? { calls.numbering_of(try machine()) }

// A UDP socket that lasts for one request would close before it was looked up, and so count. The
// kernel function that the thread sleeps in gives it away sooner, where that can be read.
fn awaits_datagram(folder: Path) -> Bool {
  function = io.read("{folder}/wchan") catch _ { return false }
  function == "__skb_wait_for_more_packets".bytes
}

fn sleep_on(folder: Path, descriptor: u32, take if_closed: Sleep) -> Sleep {
  match descriptors.read(folder, descriptor) {
    :socket(_) if awaits_datagram(folder) => :idle
    :socket(inode) => :on_socket(Socket { thread: folder, descriptor, inode })
    :other => :idle
    :closed => if_closed
    :unseen => :unseen
  }
}

// A descriptor that has closed could have been a pipe's.
fn sleep_on_any(folder: Path, files: [u32]) -> Sleep {
  for descriptor in files {
    sleep = sleep_on(folder, descriptor, if_closed: :idle)
    if sleep is not :idle { return sleep }
  }

  :idle
}

// Returns none if the thread is awake. One that's ending can seem to be unseen, so that only stands
// if the thread is found asleep afterward.
pub fn look(folder: Path, numbering: Numbering?) -> Sleep? {
  known = numbering else return :unseen
  text = io.read("{folder}/syscall") catch _ { return :unseen }
  match (calls.parse(text, known) else return :unseen) {
    :awake => none
    :poll_of_one => :on_unknown
    :on_socket(descriptor) => sleep_on(folder, descriptor, if_closed: :on_unknown)
    :on_files(files) => sleep_on_any(folder, files)
    :other => :idle
  }
}

// For a thread that has fallen asleep since the first look. Its calls can be seen, so if this one
// can't, the thread is ending.
pub fn look_again(folder: Path, numbering: Numbering?) -> Sleep {
  sleep = look(folder, numbering) else return :idle
  if sleep is :unseen { :idle } else { sleep }
}

// Reads the tables of the server's network, through any of these threads that hasn't ended. Returns
// none if they can't be read, or if no thread is on a socket, since they can be long.
pub fn read_connections(sleeps: [Sleep]) -> Connections? {
  for sleep in sleeps {
    :on_socket(socket) = sleep else continue

    // A kernel without IPv6 has no tcp6. It's read first, so that tcp shows that the thread lived.
    tcp6 = io.read("{socket.thread}/net/tcp6") catch e {
      if e.reason is not :missing { continue }
      []
    }

    tcp = io.read("{socket.thread}/net/tcp") catch _ { continue }
    return connections.parse(tcp, tcp6)
  }

  none
}

fn Socket.state(self, tcp: Connections?) -> State {
  if tcp?.other_end(@inode) is some(end) { return :on_network(end) }

  // It isn't TCP, unless it closed before the tables were read.
  if descriptors.read(@thread, @descriptor) != :socket(@inode) { return :on_network(:unknown) }
  if tcp is none { :unseen } else { :asleep }
}

// The tables have to be read after the look, or they'd lack a new connection.
pub fn Sleep.state(self, tcp: Connections?) -> State {
  match self {
    :idle => :asleep
    :unseen => :unseen
    :on_unknown => :on_network(:unknown)
    :on_socket(socket) => socket.state(tcp)
  }
}
