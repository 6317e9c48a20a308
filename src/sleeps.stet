// Finds out whether a sleeping thread is in a network wait. A failure to read isn't an error here,
// since a checkup can do without this.
import io
import unix { Process }
import ./calls { Numbering }
import ./thread { State }

// What a thread's own files say about its sleep.
pub type Sleep = idle | unseen | on_unknown

// An emulator or setarch can change what uname says, but kernels before 6.1 have only that.
fn machine() -> Text? {
  text = io.read_text("/proc/sys/kernel/arch") catch _ {
    :ok(name) = Process.uname(:machine) else return none
    return name
  }

  text.trim()
}

// Returns none if this kernel's calls aren't understood.
pub fn numbering() -> Numbering? { calls.numbering_of(try machine()) }

// Returns none if the thread is awake. One that's ending can seem to be unseen, so that only stands
// if the thread is found asleep afterward.
pub fn look(folder: Path, numbering: Numbering?) -> Sleep? {
  known = numbering else return :unseen
  text = io.read("{folder}/syscall") catch _ { return :unseen }
  match (calls.parse(text, known) else return :unseen) {
    :awake => none
    :poll_of_one => :on_unknown
    :on_socket(_) | :on_files(_) | :other => :idle
  }
}

// For a thread that has fallen asleep since the first look. Its calls can be seen, so if this one
// can't, the thread is ending.
pub fn look_again(folder: Path, numbering: Numbering?) -> Sleep {
  sleep = look(folder, numbering) else return :idle
  if sleep is :unseen { :idle } else { sleep }
}

pub fn Sleep.state(self) -> State {
  match self {
    :idle => :asleep
    :unseen => :unseen
    :on_unknown => :on_network(:unknown)
  }
}
