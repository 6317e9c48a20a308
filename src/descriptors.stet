// Tells what a descriptor is open on, from its fdinfo file in /proc. The link in fd/ says that more
// plainly, but Stet's runtime doesn't let this program read it.
import io

pub type Descriptor =
  | socket(inode: Int)  // It may be TCP, or another kind that looks the same, such as UDP.
  | other
  | closed
  | unseen

const access_mode = 0o3
const read_write = 0o2

// O_LARGEFILE, on x86 and then on Arm. Opening a name sets it, and making a socket doesn't. Such a
// file's inode has to be kept out, since it can have the same number as a socket's.
const opened_by_name = 0o100000 | 0o400000

// These belong to a Unix socket, an eventfd, a timerfd and a signalfd.
const other_kinds_fields: List<Text> = ["scm_fds", "eventfd-count", "clockid", "sigmask"]

fn field(text: [u8], name: Str) -> [u8]? {
  for line in text.split('\n') {
    if line.cut(':') is (key, some(value)) and key == name.bytes { return value.trim() }
  }

  none
}

fn parse(text: [u8]) -> Descriptor {
  flags = field(text, "flags")?.parse_digits(8) else return :unseen
  if (flags & access_mode) != read_write or (flags & opened_by_name) != 0 { return :other }
  if other_kinds_fields.any(name => field(text, name) is not none) { return :other }

  // Kernels before 5.14 leave this out.
  :socket(field(text, "ino")?.parse_digits(10) else return :unseen)
}

// Takes a thread's folder, since its process's has no descriptors once the main thread has ended.
pub fn read(thread: Path, number: u32) -> Descriptor {
  parse(io.read("{thread}/fdinfo/{number}") catch e {
    return if e.reason is :missing { :closed } else { :unseen }
  })
}
