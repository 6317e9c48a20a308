// Tells which system call a thread is in, from the text of its syscall file in /proc. That has the
// call's number, its six arguments, the stack pointer and the program counter.

// How a kernel numbers its calls. Newer kinds of processor all do it the same way.
pub type Numbering = x86_64 | generic

// Takes a machine's name, as uname gives it.
pub table numbering_of(machine: Str) -> Numbering? {
  "x86_64"               => :x86_64
  "aarch64" or "riscv64" => :generic
  else                   => none
}

type Kind = socket_call | read_or_write | sendfile | splice | poll | other

// A poll that a stop interrupted carries on as restart_syscall, with the same arguments. The other
// calls that do so can't sleep with 1 as their second.
table kind_on_x86_64(number: Int) -> Kind {
  42              => :socket_call    // connect
  44 or 46 or 307 => :socket_call    // sendto, sendmsg, sendmmsg
  45 or 47 or 299 => :socket_call    // recvfrom, recvmsg, recvmmsg
  0 or 19 or 327  => :read_or_write  // read, readv, preadv2
  1 or 20 or 328  => :read_or_write  // write, writev, pwritev2
  40              => :sendfile
  275             => :splice
  7 or 271 or 219 => :poll  // poll, ppoll, restart_syscall
  else            => :other
}

table generic_kind(number: Int) -> Kind {
  203               => :socket_call    // connect
  206 or 211 or 269 => :socket_call    // sendto, sendmsg, sendmmsg
  207 or 212 or 243 => :socket_call    // recvfrom, recvmsg, recvmmsg
  63 or 65 or 286   => :read_or_write  // read, readv, preadv2
  64 or 66 or 287   => :read_or_write  // write, writev, pwritev2
  71                => :sendfile
  76                => :splice
  73                => :poll  // ppoll
  else              => :other
}

pub type Call =
  | awake
  | on_socket(descriptor: u32)        // It receives, sends or connects, on some kind of socket.
  | on_files(descriptors: List<u32>)  // It reads or writes these, and one may be a socket.
  | poll_of_one
  | other

fn parse_register(word: [u8]) -> u64? { (try word.strip_prefix("0x")).parse_digits_u64(16) }

// Returns none if the call isn't understood.
pub fn parse(text: [u8], numbering: Numbering) -> Call? {
  if text.trim() == "running".bytes { return :awake }
  if text.starts_with("-1 ") { return :other }  // It's in no call.

  words = text.words().list()
  if words.size != 9 { return none }
  var registers = List<u64>()
  for word in words[1..] { registers.push(try parse_register(word)) }

  // The kernel's own threads, such as io_uring's, have neither a stack pointer nor a program
  // counter. A 32-bit program has small ones, and numbers its calls another way.
  (stack, counter) = (registers[6], registers[7])
  if stack == 0 and counter == 0 { return :other }
  if u32.of(max(stack, counter)) is not none { return none }

  number = try words[0].parse_digits(10)
  kind = match numbering {
    :x86_64 => kind_on_x86_64(number)
    :generic => generic_kind(number)
  }

  // The kernel ignores the upper half of a descriptor's register, or a count's.
  arguments = registers.map(register => u32.wrap(register))
  match kind {
    :socket_call => :on_socket(arguments[0])
    :read_or_write => :on_files([arguments[0]])
    :sendfile => :on_files([arguments[0], arguments[1]])
    :splice => :on_files([arguments[0], arguments[2]])
    :poll => if arguments[1] == 1 { :poll_of_one } else { :other }
    :other => :other
  }
}
