const pointers = "0x7ffeac04f758 0x7f3de0128929"

fn call_of(number: Int, second: Str, numbering: Numbering) -> Call? {
  parse("{number} 0x3 {second} 0x5 0x0 0x0 0x0 {pointers}\n", numbering)
}

// The numbers are from the kernel's headers. Each call has the arguments 3, 1 and 5.
table Known      | x86_64: Int | generic: Int? | call: Text {
  read           | 0           | 63            | "on_files([3])"
  readv          | 19          | 65            | "on_files([3])"
  preadv2        | 327         | 286           | "on_files([3])"
  write          | 1           | 64            | "on_files([3])"
  writev         | 20          | 66            | "on_files([3])"
  pwritev2       | 328         | 287           | "on_files([3])"
  sendfile       | 40          | 71            | "on_files([3, 1])"
  splice         | 275         | 76            | "on_files([3, 5])"
  connect        | 42          | 203           | "on_socket(3)"
  sendto         | 44          | 206           | "on_socket(3)"
  sendmsg        | 46          | 211           | "on_socket(3)"
  sendmmsg       | 307         | 269           | "on_socket(3)"
  recvfrom       | 45          | 207           | "on_socket(3)"
  recvmsg        | 47          | 212           | "on_socket(3)"
  recvmmsg       | 299         | 243           | "on_socket(3)"
  poll           | 7           | none          | "poll_of_one"
  ppoll          | 271         | 73            | "poll_of_one"
  restarted_poll | 219         | none          | "poll_of_one"
}

test "just the calls that receive, send, connect or poll are picked out" {
  numbering = each(Numbering.all)
  for number in 0..600 {
    known = Known.all.first_where(one => if numbering is :x86_64 {
      one.x86_64 == number
    } else {
      one.generic == number
    })

    call = call_of(number, "0x1", numbering) else panic("{number} isn't understood")
    expect "{call}" == (known?.call else "other")
  }
}

test "a poll counts only if it's of exactly one descriptor" {
  number = each(7, 271, 219)
  expect call_of(number, each("0x0", "0x2", "0x11"), :x86_64) == :other
  expect call_of(number, "0xffffffff00000001", :x86_64) == :poll_of_one
}

expect parse("running\n", :x86_64) == :awake
expect parse("-1 {pointers}\n", :x86_64) == :other

test "one of the kernel's own threads is in no call" {
  expect parse("0 0x0 0x0 0x0 0x0 0x0 0x0 0x0 0x0\n", :x86_64) == :other
}

// On x86, a 32-bit program's waitpid has the number of a 64-bit one's poll.
test "a 32-bit program's calls aren't understood, but low addresses alone don't make one" {
  expect parse("7 0x3 0x1 0x0 0x0 0x0 0x0 0xffd3c2a8 0xf7f1c549\n", :x86_64) is none
  expect parse("7 0x3 0x1 0x0 0x0 0x0 0x0 0xc000051e88 0x40328e\n", :x86_64) == :poll_of_one
}

test "a damaged syscall file isn't understood, and doesn't panic" (text: List<u8>) {
  _ = parse(text, :x86_64)
  expect parse(each("", "0 0x3\n", "x 0x3 0x1 0x0 0x0 0x0 0x0 {pointers}"), :x86_64) is none
}

expect numbering_of("aarch64") == :generic and numbering_of("s390x") is none
