import system { FakeDisk }
import ./fixtures/kernel { fdinfo }

with Fs, Disk, FileInfo, FileControl = FakeDisk.new()

test "a socket has its inode, whether it blocks or not" {
  expect parse(fdinfo(29558, flags: each("02", "02000002", "02004002"))) == :socket(29558)
}

// The flags and fields are as a kernel wrote them.
test "no other descriptor passes for a socket, even with a socket's inode" {
  expect parse(
    each(
      fdinfo(29558, flags: "02000000"),  // A pipe's two ends.
      fdinfo(29558, flags: "02000001"),
      fdinfo(29558, flags: "02100002"),  // A named pipe or a terminal, on x86 and on Arm.
      fdinfo(29558, flags: "02400002"),
      fdinfo(29558) + "scm_fds: 0\n",
      fdinfo(29558) + "eventfd-count:                0\neventfd-id: 1\n",
      fdinfo(29558) + "clockid: 1\nticks: 0\n",
      fdinfo(29558) + "sigmask:\t0000000000000200\n",
    )
  ) == :other
}

test "a kernel that gives no inode hides only what may be a socket" {
  expect parse("pos:\t0\nflags:\t02\nmnt_id:\t14\n") == :unseen
  expect parse("pos:\t0\nflags:\t00\nmnt_id:\t20\n") == :other
}

test "a damaged fdinfo file doesn't panic" (text: List<u8>) {
  _ = parse(concat(["flags:", text]))
  expect parse("") == :unseen
}

test "a descriptor that's missing has closed, and one that's forbidden is unseen" {
  expect read("/proc/7/task/8", 3) == :closed

  Fs.read.answer_next(:failed(:denied))
  expect read("/proc/7/task/8", 3) == :unseen
}
