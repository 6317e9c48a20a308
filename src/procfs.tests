import system { FakeDisk }

with Fs, Disk, FileInfo, FileControl = FakeDisk.new()

fn put(path: Str, text: Str) { Fs.files[path] = copy text.bytes }

// Process 7, with threads 7 and 8.
fn put_server() {
  fields = "S 1 1 1 0 -1 0 0 0 0 0 0 0 0 0 20 0 1 0 100 0 0\n"
  put("/proc/uptime", "50.25 7.00\n")
  put("/proc/7/stat", "7 (shop) {fields}")
  for number in 7..=8 {
    put("/proc/7/task/{number}/stat", "{number} (shop) {fields}")
    put("/proc/7/task/{number}/schedstat", "{number}000 2000 1\n")
  }
}

test "a sample has the uptime, and each thread's own times" {
  put_server()
  sample = take_sample(7) else panic("no sample")
  expect sample.uptime == 50250ms
  expect sample.threads.map(one => (one.id.number, Int(one.times.running))) == [(7, 7), (8, 8)]
}

// Leaving a living thread out would make its pool look smaller than it is.
test "a file that can't be read is an error, unless its thread has ended" {
  put_server()
  Fs.read.answer_next(:failed(:other))
  expect read_if_alive("/proc/7/task/9", "stat") is none

  Fs.read.answer_next(:failed(each(:other, :denied, :too_many)))
  expect read_if_alive("/proc/7/task/8", "stat") fails io.Error { .. }
}

test "a list of threads that can't be read is an error, unless the process has ended" {
  put_server()
  expect take_sample(9) is none

  Fs.list.answer_next(:failed(:other))
  expect take_sample(9) is none

  Fs.list.answer_next(:failed(each(:other, :denied)))
  expect take_sample(7) fails io.Error { .. }
}

test "a damaged file is named, and isn't taken for a thread that has ended" {
  put_server()
  path = each("/proc/uptime", "/proc/7/stat", "/proc/7/task/8/stat", "/proc/7/task/8/schedstat")
  put(path, "?\n")
  expect take_sample(7) fails Problem.malformed(named) and named == path
}

test "a status file has to give the process's ID" {
  put("/proc/7/status", each("Name:\tshop\n", "Tgid:\t?\n"))
  expect process_of(7) fails Problem.malformed("/proc/7/status")
}

test "a kernel with no schedstat file is refused" {
  expect check_kernel() fails Problem.no_queue_times
}
