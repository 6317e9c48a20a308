import system { FakeDisk }
import ./fixtures/kernel { put }
import ./thread { ThreadId, Times }

with Fs, Disk, FileInfo, FileControl = FakeDisk.new()

// Process 7 has a thread for each of these affinities.
fn available_with(affinities: [Str]) -> Hundredths? {
  var threads = List<Thread>()
  for at, affinity in affinities {
    put("/proc/7/task/{at + 7}/status", "Name:\tshop\nCpus_allowed_list:\t{affinity}\n")
    id = ThreadId { number: at + 7, started: 0s }
    threads.push(Thread { id, name: [], state: :asleep, times: Times {} })
  }

  available(7, threads)
}

test "a processor counts if any thread may use it" {
  expect available_with(["0", "0-2,8", "2-3"]) == 500
  expect available_with([]) is none
  expect available_with(["0-x"]) fails Problem.malformed(_)
}

test "processors that are offline don't count" {
  put("/sys/devices/system/cpu/online", "0-3\n")
  expect available_with(["2-127"]) == 200
}

test "the tightest quota above the process counts" {
  put("/proc/7/task/7/cgroup", "0::/pods/shop/app\n")
  put("/sys/fs/cgroup/pods/cpu.max", "400000 100000\n")
  put("/sys/fs/cgroup/pods/shop/cpu.max", "150000 100000\n")
  put("/sys/fs/cgroup/pods/shop/app/cpu.max", "max 100000\n")
  expect available_with(["0-63"]) == 150
  expect available_with(["0"]) == 100
}

test "a container on cgroups v1 has its own quota at the top" {
  put("/proc/7/task/7/cgroup", "3:cpuset:/other\n2:cpu,cpuacct:/docker/abc\n0::/\n")
  put("/sys/fs/cgroup/cpu/cpu.cfs_period_us", "100000\n")
  put("/sys/fs/cgroup/cpu/cpu.cfs_quota_us", "50000\n")
  expect available_with(["0-63"]) == 50

  put("/sys/fs/cgroup/cpu/cpu.cfs_quota_us", "-1\n")
  expect available_with(["0-63"]) == 6400
}

test "our own quota isn't taken for that of a process in another container" {
  put("/proc/7/task/7/cgroup", "0::/../other\n")
  put("/sys/fs/cgroup/cpu.max", "100000 100000\n")
  expect available_with(["0-3"]) == 400
}

// Threads 6 to 8 are listed in that order, and each has its number of processors as its quota.
test "the quota is a living thread's, and the main one's if it's alive" {
  var threads = List<Thread>(), living = List<Int>()
  for number in 6..=8 {
    (is_sampled, is_alive) = each((true, true), (true, false), (false, false))
    id = ThreadId { number, started: 0s }
    if is_sampled {
      threads.push(Thread { id, name: [], state: :asleep, times: Times {} })
    }

    if not is_alive { continue }

    living.push(number)
    put("/proc/7/task/{number}/status", "Cpus_allowed_list:\t0-63\n")
    put("/proc/7/task/{number}/cgroup", "1:cpu:/{number}\n")
    put("/sys/fs/cgroup/cpu/{number}/cpu.cfs_quota_us", "{number}000\n")
    put("/sys/fs/cgroup/cpu/{number}/cpu.cfs_period_us", "1000\n")
  }

  put("/proc/7/cgroup", if living.has(7) { "1:cpu:/7\n" } else { "1:cpu:/\n" })
  expected = if living.has(7) { 700 } else { living.first().map(number => number * 100) }
  expect available(7, threads) == expected
}

expect parse_quota("100 0") is none
