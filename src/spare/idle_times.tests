import system { FakeDisk }
import ../fixtures/kernel { put }

with Fs, Disk, FileInfo, FileControl = FakeDisk.new()

fn reading_of(text: Str) -> Reading? {
  put("/proc/stat", text)
  read()
}

test "a processor that waits for a disk is idle, and one that's stolen isn't" {
  text = """
    cpu  2 4 8 16 32 64 128 256 0 0
    cpu0 1 2 4 8 16 32 64 128 0 0
    cpu12 1 2 4 100 0 32 64 128 0 0
    intr 7 0 0
    """
  expect reading_of(text)?.totals == Map.of_pairs([(0, 240ms), (12, 1s)])
}

test "there's no reading from a file that's missing, forbidden, empty or damaged" {
  expect read() is none
  expect reading_of(
    each("", "cpu  1 1 1 1 1\n", "cpu0 1 1 1 1\n", "cpu0 1 1 1 1 1\ncpu1 1 1 1 ? 1")
  ) is none

  Fs.read.answer_next(:failed(:denied))
  expect reading_of("cpu0 1 1 1 1 1\n") is none
}

// The readings are 10s apart. Processor 0 was busy, 1 was a third idle, and 2 and 3 were idle. 4's
// total fell, 5 went offline and 6 came online.
fn average_of(numbers: [Int], elapsed: Duration = 10s) -> Hundredths? {
  at = Clock.monotonic()
  before = Map.of([0, 1, 2, 3, 4, 5], number => (number, 1h))
  after = Map.of_pairs([
    (0, 1h),
    (1, 1h + 3330ms),
    (2, 1h + 9990ms),
    (3, 1h + 10100ms),
    (4, 1h - 1s),
    (6, 2h),
  ])
  average(
    [(Reading { at, totals: before }, Reading { at: at + elapsed, totals: after })],
    Set.of(numbers),
  )
}

test "only the given processors count, each for between none and all of the time" {
  expect average_of([0]) == 0
  expect average_of([0, 1, 2]) == 133
  expect average_of([each(2, 3)]) == 100
  expect average_of([2, each(4, 5, 6, 7)]) == 100
}

test "the time between periods doesn't count, and a longer one counts for more" {
  began = Clock.monotonic()
  readings = [(0s, 0s), (1s, 1s), (9s, 9s), (12s, 9s)].map(((at, total)) => Reading {
    at: began + at,
    totals: Map.of_pairs([(0, total)]),
  })

  expect average([(readings[0], readings[1]), (readings[2], readings[3])], Set.of([0])) == 25
}

test "there's no average without processors or any time" {
  expect average_of([]) is none
  expect average([], Set.of([0])) is none
  expect average_of([2], elapsed: 0s) is none
}
