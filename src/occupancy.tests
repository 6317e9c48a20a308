test "a sample is full by the members that the pool had then" {
  expect Headcount { members: 3, busy: 3 }.is_full()
  expect Headcount { members: 10, busy: 9 }.is_full()
  expect not Headcount { members: 10, busy: 3 }.is_full()
  expect not Headcount { members: 9, busy: 8 }.is_full()
  expect not Headcount { members: 0, busy: 0 }.is_full()
}

test "a sample with no members counts as idle, but has no size" {
  var occupancy = Occupancy()
  occupancy.add(Headcount { members: 4, busy: 2 })
  occupancy.add(Headcount { members: 0, busy: 0 }, 5)
  occupancy.add(Headcount { members: 9, busy: 9 }, 0)
  expect occupancy.busy_at_once() == [Bar { value: 0, samples: 5 }, Bar { value: 2, samples: 1 }]
  expect occupancy.sizes() == [Bar { value: 4, samples: 1 }]
}

type Few = Int where 0 <= it <= 4

test "an occupancy agrees with a plain list of the samples" (samples: List<(Few, Few)>) {
  var occupancy = Occupancy()
  for (busy, idle) in samples { occupancy.add(Headcount { members: busy + idle, busy }) }

  busy = samples.map(sample => Int(sample.0)).sorted()
  expect occupancy.busy_at_once().flat_map(bar => List.filled(bar.samples, Int(bar.value))) == busy
  expect median(occupancy.busy_at_once()) == busy.get((busy.size - 1) / 2)
  expect occupancy.count(headcount => headcount.is_full())
    == samples.count(sample => sample.0 > 0 and sample.1 == 0)
}
