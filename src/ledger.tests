import ./thread { State }

const began = 50s

fn reading(running: Size, queued: Size, state: State = :asleep, started: Duration = 1s) -> Thread {
  Thread { id: ThreadId { number: 8, started }, name: [], state, times: Times { running, queued } }
}

fn Ledger.spent(self, pool: Str) -> (Int, Int) {
  members = @members_by_pool().get(pool) else return (0, 0)
  (members.sum(member => member.share.running), members.sum(member => member.share.queued))
}

test "a renamed thread takes none of its past along" {
  var ledger = Ledger(began)
  ledger.charge("a", reading(1000, 500), 0)
  ledger.charge("a", reading(1030, 501), 100)
  ledger.charge("b", reading(1050, 503), 100)
  ledger.charge("a", reading(1055, 507), 100)
  expect ledger.spent("a") == (35, 5)
  expect ledger.spent("b") == (20, 2)
}

test "a thread that starts during the checkup counts from its start" {
  var ledger = Ledger(began)
  ledger.charge("a", reading(40, 7, started: 51s), 100)
  expect ledger.spent("a") == (40, 7)
}

test "an old thread that the first sample missed brings no old time" {
  var ledger = Ledger(began)
  ledger.charge("a", reading(9000, 9000, started: each(1s, began)), 100)
  expect ledger.spent("a") == (0, 0)
}

test "a thread that gets an old one's number has an account of its own" {
  var ledger = Ledger(began)
  ledger.charge("a", reading(1000, 0), 0)
  ledger.charge("a", reading(30, 0, started: 51s), 100)
  expect ledger.spent("a") == (30, 0)
  expect ledger.accounts.size == 2
}

test "a wait that hasn't ended is counted, and not again when the kernel reports it" {
  var ledger = Ledger(began)
  for _ in 0..4 { ledger.charge("a", reading(10, 5, :runnable), 100) }
  expect ledger.spent("a") == (0, 300)

  ledger.charge("b", reading(20, 345, :runnable), 100)
  expect ledger.spent("a") == (0, 300)
  expect ledger.spent("b") == (10, 40)
}

test "a thread that has only just woken hasn't waited" {
  var ledger = Ledger(began)
  ledger.charge("a", reading(10, 5, :asleep), 0)
  ledger.charge("a", reading(10, 5, :runnable), 100)
  expect ledger.spent("a") == (0, 0)
}

test "time in an uninterruptible wait is estimated from the states" {
  var ledger = Ledger(began)
  for state in [State.blocked, :asleep, :blocked] { ledger.charge("a", reading(0, 0, state), 100) }
  expect ledger.members_by_pool()["a"]
    == [Member { number: 8, share: Share { watched: 300, blocked: 200 } }]
}

type Name = red | green | blue

// The totals may even go down, as when another thread's exec takes over the main thread's number.
test "the pools never get more or less than the thread ran" (first: u16, later: List<(Name, u16)>) {
  var ledger = Ledger(began), highest = first
  ledger.charge("red", reading(first, 0), 0)
  for (name, total) in later {
    ledger.charge(name.name, reading(total, 0), 100)
    highest = max(highest, total)
  }

  expect Name.all.sum(name => ledger.spent(name.name).0) == highest - first
}
