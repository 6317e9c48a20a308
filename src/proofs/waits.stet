// Proves that no wait is counted twice, over a thread's whole history. The program doesn't run
// this.
part of ledger

// A thread in one sample. `waited` is how long it has really been queued so far, which includes a
// wait that the kernel hasn't reported yet.
pub data Sighting { pool: Text, thread: Thread, interval: Size, waited: Size }

spec fn stayed_queued(before: Sighting, after: Sighting) -> Bool {
  before.thread.state is :runnable
    and after.thread.state is :runnable
    and after.thread.times.running == before.thread.times.running
}

// What we take Linux to do. No total goes down, no wait is reported before it has happened, and a
// thread that stays runnable without running is queued all that time.
spec fn can_follow(before: Sighting, after: Sighting) -> Bool {
  after.thread.id == before.thread.id
    and after.thread.times.running >= before.thread.times.running
    and after.waited
      >= before.waited + if stayed_queued(before, after) { after.interval } else { 0 }
    and after.thread.times.queued <= after.waited
}

spec fn is_possible(history: [Sighting]) -> Bool {
  history.size > 0
    and history[0].thread.times.queued <= history[0].waited
    and every at in 1..history.size { can_follow(history[at - 1], history[at]) }
}

// It takes more to say when a wait happened: a thread waits no longer than the interval, and a wait
// has been reported once it has ended.
spec fn is_timely_step(before: Sighting, after: Sighting) -> Bool {
  after.waited <= before.waited + after.interval
    and (stayed_queued(before, after) or after.thread.times.queued >= before.waited)
}

spec fn is_timely(history: [Sighting]) -> Bool {
  history.size > 0
    and (history[0].thread.state is :runnable
      or history[0].thread.times.queued == history[0].waited)
    and every at in 1..history.size { is_timely_step(history[at - 1], history[at]) }
}

// Charges each sighting in turn, to whichever pool it names, and returns the thread's account.
pub fn account_after(history: [Sighting], began: Duration) -> Account {
  proved require is_possible(history)

  // Its pools get all the waiting that the kernel has reported, and no more than really happened.
  // So once a stalled wait has been reported, it has been counted just once.
  spec last = history[history.size - 1]
  claim last.thread.times.queued
    <= result.opening.queued + result.shares.values().sum(share => share.queued)
    <= last.waited

  // They get just the running time that it has had since its account was opened.
  claim result.opening.running + result.shares.values().sum(share => share.running)
    == last.thread.times.running

  // Nothing is left out of a thread that started during the checkup. An older one's past is.
  spec first = history[0]
  claim if last.thread.id.started > began {
    result.opening == Times {}
  } else {
    result.opening.running == first.thread.times.running
      and result.opening.queued >= first.thread.times.queued
  }

  // No waiting after its first sighting is left out, and at most one interval from before counts.
  claim if last.thread.id.started <= began and is_timely(history) {
    result.opening.queued <= first.waited and any sighting in history {
      result.shares.values().sum(share => share.queued)
        <= last.waited - first.waited + sighting.interval
    }
  }

  id = history[0].thread.id
  var ledger = Ledger(began)
  spec var ended = 0  // The sighting at which a wait from before the checkup ended.
  for at, sighting in history {
    invariant ledger.began == began
    invariant if at == 0 {
      not ledger.accounts.has(id)
    } else {
      ledger.accounts.get(id) is some(account)
        and history[at - 1].thread.id == id
        and (if id.started > began {
          account.opening == Times {} and not account.in_old_wait
        } else {
          account.opening.running == first.thread.times.running
            and account.opening.queued >= first.thread.times.queued
        })
        and account.was_runnable == (history[at - 1].thread.state is :runnable)
        and account.counted.running == history[at - 1].thread.times.running
        and history[at - 1].thread.times.queued <= account.counted.queued <= history[at - 1].waited
    }

    invariant 0 <= ended < history.size
    invariant if at > 0 and id.started <= began and is_timely(history) {
      ledger.accounts.get(id) is some(account)
        and account.opening.queued <= first.waited
        and if account.in_old_wait {
          account.was_runnable
            and account.counted.queued - account.opening.queued
              == history[at - 1].waited - first.waited
        } else {
          account.opening.queued >= first.waited - history[ended].interval
        }
    }

    spec ended = if ledger.accounts.get(id) is some(account) and account.in_old_wait {
      at
    } else {
      ended
    }

    prove if at > 0 and is_timely(history) { is_timely_step(history[at - 1], sighting) }
    prove if at > 0 { can_follow(history[at - 1], sighting) }
    ledger.charge(sighting.pool, sighting.thread, sighting.interval)
  }

  ledger.accounts[id]
}
