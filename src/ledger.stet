// Divides each thread's time among the pools that it has been in. A thread has one account, under
// its identity and not its name, so a new name only changes where its next time goes.
part proofs/waits

import ./thread { Thread, ThreadId, Times }

// What one thread did while it was in one pool. Times are in microseconds.
pub data Share {
  watched: Size = 0,
  running: Size = 0,
  queued: Size = 0,

  // These three are estimated from the states that the samples caught.
  runnable: Size = 0,
  blocked: Size = 0,
  network: Size = 0,
}

pub type Account {
  pub readonly opening: Times,  // Time before this was spent before the checkup.
  pub readonly counted: Times,  // Time up to this has been given to a pool.
  pub readonly shares: Map<Text, Share> = Map(),
  was_runnable: Bool = false,
  in_old_wait: Bool,  // It may have been queued ever since before the checkup.
}
  // The pools' shares add up to just what the thread spent.
  claim @shares.values().sum(share => share.running) == @counted.running - @opening.running
  claim @shares.values().sum(share => share.queued) == @counted.queued - @opening.queued

// All the time of a thread that started during the checkup belongs to it.
fn Account.new(thread: Thread, began: Duration) -> Account {
  is_old = thread.id.started <= began
  opening = if is_old { thread.times } else { Times {} }
  Account { opening, counted: opening, in_old_wait: is_old and thread.state is :runnable }
}

fn Account.has_yet_to_run(self, thread: Thread) -> Bool {
  thread.state is :runnable and thread.times.running <= @counted.running
}

// The kernel adds a wait to the thread's total only when the wait ends, so a thread that never gets
// a processor seems never to have waited. It shows by staying runnable without running.
fn Account.is_stalled(self, thread: Thread) -> Bool { @was_runnable and @has_yet_to_run(thread) }

// A wait that was under way when the checkup began is reported whole. Whatever doesn't fit in the
// time since then came before it.
fn Account.wait_before_checkup(self, thread: Thread, interval: Size) -> Size {
  if @in_old_wait { max(thread.times.queued - @counted.queued - interval, 0) } else { 0 }
}

pub spec fn Account.share(self, pool: Str) -> Share { @shares.get(pool) else Share {} }

// Says that `pool` got the thread's new time and one interval, and that no other pool got anything.
pub spec fn is_one_charge(
  before: Account,
  after: Account,
  pool: Str,
  thread: Thread,
  interval: Size,
) -> Bool {
  (was, now) = (before.share(pool), after.share(pool))
  is_runnable = thread.state is :runnable
  has_yet_to_run = is_runnable and after.counted.running == before.counted.running
  stalled = if before.was_runnable and has_yet_to_run { interval } else { 0 }
  new_wait = after.counted.queued - before.counted.queued
  waited = if before.in_old_wait { min(new_wait, interval) } else { new_wait }

  after.opening.running == before.opening.running
    and after.opening.queued == before.opening.queued + new_wait - waited
    and after.in_old_wait == (before.in_old_wait and has_yet_to_run)
    and after.was_runnable == is_runnable
    and after.counted.running == max(before.counted.running, thread.times.running)
    and after.counted.queued == max(before.counted.queued + stalled, thread.times.queued)
    and now.running - was.running == after.counted.running - before.counted.running
    and now.queued - was.queued == waited
    and now.watched - was.watched == interval
    and now.runnable - was.runnable == (if is_runnable { interval } else { 0 })
    and now.blocked - was.blocked == (if thread.state is :blocked { interval } else { 0 })
    and now.network - was.network == (if thread.state is :on_network(_) { interval } else { 0 })
    and after.shares.has(pool)
    and every other: Text {
      other == pool or after.shares.get(other) == before.shares.get(other)
    }
}

spec fn estimated(share: Share) -> Int { share.runnable + share.blocked + share.network }

// Gives `pool` the time that the thread has spent since it was last seen, `interval` ago.
fn Account.charge(edit self, pool: Str, thread: Thread, interval: Size) {
  claim @opening == old @opening or old @in_old_wait
  claim @counted.running == max(old @counted.running, thread.times.running)
  claim @counted.queued >= thread.times.queued
  claim @counted.queued <= max(old @counted.queued + interval, thread.times.queued)
  claim is_one_charge(old self, self, pool, thread, interval)

  // The sample counts it as busy in one way at most.
  claim estimated(@share(pool)) <= estimated((old self).share(pool)) + interval
  claim every other: Text {
    other == pool or @shares.get(other) == (old @shares).get(other)
  }

  earlier = @wait_before_checkup(thread, interval)
  @opening.queued += earlier
  @counted.queued += earlier
  @in_old_wait = @in_old_wait and @has_yet_to_run(thread)

  // Once the kernel reports a wait that was counted here, only the rest of it is new.
  stalled = if @is_stalled(thread) { interval } else { 0 }
  now = Times {
    running: max(@counted.running, thread.times.running),
    queued: max(@counted.queued + stalled, thread.times.queued),
  }

  edit share = @shares.get_or_insert(pool, Share {})
  share.watched += interval
  share.running += now.running - @counted.running
  share.queued += now.queued - @counted.queued
  if thread.state is :runnable { share.runnable += interval }
  if thread.state is :blocked { share.blocked += interval }
  if thread.state is :on_network(_) { share.network += interval }
  @counted = now
  @was_runnable = thread.state is :runnable
}

// An account stays after its thread has gone, since a thread can be missed by one sample and be
// back in the next.
pub type Ledger {
  pub readonly began: Duration,  // When the checkup began, to compare with threads' start times.
  pub readonly accounts: Map<ThreadId, Account> = Map(),
}

pub fn Ledger.new(began: Duration) -> Ledger { Ledger { began } }

// The thread's account, or the one that it's about to get.
spec fn Ledger.account_for(self, thread: Thread) -> Account {
  @accounts.get(thread.id) else Account(thread, @began)
}

pub spec fn Ledger.has_charged_once(
  self,
  since: Ledger,
  pool: Str,
  thread: Thread,
  interval: Size,
) -> Bool {
  @accounts.get(thread.id) is some(account)
    and is_one_charge(since.account_for(thread), account, pool, thread, interval)
}

pub fn Ledger.charge(edit self, pool: Str, thread: Thread, interval: Size) {
  claim @began == old @began and @has_charged_once(old self, pool, thread, interval)
  claim every name: Text {
    @has_pool(name) == (name == pool or (old self).has_pool(name))
  }

  // The thread's running time is counted up to the kernel's total, from where it was first opened.
  claim @accounts.get(thread.id) is some(account) and match (old @accounts).get(thread.id) {
    some(before) => account.opening.running == before.opening.running
      and account.counted.running == max(before.counted.running, thread.times.running)
    none => account.counted.running == thread.times.running
      and (thread.id.started > @began or account.opening == thread.times)
  }

  claim every other: ThreadId {
    other == thread.id or identical(@accounts.get(other), (old @accounts).get(other))
  }

  @accounts.get_or_insert(thread.id, Account(thread, @began)).charge(pool, thread, interval)
}

// Charges all of a pool's members, and no other thread.
pub fn Ledger.charge_all(edit self, pool: Str, members: [Thread], interval: Size) {
  proved require members.all_distinct(member => member.id)
  claim @began == old @began
  claim every member in members { @has_charged_once(old self, pool, member, interval) }
  claim every id: ThreadId {
    members.any(member => member.id == id) or identical(@accounts.get(id), (old @accounts).get(id))
  }

  claim every name: Text {
    @has_pool(name) == ((name == pool and members.size > 0) or (old self).has_pool(name))
  }

  for at, member in members {
    invariant every done in members[..at] { @has_charged_once(old self, pool, done, interval) }
    invariant every id: ThreadId {
      members[..at].any(done => done.id == id)
        or identical(@accounts.get(id), (old @accounts).get(id))
    }

    @charge(pool, member, interval)
  }
}

pub data Member { number: Int, share: Share }

pub spec fn Ledger.has_pool(self, pool: Str) -> Bool {
  any _, account in @accounts { account.shares.has(pool) }
}

spec fn members_in(accounts: [MapEntry<ThreadId, Account>], pool: Str) -> [Member] {
  accounts
    .filter(entry => entry.value.shares.has(pool))
    .map(entry => Member { number: entry.key.number, share: entry.value.share(pool) })
}

// Every thread that the pool has had, once each, with its share of that pool.
pub spec fn Ledger.members_of(self, pool: Str) -> [Member] {
  members_in(@accounts.entry_list(), pool)
}

spec fn listed(members: Map<Text, List<Member>>, pool: Str) -> [Member] {
  if members.get(pool) is some(found) { found } else { [] }
}

// Returns every thread that each pool has had.
pub fn Ledger.members_by_pool(self) -> Map<Text, List<Member>> {
  claim every pool: Text { listed(result, pool) == @members_of(pool) }

  var members = Map<Text, List<Member>>()
  spec var done = 0
  for id, account in @accounts {
    invariant done == @accounts.size - _rest.size()
    invariant every name: Text {
      listed(members, name) == members_in(@accounts.entry_list()[..done], name)
    }

    enlist(edit members, id.number, account)
    spec done += 1
  }

  members
}

fn enlist(edit members: Map<Text, List<Member>>, number: Int, account: Account) {
  claim every pool: Text {
    listed(members, pool)
      == listed(old members, pool)
        + if account.shares.get(pool) is some(share) { [Member { number, share }] } else { [] }
  }

  for pool, share in account.shares {
    members.get_or_insert(pool, []).push(Member { number, share })
  }
}
