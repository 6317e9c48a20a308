// Proves that a pool's tally stays right as each sample is added. The program doesn't run this.
part of tally

// Says that `after` is `before` with one more sample, which had these members.
spec fn has_added(before: Tally, after: Tally, members: [Thread]) -> Bool {
  opaque
  (was, now) = (before.occupancy, after.occupancy)
  busy = members.count(member => member.state is :runnable | :blocked | :on_network(_))
  now.samples_present() == was.samples_present() + (if is_active(members) { 1 } else { 0 })
    and (every limit: Int {
      now.samples_below(limit)
        == was.samples_below(limit)
          + if is_active(members) and members.size < limit { 1 } else { 0 }
    })
    and (every count: Size {
      if was.has_reached(count) { now.has_reached(count) }
    })
    and (busy == 0 or now.has_reached(busy))
    and after.last_size == members.size
    and has_added_waits(before.other_ends, after.other_ends, members)
}

spec fn has_added_waits(
  before: Map<OtherEnd, Int>,
  after: Map<OtherEnd, Int>,
  members: [Thread],
) -> Bool {
  after.values().sum()
      == before.values().sum() + members.count(member => member.state is :on_network(_))
    and every end: OtherEnd {
      (after.get(end) else 0)
        == (before.get(end) else 0) + members.count(member => member.state == :on_network(end))
    }
}

proof fn absence_changes_nothing(tally: Tally?, history: [Pools], found: Pools, pool: Str) {
  require agrees(tally, history, pool)
  claim found.has(pool) or agrees(tally, history + [found], pool)
}

proof fn starts_empty(tally: Tally?, history: [Pools], pool: Str, last_seen: Progress) {
  require agrees(tally, history, pool)
  claim tally is not none or agrees(Tally { last_seen }, history, pool)
}

proof fn stays_right(before: Tally, after: Tally, history: [Pools], found: Pools, pool: Str) {
  require agrees(before, history, pool)
  require found.get(pool) is some(members) and has_added(before, after, members)
  claim agrees(after, history + [found], pool)
}
