// The distribution of how many of a pool's members were busy at once.

// A pool in one sample. The two are kept together because threads come and go: three busy threads
// fill a pool of three, but not the pool of ten that it was a moment ago.
pub data Headcount { members: Size, busy: Size } where busy <= members

// A large pool seldom has every last member busy, even when work is waiting.
const full_percent = 90

pub fn Headcount.is_full(self) -> Bool { @members > 0 and @busy * 100 >= @members * full_percent }

pub type Occupancy { samples_with: Map<Headcount, Int> = Map() }
  claim every _, samples in @samples_with { samples > 0 }

pub fn Occupancy.new() -> Occupancy { Occupancy {} }

// The number of samples in which the pool had members.
pub spec fn Occupancy.samples_present(self) -> Int {
  @samples_with.entry_list().sum(entry => if entry.key.members > 0 { entry.value } else { 0 })
}

// The number in which it had members, but fewer than `limit`.
pub spec fn Occupancy.samples_below(self, limit: Int) -> Int {
  @samples_with.entry_list()
    .sum(entry => if 0 < entry.key.members < limit { entry.value } else { 0 })
}

pub spec fn Occupancy.has_reached(self, busy: Int) -> Bool {
  any headcount, _ in @samples_with { headcount.busy == busy }
}

pub fn Occupancy.add(edit self, headcount: Headcount, samples: Size = 1) {
  claim every busy: Size {
    @has_reached(busy) == ((old self).has_reached(busy) or (samples > 0 and busy == headcount.busy))
  }

  claim @samples_present()
    == (old self).samples_present() + if headcount.members > 0 { samples } else { 0 }

  claim every limit: Int {
    @samples_below(limit)
      == (old self).samples_below(limit) + if 0 < headcount.members < limit { samples } else { 0 }
  }

  if samples > 0 { @samples_with.get_or_insert(headcount, 0) += samples }
}

pub fn Occupancy.count(self, matches: fn(Headcount) -> Bool) -> Int {
  @samples_with.entry_list().sum(entry => if matches(entry.key) { entry.value } else { 0 })
}

// The number of samples that had one value.
pub data Bar { value: Size, samples: Int }

pub spec fn is_rising(bars: [Bar]) -> Bool {
  every later in 0..bars.size {
    every earlier in 0..later { bars[earlier].value < bars[later].value }
  }
}

pub spec fn samples_below(bars: [Bar], limit: Int) -> Int {
  bars.sum(bar => if bar.value < limit { bar.samples } else { 0 })
}

// Returns bars in rising order of their values. It skips the samples that have no value.
fn Occupancy.bars(self, value_of: fn(Headcount) -> Size?) -> List<Bar> {
  claim result.sum(bar => bar.samples)
    == @samples_with.entry_list()
      .sum(entry => if value_of(entry.key) is none { 0 } else { entry.value })

  claim every headcount, _ in @samples_with {
    if value_of(headcount) is some(value) {
      any bar in result { bar.value == value }
    }
  }

  claim is_rising(result) and every bar in result { bar.samples > 0 }
  claim every limit: Int {
    samples_below(result, limit)
      == @samples_with.entry_list()
        .sum(entry => if value_of(entry.key) is some(value) and value < limit {
          entry.value
        } else {
          0
        })
  }

  var totals = Map<Size, Int>()
  for headcount, samples in @samples_with {
    if value_of(headcount) is some(value) { totals.get_or_insert(value, 0) += samples }
  }

  prove every headcount, _ in @samples_with {
    if value_of(headcount) is some(value) { totals.has(value) }
  }

  unsorted = totals.map((value, samples) => Bar { value, samples })
  prove every value, _ in totals {
    any bar in unsorted { bar.value == value }
  }

  unsorted.sorted_by(bar => bar.value)
}

pub fn Occupancy.busy_at_once(self) -> List<Bar> {
  // The last bar is the peak.
  claim every busy: Size {
    if @has_reached(busy) { result.last() is some(peak) and busy <= peak.value }
  }

  @bars(headcount => headcount.busy)
}

// Leaves out the samples in which the pool had no members.
pub fn Occupancy.sizes(self) -> List<Bar> {
  claim result.sum(bar => bar.samples) == @samples_present()
  claim is_rising(result) and every bar in result { bar.samples > 0 }
  claim every limit: Int { samples_below(result, limit) == @samples_below(limit) }

  @bars(headcount => if headcount.members > 0 { headcount.members } else { none })
}

// Returns the lowest value that at least half of the samples don't exceed.
pub fn median(bars: [Bar]) -> Size? {
  proved require is_rising(bars) and every bar in bars { bar.samples > 0 }
  claim (result is none) == bars.is_empty()
  claim if result is some(middle) {
    2 * samples_below(bars, middle)
      < bars.sum(bar => bar.samples)
      <= 2 * samples_below(bars, middle + 1)
  }

  total = bars.sum(bar => bar.samples)
  var so_far = 0
  for at, bar in bars {
    invariant so_far == bars[..at].sum(done => done.samples)
    invariant bars.is_empty() or so_far * 2 < total

    proof splits_at(bars, at, bar.value)
    proof splits_at(bars, at + 1, bar.value + 1)

    so_far += bar.samples
    if so_far * 2 >= total { return bar.value }
  }

  none
}

proof fn splits_at(bars: [Bar], at: Int, limit: Int) {
  require 0 <= at <= bars.size
  require every position, bar in bars { (bar.value < limit) == (position < at) }
  claim samples_below(bars, limit) == bars[..at].sum(bar => bar.samples)
}
