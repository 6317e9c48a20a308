// The distribution of how many of a pool's members were busy at once.

// A pool in one sample. The two are kept together because threads come and go: three busy threads
// fill a pool of three, but not the pool of ten that it was a moment ago.
pub data Headcount { members: Size, busy: Size } where busy <= members

// A large pool seldom has every last member busy, even when work is waiting.
const full_percent = 90

pub fn Headcount.is_full(self) -> Bool { @members > 0 and @busy * 100 >= @members * full_percent }

pub type Occupancy { samples_with: Map<Headcount, Int> = Map() }

pub fn Occupancy.new() -> Occupancy { Occupancy {} }

// The number of samples in which the pool had members.
pub spec fn Occupancy.samples_present(self) -> Int {
  @samples_with.entry_list().sum(entry => if entry.key.members > 0 { entry.value } else { 0 })
}

pub spec fn Occupancy.has_reached(self, busy: Int) -> Bool {
  any headcount, _ in @samples_with { headcount.busy == busy }
}

pub fn Occupancy.add(edit self, headcount: Headcount, samples: Size = 1) {
  claim every busy: Size {
    @has_reached(busy) == ((old self).has_reached(busy) or (samples > 0 and busy == headcount.busy))
  }

  claim @samples_present()
    == (old self).samples_present() + if headcount.members > 0 { samples } else { 0 }

  if samples > 0 { @samples_with.get_or_insert(headcount, 0) += samples }
}

pub fn Occupancy.count(self, matches: fn(Headcount) -> Bool) -> Int {
  @samples_with.entry_list().sum(entry => if matches(entry.key) { entry.value } else { 0 })
}

// The number of samples that had one value.
pub data Bar { value: Size, samples: Int }

pub spec fn is_rising(bars: [Bar]) -> Bool {
  every later in 0..bars.size {
    every earlier in 0..later { bars[earlier].value < bars[later].value }
  }
}

// Returns bars in rising order of their values. It skips the samples that have no value.
fn Occupancy.bars(self, value_of: fn(Headcount) -> Size?) -> List<Bar> {
  claim result.sum(bar => bar.samples)
    == @samples_with.entry_list()
      .sum(entry => if value_of(entry.key) is none { 0 } else { entry.value })

  claim every headcount, _ in @samples_with {
    if value_of(headcount) is some(value) {
      any bar in result { bar.value == value }
    }
  }

  claim is_rising(result)

  var totals = Map<Size, Int>()
  for headcount, samples in @samples_with {
    if value_of(headcount) is some(value) { totals.get_or_insert(value, 0) += samples }
  }

  totals.map((value, samples) => Bar { value, samples }).sorted_by(bar => bar.value)
}

pub fn Occupancy.busy_at_once(self) -> List<Bar> {
  // The last bar is the peak.
  claim every busy: Size {
    if @has_reached(busy) { result.last() is some(peak) and busy <= peak.value }
  }

  @bars(headcount => headcount.busy)
}

// Leaves out the samples in which the pool had no members.
pub fn Occupancy.sizes(self) -> List<Bar> {
  claim result.sum(bar => bar.samples) == @samples_present()

  @bars(headcount => if headcount.members > 0 { headcount.members } else { none })
}

// Returns the lowest value that at least half of the samples don't exceed.
pub fn median(bars: [Bar]) -> Size? {
  total = bars.sum(bar => bar.samples)
  var so_far = 0
  for bar in bars {
    so_far += bar.samples
    if so_far * 2 >= total { return bar.value }
  }

  none
}
