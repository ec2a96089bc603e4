// While nobody is at the bench, the foundry pours each pattern as it comes, and then its cure.
import ./foundry { Order }
import ./patterns { Pattern }

const stops = Pattern.all.filter(it => it.has_cure()).flat_map(it => [(it, false), (it, true)])
const seconds_to_admire = 9.0

// `admired` is how long this stop's casting has been solid.
pub type Tour { stop: Size = 0, admired: F64 = 0.0 }

pub fn Tour.new() -> Tour { Tour {} }

// The order that sets up the mold for this stop.
pub fn Tour.order(self) -> Order {
  (pattern, is_cured) = stops[@stop]
  :exhibit(pattern, is_cured)
}

// Counts time spent on a finished casting, and returns true if the tour has moved on.
pub fn Tour.admire(edit self, seconds: F64) -> Bool {
  @admired += seconds
  if @admired < seconds_to_admire { return false }
  (@stop, @admired) = ((@stop + 1) % stops.size, 0.0)
  true
}
