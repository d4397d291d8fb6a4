// What has happened so far, and the figures that are worked out from it.
import ./clock { hour, minute, tick }
import ./curb

// A quote counts as kept if the rider comes no more than this much later.
pub const quote_grace = 10 * minute

pub data Earnings { cents: Int = 0, seconds: Int = 0 }

pub fn Earnings.hourly_cents(self) -> Int? {
  if @seconds == 0 { none } else { @cents * hour / @seconds }
}

// The terminal at the end of one step.
pub data Sample { cars: Int, riders: Int }

pub data Ledger {
  samples: List<Sample> = [],
  rider_waits: List<Int> = [],
  driver_waits: List<Int> = [],
  // How much later than its quoted time each quote was settled, by a rider or by running out.
  quote_errors: List<Int> = [],
  everyone: Earnings = Earnings {},
  // For each driver who's had a fare, whether their first went somewhere nearby.
  drew_nearby: Map<Int, Bool> = Map(),
  // The drivers for whom it did, over all of their fares.
  unlucky: Earnings = Earnings {},
  // The drivers who have left for town, whether or not they've come back since.
  departed: Set<Int> = Set(),
  sent_back: Int = 0,
  // The cars that had to leave the feeder lane because it was too full.
  moved_on: Int = 0,
  was_lane_open: Bool = false,
  top_up_cents: Int = 0,
}

pub fn Ledger.record_work(edit self, cents: Int, seconds: Int, is_unlucky: Bool) {
  @everyone.cents += cents
  @everyone.seconds += seconds
  if not is_unlucky { return }
  @unlucky.cents += cents
  @unlucky.seconds += seconds
}

// The time for which the terminal had more cars than spaces, rounded up to whole minutes.
pub fn Ledger.overflow_minutes(self) -> Int {
  claim 4 * result - 3 <= @samples.count(sample => sample.cars > 6) <= 4 * result

  (@samples.count(sample => sample.cars > curb.spaces) * tick).ceil_div(minute)
}

pub fn Ledger.peak_cars(self) -> Int {
  claim every sample in @samples { sample.cars <= result }
  claim result == 0 or any sample in @samples { sample.cars == result }

  @samples.map(sample => sample.cars).max() else 0
}

pub fn Ledger.peak_riders(self) -> Int {
  claim every sample in @samples { sample.riders <= result }
  claim result == 0 or any sample in @samples { sample.riders == result }

  @samples.map(sample => sample.riders).max() else 0
}

pub fn Ledger.quotes_kept_percent(self) -> Int? {
  mean(@quote_errors.map(error => if error <= quote_grace { 100 } else { 0 }))
}

pub fn mean(numbers: [Int]) -> Int? {
  if numbers.is_empty() { none } else { numbers.sum() / numbers.size }
}
