// The rules that the operations manager can change.
import json { Json }

// The values that a rule can take, which are also the ends of its slider.
pub data Bounds { least: Int, most: Int }

pub const short_fare_bounds = Bounds { least: 0, most: 12 }
pub const top_up_bounds = Bounds { least: 0, most: 20 }
pub const call_ahead_bounds = Bounds { least: 0, most: 20 }
pub const send_back_bounds = Bounds { least: 1, most: 15 }
pub const lane_bounds = Bounds { least: 0, most: 16 }

pub type ShortFareMiles = Int where short_fare_bounds.least <= it <= short_fare_bounds.most
pub type TopUpDollars = Int where top_up_bounds.least <= it <= top_up_bounds.most
pub type CallAheadMinutes = Int where call_ahead_bounds.least <= it <= call_ahead_bounds.most
pub type SendBackMinutes = Int where send_back_bounds.least <= it <= send_back_bounds.most
pub type LanePlaces = Int where lane_bounds.least <= it <= lane_bounds.most

pub data Rules {
  // A fare of this many miles or fewer is short.
  short_fare_miles: ShortFareMiles = 5,
  gives_passes: Bool = true,
  // Whether a short fare that was reached with a pass earns a new one.
  repeats_passes: Bool = true,
  // What the company adds to a short fare.
  top_up_dollars: TopUpDollars = 0,
  // A car is called for each request that's forecast this far ahead.
  call_ahead_minutes: CallAheadMinutes = 10,
  // How long a car that isn't needed may stay in the feeder lane or at the terminal, counting from
  // when it reached the first of them.
  send_back_minutes: SendBackMinutes = 3,
  // Whether drivers are told if their wait is worthwhile.
  sends_advice: Bool = true,
  // How many cars the feeder lane holds. With no places, it's closed.
  lane_places: LanePlaces = 0,
}

pub Rules is Json

pub fn Rules.is_lane_open(self) -> Bool { @lane_places > 0 }

pub fn Rules.earns_pass(self, miles: Int, used_pass: Bool) -> Bool {
  @gives_passes and miles <= @short_fare_miles and (@repeats_passes or not used_pass)
}

pub fn Rules.top_up_cents(self, miles: Int) -> Int {
  if miles <= @short_fare_miles { @top_up_dollars * 100 } else { 0 }
}

expect Rules { top_up_dollars: 8 }.top_up_cents(5) == 800
expect Rules { top_up_dollars: 8 }.top_up_cents(6) == 0
