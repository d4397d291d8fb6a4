// Setting up an evening without the page, and finding things in it.
import ../cars { Spot }
import ../clock { closing, hour, minute, tick }
import ../evening { Evening, Scenario }
import ../rules { Rules }
import ../shift { Shift }
import ../vehicles { Class }

// A time on the evening's clock.
pub fn at(hours: Int, minutes: Int, seconds: Int = 0) -> Int {
  (hours - 4) * hour + minutes * minute + seconds
}

// The page starts with seed 1, and each press of "New flights" adds one.
pub fn shift_on(scenario: Scenario, seed: Int, rules: Rules = Rules {}) -> Shift {
  Shift(Frozen.of(Evening(scenario, seed)), rules)
}

// The page's first evening, played up to some time.
pub fn friday(until: Int, rules: Rules = Rules {}) -> Shift {
  var shift = shift_on(:friday, 1, rules: rules)
  shift.go_to(until)
  shift
}

// This finds drivers from town too. No evening asks for more than one of each class at each step.
pub fn driver_named(shift: Shift, name: Str) -> Int {
  evening = shift.airport.evening
  for id in 0..evening.visitors.size + Class.all.size * closing / tick {
    if evening.driver(id).name == name { return id }
  }

  panic("no driver has that name")
}

pub fn spot_at(edit shift: Shift, time: Int, driver: Int) -> Spot {
  shift.go_to(time)
  shift.airport.fleet.cars[driver].spot
}
