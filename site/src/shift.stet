// The manager's evening: the airport, and what she has done to it, so that it can be rewound.
import ./airport { Airport }
import ./curb
import ./dispatch
import ./evening { Evening }
import ./rules { Rules }
import ./simulation
import ./soundness { is_sound }
import ./vehicles { Class }

type Order = set_rules(Rules) | call(Class)

pub type Shift { pub readonly airport: Airport, orders: List<(Int, Order)> }
  // Whatever moment is being watched, even after a call by hand, a change of rules or a rewind:
  // - The feeder lane has no more cars than places.
  // - No car waits at the entrance while a space is empty, or held by a car without a rider.
  // - The moment has been counted toward the peaks and the overflow.
  claim is_sound(@airport)

pub fn Shift.new(evening: Frozen<Evening>, rules: Rules) -> Shift {
  Shift { airport: Airport(evening, rules), orders: [(0, :set_rules(rules))] }
}

pub fn Shift.set_rules(edit self, rules: Rules) {
  if rules == @airport.rules { return }
  dispatch.set_rules(edit @airport, rules)
  @orders.push((@airport.now, :set_rules(rules)))
}

// Calls one more driver than the console would have, and returns who that is.
pub fn Shift.call(edit self, class: Class) -> Int? {
  @orders.push((@airport.now, :call(class)))
  dispatch.call(edit @airport, class)
}

// Calls this driver, and returns true, only if they're next in their line.
pub fn Shift.call_driver(edit self, driver: Int) -> Bool {
  spec before = old @airport.fleet
  claim result == before.is_next(driver)
  claim if result {
    any place in @airport.fleet.lines[before.cars[driver].class].places {
      place.driver == driver and place.standing == :called
    }
  } else {
    identical(self, old self)
  }

  // Nobody else is called, or loses their place or pass.
  claim every class: Class {
    every was in before.lines[class].places {
      was.driver == driver or @airport.fleet.lines[class].places.has(was)
    }
  }

  if not @airport.fleet.is_next(driver) { return false }
  _ = @call(@airport.fleet.cars[driver].class)
  true
}

// Going back forgets the later orders, but keeps the latest rules, so that they can be tried on a
// crowd that has been seen already.
pub fn Shift.go_to(edit self, time: Int) {
  if time < @airport.now {
    rules = copy @airport.rules
    @orders.retain(((at, _)) => at <= time)
    @airport = replay(Airport(@airport.evening, rules), @orders)
    simulation.run_until(edit @airport, time)
    @set_rules(rules)
  } else {
    simulation.run_until(edit @airport, time)
  }
}

fn replay(take airport: Airport, orders: [(Int, Order)]) -> Airport {
  // Stepping stone for Shift's claim.
  proved require is_sound(airport)
  claim is_sound(result)

  for (at, order) in orders {
    simulation.run_until(edit airport, at)
    match order {
      :set_rules(rules) => dispatch.set_rules(edit airport, rules)
      :call(class) => _ = dispatch.call(edit airport, class)
    }
  }

  airport
}
