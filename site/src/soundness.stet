// Three promises that hold at every moment that can be watched, and what their proof stands on.
// Shift makes them. Its airport changes only by a step, a call by hand or a change of rules, so
// each of those claims to keep them.
import ./airport { Airport }
import ./cars { Car }
import ./curb
import ./fleet { Fleet }
import ./ledger { Sample }

pub spec fn is_sound(airport: Airport) -> Bool { is_settled(airport) and is_sampled(airport) }

// No car has to be moved, from the feeder lane or from the curb's entrance.
pub spec fn is_settled(airport: Airport) -> Bool {
  fits_in_lane(airport) and curb.has_no_needless_wait(airport.fleet.cars)
}

pub spec fn fits_in_lane(airport: Airport) -> Bool {
  airport.fleet.cars_in_lane() <= airport.rules.lane_places
}

// The last sample is of this very moment. Before the first, the terminal is empty.
spec fn is_sampled(airport: Airport) -> Bool {
  last = airport.ledger.samples.last() else Sample { cars: 0, riders: 0 }
  last.cars == airport.cars_at_terminal()
    and last.riders
      == airport.requests.size + airport.fleet.cars.count((_, car) => car.is_picking_up())
}

// The rest of this file is stepping stones.

// The same cars are at the terminal, and each is as it was. Only a step fills the curb and takes a
// sample, so a call by hand or a change of rules is sound only because every move that it can make
// keeps this. The counts follow from the first line, but the prover can't see that by itself.
pub spec fn keeps_terminal(before: Fleet, after: Fleet) -> Bool {
  every driver: Int { at_terminal(after, driver) == at_terminal(before, driver) }
    and after.cars.count((_, car) => car.is_at_terminal())
      == before.cars.count((_, car) => car.is_at_terminal())
    and after.cars.count((_, car) => car.is_picking_up())
      == before.cars.count((_, car) => car.is_picking_up())
}

spec fn at_terminal(fleet: Fleet, driver: Int) -> Car? {
  car = try fleet.cars.get(driver)
  if car.is_at_terminal() { car } else { none }
}

// Whether a car waits needlessly depends on the terminal alone. That rule is opaque, so the prover
// doesn't find this out in the middle of a call by hand, and has to be shown it here.
pub proof fn same_terminal_waits_alike(before: Fleet, after: Fleet) {
  require keeps_terminal(before, after) and curb.has_no_needless_wait(before.cars)
  claim curb.has_no_needless_wait(after.cars)
}
