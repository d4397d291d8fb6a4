// What the console does. It decides how many cars to have forward, and the line decides whose.
import ./airport { Airport }
import ./clock { minute }
import ./evening { Rider }
import ./feeder
import ./fleet { Fleet, cars_with, next_to_serve }
import ./rules { Rules }
import ./soundness { fits_in_lane, is_sound, keeps_terminal }
import ./vehicles { Class }

const drive_from_town = 10 * minute

pub fn run(edit airport: Airport) {
  // The console never puts a driver out of the line, and fares are settled by the rules in force.
  claim never uses Fleet.remove
  claim before Fleet.give_rider(_, _, rules) { rules == old airport.rules }

  // Stepping stone for is_sound.
  claim fits_in_lane(airport)

  assign_riders(edit airport)
  for class in Class.all {
    wanted = airport.cars_wanted(class)
    while airport.fleet.lines[class].called_count() < wanted
      and call_next(edit airport, class) is not none {}
    while airport.fleet.lines[class].called_count() > wanted and has_overstayed(airport, class) {
      send_back(edit airport, class)
    }

    cover_shortage(edit airport, class, wanted - airport.fleet.lines[class].called_count())
  }

  feeder.run(edit airport)
}

// A lane that's made smaller can't wait for the next step.
pub fn set_rules(edit airport: Airport, rules: Rules) {
  // No step's count is altered.
  claim airport.ledger.samples == old airport.ledger.samples

  // Stepping stone for Shift's claim.
  claim if is_sound(old airport) { is_sound(airport) }

  airport.rules = rules
  feeder.move_on(edit airport)
}

// Calls the next driver of a class forward by hand, and returns who that is.
pub fn call(edit airport: Airport, class: Class) -> Int? {
  // Nobody else is called, or loses their place or pass.
  claim every other: Class {
    every was in (old airport.fleet).lines[other].places {
      result == was.driver or airport.fleet.lines[other].places.has(was)
    }
  }

  // No step's count is altered.
  claim airport.ledger.samples == old airport.ledger.samples

  // Stepping stone for Shift's claim.
  claim if is_sound(old airport) { is_sound(airport) }

  driver = call_next(edit airport, class)
  feeder.run(edit airport)
  proof if is_sound(old airport) {
    soundness.same_terminal_waits_alike(old airport.fleet, airport.fleet)
  }

  driver
}

fn call_next(edit airport: Airport, class: Class) -> Int? {
  // Stepping stone for is_sound.
  claim keeps_terminal(old airport.fleet, airport.fleet)

  driver = try airport.fleet.call(class, airport.now)

  // A car that was sent back may turn round right at the lane.
  feeder.pull_in(edit airport, driver)
  driver
}

fn assign_riders(edit airport: Airport) {
  // Nobody is left waiting while the front driver of their class is there for them.
  claim every rider in airport.requests { next_to_serve(airport.fleet, rider.class) is none }

  // Each rider is either still waiting or has one car, and never both or neither.
  claim every rider: Rider {
    count_rider(airport, rider) == count_rider(old airport, rider)
  }

  waiting = airport.requests.take()
  for at, rider in waiting {
    invariant every one: Rider {
      count_rider(airport, one) + waiting[at..].count(other => other == one)
        == count_rider(old airport, one)
    }

    if not assign(edit airport, rider) { airport.requests.push(rider) }
  }
}

// This is a count because two riders can be alike in every way.
spec fn count_rider(airport: Airport, rider: Rider) -> Int {
  airport.requests.count(other => other == rider) + cars_with(airport.fleet, rider)
}

// Returns false if the rider has to go on waiting.
fn assign(edit airport: Airport, rider: Rider) -> Bool {
  // Stepping stones for assign_riders, which say the same of one rider.
  claim result == (next_to_serve(old airport.fleet, rider.class) is not none)
  claim airport.requests == old airport.requests
  claim every class: Class {
    if not result or class != rider.class {
      next_to_serve(airport.fleet, class) == next_to_serve(old airport.fleet, class)
    }
  }

  claim every one: Rider {
    count_rider(airport, one)
      == count_rider(old airport, one) + (if result and one == rider { 1 } else { 0 })
  }

  driver = airport.fleet.give_rider(rider, airport.rules) else return false
  airport.ledger.driver_waits.push(airport.now - airport.fleet.cars[driver].reached_lot)
  airport.settle_quote(driver)
  true
}

// Only the last car called is ever sent back, since those ahead of it get the next riders.
fn has_overstayed(airport: Airport, class: Class) -> Bool {
  last = airport.fleet.lines[class].places.last_where(place => place.standing == :called)
    else return false
  car = airport.fleet.cars[last.driver]
  (car.spot == :in_lane or car.is_at_terminal())
    and airport.now - car.waiting_since >= airport.rules.send_back_minutes * minute
}

fn send_back(edit airport: Airport, class: Class) {
  _ = airport.fleet.send_back(class, airport.now) else panic("a car that overstayed was called")
  airport.ledger.sent_back += 1
}

// If the line has run dry, and too few are on their way back, a driver is asked to come from town.
fn cover_shortage(edit airport: Airport, class: Class, shortage: Int) {
  // There's always someone to ask, whoever has been to the airport so far.
  spec coming = cars_coming(old airport.fleet, class)
  claim cars_coming(airport.fleet, class) == if coming < shortage { coming + 1 } else { coming }

  if shortage <= 0 { return }
  if airport.fleet.cars.count((_, car) => car.class == class and car.spot == :returning)
      >= shortage {
    return
  }

  driver = airport.evening.driver_to_ask(class, airport.visitors_seen, airport.fleet.cars)
  airport.fleet.add(driver, class, airport.now, drive: drive_from_town)
}

spec fn cars_coming(fleet: Fleet, class: Class) -> Int {
  fleet.cars.values().count(car => car.class == class and car.spot == :returning)
}
