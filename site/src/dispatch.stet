// What the console does. It decides how many cars to have forward, and the line decides whose.
import ./airport { Airport }
import ./clock { minute }
import ./evening { Rider }
import ./vehicles { Class }

const drive_from_town = 10 * minute

pub fn run(edit airport: Airport) {
  for rider in airport.requests.take() {
    if not assign(edit airport, rider) { airport.requests.push(rider) }
  }

  for class in Class.all {
    wanted = airport.cars_wanted(class)
    while airport.fleet.lines[class].called_count() < wanted
      and call(edit airport, class) is not none {}
    while airport.fleet.lines[class].called_count() > wanted and has_overstayed(airport, class) {
      send_back(edit airport, class)
    }

    cover_shortage(edit airport, class, wanted - airport.fleet.lines[class].called_count())
  }
}

// Calls the next driver of a class forward, and returns who that is.
pub fn call(edit airport: Airport, class: Class) -> Int? { airport.fleet.call(class, airport.now) }

// Returns false if the rider has to go on waiting.
fn assign(edit airport: Airport, rider: Rider) -> Bool {
  driver = airport.fleet.give_rider(rider, airport.rules) else return false
  car = airport.fleet.cars[driver]
  airport.ledger.driver_waits.push(airport.now - car.reached_lot)
  if car.promised is some(promised) { airport.ledger.quote_errors.push(airport.now - promised) }
  airport.fleet.set_promise(driver, none)
  true
}

// Only the last car called is ever sent back, since those ahead of it get the next riders.
fn has_overstayed(airport: Airport, class: Class) -> Bool {
  last = airport.fleet.lines[class].places.last_where(place => place.standing == :called)
    else return false
  car = airport.fleet.cars[last.driver]
  car.is_at_terminal()
    and airport.now - car.reached_terminal >= airport.rules.send_back_minutes * minute
}

fn send_back(edit airport: Airport, class: Class) {
  _ = airport.fleet.send_back(class, airport.now) else panic("a car that overstayed was called")
  airport.ledger.sent_back += 1
}

// If the line has run dry, and too few are on their way back, a driver is asked to come from town.
fn cover_shortage(edit airport: Airport, class: Class, shortage: Int) {
  if shortage <= 0 { return }
  if airport.fleet.cars.count((_, car) => car.class == class and car.spot == :returning)
      >= shortage {
    return
  }

  for driver in 0..airport.visitors_seen {
    if airport.evening.visitors[driver].class != class or airport.fleet.cars.has(driver) {
      continue
    }

    airport.fleet.add(driver, class, airport.now, drive: drive_from_town)
    return
  }
}
