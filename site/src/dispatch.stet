// What the console does. It decides how many cars to have forward, and the line decides whose.
import ./airport { Airport }
import ./cars { Car }
import ./clock { minute }
import ./evening { Rider }
import ./vehicles { Class }

const drive_from_town = 10 * minute

pub fn run(edit airport: Airport) {
  for rider in airport.requests.take() {
    if not assign(edit airport, rider) { airport.requests.push(rider) }
  }

  for class in Class.all {
    wanted = airport.cars_wanted(class)
    while airport.lines[class].called_count() < wanted and call(edit airport, class) is not none {}
    while airport.lines[class].called_count() > wanted and has_overstayed(airport, class) {
      send_back(edit airport, class)
    }

    cover_shortage(edit airport, class, wanted - airport.lines[class].called_count())
  }
}

// Calls the next driver of a class forward, and returns who that is.
pub fn call(edit airport: Airport, class: Class) -> Int? {
  place = try airport.lines[class].call_next()
  airport.cars[place.driver].head_for_curb(airport.now)
  place.driver
}

// A rider goes to the driver at the front of their class, once that driver is at the terminal.
fn assign(edit airport: Airport, rider: Rider) -> Bool {
  front = copy (airport.lines[rider.class].places.first() else return false)
  edit car = airport.cars[front.driver]
  if front.standing != :called or not car.is_at_terminal() { return false }

  airport.lines[rider.class].give_fare(rider.miles, airport.rules)
  car.rider = rider
  airport.ledger.driver_waits.push(airport.now - car.reached_lot)
  if car.promised.take() is some(promised) {
    airport.ledger.quote_errors.push(airport.now - promised)
  }

  true
}

// Only the last car called is ever sent back, since those ahead of it get the next riders.
fn has_overstayed(airport: Airport, class: Class) -> Bool {
  last =
    airport.lines[class].places.last_where(place => place.standing == :called) else return false
  car = airport.cars[last.driver]
  car.is_at_terminal()
    and airport.now - car.reached_terminal >= airport.rules.send_back_minutes * minute
}

fn send_back(edit airport: Airport, class: Class) {
  driver = airport.lines[class].send_back() else panic("a car that overstayed has been called")
  airport.cars[driver].go(:to_lot, airport.now, duration: vehicles.curb_drive)
  airport.ledger.sent_back += 1
}

// If the line has run dry, and too few are on their way back, a driver is asked to come from town.
fn cover_shortage(edit airport: Airport, class: Class, shortage: Int) {
  if shortage <= 0 { return }
  if airport.cars.count((_, car) => car.class == class and car.spot == :returning) >= shortage {
    return
  }

  for driver in 0..airport.visitors_seen {
    if airport.evening.visitors[driver].class != class or airport.cars.has(driver) { continue }
    airport.cars[driver] = Car { driver, class, unpaid_since: airport.now }
    airport.cars[driver].go(:returning, airport.now, duration: drive_from_town)
    return
  }
}
