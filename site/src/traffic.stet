// What riders and drivers do by themselves.
import ./airport { Airport }
import ./cars { Car }
import ./clock { minute }
import ./curb
import ./evening { Rider }
import ./quotes { Quote }
import ./vehicles { Class }

// How often the drivers in the lot look at their advice.
const rethink_time = 5 * minute

pub fn move(edit airport: Airport) {
  take_requests(edit airport)
  admit_visitors(edit airport)

  var due = List<Int>()
  for driver, car in airport.cars {
    if car.spot is not :lot | :idling(_) and car.until <= airport.now { due.push(driver) }
  }

  for driver in due { finish_leg(edit airport, driver) }
  if airport.now % rethink_time == 0 { rethink(edit airport) }
}

// Riders get into the cars that have a space.
pub fn board(edit airport: Airport) {
  var ready = List<(Int, Int, Rider)>()
  for driver, car in airport.cars {
    if car.spot is :idling(space) and car.rider is some(rider) {
      ready.push((driver, space, rider))
    }
  }

  for (driver, space, rider) in ready {
    airport.cars[driver].go(:loading(space), airport.now, duration: curb.loading_time)
    airport.ledger.rider_waits.push(airport.now - rider.requests)
    pay(edit airport, driver, rider.miles)
  }
}

// A fare is booked as it starts, against all of the driver's time up to the drop-off.
fn pay(edit airport: Airport, driver: Int, miles: Int) {
  top_up = airport.rules.top_up_cents(miles)
  drop_off = airport.now + curb.loading_time + vehicles.trip_time(miles)
  edit car = airport.cars[driver]
  is_unlucky = car.drew_nearby else (miles <= evening.nearby_miles)
  airport.ledger.record_work(
    car.class.fare_cents(miles) + top_up,
    drop_off - car.unpaid_since,
    is_unlucky,
  )
  airport.ledger.top_up_cents += top_up
  car.drew_nearby = is_unlucky
  car.unpaid_since = drop_off
}

fn take_requests(edit airport: Airport) {
  while airport.evening.riders.get(airport.riders_seen) is some(rider)
      and rider.requests <= airport.now {
    airport.requests.push(rider)
    airport.riders_seen += 1
  }
}

fn admit_visitors(edit airport: Airport) {
  while airport.evening.visitors.get(airport.visitors_seen) is some(visitor)
      and visitor.arrives <= airport.now {
    driver = airport.visitors_seen
    airport.cars[driver] = Car { driver, class: visitor.class, unpaid_since: airport.now }
    airport.visitors_seen += 1
    join_line(edit airport, driver)
  }
}

fn finish_leg(edit airport: Airport, driver: Int) {
  car = copy airport.cars[driver]
  now = airport.now
  match car.spot {
    :to_curb => {
      airport.cars[driver].reached_terminal = now
      curb.pull_in(edit airport.cars, driver, now)
    }
    :circling => curb.pull_in(edit airport.cars, driver, now)
    :loading(_) =>
      airport.cars[driver].go(:on_trip, now, duration: vehicles.trip_time(trip_miles(car)))
    :on_trip => drop_off(edit airport, car)
    :returning => reach_lot(edit airport, car)
    :to_lot => airport.cars[driver].go(:lot, now)
    :lot | :idling(_) => {}
  }
}

fn trip_miles(car: Car) -> Int { car.rider?.miles else panic("a car on a fare has a rider") }

// A driver comes back for a pass, or if the trip ended so near the airport that the town is no use.
fn drop_off(edit airport: Airport, car: Car) {
  miles = trip_miles(car)
  has_place = airport.lines[car.class].position_of(car.driver) is not none
  if not has_place and miles > evening.nearby_miles { return airport.depart(car.driver) }
  airport.cars[car.driver].rider = none
  airport.cars[car.driver].go(:returning, airport.now, duration: vehicles.trip_time(miles))
}

fn reach_lot(edit airport: Airport, car: Car) {
  if airport.lines[car.class].position_of(car.driver) is none {
    return join_line(edit airport, car.driver)
  }

  park(edit airport.cars[car.driver], airport.now)
  airport.lines[car.class].check_in(car.driver)
}

fn park(edit car: Car, now: Int) {
  car.go(:lot, now)
  car.reached_lot = now
}

fn join_line(edit airport: Airport, driver: Int) {
  class = airport.cars[driver].class
  position = airport.lines[class].places.size
  if position >= class.stalls { return airport.depart(driver) }

  park(edit airport.cars[driver], airport.now)
  airport.lines[class].join(driver)
  quote = airport.quote(class, position, airport.turns(class))
  airport.cars[driver].promised = quote.minutes.map(wait => airport.now + wait * minute)
  if gives_up(airport, driver, quote) { airport.depart(driver) }
}

// This goes from the front, since each driver who leaves shortens the wait for those behind.
fn rethink(edit airport: Airport) {
  for class in Class.all {
    turns = airport.turns(class)
    var position = 0
    while airport.lines[class].places.get(position)?.driver is some(driver) {
      if airport.cars[driver].spot == :lot
          and gives_up(airport, driver, airport.quote(class, position, turns)) {
        airport.depart(driver)
      } else {
        position += 1
      }
    }
  }
}

// Nobody leaves as they're about to be called. Without advice, they stay until the last rider goes.
fn gives_up(airport: Airport, driver: Int, quote: Quote) -> Bool {
  visitor = airport.evening.visitors[driver]
  if airport.cars_wanted(visitor.class) > airport.lines[visitor.class].called_count() {
    return false
  }

  if airport.riders_seen == airport.evening.riders.size { return true }
  airport.rules.sends_advice
    and visitor.heeds_advice
    and airport.advise(visitor.class, quote).verdict == :leave
}
