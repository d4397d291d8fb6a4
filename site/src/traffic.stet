// What riders and drivers do by themselves: turning up, driving, and choosing whether to stay.
import ./airport { Airport }
import ./clock { minute }
import ./curb
import ./evening { Rider }
import ./feeder
import ./quotes { Quote }
import ./vehicles { Class }

// How often the drivers in the lot look at their advice.
const rethink_time = 5 * minute

pub fn move(edit airport: Airport) {
  take_requests(edit airport)
  bring_visitors(edit airport)

  var due = List<Int>(), at_lane = List<Int>()
  for driver, car in airport.fleet.cars {
    if car.spot is not :lot | :in_lane | :at_entrance | :idling(_) and car.until <= airport.now {
      due.push(driver)
    }

    if car.is_reaching_lane(airport.now) { at_lane.push(driver) }
  }

  for driver in at_lane { feeder.pull_in(edit airport, driver) }
  for driver in due { finish_leg(edit airport, driver) }
  if airport.now % rethink_time == 0 { rethink(edit airport) }
}

fn take_requests(edit airport: Airport) {
  while airport.evening.riders.get(airport.riders_seen) is some(rider)
      and rider.requests <= airport.now {
    airport.requests.push(rider)
    airport.riders_seen += 1
  }
}

fn bring_visitors(edit airport: Airport) {
  while airport.evening.visitor_due(airport.visitors_seen, airport.now) is some(driver) {
    airport.fleet.add(driver, airport.evening.driver(driver).class, airport.now)
    airport.visitors_seen += 1
    join_line(edit airport, driver)
  }
}

fn finish_leg(edit airport: Airport, driver: Int) {
  match airport.fleet.cars[driver].spot {
    :to_curb | :from_lane | :circling => airport.fleet.reach_entrance(driver, airport.now)
    :loading(_) => airport.fleet.start_trip(driver, airport.now)
    :on_trip => drop_off(edit airport, driver)
    :returning => reach_lot(edit airport, driver)
    :to_lot => airport.fleet.park(driver, airport.now)
    :lot | :in_lane | :at_entrance | :idling(_) => {}
  }
}

fn drop_off(edit airport: Airport, driver: Int) {
  if not will_come_back(airport, driver) { return airport.depart(driver) }
  airport.fleet.end_trip(driver, airport.now)
}

// A driver who's on a trip comes back for a pass, or if it ends so near the airport that the town
// is no use.
pub fn will_come_back(airport: Airport, driver: Int) -> Bool {
  airport.fleet.has_place(driver) or airport.fleet.cars[driver].trip_miles() <= evening.nearby_miles
}

fn reach_lot(edit airport: Airport, driver: Int) {
  if not airport.fleet.has_place(driver) { return join_line(edit airport, driver) }
  airport.fleet.enter_lot(driver, airport.now)
}

fn join_line(edit airport: Airport, driver: Int) {
  // Stepping stone for gives_up, since a driver who has no place joins the back.
  proved require airport.fleet.cars.has(driver) and not airport.fleet.has_place(driver)

  class = airport.fleet.cars[driver].class
  position = airport.fleet.lines[class].places.size
  if position >= class.stalls { return airport.depart(driver) }

  airport.fleet.enter_lot(driver, airport.now)

  // This step shows that gives_up gets the quote for the driver's own place.
  prove airport.fleet.lines[class].places[position].driver == driver
  quote = airport.quote(class, position)
  if gives_up(airport, driver, quote) { return airport.depart(driver) }
  airport.fleet.set_promise(driver, quote.minutes.map(wait => airport.now + wait * minute))
}

// This goes from the front, since each driver who leaves shortens the wait for those behind.
fn rethink(edit airport: Airport) {
  for class in Class.all {
    var position = 0
    while airport.fleet.lines[class].places.get(position)?.driver is some(driver) {
      if airport.fleet.cars[driver].spot == :lot
          and gives_up(airport, driver, airport.quote(class, position)) {
        airport.depart(driver)
      } else {
        position += 1
      }
    }
  }
}

// Nobody leaves as they're about to be called. Without advice, they stay until the last rider goes.
fn gives_up(airport: Airport, driver: Int, quote: Quote) -> Bool {
  // The choice is made in the lot, and from the quote for the driver's own place.
  spec car = airport.fleet.cars[driver]
  proved require airport.fleet.cars.has(driver) and car.spot == :lot
  proved require any position, place in airport.fleet.lines[car.class].places {
    place.driver == driver and quote == airport.quote(car.class, position)
  }

  // While riders are still to come, a driver leaves only by taking advice to.
  spec chooser = airport.evening.driver(driver)
  claim if result and airport.riders_seen != airport.evening.riders.size {
    airport.rules.sends_advice
      and chooser.heeds_advice
      and airport.advise(car, quote).verdict == :leave
  }

  // One who heeds advice stays against it only if they're among the cars that the console wants
  // now.
  spec at_airport_ahead = quote.ahead.forward + quote.ahead.with_pass + quote.ahead.queued
  claim if not result and airport.rules.sends_advice {
    not chooser.heeds_advice
      or airport.advise(car, quote).verdict != :leave
      or at_airport_ahead < airport.cars_wanted(chooser.class)
  }

  person = airport.evening.driver(driver)
  if quote.ahead.total() - quote.ahead.returning < airport.cars_wanted(person.class) {
    return false
  }

  if airport.riders_seen == airport.evening.riders.size { return true }
  airport.rules.sends_advice
    and person.heeds_advice
    and airport.advise(airport.fleet.cars[driver], quote).verdict == :leave
}
