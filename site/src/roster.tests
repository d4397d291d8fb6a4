import ./helpers { friday_at }
import ./simulation
import ./clock

test "no more of the line is served before a driver than their quote counted" {
  var airport = friday_at(each(50, 95, 150, 250))
  quoted = entries(airport, :standard)
  var served = List<Int>()
  while airport.now < clock.closing {
    front = airport.fleet.lines[:standard].places.filter(place => place.standing == :called)
    simulation.step(edit airport)
    for place in front {
      if airport.fleet.cars[place.driver].rider is not none { served.push_unique(place.driver) }
    }
  }

  in_line = served.filter(driver => quoted.any(entry => entry.driver == driver))
  stayed = quoted.filter(entry => not airport.evening.visitors[entry.driver].heeds_advice)
  expect stayed.size > 3
  for entry in stayed {
    // The line doesn't stop for a driver who's still out on a short fare.
    if entry.status == :returning { continue }
    expect (in_line.find(entry.driver) else panic("never served")) <= entry.quote.ahead.total()
  }
}

test "each status agrees with where the car is" {
  var airport = friday_at(0), seen = Set<Status>()
  while airport.now < clock.closing {
    simulation.run_until(edit airport, airport.now + 5 * clock.minute)
    for entry in entries(airport, :standard) {
      car = airport.fleet.cars[entry.driver]
      seen.add(entry.status)
      expect match entry.status {
        :at_curb => car.spot is :idling(_)
        :circling => car.spot == :circling
        :called => car.spot == :to_curb
        :sent_back => car.spot is :to_lot | :lot
        :returning => entry.has_pass and car.spot != :lot
        :parked => car.spot == :lot
      }
    }
  }

  expect seen.size == Status.all.size
}
