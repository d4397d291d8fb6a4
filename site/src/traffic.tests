// Who stays, and who comes back. Leaving on advice is in advice.tests.
import ./dispatch
import ./helpers/small { asks, on_request, small_evening, standards }
import ./rules { Rules }
import ./simulation { run_until }

test "a driver stays for the last rider if those ahead are out on short fares" {
  evening = small_evening(standards(2), [asks(30 * minute, miles: 2), asks(45 * minute)])
  var airport = Airport(evening, on_request)
  run_until(edit airport, clock.closing)
  expect airport.ledger.rider_waits == [600, 600]
}

test "a driver who's sent back stays in line, unless they get to the lot and take advice to leave" {
  sends_advice = each(true, false)
  var airport = Airport(small_evening(standards(1), [asks(120 * minute)]), on_request)
  run_until(edit airport, 60 * minute)
  expect dispatch.call(edit airport, :standard) == 0
  airport.rules.sends_advice = sends_advice

  // They're sent back at minute 73, reach the lot at 83, and next look at their advice at 85.
  run_until(edit airport, 85 * minute - clock.tick)
  expect airport.ledger.sent_back == 1 and airport.fleet.has_place(0)
  run_until(edit airport, 110 * minute)
  expect airport.fleet.lines[:standard].places.size == if sends_advice { 0 } else { 1 }
}

test "without a pass, a driver comes back only from nearby, and joins the back" {
  miles = each(5, 6)
  evening = small_evening(standards(2), [asks(30 * minute, miles: miles), asks(120 * minute)])
  var airport = Airport(evening, Rules { ..on_request, gives_passes: false })
  run_until(edit airport, 90 * minute)
  drivers = airport.fleet.lines[:standard].places.map(place => place.driver)
  expect drivers[0] == 1 and drivers.has(0) == (miles == 5)
}
