import ./cars { Car }
import ./helpers { friday_at }
import ./rules { Rules }
import ./simulation

const cash = Rules { gives_passes: false, top_up_dollars: 8 }

// Plays on until this driver's rider gets in, and returns the top-ups that are booked just then.
fn top_up_on_boarding(edit airport: Airport, driver: Int) -> Int {
  loop {
    booked = copy airport.ledger.top_up_cents
    simulation.step(edit airport)
    if airport.fleet.cars[driver].spot is :loading(_) {
      return airport.ledger.top_up_cents - booked
    }
  }
}

fn circling_with(airport: Airport, miles: Int) -> Car? {
  airport.fleet.cars.values()
    .first_where(car => car.spot == :circling and car.rider?.miles == miles)
}

test "a switch to cash doesn't add a top-up to a fare that has earned a pass" {
  var airport = friday_at(45)
  (nadia, tenzin) = (18, 33)
  expect [nadia, tenzin].map(id => airport.evening.visitors[id].name) == ["Nadia G.", "Tenzin O."]
  expect circling_with(airport, 3)?.driver == nadia and airport.fleet.has_place(nadia)
  airport.rules = cash

  var for_nadia = copy airport
  expect top_up_on_boarding(edit for_nadia, nadia) == 0 and for_nadia.fleet.has_place(nadia)

  // His fare is assigned after the switch.
  expect top_up_on_boarding(edit airport, tenzin) == 800 and not airport.fleet.has_place(tenzin)
  expect airport.fleet.cars[tenzin].trip_miles() == 2
}

test "a fare that was assigned for cash gets it, though the rules change before its rider gets in" {
  var airport = friday_at(0, rules: cash)
  while circling_with(airport, 3) is none { simulation.step(edit airport) }
  driver = circling_with(airport, 3)?.driver else panic("a car is circling")
  airport.rules = each(Rules {}, Rules { ..cash, short_fare_miles: 2 })
  expect top_up_on_boarding(edit airport, driver) == 800 and not airport.fleet.has_place(driver)
}
