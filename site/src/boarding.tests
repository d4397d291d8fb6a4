// What fares pay, and how they're booked.
import ./cars { Car }
import ./clock { minute }
import ./evening { Scenario }
import ./helpers/evenings { at, driver_named, friday, shift_on }
import ./helpers/playing { Meddling, each_step, restless }
import ./helpers/small { asks, on_request, small_evening, standards }
import ./ledger { Earnings }
import ./rules { Rules }
import ./simulation { run_until }

test "one fare, worked out by hand" {
  var airport = Airport(small_evening(standards(1), [asks(30 * minute)]), on_request)
  run_until(edit airport, clock.closing)

  // The driver comes at the first tick, 15 seconds in. Loading takes 75 seconds, and the trip
  // 1,200.
  expect airport.ledger.rider_waits == [600] and airport.ledger.driver_waits == [2385]
  expect airport.ledger.everyone == Earnings { cents: 2200, seconds: 2385 + 75 + 1200 }
  expect airport.ledger.quote_errors == [2385 - 38 * minute]
  expect airport.left_without_fare() == 0 and airport.fleet.cars.size == 0
}

test "an unlucky driver's earnings have the top-up, the drive back and the next fare" {
  evening = small_evening(standards(2), [asks(30 * minute, miles: 2), asks(70 * minute)])
  var airport = Airport(evening, Rules { ..on_request, top_up_dollars: 3 })
  run_until(edit airport, clock.closing)
  expect airport.ledger.unlucky == Earnings { cents: 840 + 300 + 2200, seconds: 4785 + 75 + 1200 }
  expect airport.ledger.top_up_cents == 300 and airport.left_without_fare() == 1
}

test "an unlucky driver's earnings have the time that they then wait in vain" {
  var airport = Airport(small_evening(standards(1), [asks(30 * minute, miles: 2)]), on_request)
  run_until(edit airport, clock.closing)

  // They come 15 seconds in, are back at the lot in minute 57, and give up in minute 60.
  expect airport.ledger.unlucky == Earnings { cents: 840, seconds: 60 * minute - 15 }
}

test "a driver who's asked back from town still has the first fare that they had" {
  far_first = [asks(30 * minute), asks(120 * minute, miles: 2)]
  var lucky = Airport(small_evening(standards(1), far_first), on_request)
  run_until(edit lucky, clock.closing)
  expect lucky.ledger.unlucky == Earnings {}

  near_first = [asks(30 * minute, miles: 2), asks(70 * minute), asks(160 * minute)]
  var unlucky = Airport(small_evening(standards(1), near_first), on_request)
  run_until(edit unlucky, clock.closing)
  expect unlucky.ledger.unlucky.cents == 840 + 2200 + 2200
}

const cash = Rules { gives_passes: false, top_up_dollars: 8 }

// Plays on until this driver's rider gets in, and returns the top-ups that are booked just then.
fn top_up_on_boarding(edit airport: Airport, driver: Int) -> Int {
  loop {
    booked = copy airport.ledger.top_up_cents
    simulation.step(edit airport)
    if airport.fleet.cars[driver].spot is :loading(_) {
      return airport.ledger.top_up_cents - booked
    }
  }
}

fn circling_with(airport: Airport, miles: Int) -> Car? {
  airport.fleet.cars.values()
    .first_where(car => car.spot == :circling and car.rider?.miles == miles)
}

test "a switch to cash doesn't add a top-up to a fare that has earned a pass" {
  shift = friday(at(4, 45))
  (nadia, tenzin) = (driver_named(shift, "Nadia G."), driver_named(shift, "Tenzin O."))
  var airport = copy shift.airport
  expect circling_with(airport, 3)?.driver == nadia and airport.fleet.has_place(nadia)
  airport.rules = cash

  var for_nadia = copy airport
  expect top_up_on_boarding(edit for_nadia, nadia) == 0 and for_nadia.fleet.has_place(nadia)

  // His fare is assigned after the switch.
  expect airport.fleet.cars[tenzin].rider is none
  expect top_up_on_boarding(edit airport, tenzin) == 800 and not airport.fleet.has_place(tenzin)
  expect airport.fleet.cars[tenzin].trip_miles() == 2
}

test "a fare that was assigned for cash gets it, though the rules change before its rider gets in" {
  var airport = friday(0, rules: cash).airport
  while circling_with(airport, 3) is none { simulation.step(edit airport) }
  driver = circling_with(airport, 3)?.driver else panic("a car is circling")
  airport.rules = each(Rules {}, Rules { ..cash, short_fare_miles: 2 })
  expect top_up_on_boarding(edit airport, driver) == 800 and not airport.fleet.has_place(driver)
}

// What a driver is due for a fare, by the rules that they took it under.
data Due { has_pass: Bool, top_up_cents: Int }

fn due_for(car: Car, before: Airport) -> Due {
  rules = before.rules
  is_short = car.trip_miles() <= rules.short_fare_miles
  used_pass =
    before.fleet.lines[car.class].places.any(place => place.driver == car.driver and place.has_pass)
  Due {
    has_pass: is_short and rules.gives_passes and (rules.repeats_passes or not used_pass),
    top_up_cents: if is_short { 100 * rules.top_up_dollars } else { 0 },
  }
}

test "each fare gets the pass and the cash that were due as it was assigned, whatever changes" (
  scenario: Scenario,
  seed: u16,
  meddling: List<Meddling>,
) {
  set_time_limit(120s)
  var shift = shift_on(scenario, seed)
  var dues = Map<Int, Due>(), fares = 0, top_ups = 0
  each_step(edit shift, meddling + restless, (before, after) => {
    for driver, car in after.fleet.cars {
      rider = car.rider else continue
      if before.fleet.cars[driver].rider is none { dues[driver] = due_for(car, before) }
      expect after.fleet.has_place(driver) == dues[driver].has_pass
      if car.spot is :loading(_) and car.from == after.now {
        fares += rider.class.fare_cents(rider.miles)
        top_ups += dues[driver].top_up_cents
      }
    }

    // The money is booked as each rider gets in, and no sooner.
    expect after.ledger.top_up_cents == top_ups
    expect after.ledger.everyone.cents == fares + top_ups
  })
}

test "the figures about drivers go by each one's whole evening" (
  scenario: Scenario,
  seed: u16,
  rules: Rules,
) {
  set_time_limit(120s)
  var shift = shift_on(scenario, seed, rules: rules), fares = Map<Int, List<Rider>>()
  var came = Set.of(List.filled_by(shift.airport.evening.visitors.size, driver => driver))
  each_step(edit shift, [], (_, airport) => {
    for driver, car in airport.fleet.cars {
      came.add(driver)
      if car.spot is :loading(_) and car.from == airport.now and car.rider is some(rider) {
        fares.get_or_insert(driver, []).push(rider)
      }
    }
  })

  airport = shift.airport
  unlucky_fares = fares.values().filter(riders => riders[0].miles <= 5).flatten()
  expect airport.ledger.unlucky.cents == unlucky_fares.sum(
    rider => rider.class.fare_cents(rider.miles) + rules.top_up_cents(rider.miles)
  )
  still_hoping = airport.fleet.cars.count((driver, _) => not fares.has(driver))
  expect airport.left_without_fare() == came.size - fares.size - still_hoping
}
