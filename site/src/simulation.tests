import ./curb
import ./evening { Evening, Rider, Scenario, Visitor }
import ./flights { Flight }
import ./helpers { Meddling, meddle }
import ./ledger { Earnings }
import ./rules { Rules }
import ./shift { Shift }
import ./vehicles { Class }

// Its 300 passengers make for a forecast of 22 standard requests, from minute 27 to minute 50.
const flight = Flight {
  code: "KS 1",
  origin: "Denver",
  passengers: 300,
  due: 20 * minute,
  lands: 20 * minute,
  bags_start: 38 * minute,
}

// Each trip is the minute of its request and its miles.
fn small_airport(drivers: Int, trips: [(Int, Int)], rules: Rules) -> Airport {
  evening = Evening {
    flights: [flight],
    riders: trips.map(((at, miles)) => Rider {
      requests: at * minute,
      class: :standard,
      miles,
      flight: 0,
    }),
    visitors: List.filled(drivers, Visitor {
      name: "Ann",
      arrives: 0,
      class: :standard,
      heeds_advice: true,
    }),
  }

  Airport(Frozen.of(evening), rules)
}

const on_request = Rules { call_ahead_minutes: 0, sends_advice: false }

test "one fare, worked out by hand" {
  var airport = small_airport(1, [(30, 10)], on_request)
  run_until(edit airport, clock.closing)

  // The driver comes at the first tick, 15 seconds in. Loading takes 75 seconds, and the trip
  // 1,200.
  expect airport.ledger.rider_waits == [600] and airport.ledger.driver_waits == [2385]
  expect airport.ledger.everyone == Earnings { cents: 2200, seconds: 2385 + 75 + 1200 }
  expect airport.ledger.quote_errors == [2385 - 28 * minute]
  expect airport.ledger.left_without_fare == 0 and airport.fleet.cars.size == 0
}

test "calling ahead has a car at the curb before its rider" {
  var airport = small_airport(1, [(30, 10)], Rules {})
  run_until(edit airport, clock.closing)
  expect airport.ledger.rider_waits == [0]
}

test "a driver who's back from a short fare goes first only with a pass" {
  gives_passes = each(true, false)
  var airport = small_airport(2, [(30, 2), (70, 10)], Rules { ..on_request, gives_passes })
  run_until(edit airport, 80 * minute)
  expect airport.fleet.cars[if gives_passes { 0 } else { 1 }].spot is :loading(_)
}

test "an unlucky driver's earnings have the top-up, the drive back and the next fare" {
  var airport = small_airport(2, [(30, 2), (70, 10)], Rules { ..on_request, top_up_dollars: 3 })
  run_until(edit airport, clock.closing)
  expect airport.ledger.unlucky == Earnings { cents: 840 + 300 + 2200, seconds: 4785 + 75 + 1200 }
  expect airport.ledger.top_up_cents == 300 and airport.ledger.left_without_fare == 1
}

test "drivers called for a crowd that doesn't come go back, and are first for the next rider" {
  var airport = small_airport(3, [(90, 10)], Rules { sends_advice: false })
  run_until(edit airport, 80 * minute)
  expect airport.ledger.sent_back == 3 and airport.fleet.cars.all((_, car) => car.spot == :lot)
  expect airport.fleet.lines[:standard].places.map(place => place.driver) == [0, 1, 2]
  run_until(edit airport, 100 * minute)
  expect airport.fleet.cars[0].spot is :loading(_)
}

test "advice sends away the drivers for whom no rider is forecast" {
  var airport = small_airport(30, [(90, 10)], Rules {})
  step(edit airport)

  // A typical fare pays for a wait of 48 minutes, by when 72% of 27 requests are expected.
  expect airport.fleet.lines[:standard].places.size == 19 and airport.ledger.left_without_fare == 11
}

test "a rider who finds the lot empty gets a driver from town" {
  var airport = small_airport(1, [(30, 10), (120, 10)], on_request)
  run_until(edit airport, 130 * minute)
  expect airport.mean_rider_wait() == 600
  run_until(edit airport, 134 * minute)
  expect airport.mean_rider_wait() == 720
  run_until(edit airport, clock.closing)
  expect airport.ledger.rider_waits == [600, 1200]
}

test "a car that isn't needed is sent back when its time at the terminal is up" {
  var airport = small_airport(1, [(90, 10)], Rules { ..on_request, send_back_minutes: 5 })
  run_until(edit airport, minute)
  expect dispatch.call(edit airport, :standard) == 0
  run_until(edit airport, 16 * minute - clock.tick)
  expect airport.fleet.cars[0].spot == :idling(0)
  step(edit airport)
  expect airport.fleet.cars[0].spot == :to_lot
}

test "quotes allow for passes yet to be earned, unless there are no passes" {
  // Of the 21.6 requests that are expected, 24% are short.
  expect small_airport(1, [], Rules {}).turns(:standard).last() == 16
  expect small_airport(1, [], Rules { gives_passes: false }).turns(:standard).last() == 22
}

test "the first driver in the lot is quoted the drive, even in the thick of a crowd" {
  var airport = small_airport(1, [(90, 10)], on_request)
  run_until(edit airport, 35 * minute)
  expect airport.quote(:standard, 0, airport.turns(:standard)).minutes == 10
}

// The cars and the lines tell the same story, the lot isn't overfull, and no rider is lost.
fn expect_consistent(airport: Airport) {
  for class, line in airport.fleet.lines {
    expect line.places.size <= class.stalls
    for place in line.places {
      car = airport.fleet.cars[place.driver]
      expect car.class == class
      expect match place.standing {
        :called => car.rider is none and car.spot is :to_curb | :circling | :idling(_)
        :sent_back => car.spot is :to_lot | :lot
        :returning => car.rider is not none or car.spot == :returning
        :priority | :queued => car.spot == :lot
      }
    }
  }

  var taken = Set<Int>()
  for _, car in airport.fleet.cars {
    if car.rider is some(rider) { expect rider.class == car.class }
    space = car.space() else continue
    expect 0 <= space < curb.spaces and not taken.has(space)
    taken.add(space)
  }

  expect airport.riders_seen == airport.ledger.rider_waits.size + airport.waiting_riders().size
}

test "whole evenings stay consistent, and every rider gets home, under extreme rules too" {
  set_time_limit(120s)
  scenario = Scenario.all[each(0..4)]
  rules = each(
    Rules {},
    Rules { ..on_request, gives_passes: false },
    Rules { short_fare_miles: 12, call_ahead_minutes: 20, send_back_minutes: 1 },
    Rules {
      short_fare_miles: 3,
      repeats_passes: false,
      call_ahead_minutes: 0,
      send_back_minutes: 15,
    },
  )
  var airport = Airport(Frozen.of(Evening(scenario, each(1, 2))), rules)
  while airport.now < clock.closing {
    step(edit airport)
    expect_consistent(airport)
  }

  expect airport.ledger.rider_waits.size == airport.evening.riders.size
}

test "any evening stays consistent, and the console calls enough cars, whatever the manager does" (
  scenario: Scenario,
  seed: u16,
  rules: Rules,
  meddling: List<Meddling>,
) {
  set_time_limit(120s)
  var shift = Shift(Frozen.of(Evening(scenario, seed)), rules)
  while shift.airport.now < clock.closing {
    meddle(edit shift, meddling)
    expect_consistent(shift.airport)
    shift.go_to(shift.airport.now + clock.tick)
    expect_consistent(shift.airport)
    for class, line in shift.airport.fleet.lines {
      expect line.called_count() >= shift.airport.cars_wanted(class)
        or line.places.all(place => place.standing is :called | :returning)
    }
  }

  expect shift.airport.ledger.rider_waits.size == shift.airport.evening.riders.size
}
