// Calling cars, handing out riders, sending cars back, and asking the town.
import ./cars { Car }
import ./evening { Evening, Scenario }
import ./helpers/evenings { at, driver_named, shift_on, spot_at }
import ./helpers/playing { each_step }
import ./helpers/small { asks, on_request, small_evening, standards }
import ./shift { Shift }
import ./simulation { run_until, step }

test "calling ahead has a car at the curb before its rider" {
  var airport = Airport(small_evening(standards(1), [asks(30 * minute)]), Rules {})
  run_until(edit airport, clock.closing)
  expect airport.ledger.rider_waits == [0]
}

test "a driver who's back from a short fare goes first only with a pass" {
  gives_passes = each(true, false)
  evening = small_evening(standards(2), [asks(30 * minute, miles: 2), asks(70 * minute)])
  var airport = Airport(evening, Rules { ..on_request, gives_passes })
  run_until(edit airport, 80 * minute)
  expect airport.fleet.cars[if gives_passes { 0 } else { 1 }].spot is :loading(_)
}

test "a rider waits for their own class, even with another at the curb" {
  var airport = Airport(small_evening(standards(2), [asks(90 * minute)]), Rules {})
  run_until(edit airport, 29 * minute)
  airport.requests = [asks(0, class: :xl), asks(0)]
  step(edit airport)
  expect airport.requests == [asks(0, class: :xl)]
  expect airport.fleet.cars[0].rider == asks(0) and airport.fleet.cars[1].rider is none
}

test "drivers called for a crowd that doesn't come go back, and are first for the next rider" {
  evening = small_evening(standards(3), [asks(90 * minute)])
  var airport = Airport(evening, Rules { sends_advice: false })
  run_until(edit airport, 80 * minute)

  // The forecast has nine more called from town, six of them Standard.
  expect airport.ledger.sent_back == 3 + 9 and airport.fleet.cars.all((_, car) => car.spot == :lot)
  places = airport.fleet.lines[:standard].places.filter(place => place.standing == :sent_back)
  expect places.map(place => place.driver) == [0, 1, 2, 3, 6, 9, 12, 15, 18]
  run_until(edit airport, 100 * minute)
  expect airport.fleet.cars[0].spot is :loading(_)
}

test "a car that isn't needed is sent back when its time at the terminal is up" {
  evening = small_evening(standards(1), [asks(90 * minute)])
  var airport = Airport(evening, Rules { ..on_request, send_back_minutes: 5 })
  run_until(edit airport, minute)
  expect call(edit airport, :standard) == 0
  run_until(edit airport, 16 * minute - clock.tick)
  expect airport.fleet.cars[0].spot == :idling(0)
  step(edit airport)
  expect airport.fleet.cars[0].spot == :to_lot
}

test "a car's time at the terminal runs on while it circles" {
  evening = small_evening(standards(7), [asks(90 * minute)])
  var airport = Airport(evening, Rules { ..on_request, send_back_minutes: 5 })
  run_until(edit airport, minute)
  for _ in 0..7 { _ = call(edit airport, :standard) }
  run_until(edit airport, 16 * minute - clock.tick)
  expect airport.fleet.cars[6].spot == :circling and airport.ledger.sent_back == 0
  step(edit airport)
  expect airport.ledger.sent_back == 7
}

test "a rider who finds the lot empty gets a driver from town" {
  evening = small_evening(standards(1), [asks(30 * minute), asks(120 * minute)])
  var airport = Airport(evening, on_request)
  run_until(edit airport, 130 * minute)
  expect airport.mean_rider_wait() == 600
  run_until(edit airport, 134 * minute)
  expect airport.mean_rider_wait() == 720
  run_until(edit airport, clock.closing)
  expect airport.ledger.rider_waits == [600, 1200]
}

test "a rider gets a driver from town, though nobody of their class has been to the airport" {
  rider = asks(120 * minute, class: each(Class.all))
  var airport = Airport(small_evening([], [rider]), on_request)
  run_until(edit airport, clock.closing)
  expect airport.ledger.rider_waits == [1200] and airport.left_without_fare() == 0
}

test "drivers come from town for the first Premium crowd, and nobody in it waits over 25 minutes" {
  (scenario, presses, rules) =
    each((Scenario.convention, 9, Rules {}), (Scenario.friday, 25, Rules { gives_passes: false }))
  var shift = shift_on(scenario, 1 + presses, rules: rules)
  var longest = 0, from_town = 0
  each_step(edit shift, [], until: at(6, 0), (before, airport) => {
    for rider in airport.waiting_riders() {
      if rider.class == :premium and rider.requests < at(5, 30) {
        // They get in at the next step, if not later.
        longest = max(longest, airport.now + clock.tick - rider.requests)
      }
    }

    if airport.now > at(4, 46) { return }
    from_town += airport.fleet.cars.count(
      (driver, car) => car.class == :premium
        and car.spot == :returning
        and not before.fleet.cars.has(driver)
    )
  })

  expect longest <= 25 * minute
  expect from_town > 0
}

test "the town is asked for those who've been and gone, and then for new drivers" {
  evening = small_evening([:standard, :xl, :xl, :xl], [])
  var cars = Map<Int, Car>()

  // Driver 3 has yet to turn up, and every third id from 4 is an XL's.
  for driver in [1, 2, 4, 7] {
    expect evening.driver_to_ask(:xl, 3, cars) == driver
    cars[driver] = Car { driver, class: :xl }
  }
}

test "a new driver from town joins their class's line, under a name of their own" {
  var shift = shift_on(:convention, 1 + 9)
  shift.go_to(at(4, 48))
  minh = driver_named(shift, "Minh G.B.")
  expect minh >= shift.airport.evening.visitors.size
  expect shift.airport.fleet.lines[:premium].position_of(minh) is not none
}

test "a full line turns away drivers from town, so a rider can wait over half an hour" {
  var shift = shift_on(:convention, 1 + 24, rules: Rules { short_fare_miles: 12 })
  shift.go_to(at(5, 16))
  expect shift.airport.fleet.lines[:xl].places.size == Class.xl.stalls

  uma = driver_named(shift, "Uma O.")
  expect spot_at(edit shift, at(5, 43, seconds: 45), uma) is :loading(_)
  car = shift.airport.fleet.cars[uma]
  expect car.class == :xl and car.from == at(5, 43, seconds: 45)
  expect car.rider?.requests == at(5, 10, seconds: 42)
}

type Few = Int where 0 <= it <= 40

test "no class is left short of cars, however few drivers turn up by themselves" (
  scenario: Scenario,
  seed: u16,
  rules: Rules,
  few: Few,
) {
  set_time_limit(120s)
  var evening = Evening(scenario, seed)
  evening.visitors = List.filled_by(few, nth => evening.visitors[nth * 12])
  var shift = Shift(Frozen.of(evening), rules)
  each_step(edit shift, [], (_, airport) => {
    for class, line in airport.fleet.lines {
      coming =
        airport.fleet.cars.values().filter(car => car.class == class and car.spot == :returning)

      // Either enough are on their way, or one has just set out from town, ten minutes from the
      // lot.
      expect line.called_count() + coming.size >= airport.cars_wanted(class)
        or coming.any(car => car.from == airport.now and car.until == airport.now + 10 * minute)
    }

    for driver, visitor in airport.evening.visitors {
      if visitor.arrives > airport.now { expect not airport.fleet.cars.has(driver) }
    }
  })
}
