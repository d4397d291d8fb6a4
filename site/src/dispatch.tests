import ./cars { Car }
import ./evening { Evening, Scenario }
import ./helpers/evenings { at, driver_named, shift_on, spot_at }
import ./helpers/playing { each_step }
import ./helpers/small { small_evening }
import ./shift { Shift }

test "drivers come from town for the first Premium crowd, and nobody in it waits over 25 minutes" {
  (scenario, presses, rules) =
    each((Scenario.convention, 9, Rules {}), (Scenario.friday, 25, Rules { gives_passes: false }))
  var shift = shift_on(scenario, 1 + presses, rules: rules)
  var longest = 0, from_town = 0
  each_step(edit shift, [], until: at(6, 0), (before, airport) => {
    for rider in airport.waiting_riders() {
      if rider.class == :premium and rider.requests < at(5, 30) {
        // They get in at the next step, if not later.
        longest = max(longest, airport.now + clock.tick - rider.requests)
      }
    }

    if airport.now > at(4, 46) { return }
    from_town += airport.fleet.cars.count(
      (driver, car) => car.class == :premium
        and car.spot == :returning
        and not before.fleet.cars.has(driver)
    )
  })

  expect longest <= 25 * minute
  expect from_town > 0
}

test "the town is asked for those who've been and gone, and then for new drivers" {
  evening = small_evening([:standard, :xl, :xl, :xl], [])
  var cars = Map<Int, Car>()

  // Driver 3 has yet to turn up, and every third id from 4 is an XL's.
  for driver in [1, 2, 4, 7] {
    expect evening.driver_to_ask(:xl, 3, cars) == driver
    cars[driver] = Car { driver, class: :xl }
  }
}

test "a new driver from town joins their class's line, under a name of their own" {
  var shift = shift_on(:convention, 1 + 9)
  shift.go_to(at(4, 48))
  minh = driver_named(shift, "Minh G.B.")
  expect minh >= shift.airport.evening.visitors.size
  expect shift.airport.fleet.lines[:premium].position_of(minh) is not none
}

test "a full line turns away drivers from town, so a rider can wait over half an hour" {
  var shift = shift_on(:convention, 1 + 24, rules: Rules { short_fare_miles: 12 })
  shift.go_to(at(5, 16))
  expect shift.airport.fleet.lines[:xl].places.size == Class.xl.stalls

  uma = driver_named(shift, "Uma O.")
  expect spot_at(edit shift, at(5, 43, seconds: 45), uma) is :loading(_)
  car = shift.airport.fleet.cars[uma]
  expect car.class == :xl and car.from == at(5, 43, seconds: 45)
  expect car.rider?.requests == at(5, 10, seconds: 42)
}

type Few = Int where 0 <= it <= 40

test "no class is left short of cars, however few drivers turn up by themselves" (
  scenario: Scenario,
  seed: u16,
  rules: Rules,
  few: Few,
) {
  set_time_limit(120s)
  var evening = Evening(scenario, seed)
  evening.visitors = List.filled_by(few, nth => evening.visitors[nth * 12])
  var shift = Shift(Frozen.of(evening), rules)
  each_step(edit shift, [], (_, airport) => {
    for class, line in airport.fleet.lines {
      coming =
        airport.fleet.cars.values().filter(car => car.class == class and car.spot == :returning)

      // Either enough are on their way, or one has just set out from town, ten minutes from the
      // lot.
      expect line.called_count() + coming.size >= airport.cars_wanted(class)
        or coming.any(car => car.from == airport.now and car.until == airport.now + 10 * minute)
    }

    for driver, visitor in airport.evening.visitors {
      if visitor.arrives > airport.now { expect not airport.fleet.cars.has(driver) }
    }
  })
}
