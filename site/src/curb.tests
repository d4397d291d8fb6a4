import ./cars { Spot }
import ./clock
import ./evening { Evening, Rider, Scenario }
import ./helpers/evenings { at, driver_named, friday, shift_on, spot_at }
import ./helpers/playing { Meddling, each_change, each_step, is_step }
import ./helpers/small { asks }
import ./rules { Rules }

// These cars come to the entrance together, and go on as far as they can.
fn arrive(edit cars: Map<Int, Car>, drivers: [Int], now: Int) {
  for driver in drivers { cars[driver].go(:at_entrance, now) }
  fill(edit cars, now)
}

// Seven cars come to the six spaces, a second apart.
fn crowded() -> Map<Int, Car> {
  var cars = Map<Int, Car>()
  for driver in 0..7 {
    cars[driver] = Car { driver, class: :standard }
    arrive(edit cars, [driver], driver)
  }

  cars
}

test "the seventh car has to circle" {
  cars = crowded()
  expect cars.values().filter_map(car => car.space()) == [0, 1, 2, 3, 4, 5]
  expect cars[6].spot == :circling and cars[6].until == 6 + 165
}

test "a car with a rider displaces the longest idler that has none" {
  var cars = crowded()
  cars[0].rider = asks(0)
  cars[6].rider = asks(0)
  arrive(edit cars, [6], 200)
  expect cars[6].spot == :idling(1) and cars[1].spot == :circling
}

test "a car that's loading is never waved on" {
  var cars = crowded()
  for driver in 0..6 { cars[driver].spot = :loading(driver) }
  cars[6].rider = asks(0)
  arrive(edit cars, [6], 200)
  expect cars[6].spot == :at_entrance
}

test "spaces go to the cars that were waiting, oldest rider first, and then to those that arrive" {
  var cars = crowded()
  for driver in 0..6 { cars[driver].spot = :loading(driver) }
  for (driver, requests) in [(7, 40), (8, 30), (9, 20), (10, 10)] {
    cars[driver] = Car { driver, class: :standard, rider: asks(requests) }
  }

  arrive(edit cars, [7], 100)
  arrive(edit cars, [8], 115)
  freed = each(0..=5)
  for driver in 0..freed { cars[driver].spot = :on_trip }
  arrive(edit cars, [6, 9, 10], 130)
  for turn, driver in [8, 7, 10, 9, 6] {
    expect cars[driver].spot
      == if turn < freed {
        Spot.idling(turn)
      } else if driver == 6 {
        :circling
      } else {
        :at_entrance
      }
  }
}

test "cars that are turned away together come round at different times" {
  var cars = crowded()
  for driver in 10..15 {
    cars[driver] = Car { driver, class: :standard }
    arrive(edit cars, [driver], 0)
  }

  expect cars.values().last_items(5).map(car => car.until) == [150, 165, 180, 195, 210]
}

test "a car that's given its rider as it reaches a full curb starts loading at once" {
  var shift = friday(0)
  (samir, nadia) = (driver_named(shift, "Samir F."), driver_named(shift, "Nadia G."))
  expect spot_at(edit shift, at(4, 42) - tick, samir) == :to_curb
  before = copy shift.airport.fleet
  expect before.cars.count((_, car) => car.space() is not none) == spaces
  expect before.cars[nadia].spot is :idling(_) and before.cars[nadia].from == at(4, 38, seconds: 45)

  expect spot_at(edit shift, at(4, 42), samir) is :loading(_)
  after = shift.airport.fleet
  expect after.cars[samir].space() == before.cars[nadia].space()
  expect after.cars[nadia].spot == :circling
  place =
    before.lines[:standard].places.first_where(one => one.driver == nadia) else panic("no place")
  expect place.standing == :called and after.lines[:standard].places.has(place)
}

test "calling 15 minutes ahead of a convention, every car loads within six minutes of its rider" {
  var shift = shift_on(:convention, 8, rules: Rules { call_ahead_minutes: 15 })
  var assigned = Map<Int, Int>(), longest = 0
  each_step(edit shift, [], (_, airport) => {
    for driver, car in airport.fleet.cars {
      if car.rider is none or car.spot is :loading(_) | :on_trip {
        since = assigned.swap_remove(driver) else continue
        longest = max(longest, airport.now - since)
      } else if not assigned.has(driver) {
        assigned[driver] = airport.now
      }
    }
  })

  expect assigned.size == 0 and 0 < longest <= 6 * minute
}

// The car has a rider who's still outside, and isn't on a lap.
fn is_held_up(car: Car) -> Bool {
  car.rider is not none and car.spot is not :circling | :loading(_) | :on_trip
}

fn asked(car: Car) -> Int { car.rider?.requests else panic("it has a rider") }

// These are the owner's rules for one step, from the riders' side.
fn expect_no_rider_put_off(before: Map<Int, Car>, after: Map<Int, Car>, now: Int) {
  for driver, car in after {
    was = before.get(driver) else continue
    if was.spot == :circling and was.rider is not none and was.until > now { expect car == was }
    if car.spot == :circling and car.rider is not none {
      expect was.spot == :circling and was.until == car.until > now
    }

    if not is_held_up(car) { continue }

    expect car.is_at_terminal() and after.count((_, other) => other.spot is :loading(_)) == 6
    for _, other in after {
      if not is_held_up(was) or other.space() is none or other.from < now { continue }
      expect is_held_up(before[other.driver]) and asked(other) <= asked(car)
    }
  }
}

// The cars that no call by hand or change of rules may move.
fn out_of_reach(cars: Map<Int, Car>) -> List<Car> {
  cars.values().filter(car => car.is_at_terminal() or car.rider is not none)
}

test "a rider waits only for a lap that had begun, or for six others to load, on any evening" (
  scenario: Scenario,
  seed: u16,
  rules: Rules,
  meddling: List<Meddling>,
) {
  set_time_limit(120s)
  var shift = shift_on(scenario, seed, rules: rules)
  each_change(edit shift, meddling, (before, after) => {
    if is_step(before, after) {
      expect_no_rider_put_off(before.fleet.cars, after.fleet.cars, after.now)
    } else {
      expect out_of_reach(after.fleet.cars) == out_of_reach(before.fleet.cars)
    }
  })
}
