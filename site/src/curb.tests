import ./evening { Rider }

const rider = Rider { requests: 0, class: :standard, miles: 9, flight: 0 }

// Seven cars come to the six spaces, a second apart.
fn crowded() -> Map<Int, Car> {
  var cars = Map<Int, Car>()
  for driver in 0..7 {
    cars[driver] = Car { driver, class: :standard }
    pull_in(edit cars, driver, driver)
  }

  cars
}

test "the seventh car has to circle" {
  cars = crowded()
  expect cars.values().filter_map(car => car.space()) == [0, 1, 2, 3, 4, 5]
  expect cars[6].spot == :circling and cars[6].until == 6 + 165
}

test "a car with a rider displaces the longest idler that has none" {
  var cars = crowded()
  cars[0].rider = rider
  cars[6].rider = rider
  pull_in(edit cars, 6, 200)
  expect cars[6].spot == :idling(1) and cars[1].spot == :circling
}

test "a car that's loading is never waved on" {
  var cars = crowded()
  for driver in 0..6 { cars[driver].spot = :loading(driver) }
  cars[6].rider = rider
  pull_in(edit cars, 6, 200)
  expect cars[6].spot == :circling
}

test "cars that are turned away together come round at different times" {
  var cars = crowded()
  for driver in 10..15 {
    cars[driver] = Car { driver, class: :standard }
    pull_in(edit cars, driver, 0)
  }

  expect cars.values().last_items(5).map(car => car.until) == [150, 165, 180, 195, 210]
}
