// The curb has only a few spaces. A car that can't have one waits at the entrance if it has a
// rider, and otherwise drives round the terminal.
import ./cars { Car, Spot }
import ./clock { minute, tick }

pub const spaces = 6
pub const loading_time = 75

// Every car at the curb is in one of its spaces, and has that to itself.
pub spec fn has_no_clash(cars: Map<Int, Car>) -> Bool {
  every driver, car in cars {
    if car.space() is some(space) {
      0 <= space < spaces
        and every other, its_car in cars { other == driver or its_car.space() != space }
    }
  }
}

// A car waits at the entrance only if it has a rider, and so has the car in every space.
pub spec fn has_no_needless_wait(cars: Map<Int, Car>) -> Bool {
  opaque

  every _, car in cars {
    if car.spot == :at_entrance { car.rider is not none and is_full_of_riders(cars) }
  }
}

spec fn is_full_of_riders(cars: Map<Int, Car>) -> Bool {
  every space in 0..spaces {
    any _, car in cars { car.space() == space and car.rider is not none }
  }
}

// Moves cars on from the entrance until the rest have to wait.
pub fn fill(edit cars: Map<Int, Car>, now: Int) {
  claim has_no_needless_wait(cars)
  claim if has_no_clash(old cars) { has_no_clash(cars) }

  // Stepping stones for Fleet, which hands over its cars: what's needed of them, and enough about
  // what happens to them for its own claims to hold.
  proved require has_riders_to_load(cars) and is_by_driver(cars)
  claim moves_only_at_curb(old cars, cars)

  while next_to_leave_entrance(cars, now) is some(driver) {
    invariant moves_only_at_curb(old cars, cars)

    leave_entrance(edit cars, driver, now)
  }
}

// The next car to leave the entrance. Those that were waiting there already go first, and then any
// others with riders, each in the order that their riders asked.
fn next_to_leave_entrance(cars: Map<Int, Car>, now: Int) -> Int? {
  // Stepping stones for fill.
  proved require has_riders_to_load(cars)
  claim if result is none { has_no_needless_wait(cars) }

  here = cars.filter((_, car) => car.spot == :at_entrance).values()
  if here.is_empty() { return none }
  has_room = free_space(cars) is not none or longest_idle(cars) is not none
  here
    .filter(car => has_room or car.rider is none)
    .min_by(car => (car.rider is none, car.from == now, car.rider?.requests else 0))?.driver
}

// A car leaves the entrance. If the curb is full, one that has a rider takes the space of the car
// that has idled longest, which is waved on, and one that has none drives a lap.
fn leave_entrance(edit cars: Map<Int, Car>, driver: Int, now: Int) {
  // Stepping stones for fill.
  proved require cars.get(driver)?.spot == Spot.at_entrance and is_by_driver(cars)
  claim if has_no_clash(old cars) { has_no_clash(cars) }
  claim cars[driver].spot is :idling(_) | :circling
  claim moves_only_at_curb(old cars, cars)

  if free_space(cars) is none {
    if cars[driver].rider is none { return start_lap(edit cars[driver], now) }
    idler = longest_idle(cars) else panic("a car with a rider goes on only if there's room")
    start_lap(edit cars[idler], now)
  }

  cars[driver].go(:idling(free_space(cars) else panic("a space has been freed")), now)
}

// A lap takes about three minutes. If it were the same for everyone, cars that arrived together
// would keep coming round together, and the curb would stand empty in between.
fn start_lap(edit car: Car, now: Int) {
  car.go(:circling, now, duration: 3 * minute + (car.driver % 5 - 2) * tick)
}

fn free_space(cars: Map<Int, Car>) -> Int? {
  // Stepping stones for fill.
  claim if result is none {
    every space in 0..spaces {
      any _, car in cars { car.space() == space }
    }
  }

  claim if result is some(space) {
    0 <= space < spaces and every _, car in cars { car.space() != space }
  }

  var is_taken = [false; spaces]
  for _, car in cars {
    invariant every driver, seen in cars {
      if not _rest.has(driver) and seen.space() is some(space) {
        0 <= space < spaces and is_taken[space]
      }
    }

    invariant every space in 0..spaces {
      if is_taken[space] {
        any _, seen in cars { seen.space() == space }
      }
    }

    if car.space() is some(space) { is_taken[space] = true }
  }

  is_taken.find(false)
}

fn longest_idle(cars: Map<Int, Car>) -> Int? {
  cars.values()
    .filter(car => car.spot is :idling(_) and car.rider is none)
    .min_by(car => car.from)?.driver
}

// The rest of this file is words for fill's stepping stones.

spec fn has_riders_to_load(cars: Map<Int, Car>) -> Bool {
  every _, car in cars {
    if car.spot is :loading(_) { car.rider is not none }
  }
}

spec fn is_by_driver(cars: Map<Int, Car>) -> Bool {
  every driver, car in cars { car.driver == driver }
}

// The same cars are here. One that has moved was at the entrance or idling, and now either has a
// space, or has no rider and is on a lap.
spec fn moves_only_at_curb(before: Map<Int, Car>, after: Map<Int, Car>) -> Bool {
  every driver: Int { after.has(driver) == before.has(driver) } and every driver, car in after {
    was = before[driver]
    car == was
      or (car == Car { ..was, spot: car.spot, from: car.from, until: car.until }
        and was.spot is :at_entrance | :idling(_)
        and (car.spot is :idling(_) or (car.spot == :circling and car.rider is none)))
  }
}
