// The curb has only a few spaces, and a car that can't have one drives round the terminal.
import ./cars { Car }
import ./clock { minute, tick }

pub const spaces = 6
pub const loading_time = 75

// Every car at the curb is in one of its spaces, and has that to itself.
pub spec fn has_no_clash(cars: Map<Int, Car>) -> Bool {
  every driver, car in cars {
    if car.space() is some(space) {
      0 <= space < spaces
        and every other, its_car in cars { other == driver or its_car.space() != space }
    }
  }
}

// A car has come up to the curb. If it's full, one that has a rider takes the space of the car that
// has idled longest, which is waved on.
pub fn pull_in(edit cars: Map<Int, Car>, driver: Int, now: Int) {
  claim if has_no_clash(old cars) { has_no_clash(cars) }
  claim cars[driver].spot is :idling(_) | :circling

  if cars[driver].rider is not none and free_space(cars) is none { wave_on(edit cars, now) }
  match free_space(cars) {
    some(space) => cars[driver].go(:idling(space), now)
    none => cars[driver].go(:circling, now, duration: lap_time(driver))
  }
}

// A lap takes about three minutes. If it were the same for everyone, cars that arrived together
// would keep coming round together, and the curb would stand empty in between.
fn lap_time(driver: Int) -> Int { 3 * minute + (driver % 5 - 2) * tick }

fn free_space(cars: Map<Int, Car>) -> Int? {
  claim if result is some(space) {
    0 <= space < spaces and every _, car in cars { car.space() != space }
  }

  var is_taken = [false; spaces]
  for _, car in cars {
    invariant every driver, seen in cars {
      if not _rest.has(driver) and seen.space() is some(space) {
        0 <= space < spaces and is_taken[space]
      }
    }

    if car.space() is some(space) { is_taken[space] = true }
  }

  is_taken.find(false)
}

fn wave_on(edit cars: Map<Int, Car>, now: Int) {
  idle = cars.values().filter(car => car.spot is :idling(_) and car.rider is none)
  longest = idle.min_by(car => car.from) else return
  cars[longest.driver].go(:circling, now, duration: lap_time(longest.driver))
}
