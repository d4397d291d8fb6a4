// The feeder lane, where called cars wait until they have a rider and the curb has room for them.
import ./airport { Airport }
import ./cars { Car }
import ./curb
import ./fleet { Fleet }
import ./soundness { fits_in_lane, keeps_terminal }
import ./vehicles { Class }

// A car pulls in if it has just reached the lane, and that's open.
pub fn pull_in(edit airport: Airport, driver: Int) {
  if airport.rules.is_lane_open() and airport.fleet.cars[driver].is_reaching_lane(airport.now) {
    airport.fleet.enter_lane(driver, airport.now)
  }
}

// The cars that can be let through go first, so that no other is moved on for their sake.
pub fn run(edit airport: Airport) {
  // The lane isn't left too full, and changes nobody's place or pass.
  claim fits_in_lane(airport) and identical(airport.fleet.lines, old airport.fleet.lines)

  // Stepping stone for is_sound.
  claim keeps_terminal(old airport.fleet, airport.fleet)

  if airport.rules.is_lane_open() {
    airport.ledger.was_lane_open = true
    let_through(edit airport)
  }

  move_on(edit airport)
}

// Takes the riders oldest first, and lets each one's driver through while there's room.
fn let_through(edit airport: Airport) {
  // Nobody is let through without a rider who's waiting for them.
  claim before Fleet.leave_lane(cars, class, _) {
    cars.first_in_lane(class) is some(first) and first < old airport.requests_for(class)
  }

  // Stepping stone for is_sound.
  claim keeps_terminal(old airport.fleet, airport.fleet)

  for at, rider in copy airport.requests {
    position = airport.requests[..at].count(older => older.class == rider.class)
    if airport.fleet.first_in_lane(rider.class) == position and busy_cars(airport) < curb.spaces {
      airport.fleet.leave_lane(rider.class, airport.now)
    }
  }
}

fn busy_cars(airport: Airport) -> Int {
  airport.fleet.cars.count((_, car) => is_busy(airport, car))
}

// Whether a car will need a space by the time that one from the lane could reach the curb.
fn is_busy(airport: Airport, car: Car) -> Bool {
  if not car.is_past_lane(airport.now) { return false }
  if car.spot is :loading(_) { return car.until - airport.now >= vehicles.lane_drive }
  if car.rider is not none { return true }
  position = airport.fleet.lines[car.class].position_of(car.driver)
    else panic("a car that's waiting for a rider has a place")
  position < airport.requests_for(car.class)
}

// Moves cars on to the terminal, room or no room, until the rest fit.
pub fn move_on(edit airport: Airport) {
  // No more are moved on than have to be, and each is counted.
  spec too_many = max(old airport.fleet.cars_in_lane() - old airport.rules.lane_places, 0)
  claim airport.fleet.cars_in_lane() == old airport.fleet.cars_in_lane() - too_many
  claim airport.ledger.moved_on == old airport.ledger.moved_on + too_many
  claim fits_in_lane(airport) and airport.rules == old airport.rules

  // Stepping stone for is_sound.
  claim keeps_terminal(old airport.fleet, airport.fleet)

  while airport.fleet.cars_in_lane() > airport.rules.lane_places {
    airport.fleet.leave_lane(longest_in_lane(airport), airport.now)
    airport.ledger.moved_on += 1
  }
}

// A class's cars reach the lane in the order of their line, so only the first of each need be
// compared. A tie goes to the earlier class.
fn longest_in_lane(airport: Airport) -> Class {
  firsts = Class.all.filter_map(class => {
    position = try airport.fleet.first_in_lane(class)
    airport.fleet.cars[airport.fleet.lines[class].places[position].driver]
  })

  firsts.min_by(car => car.from)?.class else panic("a lane that's too full has a car")
}
