// Where the roads, the stalls and the cars are on the map. "The lane" is always the feeder lane.
import ../airport { Airport }
import ../cars { Car }
import ../clock { minute }
import ../roster { Entry }
import ../traffic
import ../vehicles { Class }
import ./route { Pose, Route, progress }

pub const width = 1100
pub const height = 470

pub const to_curb = Route([
  (738, 130), (608, 130), (608, 200), (692, 200), (692, 270), (608, 270), (608, 336), (470, 336),
])

pub const lap = Route([(470, 336), (96, 336), (96, 430), (510, 430), (510, 336), (470, 336)])
pub const to_lot = Route([(170, 336), (96, 336), (96, 430), (790, 430), (790, 356)])
pub const to_hotels = Route([(170, 336), (96, 336), (96, 430), (966, 430)])
pub const from_hotels = Route([(966, 398), (850, 398), (850, 356)])
pub const to_city = Route([(170, 336), (-30, 336)])
pub const from_lane = Route([(556, 372), (556, 336), (470, 336)])
pub const lane_to_lot = Route([(714, 372), (714, 430), (790, 430), (790, 356)])

const time_to_leave_map = 2 * minute
const stalls_in_row = 16

// Where each class's rows of stalls begin.
pub table stalls_top(class: Class) -> F64 {
  :standard => 120.0
  :xl       => 266.0
  :premium  => 320.0
}

// Each row is driven through in the opposite direction to the last, like a line at a counter.
pub fn stall(class: Class, number: Int) -> Pose {
  (row, along) = (number / stalls_in_row, number % stalls_in_row)
  column = if row % 2 == 0 { along } else { stalls_in_row - 1 - along }
  Pose {
    x: 762.0 + 20.0 * F64(column),
    y: stalls_top(class) + 14.0 + 31.0 * F64(row),
    dx: 0,
    dy: -1,
  }
}

pub fn curb_space(number: Int) -> Pose {
  Pose { x: 190.0 + 44.0 * F64(number), y: 307, dx: -1, dy: 0 }
}

// The feeder lane fills from its exit, two abreast.
pub fn lane_place(number: Int) -> Pose {
  Pose { x: 547.0 + 24.0 * F64(number / 2), y: 366.0 + 16.0 * F64(number % 2), dx: -1, dy: 0 }
}

// The entrance is the pavement that's left beyond the curb's last space. These are the middles of
// its first car and of its last, and of the row that's nearer the terminal.
const entrance_front_x = 460.0
const entrance_back_x = 580.0
const entrance_y = 301.0

// How far apart cars stand there, side by side, and nose to tail while there's room.
const entrance_row_gap = 14.0
const entrance_car_gap = 24.0

// Cars wait two abreast, and close up if the last pair would be off the pavement.
fn entrance_place(number: Int, cars: Int) -> Pose {
  gaps = max((cars - 1) / 2, 1)
  gap = min(entrance_car_gap, (entrance_back_x - entrance_front_x) / F64(gaps))
  Pose {
    x: entrance_front_x + gap * F64(number / 2),
    y: entrance_y + entrance_row_gap * F64(number % 2),
    dx: -1,
    dy: 0,
  }
}

// A stall is kept for everyone in line who isn't called, even while they're away.
pub fn stall_holders(entries: [Entry]) -> List<Entry> {
  entries.filter(entry => not entry.is_forward())
}

pub data Marker { key driver: Int, class: Class, pose: Pose, has_pass: Bool, has_rider: Bool }

// These are in a steady order, since moving an element in the page would cut its animation short.
pub fn markers(airport: Airport, rosters: Map<Class, List<Entry>>) -> List<Marker> {
  cars = airport.fleet.cars.values().sorted_by(car => car.driver)
  places = waiting_places(cars, rosters)
  cars.filter_map(car => Marker {
    driver: car.driver,
    class: car.class,
    pose: try pose_of(car, airport, places),
    has_pass: rosters[car.class].any(entry => entry.driver == car.driver and entry.has_pass),
    has_rider: car.spot is :loading(_) | :on_trip,
  })
}

// Where each driver waits, wherever that depends on who else is waiting there.
fn waiting_places(cars: [Car], rosters: Map<Class, List<Entry>>) -> Map<Int, Pose> {
  var places = Map<Int, Pose>()
  for class, entries in rosters {
    for number, entry in stall_holders(entries) { places[entry.driver] = stall(class, number) }
  }

  for number, car in cars.filter(car => car.spot == :in_lane).sorted_by(car => car.from) {
    places[car.driver] = lane_place(number)
  }

  // A driver who's here with a short fare has a stall too, but this is where their car is.
  at_entrance =
    cars.filter(car => car.spot == :at_entrance).sorted_by(car => car.rider?.requests else 0)
  for number, car in at_entrance {
    places[car.driver] = entrance_place(number, at_entrance.size)
  }

  places
}

// This is none once a car has driven off the map.
fn pose_of(car: Car, airport: Airport, waiting: Map<Int, Pose>) -> Pose? {
  now = airport.now
  part = progress(now, car.from, car.until)
  on_road = match car.spot {
    :lot | :in_lane | :at_entrance => return waiting[car.driver]
    :idling(space) | :loading(space) => return curb_space(space)
    :to_curb => to_curb.pose_at(part)
    :from_lane => from_lane.pose_at(part)
    :to_lot if car.was_sent_from_lane => lane_to_lot.pose_at(part)
    :to_lot => to_lot.pose_at(part)
    :circling => lap.pose_at(part)
    :on_trip if traffic.will_come_back(airport, car.driver) => to_hotels.pose_at(part)
    :on_trip if now > car.from + time_to_leave_map => return none
    :on_trip => to_city.pose_at(progress(now, car.from, car.from + time_to_leave_map))
    :returning => from_hotels.pose_at(part)
  }

  on_road.moved_right(side_of_road(car))
}

// Cars keep to one side or the other, so that those that set off together are less likely to hide
// each other.
fn side_of_road(car: Car) -> F64 {
  if car.driver % 2 == 0 { 5.5 } else { -5.5 }
}

test "however many cars wait at the entrance, each has a place of its own on its pavement" {
  cars = each(1, 12, 13, 96)
  poses = List.filled_by(cars, number => entrance_place(number, cars))
  expect poses.all(pose => 450.0 < pose.x < 585.0)
  expect Set.of(poses.map(pose => "{pose.x} {pose.y}")).size == cars
}
