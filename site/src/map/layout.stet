// Where the roads, the stalls and the cars are on the map.
import ../airport { Airport }
import ../cars { Car }
import ../clock { minute }
import ../evening
import ../roster { Entry }
import ../vehicles { Class }
import ./route { Pose, Route, progress }

pub const width = 1100
pub const height = 470

pub const to_curb = Route([
  (738, 130), (608, 130), (608, 200), (692, 200), (692, 270), (608, 270), (608, 336), (470, 336),
])

pub const lap = Route([(470, 336), (96, 336), (96, 430), (510, 430), (510, 336), (470, 336)])
pub const to_lot = Route([(170, 336), (96, 336), (96, 430), (790, 430), (790, 356)])
pub const to_hotels = Route([(170, 336), (96, 336), (96, 430), (966, 430)])
pub const from_hotels = Route([(966, 398), (850, 398), (850, 356)])
pub const to_city = Route([(170, 336), (-30, 336)])
pub const from_lane = Route([(556, 372), (556, 336), (470, 336)])
pub const lane_to_lot = Route([(714, 372), (714, 430), (790, 430), (790, 356)])

const time_to_leave_map = 2 * minute
const stalls_in_row = 16

pub table lane_top(class: Class) -> F64 {
  :standard => 120.0
  :xl       => 266.0
  :premium  => 320.0
}

// Each row is driven through in the opposite direction to the last, like a line at a counter.
pub fn stall(class: Class, number: Int) -> Pose {
  (row, along) = (number / stalls_in_row, number % stalls_in_row)
  column = if row % 2 == 0 { along } else { stalls_in_row - 1 - along }
  Pose { x: 762.0 + 20.0 * F64(column), y: lane_top(class) + 14.0 + 31.0 * F64(row), dx: 0, dy: -1 }
}

pub fn curb_space(number: Int) -> Pose {
  Pose { x: 190.0 + 44.0 * F64(number), y: 307, dx: -1, dy: 0 }
}

// The feeder lane fills from its exit, two abreast.
pub fn lane_place(number: Int) -> Pose {
  Pose { x: 547.0 + 24.0 * F64(number / 2), y: 366.0 + 16.0 * F64(number % 2), dx: -1, dy: 0 }
}

// Cars wait two abreast at the curb's entrance, and close up if there are more than it has room
// for.
fn entrance_place(number: Int, cars: Int) -> Pose {
  gap = 120.0 / F64(max((cars - 1) / 2, 5))
  Pose { x: 460.0 + gap * F64(number / 2), y: 301.0 + 14.0 * F64(number % 2), dx: -1, dy: 0 }
}

// A stall is kept for everyone in line who isn't called, even while they're away.
pub fn stall_holders(entries: [Entry]) -> List<Entry> {
  entries.filter(entry => not entry.is_forward())
}

pub data Marker { key driver: Int, class: Class, pose: Pose, has_pass: Bool, has_rider: Bool }

// These are in a steady order, since moving an element in the page would cut its animation short.
pub fn markers(airport: Airport, rosters: Map<Class, List<Entry>>) -> List<Marker> {
  cars = airport.fleet.cars.values().sorted_by(car => car.driver)
  in_lane =
    cars.filter(car => car.spot == :in_lane).sorted_by(car => car.from).map(car => car.driver)
  at_entrance = cars
    .filter(car => car.spot == :at_entrance)
    .sorted_by(car => car.rider?.requests else 0)
    .map(car => car.driver)
  cars.filter_map(car => {
    entries = rosters[car.class]
    has_pass = entries.any(entry => entry.driver == car.driver and entry.has_pass)
    pose =
      (try pose_of(car, airport.now, entries, in_lane, at_entrance)).moved_right(lane_offset(car))
    Marker {
      driver: car.driver,
      class: car.class,
      pose,
      has_pass,
      has_rider: car.spot is :loading(_) | :on_trip,
    }
  })
}

// The roads have two lanes, so that cars that set off together are less likely to hide each other.
fn lane_offset(car: Car) -> F64 {
  if car.spot is :lot | :in_lane | :at_entrance or car.space() is not none { return 0.0 }
  if car.driver % 2 == 0 { 5.5 } else { -5.5 }
}

fn pose_of(car: Car, now: Int, entries: [Entry], in_lane: [Int], at_entrance: [Int]) -> Pose? {
  part = progress(now, car.from, car.until)
  position = entries.find_where(entry => entry.driver == car.driver)
  is_coming_back = position is not none or (car.rider?.miles else 0) <= evening.nearby_miles
  match car.spot {
    :lot => stall(car.class, entries[..try position].count(entry => not entry.is_forward()))
    :to_curb => to_curb.pose_at(part)
    :in_lane => lane_place(try in_lane.find(car.driver))
    :from_lane => from_lane.pose_at(part)
    // Only the drive from the feeder lane is this short.
    :to_lot if car.until - car.from < vehicles.curb_drive => lane_to_lot.pose_at(part)
    :to_lot => to_lot.pose_at(part)
    :at_entrance => entrance_place(try at_entrance.find(car.driver), at_entrance.size)
    :circling => lap.pose_at(part)
    :idling(space) | :loading(space) => curb_space(space)
    :on_trip if is_coming_back => to_hotels.pose_at(part)
    :on_trip if now > car.from + time_to_leave_map => none
    :on_trip => to_city.pose_at(progress(now, car.from, car.from + time_to_leave_map))
    :returning => from_hotels.pose_at(part)
  }
}

test "however many cars wait at the entrance, each has a place of its own on its pavement" {
  cars = each(1, 12, 13, 96)
  poses = List.filled_by(cars, number => entrance_place(number, cars))
  expect poses.all(pose => 450.0 < pose.x < 585.0)
  expect Set.of(poses.map(pose => "{pose.x} {pose.y}")).size == cars
}
