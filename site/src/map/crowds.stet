// Where the planes and their passengers are on the map.
import ../airport { Airport }
import ../clock { minute }
import ../evening { Evening }
import ../flights { Flight, Stage }
import ./route { Pose, Route, progress }

pub const gates = 8
pub const runway_y = 32.0
pub const taxiway_y = 70.0

const approach_time = 150
const taxi_time = 3 * minute
const time_at_gate = 32 * minute

pub fn gate_x(gate: Int) -> F64 { 69.0 + 66.0 * F64(gate) }

// Flights take the gates in turn, and each gate has its own baggage belt.
fn gate_of(evening: Evening, number: Int) -> Int {
  lands = evening.flights[number].lands
  earlier = evening.flights.count(other => other.lands < lands)
  (earlier + evening.flights[..number].count(other => other.lands == lands)) % gates
}

pub data Plane { key flight: Int, pose: Pose }

pub fn planes(evening: Evening, now: Int) -> List<Plane> {
  var found = List<Plane>()
  for number, flight in evening.flights {
    if flight.lands - approach_time <= now < flight.lands + time_at_gate {
      found.push(Plane { flight: number, pose: plane_pose(flight, gate_of(evening, number), now) })
    }
  }

  found
}

fn plane_pose(flight: Flight, gate: Int, now: Int) -> Pose {
  if now < flight.lands {
    return Route([(1160, runway_y), (660, runway_y)])
      .pose_at(progress(now, flight.lands - approach_time, flight.lands))
  }

  Route([
    (660, runway_y),
    (610, runway_y),
    (580, taxiway_y),
    (gate_x(gate), taxiway_y),
    (gate_x(gate), 116),
  ]).pose_at(progress(now, flight.lands, flight.lands + taxi_time))
}

// `riders` is how many of the flight's passengers are still inside, and will ask for a car.
pub data Belt { code: Text, stage: Stage, riders: Int }

// A belt shows the last flight to have landed at its gate, until that has cleared.
pub fn belts(airport: Airport) -> List<Belt?> {
  (evening, now) = (airport.evening, airport.now)
  var found: List<Belt?> = List.filled(gates, none)
  for number in List
      .filled_by(evening.flights.size, n => n)
      .sorted_by(n => evening.flights[n].lands) {
    flight = evening.flights[number]
    stage = flight.stage_at(now)
    if stage is :on_time | :delayed | :cleared { continue }
    riders = evening.riders.count(rider => rider.flight == number and rider.requests > now)
    found[gate_of(evening, number)] = Belt { code: flight.code, stage, riders }
  }

  found
}
