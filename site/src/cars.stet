// A car that's at the airport, or out on one of its fares.
import ./curb
import ./evening { Rider }
import ./vehicles { Class }

pub type Spot =
  | lot
  | to_curb
  | in_lane
  // The last minute's drive, for a car that pulled into the feeder lane.
  | from_lane
  | to_lot
  // Every car comes to the curb by its entrance. Only one with a rider stays there, for a space.
  | at_entrance
  | circling
  | idling(space: Int)
  | loading(space: Int)
  | on_trip
  | returning

pub data Car {
  driver: Int,
  class: Class,
  spot: Spot = :lot,
  // When the car entered its spot, and when it's due to move on.
  from: Int = 0,
  until: Int = 0,
  rider: Rider? = none,
  // What the company adds to that rider's fare. It's settled as the rider is assigned.
  top_up_cents: Int = 0,
  reached_lot: Int = 0,
  // When this call brought the car to the feeder lane, or to the terminal if it didn't pull in.
  waiting_since: Int = 0,
  // Whether the car was last sent back from the feeder lane, rather than from the terminal.
  was_sent_from_lane: Bool = false,
  // The time since this moment is charged against the driver's next fare.
  unpaid_since: Int = 0,
  // When the driver was told to expect a rider, on joining the line, until that quote is settled.
  promised: Int? = none,
}

pub fn Car.go(edit self, spot: Spot, now: Int, duration: Int = 0) {
  @spot = spot
  @from = now
  @until = now + duration
}

// A car that's on its way back to the lot turns round where it is.
pub fn Car.head_for_curb(edit self, now: Int) {
  covered = if @spot == :to_lot { @until - now } else { 0 }
  @go(:to_curb, now - covered, duration: vehicles.curb_drive)
}

pub fn Car.space(self) -> Int? {
  // Stepping stone for the claims about the curb.
  claim every space: Int {
    (result == space) == (@spot == :idling(space) or @spot == :loading(space))
  }

  match @spot {
    :idling(space) | :loading(space) => space
    else => none
  }
}

pub fn Car.trip_miles(self) -> Int { @rider?.miles else panic("a car on a fare has a rider") }

pub fn Car.is_at_terminal(self) -> Bool {
  @spot is :at_entrance | :circling | :idling(_) | :loading(_)
}

// The car has been given a rider, who has yet to get in.
pub fn Car.is_picking_up(self) -> Bool {
  @rider is not none and @spot is :at_entrance | :circling | :idling(_)
}

// The drive back is shorter from the feeder lane than from the terminal.
pub fn Car.head_for_lot(edit self, now: Int) {
  @was_sent_from_lane = @spot == :in_lane
  saved = if @was_sent_from_lane { vehicles.lane_drive } else { 0 }
  @go(:to_lot, now, duration: vehicles.curb_drive - saved)
}

// The car is called, and its drive has brought it just level with the feeder lane.
pub fn Car.is_reaching_lane(self, now: Int) -> Bool {
  @spot == :to_curb and @until - now == vehicles.lane_drive
}

// The car is at the terminal or on the last minute's drive, whether or not it pulled in.
pub fn Car.is_past_lane(self, now: Int) -> Bool {
  match @spot {
    :to_curb => @until - now <= vehicles.lane_drive
    :from_lane => true
    else => @is_at_terminal()
  }
}

// How long until the car's rider gets out, if it has one.
pub fn Car.time_to_drop_off(self, now: Int) -> Int {
  trip = vehicles.trip_time(@rider?.miles else return 0)
  left = max(@until - now, 0)
  match @spot {
    :on_trip => left
    :loading(_) => left + trip
    else => left + curb.loading_time + trip
  }
}

// How long the car needs to reach the curb for its next rider, if it's called at the first chance.
pub fn Car.time_to_curb(self, now: Int) -> Int {
  if @rider is some(rider) {
    return @time_to_drop_off(now) + vehicles.trip_time(rider.miles) + vehicles.curb_drive
  }

  left = max(@until - now, 0)
  match @spot {
    :to_curb | :from_lane => left
    :in_lane => vehicles.lane_drive
    :to_lot => vehicles.curb_drive - left
    :lot | :on_trip | :returning => left + vehicles.curb_drive
    :at_entrance | :circling | :idling(_) | :loading(_) => 0
  }
}

test "a car that's recalled three minutes after it was sent back is three minutes away" {
  var car = Car { driver: 1, class: :xl }
  expect car.time_to_curb(1000) == 600
  car.go(:to_lot, 1000, duration: 600)
  expect car.time_to_curb(1180) == 180
  car.head_for_curb(1180)
  expect car.spot == :to_curb and car.until == 1360
}

test "a car on a fare has to finish it, return to the lot and drive to the curb" {
  var car = Car {
    driver: 1,
    class: :xl,
    rider: Rider { requests: 0, class: :xl, miles: 2, flight: 0 },
  }

  car.go(:circling, 0, duration: 180)
  expect car.time_to_curb(30) == 150 + 75 + 480 + 480 + 600
  car.go(:loading(0), 0, duration: 90)
  expect car.time_to_curb(30) == 60 + 480 + 480 + 600
  car.go(:on_trip, 90, duration: 480)
  expect car.time_to_curb(190) == 380 + 480 + 600
}
