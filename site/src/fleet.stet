// The cars, and the lines that they stand in. Only this file can change either, so that it can keep
// the two in step.
import ./cars { Car, Spot }
import ./curb
import ./evening { Rider }
import ./line { Line, Standing, is_nobody_overtaken }
import ./rules { Rules }
import ./soundness { keeps_terminal }
import ./vehicles { Class }

pub type Fleet {
  pub readonly lines: Map<Class, Line> = Map.of(Class.all, class => (class, Line())),
  pub readonly cars: Map<Int, Car> = Map(),
}
  // Stepping stones for the claims below, which look up lines and cars.
  claim every class: Class { @lines.has(class) }
  claim every driver, car in @cars { car.driver == driver }
  // Everyone in a line has a car of that class, which is doing what the line says.
  claim every class, line in @lines {
    every place in line.places {
      @cars.get(place.driver) is some(car) and car.class == class and obeys(car, place.standing)
    }
  }
  // Every car that's waiting for a rider has a place. So none is at the curb without being called.
  claim every driver, car in @cars {
    if is_waiting(car) {
      any place in @lines[car.class].places { place.driver == driver }
    }
  }
  // A rider is in a car of their own class, and no car loads or leaves on a trip without one.
  claim every _, car in @cars {
    if car.rider is some(rider) {
      rider.class == car.class
        and car.spot is :at_entrance | :circling | :idling(_) | :loading(_) | :on_trip
    } else {
      car.spot is not :loading(_) | :on_trip
    }
  }
  // No two cars share a space at the curb.
  claim curb.has_no_clash(@cars)
  // Each line either stays as it is, or changes in a way that overtakes nobody.
  claim every method {
    every class, line in @lines {
      identical(line, (old @lines)[class])
        or is_nobody_overtaken((old @lines)[class].places, line.places)
    }
  }
  // Only a call sends a car to the curb.
  claim every method except [call] {
    every driver, car in @cars {
      if is_forward(car) { (old @cars).get(driver) is some(was) and is_forward(was) }
    }
  }
  // Nobody leaves the feeder lane for the curb while a driver ahead in their line is still in it.
  claim every method {
    every _, line in @lines {
      every later, place in line.places {
        if (old @cars).get(place.driver)?.spot == Spot.in_lane
            and @cars[place.driver].spot is not :in_lane | :to_lot {
          every earlier in 0..later { @cars[line.places[earlier].driver].spot != :in_lane }
        }
      }
    }
  }
  // No car is sent on a lap once it has a rider.
  claim every method {
    every driver, car in @cars {
      if car.spot == :circling and car.rider is not none {
        (old @cars).get(driver) is some(was) and was.spot == :circling and was.until == car.until
      }
    }
  }
  // There's just one way to get a rider, or to earn a top-up or a pass.
  claim every method except [give_rider] {
    every driver, car in @cars {
      car.rider is none or car.rider == (old @cars).get(driver)?.rider
    }
  }
  claim every method except [give_rider] {
    every driver, car in @cars {
      car.rider is none or car.top_up_cents == (old @cars).get(driver)?.top_up_cents
    }
  }
  claim every method except [give_rider] {
    every class, line in @lines { line.passes_earned == (old @lines)[class].passes_earned }
  }
  // A driver keeps their place and any pass until they get a rider or leave.
  claim every method except [give_rider, remove] { keeps_places(old self, self, but: none) }
  // Stepping stones for is_settled: only these moves can change the number in the feeder lane, or
  // leave a car waiting needlessly at the entrance.
  claim every method except [enter_lane, leave_lane, send_back, remove] {
    @cars_in_lane() == old @cars_in_lane()
  }
  claim every method except [reach_entrance, send_back, start_trip, remove] {
    if curb.has_no_needless_wait(old @cars) { curb.has_no_needless_wait(@cars) }
  }

spec fn keeps_places(before: Fleet, after: Fleet, but: Int?) -> Bool {
  every class, line in before.lines {
    every was in line.places {
      was.driver == but or any place in after.lines[class].places {
        place.driver == was.driver and place.has_pass == was.has_pass
      }
    }
  }
}

// Every car but this driver's is as it was, and so is every other class's line.
spec fn changes_only(before: Fleet, after: Fleet, driver: Int, class: Class) -> Bool {
  are_cars_same = every other: Int {
    other == driver or after.cars.get(other) == before.cars.get(other)
  }

  are_lines_same = every other: Class {
    other == class or after.lines[other] == before.lines[other]
  }

  are_cars_same and are_lines_same
}

// The car is at the terminal, in the feeder lane or on its way, and has no rider yet.
spec fn is_forward(car: Car) -> Bool {
  car.rider is none
    and car.spot is :to_curb | :in_lane | :from_lane | :at_entrance | :circling | :idling(_)
}

spec fn is_waiting(car: Car) -> Bool { is_forward(car) or car.spot is :lot | :to_lot }

spec fn obeys(car: Car, standing: Standing) -> Bool {
  match standing {
    :called => is_forward(car)
    :sent_back => car.spot is :to_lot | :lot
    :returning => car.rider is not none or car.spot == :returning
    :priority | :queued => car.spot == :lot
  }
}

pub fn Fleet.new() -> Fleet { Fleet {} }

pub fn Fleet.has_place(self, driver: Int) -> Bool {
  claim result == any _, line in @lines {
    any place in line.places { place.driver == driver }
  }

  @lines[@cars[driver].class].position_of(driver) is not none
}

// A driver sets out from town, and takes `drive` seconds to reach the lot.
pub fn Fleet.add(edit self, driver: Int, class: Class, now: Int, drive: Int = 0) {
  require not @cars.has(driver)

  // Stepping stone for traffic.join_line, which needs a driver who has no place yet.
  claim @cars.has(driver) and not @has_place(driver)

  var car = Car { driver, class, unpaid_since: now }
  car.go(:returning, now, duration: drive)
  @cars[driver] = car
}

// A driver who reaches the lot takes the place that was held for them, or else joins the back.
pub fn Fleet.enter_lot(edit self, driver: Int, now: Int) {
  require @cars[driver].spot == :returning
  spec class = (old @cars)[driver].class
  spec held = (old @lines)[class].position_of(driver)
  claim @cars[driver].spot == :lot and @cars[driver].class == class
  claim @lines[class].places[held else (old @lines)[class].places.size].driver == driver

  edit car = @cars[driver]
  car.go(:lot, now)
  car.reached_lot = now
  edit line = @lines[car.class]
  if line.position_of(driver) is none { line.join(driver) } else { line.check_in(driver) }
}

pub fn Fleet.next_to_call(self, class: Class) -> Int? {
  @lines[class].places.first_where(place => place.standing.can_be_called)?.driver
}

// Whether this driver can be called now, without passing over anyone.
pub fn Fleet.is_next(self, driver: Int) -> Bool {
  // Their car is in the lot or on the road back to it, and no car that's ahead in their line is.
  claim result == any _, line in @lines {
    any position, place in line.places {
      place.driver == driver
        and @cars[driver].spot is :lot | :to_lot
        and every ahead in 0..position {
          @cars[line.places[ahead].driver].spot is not :lot | :to_lot
        }
    }
  }

  @cars.get(driver) is some(car) and @next_to_call(car.class) == driver
}

// Calls the next driver of a class forward, and returns who that is.
pub fn Fleet.call(edit self, class: Class, now: Int) -> Int? {
  claim result
    == (old @lines)[class].places.first_where(place => place.standing.can_be_called)?.driver
  claim if result is some(driver) {
    @cars[driver].spot == :to_curb and changes_only(old self, self, driver, class)
  } else {
    identical(self, old self)
  }

  claim every was in (old @lines)[class].places {
    result == was.driver or @lines[class].places.has(was)
  }

  // Stepping stone for is_sound.
  claim keeps_terminal(old self, self)

  place = try @lines[class].call_next()
  @cars[place.driver].head_for_curb(now)
  place.driver
}

pub fn Fleet.enter_lane(edit self, driver: Int, now: Int) {
  require @cars[driver].spot == :to_curb
  claim identical(@lines, old @lines)

  // Stepping stone for is_sound.
  claim keeps_terminal(old self, self)

  @cars[driver].go(:in_lane, now)
  @cars[driver].waiting_since = now
}

pub fn Fleet.cars_in_lane(self) -> Int { @cars.count((_, car) => car.spot == :in_lane) }

// The position of the first driver of a class who's in the feeder lane.
pub fn Fleet.first_in_lane(self, class: Class) -> Int? {
  @lines[class].places.find_where(place => @cars[place.driver].spot == :in_lane)
}

// That driver sets off for the curb.
pub fn Fleet.leave_lane(edit self, class: Class, now: Int) {
  claim identical(@lines, old @lines) and @cars_in_lane() == old @cars_in_lane() - 1

  // Stepping stone for is_sound.
  claim keeps_terminal(old self, self)

  position = @first_in_lane(class) else panic("only a car that's in the lane can leave it")
  driver = @lines[class].places[position].driver
  @cars[driver].go(:from_lane, now, duration: vehicles.lane_drive)
}

// A car comes up to the curb's entrance, from the road or from a lap of the terminal.
pub fn Fleet.reach_entrance(edit self, driver: Int, now: Int) {
  require @cars[driver].spot is :to_curb | :from_lane | :circling

  if @cars[driver].spot == :to_curb { @cars[driver].waiting_since = now }
  @cars[driver].go(:at_entrance, now)
}

// The cars at the entrance go on to a space, or round the terminal, as curb.stet decides.
pub fn Fleet.fill_curb(edit self, now: Int) {
  claim curb.has_no_needless_wait(@cars)

  curb.fill(edit @cars, now)
}

// Sends the last of a class's called drivers back to the lot, and returns who that is.
pub fn Fleet.send_back(edit self, class: Class, now: Int) -> Int? {
  claim result == (old @lines)[class].places.last_where(place => place.standing == :called)?.driver
  claim if result is some(driver) {
    @cars[driver].spot == :to_lot and changes_only(old self, self, driver, class)
  } else {
    identical(self, old self)
  }

  claim @lines[class].places.map(place => place.driver)
    == (old @lines)[class].places.map(place => place.driver)

  driver = try @lines[class].send_back()
  @cars[driver].head_for_lot(now)
  driver
}

// A car that was sent back has reached the lot.
pub fn Fleet.park(edit self, driver: Int, now: Int) {
  require @cars[driver].spot == :to_lot

  @cars[driver].go(:lot, now)
}

// A rider goes to the driver at the front of their class, once that driver is at the terminal.
pub spec fn next_to_serve(fleet: Fleet, class: Class) -> Int? {
  front = try fleet.lines[class].places.first()
  car = fleet.cars[front.driver]
  if car.rider is none and car.spot is :at_entrance | :circling | :idling(_) {
    front.driver
  } else {
    none
  }
}

pub spec fn cars_with(fleet: Fleet, rider: Rider) -> Int {
  fleet.cars.values().count(car => car.rider == rider)
}

// Returns the rider's driver, or none if the rider has to go on waiting.
pub fn Fleet.give_rider(edit self, rider: Rider, rules: Rules) -> Int? {
  claim result == next_to_serve(old self, rider.class)
  claim if result is some(driver) {
    @cars[driver].rider == rider and changes_only(old self, self, driver, rider.class)
  } else {
    identical(self, old self)
  }

  claim keeps_places(old self, self, but: result)

  // The driver stays in line only if this rider's own trip earns a pass.
  claim if result is some(driver) {
    @has_place(driver)
      == rules.earns_pass(rider.miles, (old @lines)[rider.class].places[0].has_pass)
  }

  // The same rules settle the top-up.
  claim if result is some(driver) {
    @cars[driver].top_up_cents
      == if rider.miles <= rules.short_fare_miles { rules.top_up_dollars * 100 } else { 0 }
  }

  // Stepping stone for dispatch.assign_riders, which loses no rider.
  claim every one: Rider {
    cars_with(self, one)
      == cars_with(old self, one) + (if result is not none and one == rider { 1 } else { 0 })
  }

  front = copy (try @lines[rider.class].places.first())
  if front.standing != :called or not @cars[front.driver].is_at_terminal() { return none }

  @lines[rider.class].give_fare(rider.miles, rules)
  @cars[front.driver].rider = rider
  @cars[front.driver].top_up_cents = rules.top_up_cents(rider.miles)
  front.driver
}

// A rider starts to get into a car that has a space.
pub fn Fleet.load(edit self, driver: Int, now: Int) {
  require @cars[driver].spot is :idling(_) and @cars[driver].rider is not none

  space = @cars[driver].space() else panic("a car that's idling has a space")
  @cars[driver].go(:loading(space), now, duration: curb.loading_time)
}

pub fn Fleet.start_trip(edit self, driver: Int, now: Int) {
  require @cars[driver].spot is :loading(_)

  edit car = @cars[driver]
  car.go(:on_trip, now, duration: vehicles.trip_time(car.trip_miles()))
}

// The rider gets out, and the car heads back to the lot.
pub fn Fleet.end_trip(edit self, driver: Int, now: Int) {
  require @cars[driver].spot == :on_trip

  edit car = @cars[driver]
  car.go(:returning, now, duration: vehicles.trip_time(car.trip_miles()))
  car.rider = none
}

// A driver goes to work in town, and gives up any place. Returns their car as it was.
pub fn Fleet.remove(edit self, driver: Int) -> Car {
  claim not @cars.has(driver) and keeps_places(old self, self, but: driver)

  car = @cars.swap_remove(driver) else panic("only a car that's here can depart")
  @lines[car.class].leave(driver)
  car
}

pub fn Fleet.set_promise(edit self, driver: Int, time: Int?) {
  // Stepping stones for dispatch.assign_riders, which settles quotes as it hands out riders.
  claim every class: Class { next_to_serve(self, class) == next_to_serve(old self, class) }
  claim every rider: Rider { cars_with(self, rider) == cars_with(old self, rider) }
  claim identical(@lines, old @lines)
    and @cars[driver] == Car { ..(old @cars)[driver], promised: time }

  @cars[driver].promised = time
}

pub fn Fleet.set_paid(edit self, driver: Int, until: Int) { @cars[driver].unpaid_since = until }
