import ./cars { Spot }
import ./clock { minute, tick }
import ./evening { Evening, Rider, Scenario, Visitor }
import ./helpers/evenings { at, driver_named, friday, shift_on, spot_at }
import ./helpers/playing { Meddling, each_change }
import ./helpers/small { asks, small_evening, standards }
import ./rules { LanePlaces, Rules, SendBackMinutes }
import ./shift { Shift }

// No car is sent back for a quarter of an hour, so that each stays as if it were wanted.
fn with_places(lane_places: LanePlaces) -> Rules {
  Rules { lane_places, sends_advice: false, send_back_minutes: 15 }
}

// With no flights, the console calls nobody ahead. A last rider keeps the drivers from going home.
fn without_flights(drivers: [Class], riders: [Rider], rules: Rules) -> Shift {
  Shift(small_evening(drivers, riders + [asks(at(10, 0))], flights: []), rules)
}

fn call_at(edit shift: Shift, time: Int, classes: [Class]) {
  shift.go_to(time)
  for class in classes { expect shift.call(class) is not none }
}

fn drivers_in(shift: Shift, spot: Spot) -> List<Int> {
  shift.airport.fleet.cars.values().filter(car => car.spot == spot).map(car => car.driver).sorted()
}

test "the first Friday's first drivers wait in the lane until their riders ask" {
  var shift = friday(0, rules: Rules { lane_places: 8 })
  hassan = driver_named(shift, "Hassan S.")
  (amara, tenzin) = (driver_named(shift, "Amara A."), driver_named(shift, "Tenzin D."))
  expect spot_at(edit shift, at(4, 11, seconds: 45), hassan) == :lot
  expect spot_at(edit shift, at(4, 12), hassan) == :to_curb
  expect spot_at(edit shift, at(4, 20, seconds: 45), hassan) == :to_curb
  expect spot_at(edit shift, at(4, 21), hassan) == :in_lane
  expect spot_at(edit shift, at(4, 22, seconds: 30), hassan) == :in_lane
  expect shift.airport.cars_at_terminal() == 0 and shift.airport.requests_for(:standard) == 0
  expect spot_at(edit shift, at(4, 22, seconds: 45), hassan) == :from_lane
  expect spot_at(edit shift, at(4, 23, seconds: 30), hassan) == :from_lane
  expect shift.airport.fleet.cars[hassan].rider is none
  expect spot_at(edit shift, at(4, 23, seconds: 45), hassan) is :loading(_)

  // Her rider is waiting already, so she passes a driver of another class who has none.
  expect spot_at(edit shift, at(4, 24), amara) == :to_curb
  expect spot_at(edit shift, at(4, 24, seconds: 15), amara) == :from_lane
  expect shift.airport.fleet.cars[tenzin].spot == :in_lane
  expect shift.airport.fleet.cars[tenzin].from == at(4, 23)
}

test "six cars are let through at once, and the rest as those are about to finish loading" {
  var shift = without_flights(standards(8), List.filled(8, asks(at(5, 0))), with_places(8))
  call_at(edit shift, at(4, 50), standards(8))
  shift.go_to(at(5, 0) - tick)
  expect drivers_in(shift, :in_lane).size == 8
  shift.go_to(at(5, 0))
  expect drivers_in(shift, :from_lane) == [0, 1, 2, 3, 4, 5]
  shift.go_to(at(5, 1, seconds: 15))
  expect drivers_in(shift, :in_lane) == [6, 7]
  for driver in 0..6 {
    car = shift.airport.fleet.cars[driver]
    expect car.spot is :loading(_) and car.from == at(5, 1) and car.until == at(5, 2, seconds: 15)
  }

  shift.go_to(at(5, 1, seconds: 30))
  expect drivers_in(shift, :from_lane) == [6, 7]
  shift.go_to(at(5, 2, seconds: 30))
  expect shift.airport.ledger.rider_waits == [60, 60, 60, 60, 60, 60, 150, 150]
}

test "the last room at the curb goes to the oldest rider, whatever their class" {
  drivers = standards(6) + [Class.premium]
  riders = List.filled(5, asks(at(5, 0)))
    + [asks(at(5, 0, seconds: 5), class: :premium), asks(at(5, 0, seconds: 10))]
  var shift = without_flights(drivers, riders, with_places(8))
  call_at(edit shift, at(4, 50), drivers)
  shift.go_to(at(5, 0, seconds: 15))
  expect drivers_in(shift, :in_lane) == [5]
}

test "opening the lane catches only the cars that have yet to reach it" {
  var shift = without_flights(standards(3), [], with_places(0))
  for driver in 0..3 { call_at(edit shift, at(4, 50) + driver * tick, [:standard]) }
  shift.go_to(at(4, 59, seconds: 15))
  shift.set_rules(with_places(8))
  shift.go_to(at(5, 1))
  expect drivers_in(shift, :in_lane) == [2] and shift.airport.cars_at_terminal() == 2
}

test "cars that passed while the lane was closed are busy if they have riders waiting" {
  var shift = without_flights(standards(7), List.filled(7, asks(at(4, 59))), with_places(0))
  call_at(edit shift, at(4, 50), standards(6))
  call_at(edit shift, at(4, 50, seconds: 15), [:standard])
  shift.go_to(at(4, 59))
  shift.set_rules(with_places(8))
  expect spot_at(edit shift, at(5, 0, seconds: 15), 6) == :in_lane
  expect spot_at(edit shift, at(5, 0, seconds: 30), 6) == :from_lane
}

test "cars that were moved on and have no rider don't hold up another class" {
  var shift =
    without_flights(standards(6) + [Class.xl], [asks(at(5, 2), class: :xl)], with_places(1))
  call_at(edit shift, at(4, 50), standards(6))
  call_at(edit shift, at(4, 51), [:xl])
  expect spot_at(edit shift, at(5, 2) - tick, 6) == :in_lane
  expect shift.airport.ledger.moved_on == 6
  expect shift.airport.fleet.cars.count((_, car) => car.spot is :idling(_)) == 6
  expect spot_at(edit shift, at(5, 2), 6) == :from_lane and shift.airport.ledger.moved_on == 6
  shift.go_to(at(5, 3))
  expect shift.airport.fleet.cars[6].rider == asks(at(5, 2), class: :xl)
}

test "a full lane moves on the car that's been there longest, and closing it moves on the rest" {
  var shift = without_flights([:premium, :standard, :standard], [], with_places(2))
  call_at(edit shift, at(4, 51), [:premium])
  call_at(edit shift, at(4, 52), [:standard])
  call_at(edit shift, at(4, 53), [:standard])
  shift.go_to(at(5, 2) - tick)
  expect drivers_in(shift, :in_lane) == [0, 1]
  lines = copy shift.airport.fleet.lines
  shift.go_to(at(5, 2))
  expect drivers_in(shift, :in_lane) == [1, 2] and shift.airport.ledger.moved_on == 1

  shift.go_to(at(5, 2, seconds: 30))
  shift.set_rules(with_places(0))
  expect drivers_in(shift, :from_lane) == [0, 1, 2] and shift.airport.ledger.moved_on == 3
  expect shift.airport.fleet.lines == lines

  // They're past the lane now, so opening it again doesn't bring them back.
  shift.set_rules(with_places(2))
  expect spot_at(edit shift, at(5, 3) - tick, 0) == :from_lane
  expect spot_at(edit shift, at(5, 3), 0) is :idling(_)
  shift.go_to(at(5, 3, seconds: 30))
  expect shift.airport.cars_at_terminal() == 3
}

test "cars that pulled in together are moved on by class, and then by place in line" {
  drivers: List<Class> = [:premium, :xl, :standard, :xl, :standard]
  var shift = without_flights(drivers, [], with_places(5))
  call_at(edit shift, at(4, 51), drivers)
  shift.go_to(at(5, 0))
  for (places, left) in [(4, 2), (3, 4), (2, 1), (1, 3), (0, 0)] {
    expect shift.airport.fleet.cars[left].spot == :in_lane
    shift.set_rules(with_places(places))
    expect shift.airport.fleet.cars[left].spot == :from_lane
  }
}

test "a car that's let through makes room for one that pulls in just then" {
  var shift = without_flights([:xl, :standard], [asks(at(5, 1))], with_places(1))
  call_at(edit shift, at(4, 51), [:xl])
  call_at(edit shift, at(4, 52), [:standard])
  shift.go_to(at(5, 1))
  expect drivers_in(shift, :in_lane) == [0] and shift.airport.ledger.moved_on == 0
}

test "rewinding replays a lane that was made smaller, and applies the latest size at once" {
  var shift = without_flights(standards(3), [], with_places(3))
  call_at(edit shift, at(4, 51), standards(3))
  shift.go_to(at(5, 1))
  shift.set_rules(with_places(2))
  shift.go_to(at(5, 2))
  seen = copy shift.airport
  shift.go_to(at(5, 9))
  shift.go_to(at(5, 2))
  expect shift.airport == seen and seen.cars_at_terminal() == 1

  shift.go_to(at(5, 0))
  expect drivers_in(shift, :in_lane) == [1, 2] and shift.airport.ledger.moved_on == 1
}

fn sent_back_after(send_back_minutes: SendBackMinutes, places: LanePlaces) -> Rules {
  Rules { ..with_places(places), send_back_minutes }
}

// The only driver has earned a pass, and pulls into the lane at 6:00 with no rider to come.
fn spare_with_pass() -> Shift {
  var shift = without_flights([:standard], [asks(at(4, 30), miles: 2)], sent_back_after(3, 8))
  call_at(edit shift, at(5, 51), [:standard])
  expect spot_at(edit shift, at(6, 0), 0) == :in_lane
  expect spot_at(edit shift, at(6, 3) - tick, 0) == :in_lane
  expect spot_at(edit shift, at(6, 3), 0) == :to_lot and shift.airport.ledger.sent_back == 1
  shift
}

test "a spare car is nine minutes back from the lane, and keeps its place and pass" {
  var shift = spare_with_pass()
  expect spot_at(edit shift, at(6, 12) - tick, 0) == :to_lot
  expect spot_at(edit shift, at(6, 12), 0) == :lot
  expect shift.airport.fleet.lines[:standard].places.map(place => (place.driver, place.has_pass))
    == [(0, true)]
}

test "a car that's recalled two minutes from the lane is back in two, and its time starts again" {
  var shift = spare_with_pass()
  shift.go_to(at(6, 5))
  expect shift.airport.fleet.cars[0].time_to_curb(at(6, 5)) == 3 * minute
  call_at(edit shift, at(6, 5), [:standard])
  expect spot_at(edit shift, at(6, 7) - tick, 0) == :to_curb
  expect spot_at(edit shift, at(6, 7), 0) == :in_lane
  expect spot_at(edit shift, at(6, 10) - tick, 0) == :in_lane
  expect spot_at(edit shift, at(6, 10), 0) == :to_lot
}

test "a car that's recalled just as it's sent back pulls in again, even if that overfills the lane" {
  var shift = without_flights([:standard, :xl], [], sent_back_after(3, 1))
  call_at(edit shift, at(5, 51), [:standard])
  call_at(edit shift, at(5, 54), [:xl])

  // The spare car goes back as the other pulls in, so neither has to be moved on.
  expect spot_at(edit shift, at(6, 3), 0) == :to_lot and shift.airport.ledger.moved_on == 0
  call_at(edit shift, at(6, 3), [:standard])
  expect drivers_in(shift, :in_lane) == [1] and shift.airport.ledger.moved_on == 1
}

// The only driver pulls into the lane at 6:00, and is moved on some minutes later.
fn moved_on_after(minutes: Int) -> Shift {
  var shift = without_flights([:standard], [], sent_back_after(5, 1))
  call_at(edit shift, at(5, 51), [:standard])
  shift.go_to(at(6, 0) + minutes * minute)
  shift.set_rules(sent_back_after(5, 0))
  shift
}

test "the time of a car that was moved on counts from the lane, and it's ten minutes back" {
  var shift = moved_on_after(2)
  expect spot_at(edit shift, at(6, 5) - tick, 0) is :idling(_)
  expect spot_at(edit shift, at(6, 5), 0) == :to_lot
  expect spot_at(edit shift, at(6, 15) - tick, 0) == :to_lot
  expect spot_at(edit shift, at(6, 15), 0) == :lot
}

test "a car whose time runs out on the last minute's drive is sent back from the terminal" {
  var shift = moved_on_after(4)
  shift.set_rules(sent_back_after(1, 0))
  expect spot_at(edit shift, at(6, 5) - tick, 0) == :from_lane
  expect spot_at(edit shift, at(6, 5), 0) == :to_lot
}

test "a car that's recalled from the terminal pulls in only if it had got back to the lane" {
  seconds = each(45, 60, 75)
  var shift = moved_on_after(2)
  shift.go_to(at(6, 5))
  shift.set_rules(sent_back_after(5, 1))
  call_at(edit shift, at(6, 5) + seconds, [:standard])
  expect spot_at(edit shift, at(6, 8), 0) == if seconds < 60 { Spot.idling(0) } else { :in_lane }
}

// The quote for a place in the Standard line, if one rider is forecast to ask in 20 minutes.
fn quoted(shift: Shift, position: Int = 0) -> Int? {
  var airport = copy shift.airport
  airport.forecast.by_minute[airport.now / minute + 19] = 1400
  airport.quote(:standard, position).minutes
}

test "the lane adds a minute to a quote, which overlaps any lateness from calling late" {
  for (ahead, places, wait) in [
    (10, 0, 20), (10, 8, 21), (15, 8, 21), (9, 8, 21), (7, 0, 23), (7, 8, 23),
  ] {
    var shift =
      without_flights([:standard], [], Rules { ..with_places(places), call_ahead_minutes: ahead })
    shift.go_to(at(5, 0))
    expect quoted(shift) == wait
  }
}

test "a called driver is quoted the lane's minute until they've passed it" {
  var shift = without_flights(standards(2), [], Rules { ..with_places(1), call_ahead_minutes: 7 })
  call_at(edit shift, at(4, 51), [:standard])
  expect quoted(shift) == 21
  call_at(edit shift, at(4, 52), [:standard])
  expect spot_at(edit shift, at(5, 0), 0) == :in_lane and quoted(shift) == 21
  expect spot_at(edit shift, at(5, 1), 0) == :from_lane and quoted(shift) == 20
  expect spot_at(edit shift, at(5, 2), 0) is :idling(_) and quoted(shift) == 20
}

test "a driver who's loading a short fare has the lane to pass again" {
  var shift = without_flights([:standard], [asks(at(4, 30), miles: 2)], with_places(8))
  expect spot_at(edit shift, at(4, 40), 0) is :loading(_)
  var airport = copy shift.airport
  airport.forecast.by_minute[40 + 59] = 1400
  expect airport.quote(:standard, 0).minutes == 61
}

test "a driver in the lane whose rider is waiting is quoted a minute, and counted by those behind" {
  var shift = without_flights(standards(9), List.filled(8, asks(at(5, 0))), with_places(8))
  call_at(edit shift, at(4, 50), standards(8))
  expect spot_at(edit shift, at(5, 0), 7) == :in_lane
  expect quoted(shift, position: 7) == 1
  expect shift.airport.quote(:standard, 8).ahead.forward == 8 and quoted(shift, position: 8) == 21
}

test "on the first Friday, 8 places take away most of the overflow, and 16 take all of it" {
  [house, eight, sixteen] = [Rules {}, Rules { lane_places: 8 }, Rules { lane_places: 16 }].map(
    rules => friday(at(11, 0), rules: rules).airport
  ) else panic("three evenings")
  expect house.ledger.overflow_minutes() == 107 and house.ledger.moved_on == 0
  expect eight.ledger.overflow_minutes() < 20
    and (eight.mean_rider_wait() else panic("no riders")) < 147
  expect sixteen.ledger.overflow_minutes() == 0 and sixteen.ledger.moved_on == 0
  for airport in [house, eight, sixteen] { expect airport.ledger.rider_waits.size == 448 }
}

// The rest of this file plays whole evenings beside a plain model of the lane's rules.

// What the model remembers: when each car pulled in on its present call, and what it has seen.
data Watch {
  pulled_in: Map<Int, Int> = Map(),
  was_always_open: Bool = true,
  // How often a driver waited for room, before any car had been moved on.
  held_for_room: Int = 0,
}

fn place_of(airport: Airport, driver: Int) -> Int {
  airport.fleet.lines[airport.fleet.cars[driver].class].position_of(driver) else panic("no place")
}

// The driver whom each waiting rider is waiting for, oldest rider first.
fn awaited(airport: Airport) -> List<Int> {
  var seen = Map<Class, Int>(), drivers = List<Int>()
  for rider in airport.requests.sorted_by(one => one.requests) {
    edit before = seen.get_or_insert(rider.class, 0)
    if airport.fleet.lines[rider.class].places.get(before) is some(place) {
      drivers.push(place.driver)
    }

    before += 1
  }

  drivers
}

// The cars that were in the lane when the console came to choose among them.
fn candidates(before: Airport, after: Airport) -> List<Int> {
  after.fleet.cars.values()
    .filter(
      car => car.spot == :in_lane
        or (car.spot == :from_lane and before.fleet.cars[car.driver].spot != :from_lane)
    )
    .map(car => car.driver)
}

fn expect_lane_as_modeled(edit watch: Watch, before: Airport, after: Airport) {
  var lane = candidates(before, after)
  for driver in lane {
    if before.fleet.cars[driver].spot != :in_lane { watch.pulled_in[driver] = after.now }
  }

  wanted = awaited(after)
  var busy = after.fleet.cars.count((driver, car) => {
    left = car.until - after.now
    is_near = car.spot is :at_entrance | :circling | :idling(_) | :from_lane
      or (car.spot == :to_curb and left <= 60)
      or (car.spot is :loading(_) and left >= 60)
    is_near and not lane.has(driver) and (car.rider is not none or wanted.has(driver))
  })

  for driver in wanted {
    at_lane = lane.find(driver) else continue
    if busy < 6 {
      lane.remove(at_lane)
      busy += 1
    } else if after.ledger.moved_on == 0 {
      watch.held_for_room += 1
    }
  }

  lane.sort_by(
    driver => (
      watch.pulled_in[driver],
      Int(after.fleet.cars[driver].class),
      place_of(after, driver),
    )
  )
  staying = lane.last_items(after.rules.lane_places)
  expect after.ledger.moved_on - before.ledger.moved_on == lane.size - staying.size
  for driver, car in after.fleet.cars { expect (car.spot == :in_lane) == staying.has(driver) }
}

fn expect_drives_as_modeled(edit watch: Watch, before: Airport, after: Airport) {
  for driver, car in after.fleet.cars {
    was = before.fleet.cars.get(driver) else continue

    // While the lane is open, nobody drives past it.
    if after.rules.lane_places > 0 and car.spot == :to_curb and car.until - after.now <= 60 {
      expect (was.spot == :to_curb and was.until - before.now <= 60)
        or (was.spot == :to_lot and was.until - after.now > 540)
    }

    if car.spot == :to_lot and was.spot != :to_lot {
      is_from_lane = was.spot == :in_lane
      expect car.until - after.now == if is_from_lane { 540 } else { 600 }
      if watch.pulled_in.swap_remove(driver) is some(time) {
        expect after.now - time >= after.rules.send_back_minutes * 60
      }
    }

    if car.rider is not none { _ = watch.pulled_in.swap_remove(driver) }
  }
}

// These are the owner's "must hold" rules, which don't depend on how the console chooses.
fn expect_no_harm(edit watch: Watch, before: Airport, after: Airport) {
  expect after.fleet.cars.count((_, car) => car.spot == :in_lane) <= after.rules.lane_places
  for class, line in after.fleet.lines {
    first =
      line.places.find_where(place => after.fleet.cars[place.driver].spot == :in_lane) else continue
    for place in line.places[first..] {
      expect place.standing != :called or after.fleet.cars[place.driver].spot is :in_lane | :to_curb
    }
  }

  for class, line in before.fleet.lines {
    for position, place in line.places {
      if before.fleet.cars[place.driver].spot != :in_lane { continue }
      expect place_of(after, place.driver) <= position
      expect after.fleet.lines[class].places[place_of(after, place.driver)].has_pass
        == place.has_pass
    }
  }

  if after.rules.lane_places == 0 { watch.was_always_open = false }
  if watch.was_always_open and after.ledger.moved_on == 0 {
    expect after.cars_at_terminal() <= 6
      and after.fleet.cars.all((_, car) => car.spot is not :at_entrance | :circling)
  }
}

type Ticks = Int where 1 <= it <= 40

// The manager meddles every few ticks.
fn watch_evening(edit shift: Shift, meddling: [Meddling], pause: Ticks) -> Watch {
  var watch = Watch { was_always_open: shift.airport.rules.lane_places > 0 }
  each_change(edit shift, meddling, pause: pause * tick, (before, after) => {
    expect_lane_as_modeled(edit watch, before, after)
    expect_drives_as_modeled(edit watch, before, after)
    expect_no_harm(edit watch, before, after)
  })

  watch
}

test "the lane keeps its rules on any evening, whatever the manager does" (
  scenario: Scenario,
  seed: u16,
  rules: Rules,
  meddling: List<Meddling>,
  pause: Ticks,
) {
  set_time_limit(120s)
  var shift = shift_on(scenario, seed, rules: rules)
  _ = watch_evening(edit shift, meddling, pause)
}

test "until a car is moved on, the lane keeps the curb from overflowing in crowds that fill it" {
  set_time_limit(120s)
  rules = Rules { lane_places: 16, call_ahead_minutes: each(0, 7), send_back_minutes: 1 }
  var shift = shift_on(Scenario.all[each(0..3)], 1, rules: rules)
  watch = watch_evening(edit shift, [:call(:xl, 1), :call(:premium, 1)], 20)
  expect watch.held_for_room > 0
}

test "the lane keeps its rules while cars are called by hand as fast as they're sent back" {
  set_time_limit(120s)
  var shift = shift_on(:storm, 1, rules: Rules { send_back_minutes: 1 })
  meddling: List<Meddling> = [
    :call(:xl, 1), :resize_lane(16), :call(:premium, 1), :call(:xl, 1), :resize_lane(each(0, 3)),
    :call(:standard, 1), :call(:xl, 1),
  ]
  _ = watch_evening(edit shift, meddling, each(1, 3))
  expect shift.airport.ledger.moved_on > 0 and shift.airport.ledger.sent_back > 0
}
