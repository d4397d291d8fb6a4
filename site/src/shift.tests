import ./clock { hour, minute, tick }
import ./evening { Scenario }
import ./helpers/evenings { at, driver_named, friday, shift_on, spot_at }
import ./helpers/playing { Meddling, each_change, each_step, is_step }

const eager = Rules { call_ahead_minutes: 20, gives_passes: false }

test "rewinding gives back the airport as it was, with the orders given until then" {
  var shift = friday(hour / 2)
  _ = shift.call(:xl)
  shift.set_rules(eager)
  shift.go_to(hour)
  seen = copy shift.airport
  shift.go_to(2 * hour)
  _ = shift.call(:standard)
  shift.go_to(hour)
  expect shift.airport == seen
}

test "rewinding to the start plays the whole evening under the latest rules" {
  var shift = friday(hour)
  shift.set_rules(eager)
  shift.go_to(0)
  shift.go_to(3 * hour)
  shift.go_to(2 * hour)
  expect shift.airport == friday(2 * hour, rules: eager).airport
}

type Minutes = Int where 0 <= it <= 180

test "rewinding to any minute gives back that minute, with the latest rules" (
  scenario: Scenario,
  meddling: List<Meddling>,
  back_to: Minutes,
) {
  var shift = shift_on(scenario, 1)
  var seen = copy shift.airport
  each_change(edit shift, meddling, until: 181 * minute, (_, airport) => {
    if airport.now == back_to * minute { seen = airport }
  })

  rules = copy shift.airport.rules
  shift.go_to(back_to * minute)

  // The latest rules may have a smaller lane, which moves cars on as it would have at the time.
  dispatch.set_rules(edit seen, rules)
  expect shift.airport == seen
}

// The first Friday under the house rules, at some time, and one of its drivers.
fn pick(name: Str, time: Int) -> (Shift, Int) {
  shift = friday(time)
  driver = driver_named(shift, name)
  (shift, driver)
}

fn expect_reaches_terminal(edit shift: Shift, driver: Int, time: Int) {
  expect spot_at(edit shift, time - tick, driver) == :to_curb
  shift.go_to(time)
  expect shift.airport.fleet.cars[driver].is_at_terminal()
}

test "a picked driver's call is kept by a rewind to after it, and forgotten by one to before" {
  var (shift, nadia) = pick("Nadia G.", at(5, 40))
  expect shift.call_driver(nadia)
  expect_reaches_terminal(edit shift, nadia, at(5, 50))

  shift.go_to(at(5, 55))
  shift.go_to(at(5, 45))
  expect_reaches_terminal(edit shift, nadia, at(5, 50))

  shift.go_to(at(5, 39))
  expect spot_at(edit shift, at(5, 40), nadia) == :lot
  expect shift == pick("Nadia G.", at(5, 40)).0
}

test "a picked driver who was sent back turns round, and is sent back again if she's spare" {
  var (shift, zoe) = pick("Zoe G.", at(5, 20))
  expect shift.airport.fleet.cars[zoe].spot == :to_lot
  expect shift.airport.fleet.cars[zoe].from == at(5, 11, seconds: 30)
  standard = copy shift.airport.fleet.lines[:standard]
  expect shift.call_driver(zoe)
  expect shift.airport.fleet.lines[:standard] == standard
  expect_reaches_terminal(edit shift, zoe, at(5, 28, seconds: 30))
  expect spot_at(edit shift, at(5, 31, seconds: 15), zoe) is :idling(_) | :circling
  expect spot_at(edit shift, at(5, 31, seconds: 30), zoe) == :to_lot
  expect shift.airport.fleet.lines[:xl].position_of(zoe) == 0
}

test "a picked driver pulls into an open feeder lane" {
  var (shift, imani) = pick("Imani R.", at(5, 30))
  shift.set_rules(Rules { lane_places: 8 })
  expect shift.airport.fleet.cars[imani].spot == :lot and shift.call_driver(imani)
  expect spot_at(edit shift, at(5, 39) - tick, imani) == :to_curb
  expect spot_at(edit shift, at(5, 39), imani) == :in_lane
}

test "a picked driver can't be called ahead of one who's waiting" {
  var (shift, dawit) = pick("Dawit K.", at(5, 40))
  before = copy shift
  expect not shift.call_driver(dawit) and shift == before
  expect shift.call_driver(driver_named(shift, "Nadia G.")) and shift.call_driver(dawit)
}

// This goes by where the cars are, and not by what the line says of them.
fn first_in_lot_or_sent_back(airport: Airport, class: Class) -> Int? {
  airport.fleet.lines[class].places
    .map(place => place.driver)
    .first_where(driver => airport.fleet.cars[driver].spot is :lot | :to_lot)
}

test "of all an evening's drivers, just each line's next can be called, as by any call by hand" (
  scenario: Scenario,
  rules: Rules,
  meddling: List<Meddling>,
  until: Minutes,
) {
  var shift = shift_on(scenario, 1, rules: rules)
  each_step(edit shift, meddling, until: until * minute, (_, _) => {})
  var by_class = copy shift
  last = max(shift.airport.evening.visitors.size, shift.airport.fleet.cars.keys().max() else 0)
  for driver in 0..=last {
    class = copy shift.airport.evening.driver(driver).class
    is_next = first_in_lot_or_sent_back(shift.airport, class) == driver
    expect shift.call_driver(driver) == is_next
    if is_next { expect by_class.call(class) == driver }
  }

  expect shift == by_class
}

test "no moment that's watched is more crowded than is reported, whatever the manager does" (
  scenario: Scenario,
  seed: u16,
  rules: Rules,
  meddling: List<Meddling>,
) {
  set_time_limit(120s)
  var shift = shift_on(scenario, seed, rules: rules)
  var cars = 0
  var riders = 0
  var crowded_seconds = 0
  each_change(edit shift, meddling, (before, after) => {
    cars = max(cars, after.cars_at_terminal())
    riders = max(riders, after.waiting_riders().size)
    if not is_step(before, after) {
      expect after.cars_at_terminal() == before.cars_at_terminal()
    } else if after.cars_at_terminal() > 6 {
      crowded_seconds += 15
    }

    overflow = after.ledger.overflow_minutes()
    expect (overflow - 1) * minute < crowded_seconds <= overflow * minute
  })

  expect shift.airport.ledger.peak_cars() == cars
  expect shift.airport.ledger.peak_riders() == riders
}
