import ./clock
import ./evening { Evening, Scenario }
import ./helpers/evenings { friday, shift_on }
import ./helpers/playing { Meddling, each_step, restless }
import ./rules { Rules }
import ./shift { Shift }

test "no more of the line is served before a driver than their quote counted" {
  var shift = friday(each(50, 95, 150, 250) * clock.minute)
  quoted = entries(shift.airport, :standard)
  var served = List<Int>()
  each_step(edit shift, [], (before, after) => {
    for place in before.fleet.lines[:standard].places.filter(place => place.standing == :called) {
      if after.fleet.cars[place.driver].rider is not none { served.push_unique(place.driver) }
    }
  })

  in_line = served.filter(driver => quoted.any(entry => entry.driver == driver))
  stayed = quoted.filter(entry => not shift.airport.evening.driver(entry.driver).heeds_advice)
  expect stayed.size > 3
  for entry in stayed {
    // The line doesn't stop for a driver who's still out on a short fare.
    if entry.status == :returning { continue }
    expect (in_line.find(entry.driver) else panic("never served")) <= entry.quote.ahead.total()
  }
}

// A quote that's followed until its driver gets a rider or leaves. `counted` has the drivers whom
// it said go first, and `owed` has those of them who are at the airport and still haven't gone.
data Promise { class: Class, entry: Entry, counted: List<Int>, owed: List<Int> }

fn make_promises(airport: Airport, class: Class) -> List<Promise> {
  listed = entries(airport, class)
  listed.map(entry => {
    ahead = listed[..entry.quote.ahead.total()]
    Promise {
      class,
      entry,
      counted: ahead.map(other => other.driver),
      owed: ahead.filter(other => other.status != :returning).map(other => other.driver),
    }
  })
}

// The cars that got a rider in one step, in the order that those riders asked.
fn newly_served(before: Airport, after: Airport) -> List<Car> {
  after.fleet.cars.values()
    .filter(car => car.rider is not none and before.fleet.cars[car.driver].rider is none)
    .sorted_by(
      car => (
        car.rider?.requests else 0,
        before.fleet.lines[car.class].position_of(car.driver) else 0,
      )
    )
}

// The line doesn't stop for a driver who's out on a short fare, so whoever is called meanwhile may
// go first too. A quote can't say who they'll be, and quotes.tests checks how many it expects.
fn allow_for_absence(edit promise: Promise, airport: Airport) {
  if promise.entry.status != :returning { return }
  places = airport.fleet.lines[promise.class].places
  if places.any(place => place.driver == promise.entry.driver and place.standing == :returning) {
    for place in places {
      if place.standing == :called { promise.counted.push_unique(place.driver) }
    }
  }
}

fn expect_in_turn(edit promise: Promise, served: Int) {
  if served == promise.entry.driver {
    expect promise.owed == []
  } else {
    expect promise.counted.has(served)
    promise.owed.retain(driver => driver != served)
  }
}

// A driver without a rider leaves only from the lot, and on advice or when the last rider has come.
fn expect_chose_to_leave(driver: Int, before: Airport, after: Airport) {
  expect before.fleet.cars[driver].spot is :lot | :to_lot | :returning
  expect after.riders_seen == after.evening.riders.size
    or (after.rules.sends_advice and after.evening.driver(driver).heeds_advice)
}

// Plays an evening, quoting every place in every line each ten minutes, and compares those quotes
// with who really gets a rider. Returns the ones whose drivers did.
fn follow_quotes(take shift: Shift, meddling: [Meddling]) -> List<Promise> {
  var open = List<Promise>(), kept = List<Promise>()
  each_step(edit shift, meddling, (before, after) => {
    for edit promise in open { allow_for_absence(edit promise, before) }
    for car in newly_served(before, after) {
      for edit promise in open {
        if promise.class == car.class { expect_in_turn(edit promise, car.driver) }
      }

      kept.extend(open.filter(promise => promise.entry.driver == car.driver))
      open.retain(promise => promise.entry.driver != car.driver)
    }

    for driver in leavers(before, after) {
      expect_chose_to_leave(driver, before, after)
      open.retain(promise => promise.entry.driver != driver)
      for edit promise in open { promise.owed.retain(other => other != driver) }
    }

    if after.now % (10 * clock.minute) == 0 {
      for class in Class.all { open.append(make_promises(after, class)) }
    }
  })

  kept
}

// A driver who leaves may be asked back from town in the same step, so this goes by their places.
fn leavers(before: Airport, after: Airport) -> List<Int> {
  Class.all.flat_map(class => {
    before.fleet.lines[class].places.map(place => place.driver).filter(driver => {
      after.fleet.lines[class].position_of(driver) is none
        and after.fleet.cars.get(driver)?.rider is none
    })
  })
}

test "in every class, just those whom a quote counted go first, while the manager meddles" {
  set_time_limit(120s)
  kept = follow_quotes(shift_on(Scenario.all[each(0..4)], 1), restless)

  // The evening has to have tried each kind of place in each line.
  for class in Class.all {
    for status in [Status.called, :sent_back, :returning, :parked] {
      expect kept.any(promise => promise.class == class and promise.entry.status == status)
    }
  }
}

test "just those whom a quote counted go first, from the feeder lane too" {
  set_time_limit(120s)
  lane: List<Meddling> = [
    :set_rules(Rules { lane_places: 16, call_ahead_minutes: 20 }),
    :call(:xl, 2),
    :call(:premium, 2),
    :set_rules(Rules { lane_places: 2 }),
  ]
  kept = follow_quotes(friday(0), lane + restless)
  for class in Class.all {
    expect kept.any(promise => promise.class == class and promise.entry.status == :in_lane)
  }
}

test "just those whom a quote counted go first, on any evening and under any rules" (
  scenario: Scenario,
  seed: u16,
  rules: Rules,
  meddling: List<Meddling>,
) {
  set_time_limit(120s)
  expect follow_quotes(shift_on(scenario, seed, rules: rules), meddling).size > 100
}

test "each status agrees with where the car is" {
  var seen = Set<Status>()
  for rules in [Rules {}, Rules { lane_places: 4 }] {
    var shift = friday(0, rules: rules)
    each_step(edit shift, [], (_, airport) => {
      if airport.now % (5 * clock.minute) != 0 { return }
      for entry in entries(airport, :standard) {
        car = airport.fleet.cars[entry.driver]
        seen.add(entry.status)
        expect match entry.status {
          :at_curb => car.spot is :idling(_)
          :circling => car.spot == :circling
          :called => car.spot is :to_curb | :from_lane
          :in_lane => car.spot == :in_lane
          :sent_back => car.spot is :to_lot | :lot
          :returning => entry.has_pass and car.spot != :lot
          :parked => car.spot == :lot
        }
      }
    })
  }

  expect seen.size == Status.all.size
}
