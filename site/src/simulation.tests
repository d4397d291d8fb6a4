// What has to stay true all through any evening.
import ./curb
import ./evening { Scenario }
import ./helpers/evenings { shift_on }
import ./helpers/playing { Meddling, each_change, each_step, is_step }
import ./helpers/small { on_request }
import ./rules { Rules }

// The cars and the lines tell the same story, the lot isn't overfull, and no rider is lost.
fn expect_consistent(airport: Airport) {
  for class, line in airport.fleet.lines {
    expect line.places.size <= class.stalls
    for place in line.places {
      car = airport.fleet.cars[place.driver]
      expect car.class == class
      expect match place.standing {
        :called => car.rider is none
          and car.spot is :to_curb | :in_lane | :from_lane | :circling | :idling(_)
        :sent_back => car.spot is :to_lot | :lot
        :returning => car.rider is not none or car.spot == :returning
        :priority | :queued => car.spot == :lot
      }
    }
  }

  var taken = Set<Int>()
  for _, car in airport.fleet.cars {
    if car.rider is some(rider) { expect rider.class == car.class }
    space = car.space() else continue
    expect 0 <= space < curb.spaces and not taken.has(space)
    taken.add(space)
  }

  expect airport.riders_seen == airport.ledger.rider_waits.size + airport.waiting_riders().size
}

test "whole evenings stay consistent, and every rider gets home, under extreme rules too" {
  set_time_limit(120s)
  scenario = Scenario.all[each(0..4)]
  rules = each(
    Rules {},
    Rules { ..on_request, gives_passes: false },
    Rules { short_fare_miles: 12, call_ahead_minutes: 20, send_back_minutes: 1 },
    Rules {
      short_fare_miles: 3,
      repeats_passes: false,
      call_ahead_minutes: 0,
      send_back_minutes: 15,
    },
  )
  var shift = shift_on(scenario, each(1, 2), rules: rules)
  each_step(edit shift, [], (_, airport) => expect_consistent(airport))
  expect shift.airport.ledger.rider_waits.size == shift.airport.evening.riders.size
}

test "any evening stays consistent, and the console calls enough cars, whatever the manager does" (
  scenario: Scenario,
  seed: u16,
  rules: Rules,
  meddling: List<Meddling>,
) {
  set_time_limit(120s)
  var shift = shift_on(scenario, seed, rules: rules)
  each_change(edit shift, meddling, (before, after) => {
    expect_consistent(after)
    if not is_step(before, after) { return }
    for class, line in after.fleet.lines {
      expect line.called_count() >= after.cars_wanted(class)
        or line.places.all(place => place.standing is :called | :returning)
    }
  })

  expect shift.airport.ledger.rider_waits.size == shift.airport.evening.riders.size
}
