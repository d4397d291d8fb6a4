import ./cars { Car }
import ./curb
import ./evening { Evening, Rider, Scenario, Visitor }
import ./helpers/evenings { shift_on }
import ./helpers/playing { Meddling, each_change, each_step, is_step }
import ./helpers/small { asks, on_request, small_evening, standards }
import ./quotes
import ./roster
import ./rules { Rules }
import ./vehicles { Class }

test "advice sends away the drivers for whom no rider is forecast" {
  var airport = Airport(small_evening(standards(30), [asks(90 * minute)]), Rules {})
  step(edit airport)

  // A typical fare pays for a wait of 48 minutes, by when 72% of 27 requests are expected.
  expect airport.fleet.lines[:standard].places.size == 19 and airport.left_without_fare() == 11
}

test "a top-up keeps the drivers whose wait it pays for" {
  evening = small_evening(standards(30), [asks(90 * minute)])
  var airport = Airport(evening, Rules { top_up_dollars: 20 })
  step(edit airport)

  // With $4.80 more, a fare pays for a wait of 62 minutes, by when 72% of all 30 are expected.
  expect airport.fleet.lines[:standard].places.size == 22 and airport.left_without_fare() == 8
}

test "quotes allow for passes yet to be earned, unless there are no passes" {
  evening = small_evening(standards(1), [])

  // Of the 21.6 requests that are expected, 24% are short.
  expect Airport(evening, Rules {}).turns(:standard, :queued).last() == 16
  expect Airport(evening, Rules { gives_passes: false }).turns(:standard, :queued).last() == 22

  // At up to 12 miles, 49% are.
  expect Airport(evening, Rules { short_fare_miles: 12 }).turns(:standard, :queued).last() == 11
}

test "a driver who's been called isn't quoted for passes that will go behind them" {
  evening = small_evening(standards(30), [asks(90 * minute)])
  var airport = Airport(evening, Rules { sends_advice: false })
  run_until(edit airport, minute)
  airport.requests = List.filled(10, asks(0))
  for _ in 0..30 { _ = dispatch.call(edit airport, :standard) }

  // Ten riders are waiting, and the next twenty are forecast by minute 49.
  expect airport.quote(:standard, 29).minutes == 48
}

test "a driver who's out on a short fare isn't promised a rider who'll be gone by their return" {
  evening = small_evening(standards(30), [asks(28 * minute, miles: 5), asks(200 * minute)])
  var airport = Airport(evening, Rules { sends_advice: false })
  run_until(edit airport, 30 * minute)

  // They'll be back at the lot in minute 54, and the last request is forecast for minute 50.
  away = roster.entries(airport, :standard).first_where(entry => entry.driver == 0)
    else panic("a pass holds a place")
  expect away.status == :returning
  expect away.quote.minutes is none and away.advice.verdict == :leave
}

test "those who'll be called while a driver is away are counted from their own class's forecast" {
  riders = [asks(28 * minute, class: :xl, miles: 5), asks(200 * minute, class: :xl)]
  evening = small_evening(List.filled(9, Class.xl), riders)
  var airport = Airport(evening, Rules { sends_advice: false })
  run_until(edit airport, 35 * minute)
  position = airport.fleet.lines[:xl].position_of(0) else panic("a pass holds a place")

  // They'll miss all 22 of the requests that are still to come, of which 17% are for an XL.
  expect airport.quote(:xl, position).going_first() == 4
}

test "a class's quotes and calls go by its own waiting riders, and its own share of the forecast" {
  var airport = Airport(small_evening([], []), Rules { gives_passes: false })
  run_until(edit airport, 30 * minute)
  airport.requests = [asks(0, class: :xl), asks(0), asks(0, class: :xl)]
  expect Class.all.map(class => airport.turns(class, :queued)[0]) == [1, 2, 0]

  // 27 requests are still to come, 12 of them in ten minutes. The shares are 72%, 17% and 11%.
  expect Class.all.map(class => airport.turns(class, :queued).last() else 0) == [1 + 19, 2 + 5, 3]
  expect Class.all.map(class => airport.cars_wanted(class)) == [1 + 9, 2 + 2, 1]
}

test "drivers are advised from their own class's forecast, as they join or once they're parked" {
  is_advised_on_joining = each(true, false)
  rules = Rules { sends_advice: is_advised_on_joining }
  evening = small_evening(List.filled(10, Class.xl), [asks(90 * minute, class: :xl)])
  var airport = Airport(evening, rules)
  step(edit airport)

  // A typical XL fare pays for a wait of 56 minutes, by when 17% of 30 requests are expected.
  expect airport.fleet.lines[:xl].places.size == if is_advised_on_joining { 5 } else { 10 }
  airport.rules.sends_advice = true
  run_until(edit airport, 5 * minute)
  expect airport.fleet.lines[:xl].places.map(place => place.driver) == [0, 1, 2, 3, 4]
}

test "a call for the front of the line doesn't stop those at the back from taking advice" {
  evening = small_evening(standards(30), [asks(10 * minute), asks(90 * minute)])
  var airport = Airport(evening, Rules { sends_advice: false })
  run_until(edit airport, 10 * minute - clock.tick)
  airport.rules.sends_advice = true
  step(edit airport)

  // One rider is waiting and 21.6 are forecast, less 0.24 for the pass that the first may earn.
  drivers = airport.fleet.lines[:standard].places.map(place => place.driver)
  expect drivers == List.filled_by(22, driver => driver)
}

test "advice goes by the evening's own typical fare" {
  airport = Airport(Frozen.of(Evening { scenario: :convention }), Rules {})
  quote = quotes.Quote { ahead: quotes.Ahead {}, minutes: 10 }
  expect airport.advise(Car { driver: 0, class: :standard }, quote).fare_cents == 2200
}

test "a fare that's reached with a pass isn't scored against the quote for the one before" {
  evening = small_evening(standards(1), [asks(30 * minute, miles: 2), asks(70 * minute)])
  var airport = Airport(evening, on_request)
  run_until(edit airport, clock.closing)
  expect airport.ledger.driver_waits.size == 2 and airport.ledger.quote_errors.size == 1
}

test "a quote is broken once its time has run out, whether the driver then stays or leaves" {
  evening = small_evening(standards(1), [asks(200 * minute)])
  var airport = Airport(evening, Rules { sends_advice: each(true, false) })

  // The driver is told to expect a rider in minute 28, and none comes.
  run_until(edit airport, 38 * minute + clock.tick)
  expect airport.ledger.quotes_kept_percent() is none
  step(edit airport)
  expect airport.ledger.quotes_kept_percent() == 0
  run_until(edit airport, 120 * minute)
  expect airport.ledger.quotes_kept_percent() == 0
  expect airport.fleet.cars.has(0) == not airport.rules.sends_advice
}

test "the first driver in the lot is quoted the drive, even in the thick of a crowd" {
  var airport = Airport(small_evening(standards(1), [asks(90 * minute)]), on_request)
  run_until(edit airport, 35 * minute)
  expect airport.quote(:standard, 0).minutes == 1 + 10
  airport.rules.call_ahead_minutes = 10
  expect airport.quote(:standard, 0).minutes == 10
}

test "a driver who won't be called until their rider asks is quoted the drive on top" {
  var airport = Airport(small_evening(standards(1), [asks(28 * minute)]), on_request)
  run_until(edit airport, minute)

  // The first request is forecast for minute 28, and the curb is ten minutes from the lot.
  expect roster.entries(airport, :standard)[0].quote.minutes == 37
  run_until(edit airport, 38 * minute)
  expect airport.ledger.rider_waits == [600]
}

test "a driver who's been sent back is quoted for being called late again" {
  var airport = Airport(small_evening(standards(1), [asks(28 * minute)]), on_request)
  run_until(edit airport, minute)
  expect dispatch.call(edit airport, :standard) == 0
  run_until(edit airport, 25 * minute)
  expect airport.ledger.sent_back == 1 and airport.quote(:standard, 0).minutes == 38 - 25
}

// The cars and the lines tell the same story, the lot isn't overfull, and no rider is lost.
fn expect_consistent(airport: Airport) {
  for class, line in airport.fleet.lines {
    expect line.places.size <= class.stalls
    for place in line.places {
      car = airport.fleet.cars[place.driver]
      expect car.class == class
      expect match place.standing {
        :called => car.rider is none
          and car.spot is :to_curb | :in_lane | :from_lane | :circling | :idling(_)
        :sent_back => car.spot is :to_lot | :lot
        :returning => car.rider is not none or car.spot == :returning
        :priority | :queued => car.spot == :lot
      }
    }
  }

  var taken = Set<Int>()
  for _, car in airport.fleet.cars {
    if car.rider is some(rider) { expect rider.class == car.class }
    space = car.space() else continue
    expect 0 <= space < curb.spaces and not taken.has(space)
    taken.add(space)
  }

  expect airport.riders_seen == airport.ledger.rider_waits.size + airport.waiting_riders().size
}

test "whole evenings stay consistent, and every rider gets home, under extreme rules too" {
  set_time_limit(120s)
  scenario = Scenario.all[each(0..4)]
  rules = each(
    Rules {},
    Rules { ..on_request, gives_passes: false },
    Rules { short_fare_miles: 12, call_ahead_minutes: 20, send_back_minutes: 1 },
    Rules {
      short_fare_miles: 3,
      repeats_passes: false,
      call_ahead_minutes: 0,
      send_back_minutes: 15,
    },
  )
  var shift = shift_on(scenario, each(1, 2), rules: rules)
  each_step(edit shift, [], (_, airport) => expect_consistent(airport))
  expect shift.airport.ledger.rider_waits.size == shift.airport.evening.riders.size
}

test "any evening stays consistent, and the console calls enough cars, whatever the manager does" (
  scenario: Scenario,
  seed: u16,
  rules: Rules,
  meddling: List<Meddling>,
) {
  set_time_limit(120s)
  var shift = shift_on(scenario, seed, rules: rules)
  each_change(edit shift, meddling, (before, after) => {
    expect_consistent(after)
    if not is_step(before, after) { return }
    for class, line in after.fleet.lines {
      expect line.called_count() >= after.cars_wanted(class)
        or line.places.all(place => place.standing is :called | :returning)
    }
  })

  expect shift.airport.ledger.rider_waits.size == shift.airport.evening.riders.size
}

test "the share of quotes kept is what the drivers would say, at every moment" (
  scenario: Scenario,
  seed: u16,
  rules: Rules,
) {
  set_time_limit(120s)
  var shift = shift_on(scenario, seed, rules: rules)
  var deadlines = Map<Int, Int>(), kept = 0, broken = 0
  each_step(edit shift, [], (_, airport) => {
    for driver, deadline in copy deadlines {
      if airport.now > deadline {
        broken += 1
      } else if airport.fleet.cars.get(driver)?.rider is not none {
        kept += 1
      } else if airport.fleet.cars.has(driver) and airport.fleet.has_place(driver) {
        continue
      }

      _ = deadlines.swap_remove(driver)
    }

    for driver, car in airport.fleet.cars {
      if car.reached_lot == airport.now and car.promised is some(time) {
        deadlines[driver] = time + 10 * minute
      }
    }

    expect airport.ledger.quotes_kept_percent()
      == if kept + broken == 0 { none } else { some(100 * kept / (kept + broken)) }
  })
}
