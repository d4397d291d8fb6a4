// How long a quote is, and whether it's kept. roster.tests checks who goes first, and feeder.tests
// the lane's minute.
import ./airport { Airport }
import ./clock { minute }
import ./dispatch
import ./evening { Evening, Rider, Scenario }
import ./forecast
import ./helpers/evenings { shift_on }
import ./helpers/playing { each_step }
import ./helpers/punctual { Gap, Miles, Told, follow_line, punctual_evening }
import ./helpers/small { asks, on_request, small_evening, standards }
import ./roster
import ./rules { Rules }
import ./simulation { run_until, step }
import ./vehicles { Class }

// A rider comes every five minutes, for 45 minutes.
const slow_turns = List.filled_by(46, minutes => minutes / 5)

// Three drivers have had short fares, and one of those is back. The order is 4 5 6 7 1 2 3 8 9 10.
fn busy_line() -> Line {
  var line = Line()
  for driver in 1..=10 { line.join(driver) }
  for _ in 0..7 { _ = line.call_next() }
  for _ in 0..3 { line.give_fare(2, Rules {}) }
  line.check_in(2)
  _ = line.send_back()
  line
}

test "a quote counts the called, the sent back, passes here or returning, and the queue" {
  expect quote(busy_line(), 8, slow_turns, 10)
    == Quote { ahead: Ahead { forward: 4, with_pass: 1, returning: 2, queued: 1 }, minutes: 45 }
}

test "no wait is quoted when the riders run out first" {
  expect quote(busy_line(), 9, slow_turns, 10).minutes is none
  expect quote(busy_line(), 0, [], 0).minutes is none
}

test "a quote is never shorter than the drive to the curb" {
  expect quote(busy_line(), 0, slow_turns, 0).minutes == 5
  expect quote(busy_line(), 0, slow_turns, 10).minutes == 10
  expect quote(busy_line(), 0, slow_turns, 99).minutes is none
}

test "the first driver in the lot is quoted the drive, even in the thick of a crowd" {
  var airport = Airport(small_evening(standards(1), [asks(90 * minute)]), on_request)
  run_until(edit airport, 35 * minute)
  expect airport.quote(:standard, 0).minutes == 1 + 10
  airport.rules.call_ahead_minutes = 10
  expect airport.quote(:standard, 0).minutes == 10
}

test "a driver who won't be called until their rider asks is quoted the drive on top" {
  var airport = Airport(small_evening(standards(1), [asks(28 * minute)]), on_request)
  run_until(edit airport, minute)

  // The first request is forecast for minute 28, and the curb is ten minutes from the lot.
  expect roster.entries(airport, :standard)[0].quote.minutes == 37
  run_until(edit airport, 38 * minute)
  expect airport.ledger.rider_waits == [600]
}

test "a driver who's been sent back is quoted for being called late again" {
  var airport = Airport(small_evening(standards(1), [asks(28 * minute)]), on_request)
  run_until(edit airport, minute)
  expect dispatch.call(edit airport, :standard) == 0
  run_until(edit airport, 25 * minute)
  expect airport.ledger.sent_back == 1 and airport.quote(:standard, 0).minutes == 38 - 25
}

test "quotes allow for passes yet to be earned, unless there are no passes" {
  evening = small_evening(standards(1), [])

  // Of the 21.6 requests that are expected, 24% are short.
  expect Airport(evening, Rules {}).turns(:standard, :queued).last() == 16
  expect Airport(evening, Rules { gives_passes: false }).turns(:standard, :queued).last() == 22

  // At up to 12 miles, 49% are.
  expect Airport(evening, Rules { short_fare_miles: 12 }).turns(:standard, :queued).last() == 11
}

test "a driver who's been called isn't quoted for passes that will go behind them" {
  evening = small_evening(standards(30), [asks(90 * minute)])
  var airport = Airport(evening, Rules { sends_advice: false })
  run_until(edit airport, minute)
  airport.requests = List.filled(10, asks(0))
  for _ in 0..30 { _ = dispatch.call(edit airport, :standard) }

  // Ten riders are waiting, and the next twenty are forecast by minute 49.
  expect airport.quote(:standard, 29).minutes == 48
}

test "a driver who's out on a short fare isn't promised a rider who'll be gone by their return" {
  evening = small_evening(standards(30), [asks(28 * minute, miles: 5), asks(200 * minute)])
  var airport = Airport(evening, Rules { sends_advice: false })
  run_until(edit airport, 30 * minute)

  // They'll be back at the lot in minute 54, and the last request is forecast for minute 50.
  away = roster.entries(airport, :standard).first_where(entry => entry.driver == 0)
    else panic("a pass holds a place")
  expect away.status == :returning
  expect away.quote.minutes is none and away.advice.verdict == :leave
}

test "those who'll be called while a driver is away are counted from their own class's forecast" {
  riders = [asks(28 * minute, class: :xl, miles: 5), asks(200 * minute, class: :xl)]
  evening = small_evening(List.filled(9, Class.xl), riders)
  var airport = Airport(evening, Rules { sends_advice: false })
  run_until(edit airport, 35 * minute)
  position = airport.fleet.lines[:xl].position_of(0) else panic("a pass holds a place")

  // They'll miss all 22 of the requests that are still to come, of which 17% are for an XL.
  expect airport.quote(:xl, position).going_first() == 4
}

test "a class's quotes and calls go by its own waiting riders, and its own share of the forecast" {
  var airport = Airport(small_evening([], []), Rules { gives_passes: false })
  run_until(edit airport, 30 * minute)
  airport.requests = [asks(0, class: :xl), asks(0), asks(0, class: :xl)]
  expect Class.all.map(class => airport.turns(class, :queued)[0]) == [1, 2, 0]

  // 27 requests are still to come, 12 of them in ten minutes. The shares are 72%, 17% and 11%.
  expect Class.all.map(class => airport.turns(class, :queued).last() else 0) == [1 + 19, 2 + 5, 3]
  expect Class.all.map(class => airport.cars_wanted(class)) == [1 + 9, 2 + 2, 1]
}

// These compare quotes with the real waits.

// A quote is in whole minutes, and the console rounds to the nearest car, which is up to a minute.
// That can also call one car too many for a crowd, so a flight's first rider may or may not have to
// wait for one to drive up.
fn slack(evening: Evening, rules: Rules, rider: Rider) -> Int {
  is_first = evening.riders.first_where(other => other.flight == rider.flight) == rider
  (2 + (if is_first { max(10 - rules.call_ahead_minutes, 0) } else { 0 })) * minute
}

fn expect_as_quoted(told: Told, evening: Evening, rules: Rules) {
  fare = told.fare else {
    expect told.entry.quote.minutes is none
    return
  }

  quoted = (told.entry.quote.minutes else forecast.horizon_minutes) * minute
  expect fare.wait >= quoted - slack(evening, rules, fare.rider)
  if told.entry.quote.minutes is none { return }
  expect fare.wait <= quoted + slack(evening, rules, fare.rider)
}

test "without passes, every wait is the one that was quoted" (gaps: (Gap, Gap), rules: Rules) {
  evening = punctual_evening(gaps, [10])
  all = follow_line(evening, Rules { ..rules, gives_passes: false })
  expect all.count(told => told.fare is not none) > 500
  for told in all { expect_as_quoted(told, evening, rules) }
}

fn expect_counted(told: Told, evening: Evening, rules: Rules) {
  quote = told.entry.quote
  counted = quote.going_first()
  if told.fare is none and quote.minutes is none { return }

  // The console may call one car too many. The count may have a minute's calls too many, older
  // passes that aren't back in time, and calls that there was nobody to answer.
  expect told.fares_before <= counted + 1
  expect told.ran_dry or told.fares_before >= counted - 3 - quote.ahead.returning
  if told.fares_before <= counted and quote.minutes is some(minutes) {
    fare = told.fare else panic("a rider was promised, and none came")
    expect fare.wait <= minutes * minute + slack(evening, rules, fare.rider)
  }
}

test "a pass is quoted for everyone who goes first, wherever its driver is" (
  gaps: (Gap, Gap),
  trips: List<Miles>,
  rules: Rules,
) {
  evening = punctual_evening(gaps, [2] + trips)
  short_fare_miles = max(rules.short_fare_miles, 2)
  all = follow_line(evening, Rules { ..rules, gives_passes: true, short_fare_miles })
  expect all.any(told => told.entry.status == :returning and told.fare is not none)
  for told in all {
    if told.entry.has_pass { expect_counted(told, evening, rules) }
  }
}

test "a pass is quoted for a driver who gets a rider just before them, in the same step" {
  evening = punctual_evening((12, 14), [2, 3, 2])
  rules = Rules {
    short_fare_miles: 2,
    repeats_passes: false,
    send_back_minutes: 1,
    sends_advice: false,
    lane_places: 1,
  }

  [just_before, told] = follow_line(evening, rules)
      .filter(one => one.at == 80 * minute and one.entry.driver is 36 | 37)
    else panic("two quotes")
  expect just_before.fare?.wait == told.fare?.wait
  expect told.entry.quote.ahead.forward == 10 and told.fares_before == 10
  expect_counted(told, evening, rules)
}

// These are about the figure for quotes kept.

test "a fare that's reached with a pass isn't scored against the quote for the one before" {
  evening = small_evening(standards(1), [asks(30 * minute, miles: 2), asks(70 * minute)])
  var airport = Airport(evening, on_request)
  run_until(edit airport, clock.closing)
  expect airport.ledger.driver_waits.size == 2 and airport.ledger.quote_errors.size == 1
}

test "a quote is broken once its time has run out, whether the driver then stays or leaves" {
  evening = small_evening(standards(1), [asks(200 * minute)])
  var airport = Airport(evening, Rules { sends_advice: each(true, false) })

  // The driver is told to expect a rider in minute 28, and none comes.
  run_until(edit airport, 38 * minute + clock.tick)
  expect airport.ledger.quotes_kept_percent() is none
  step(edit airport)
  expect airport.ledger.quotes_kept_percent() == 0
  run_until(edit airport, 120 * minute)
  expect airport.ledger.quotes_kept_percent() == 0
  expect airport.fleet.cars.has(0) == not airport.rules.sends_advice
}

test "the share of quotes kept is what the drivers would say, at every moment" (
  scenario: Scenario,
  seed: u16,
  rules: Rules,
) {
  set_time_limit(120s)
  var shift = shift_on(scenario, seed, rules: rules)
  var deadlines = Map<Int, Int>(), kept = 0, broken = 0
  each_step(edit shift, [], (_, airport) => {
    for driver, deadline in copy deadlines {
      if airport.now > deadline {
        broken += 1
      } else if airport.fleet.cars.get(driver)?.rider is not none {
        kept += 1
      } else if airport.fleet.cars.has(driver) and airport.fleet.has_place(driver) {
        continue
      }

      _ = deadlines.swap_remove(driver)
    }

    for driver, car in airport.fleet.cars {
      if car.reached_lot == airport.now and car.promised is some(time) {
        deadlines[driver] = time + 10 * minute
      }
    }

    expect airport.ledger.quotes_kept_percent()
      == if kept + broken == 0 { none } else { some(100 * kept / (kept + broken)) }
  })
}
