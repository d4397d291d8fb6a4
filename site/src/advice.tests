// What drivers are advised, and who leaves because of it.
import ./airport { Airport }
import ./cars { Car }
import ./evening { Evening, Scenario }
import ./helpers/punctual { Gap, Miles, follow_line, punctual_evening }
import ./helpers/small { asks, small_evening, standards }
import ./quotes { Ahead, Quote }
import ./roster
import ./rules { Rules }
import ./simulation { run_until, step }

// The advice for a driver in the lot, all of whose wait is unpaid.
fn advice_for(scenario: Scenario, class: Class, rules: Rules, wait: Int?) -> Advice {
  airport = Airport(Frozen.of(Evening { scenario }), rules)
  airport.advise(Car { driver: 0, class }, Quote { ahead: Ahead {}, minutes: wait })
}

test "a $20 top-up makes a Friday's wait pay for up to 62 minutes" {
  advised =
    [49, 62, 63].map(wait => advice_for(:friday, :standard, Rules { top_up_dollars: 20 }, wait))
  expect advised.map(one => (one.hourly_cents, one.verdict))
    == [(2586, :stay), (2200, :close), (2175, :leave)]
  expect advised[0].fare_cents == 2710
    and advised[0].top_up_cents == 480
    and advised[0].trip_minutes == 25
}

test "a top-up is the same for every class, and counts as often as the evening's fares are short" {
  topped_up = advice_for(:convention, :xl, Rules { top_up_dollars: 8 }, 40)
  expect topped_up.hourly_cents == 3330 and topped_up.verdict == :stay
  expect topped_up.fare_cents == 2970
    and topped_up.top_up_cents == 360
    and topped_up.trip_minutes == 20
  plain = advice_for(:convention, :xl, Rules {}, 40)
  expect plain.hourly_cents == 2970 and plain.verdict == :close
}

test "a top-up counts for nothing if no fare is short enough, or no rider is in sight" {
  too_short = advice_for(:friday, :standard, Rules { top_up_dollars: 20, short_fare_miles: 1 }, 49)
  expect too_short.hourly_cents == 2197 and too_short.verdict == :leave
  generous = Rules { top_up_dollars: each(0..=20), short_fare_miles: 12 }
  expect advice_for(:friday, :standard, generous, none).verdict == :leave
}

test "advice goes by the evening's own typical fare" {
  airport = Airport(Frozen.of(Evening { scenario: :convention }), Rules {})
  quote = Quote { ahead: Ahead {}, minutes: 10 }
  expect airport.advise(Car { driver: 0, class: :standard }, quote).fare_cents == 2200
}

test "advice sends away the drivers for whom no rider is forecast" {
  var airport = Airport(small_evening(standards(30), [asks(90 * minute)]), Rules {})
  step(edit airport)

  // A typical fare pays for a wait of 48 minutes, by when 72% of 27 requests are expected.
  expect airport.fleet.lines[:standard].places.size == 19 and airport.left_without_fare() == 11
}

test "a top-up keeps the drivers whose wait it pays for" {
  evening = small_evening(standards(30), [asks(90 * minute)])
  var airport = Airport(evening, Rules { top_up_dollars: 20 })
  step(edit airport)

  // With $4.80 more, a fare pays for a wait of 62 minutes, by when 72% of all 30 are expected.
  expect airport.fleet.lines[:standard].places.size == 22 and airport.left_without_fare() == 8
}

test "drivers are advised from their own class's forecast, as they join or once they're parked" {
  is_advised_on_joining = each(true, false)
  rules = Rules { sends_advice: is_advised_on_joining }
  evening = small_evening(List.filled(10, Class.xl), [asks(90 * minute, class: :xl)])
  var airport = Airport(evening, rules)
  step(edit airport)

  // A typical XL fare pays for a wait of 56 minutes, by when 17% of 30 requests are expected.
  expect airport.fleet.lines[:xl].places.size == if is_advised_on_joining { 5 } else { 10 }
  airport.rules.sends_advice = true
  run_until(edit airport, 5 * minute)
  expect airport.fleet.lines[:xl].places.map(place => place.driver) == [0, 1, 2, 3, 4]
}

test "a call for the front of the line doesn't stop those at the back from taking advice" {
  evening = small_evening(standards(30), [asks(10 * minute), asks(90 * minute)])
  var airport = Airport(evening, Rules { sends_advice: false })
  run_until(edit airport, 10 * minute - clock.tick)
  airport.rules.sends_advice = true
  step(edit airport)

  // One rider is waiting and 21.6 are forecast, less 0.24 for the pass that the first may earn.
  drivers = airport.fleet.lines[:standard].places.map(place => place.driver)
  expect drivers == List.filled_by(22, driver => driver)
}

test "the time on a fare isn't counted as waiting, since it's paid" {
  var airport = Airport(Frozen.of(punctual_evening((12, 16), [12])), Rules { short_fare_miles: 12 })
  simulation.run_until(edit airport, 28 * minute)
  away = roster.entries(airport, :standard).first_where(entry => entry.driver == 0)
    else panic("a pass holds a place")

  // The rider gets out in 23 minutes. A typical fare pays $27.10, and takes 25.
  expect away.quote.minutes == 58
  expect away.advice.hourly_cents == 2710 * 60 / (58 - 23 + 25) and away.advice.verdict == :stay
}

// The whole percentage of a Friday's fares that are within each number of miles.
const friday_within = [0, 0, 6, 12, 18, 24, 27, 31, 34, 38, 42, 45, 49]

// A typical fare pays $27.10 before any top-up, and takes 25 minutes.
fn typical_hourly(unpaid: Int, rules: Rules) -> Int {
  top_up = 100 * rules.top_up_dollars * friday_within[rules.short_fare_miles] / 100
  (2710 + top_up) * clock.hour / (unpaid + 25 * minute)
}

test "the hourly figure spreads a fare over the part of the wait that's unpaid" (
  gaps: (Gap, Gap),
  trips: List<Miles>,
  rules: Rules,
) {
  for told in follow_line(punctual_evening(gaps, [2] + trips), rules) {
    quoted = told.entry.quote.minutes else continue
    unpaid = quoted * minute - told.seconds_with_rider

    // The figure goes by whole minutes, and a car may have to circle again before it can load.
    expect typical_hourly(unpaid + 5 * minute, rules)
      <= told.entry.advice.hourly_cents
      <= typical_hourly(unpaid, rules)
  }
}
