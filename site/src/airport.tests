// If the riders come just as they were forecast to, a quote has no excuse for being wrong.
import ./evening { Driver, Scenario, Visitor }
import ./flights { Flight }
import ./helpers/playing { each_step }
import ./roster { Entry }
import ./shift { Shift }
import ./simulation

// Of a flight this size, 12 standard riders are forecast with carry-ons, and 18 with bags.
const passengers = 417

// The time between two landings, in steps of two minutes. At an even minute, a whole number of
// riders is still to come, so no rounding moves a driver from one crowd to the next.
type Gap = Int where 12 <= it <= 35

// The riders take the trips in turn, and there are always more drivers than the lot can hold.
fn punctual_evening(gaps: (Gap, Gap), trips: [Int]) -> Evening {
  var schedule = List<Flight>(), riders = List<Rider>()
  for flight, steps in [10, 10 + gaps.0, 10 + gaps.0 + gaps.1] {
    lands = steps * 2 * minute
    bags_start = lands + 18 * minute
    schedule.push(Flight { code: "", origin: "", passengers, due: lands, lands, bags_start })
    times = List.filled_by(12, i => lands + 7 * minute + 30 + 60 * i)
      + List.filled_by(18, i => bags_start + 20 + 40 * i)
    for requests in times.sorted() {
      riders.push(Rider {
        requests,
        class: :standard,
        miles: trips[riders.size % trips.size],
        flight,
      })
    }
  }

  driver = Driver { name: "", class: :standard, heeds_advice: false }
  visitors = List.filled_by(500, i => Visitor { driver, arrives: max(i - 64, 0) * 30 })
  Evening { flights: schedule, riders, visitors }
}

// What a driver was told at some moment, and the fare that they then got, if they did. The line
// `ran_dry` if, in between, the console wanted a car and had nobody to call.
data Told {
  entry: Entry,
  at: Int,
  fares_before: Int = 0,
  ran_dry: Bool = false,
  seconds_with_rider: Int = 0,
  fare: Fare? = none,
}

data Fare { wait: Int, rider: Rider }

// Quotes the whole line every four minutes, and follows each driver until they leave it.
fn follow(evening: Evening, rules: Rules) -> List<Told> {
  var shift = Shift(Frozen.of(evening), rules), open = List<Told>(), done = List<Told>()
  each_step(edit shift, [], until: 220 * minute, (before, airport) => {
    if before.now % (4 * minute) == 0 {
      open.append(roster.entries(before, :standard).map(entry => Told { entry, at: before.now }))
    }

    served = airport.fleet.cars.values()
      .filter(car => car.rider is not none and before.fleet.cars[car.driver].rider is none)
    is_dry = airport.fleet.lines[:standard].called_count() < airport.cars_wanted(:standard)
    for told in open.take() {
      if served.first_where(car => car.driver == told.entry.driver)?.rider is some(rider) {
        // Those who were ahead, and got their riders in this same step, went first too.
        line = before.fleet.lines[:standard]
        ahead = line.places.first_items(line.position_of(told.entry.driver) else panic("no place"))
        fares_before =
          told.fares_before + served.count(car => ahead.any(place => place.driver == car.driver))
        done.push(Told { ..told, fares_before, fare: Fare { wait: airport.now - told.at, rider } })
      } else if airport.fleet.cars.has(told.entry.driver) {
        fares_before = told.fares_before + served.size
        has_rider = before.fleet.cars[told.entry.driver].rider is not none
        open.push(Told {
          ..told,
          fares_before,
          ran_dry: told.ran_dry or is_dry,
          seconds_with_rider: told.seconds_with_rider + (if has_rider { clock.tick } else { 0 }),
        })
      } else {
        done.push(told)
      }
    }
  })

  done + open
}

// A quote is in whole minutes, and the console rounds to the nearest car, which is up to a minute.
// That can also call one car too many for a crowd, so a flight's first rider may or may not have to
// wait for one to drive up.
fn slack(evening: Evening, rules: Rules, rider: Rider) -> Int {
  is_first = evening.riders.first_where(other => other.flight == rider.flight) == rider
  (2 + (if is_first { max(10 - rules.call_ahead_minutes, 0) } else { 0 })) * minute
}

fn expect_as_quoted(told: Told, evening: Evening, rules: Rules) {
  fare = told.fare else {
    expect told.entry.quote.minutes is none
    return
  }

  quoted = (told.entry.quote.minutes else forecast.horizon_minutes) * minute
  expect fare.wait >= quoted - slack(evening, rules, fare.rider)
  if told.entry.quote.minutes is none { return }
  expect fare.wait <= quoted + slack(evening, rules, fare.rider)
}

test "without passes, every wait is the one that was quoted" (gaps: (Gap, Gap), rules: Rules) {
  evening = punctual_evening(gaps, [10])
  all = follow(evening, Rules { ..rules, gives_passes: false })
  expect all.count(told => told.fare is not none) > 500
  for told in all { expect_as_quoted(told, evening, rules) }
}

fn expect_counted(told: Told, evening: Evening, rules: Rules) {
  quote = told.entry.quote
  counted = quote.going_first()
  if told.fare is none and quote.minutes is none { return }

  // The console may call one car too many. The count may have a minute's calls too many, older
  // passes that aren't back in time, and calls that there was nobody to answer.
  expect told.fares_before <= counted + 1
  expect told.ran_dry or told.fares_before >= counted - 3 - quote.ahead.returning
  if told.fares_before <= counted and quote.minutes is some(minutes) {
    fare = told.fare else panic("a rider was promised, and none came")
    expect fare.wait <= minutes * minute + slack(evening, rules, fare.rider)
  }
}

type Miles = Int where 2 <= it <= 14

test "a pass is quoted for everyone who goes first, wherever its driver is" (
  gaps: (Gap, Gap),
  trips: List<Miles>,
  rules: Rules,
) {
  evening = punctual_evening(gaps, [2] + trips)
  short_fare_miles = max(rules.short_fare_miles, 2)
  all = follow(evening, Rules { ..rules, gives_passes: true, short_fare_miles })
  expect all.any(told => told.entry.status == :returning and told.fare is not none)
  for told in all {
    if told.entry.has_pass { expect_counted(told, evening, rules) }
  }
}

test "a pass is quoted for a driver who gets a rider just before them, in the same step" {
  evening = punctual_evening((12, 14), [2, 3, 2])
  rules = Rules {
    short_fare_miles: 2,
    repeats_passes: false,
    send_back_minutes: 1,
    sends_advice: false,
    lane_places: 1,
  }

  [just_before, told] = follow(evening, rules)
      .filter(one => one.at == 80 * minute and one.entry.driver is 36 | 37)
    else panic("two quotes")
  expect just_before.fare?.wait == told.fare?.wait
  expect told.entry.quote.ahead.forward == 10 and told.fares_before == 10
  expect_counted(told, evening, rules)
}

test "the time on a fare isn't counted as waiting, since it's paid" {
  var airport = Airport(Frozen.of(punctual_evening((12, 16), [12])), Rules { short_fare_miles: 12 })
  simulation.run_until(edit airport, 28 * minute)
  away = roster.entries(airport, :standard).first_where(entry => entry.driver == 0)
    else panic("a pass holds a place")

  // The rider gets out in 23 minutes. A typical fare pays $27.10, and takes 25.
  expect away.quote.minutes == 58
  expect away.advice.hourly_cents == 2710 * 60 / (58 - 23 + 25) and away.advice.verdict == :stay
}

test "the hourly figure spreads a fare over the part of the wait that's unpaid" (
  gaps: (Gap, Gap),
  trips: List<Miles>,
  rules: Rules,
) {
  for told in follow(punctual_evening(gaps, [2] + trips), rules) {
    quoted = told.entry.quote.minutes else continue
    unpaid = quoted * minute - told.seconds_with_rider

    // The figure goes by whole minutes, and a car may have to circle again before it can load.
    expect typical_hourly(unpaid + 5 * minute, rules)
      <= told.entry.advice.hourly_cents
      <= typical_hourly(unpaid, rules)
  }
}

// The whole percentage of a Friday's fares that are within each number of miles.
const friday_within = [0, 0, 6, 12, 18, 24, 27, 31, 34, 38, 42, 45, 49]

// A typical fare pays $27.10 before any top-up, and takes 25 minutes.
fn typical_hourly(unpaid: Int, rules: Rules) -> Int {
  top_up = 100 * rules.top_up_dollars * friday_within[rules.short_fare_miles] / 100
  (2710 + top_up) * clock.hour / (unpaid + 25 * minute)
}

// The advice for a driver in the lot, all of whose wait is unpaid.
fn advice_for(scenario: Scenario, class: Class, rules: Rules, wait: Int?) -> Advice {
  airport = Airport(Frozen.of(Evening { scenario }), rules)
  airport.advise(Car { driver: 0, class }, Quote { ahead: quotes.Ahead {}, minutes: wait })
}

test "a $20 top-up makes a Friday's wait pay for up to 62 minutes" {
  advised =
    [49, 62, 63].map(wait => advice_for(:friday, :standard, Rules { top_up_dollars: 20 }, wait))
  expect advised.map(one => (one.hourly_cents, one.verdict))
    == [(2586, :stay), (2200, :close), (2175, :leave)]
  expect advised[0].fare_cents == 2710
    and advised[0].top_up_cents == 480
    and advised[0].trip_minutes == 25
}

test "a top-up is the same for every class, and counts as often as the evening's fares are short" {
  topped_up = advice_for(:convention, :xl, Rules { top_up_dollars: 8 }, 40)
  expect topped_up.hourly_cents == 3330 and topped_up.verdict == :stay
  expect topped_up.fare_cents == 2970
    and topped_up.top_up_cents == 360
    and topped_up.trip_minutes == 20
  plain = advice_for(:convention, :xl, Rules {}, 40)
  expect plain.hourly_cents == 2970 and plain.verdict == :close
}

test "a top-up counts for nothing if no fare is short enough, or no rider is in sight" {
  too_short = advice_for(:friday, :standard, Rules { top_up_dollars: 20, short_fare_miles: 1 }, 49)
  expect too_short.hourly_cents == 2197 and too_short.verdict == :leave
  generous = Rules { top_up_dollars: each(0..=20), short_fare_miles: 12 }
  expect advice_for(:friday, :standard, generous, none).verdict == :leave
}
