import ./evening { Evening, Scenario }
import ./helpers/chart_model { as_forecast, forecasts_that_stood }
import ./rules { Rules }

test "the first Thunderstorms evening's line is as far off as its forecasts were" {
  storm = Evening(:storm, 1)
  line = points(foreseen(storm.flights), Forecast(storm.flights, clock.closing))
  expect line[120 / 5] == 14_050

  var off = 0
  for bar, total in line {
    came = storm.riders.count(rider => rider.requests / (5 * minute) == bar)
    off += (total - came * 1000).abs()
  }

  expect (off + 500) / 1000 == 265
}

test "in every minute, the past has the forecasts that really stood, under any rules" (
  scenario: Scenario,
  seed: u16,
  rules: Rules,
) {
  set_time_limit(120s)
  evening = Evening(scenario, seed)
  (stood, once_ended) = (forecasts_that_stood(evening, rules), foreseen(evening.flights))
  for now, present in stood {
    expect points(once_ended, present) == as_forecast(stood, now)
  }
}

type Bar = Int where 0 <= it < 84
type Setback = Int where 1 <= it <= 60

test "nothing that goes wrong later changes what a past bar shows" (
  scenario: Scenario,
  seed: u16,
  bar: Bar,
  setback: Setback,
) {
  schedule = Evening(scenario, seed).flights
  made_at = max(bar * 5 - 10, 0) * minute

  // A delay is announced 40 minutes before the flight is due.
  worse = schedule.map(flight => Flight {
    ..flight,
    lands: flight.lands + (if made_at < flight.due - 40 * minute { setback * minute } else { 0 }),
    bags_start: flight.bags_start
      + (if made_at < flight.bags_start { setback * minute } else { 0 }),
  })

  expect points(foreseen(worse), Forecast(worse, clock.closing))[..bar + 1]
    == points(foreseen(schedule), Forecast(schedule, bar * 5 * minute + 5 * minute))[..bar + 1]
}
