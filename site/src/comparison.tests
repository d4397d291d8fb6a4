import ./metrics { Metric }

test "each preset makes the trade that its name promises" {
  evening = Frozen.of(Evening(:friday, each(1, 2, 3)))
  [house, no_console, strict, cash, _, clear_curb, feeder_lane] =
    presets.map(plan => Trial(evening, plan).outcome) else panic("seven presets")
  expect Metric.rider_wait.compare(house, no_console).0 == :better
  expect Metric.hourly.compare(house, no_console).0 == :better
  expect Metric.unlucky_hourly.compare(strict, house).0 == :worse
  expect Metric.overflow.compare(clear_curb, house).0 == :better
  expect Metric.rider_wait.compare(clear_curb, house).0 == :worse
  expect Metric.overflow.compare(feeder_lane, house).0 == :better
  expect Metric.rider_wait.compare(feeder_lane, clear_curb).0 == :better

  // Cash changes what's earned, and makes a longer wait worthwhile.
  expect cash.top_ups == 800 * evening.riders.count(rider => rider.miles <= 5)
  expect Metric.unlucky_hourly.compare(cash, strict).0 == :better
  expect Metric.driver_wait.compare(cash, strict).0 == :worse

  // Without advice, it changes nobody's wait.
  [silent_strict, silent_cash] = presets[2..4].map(
    plan => Trial(evening, Plan {
      ..plan,
      rules: Rules { ..plan.rules, sends_advice: false },
    }).outcome
  ) else panic("two plans")
  expect silent_cash.driver_wait == silent_strict.driver_wait
}

expect describe(presets[1].rules) == "no passes, no advice, call 0 min ahead"

expect describe(Rules {
  short_fare_miles: 3,
  repeats_passes: false,
  top_up_dollars: 2,
  send_back_minutes: 9,
}) == "short is 3 mi, no repeat passes, $2 top-up, back after 9 min"

expect describe(Rules { lane_places: 1 }) == "1 place in the feeder lane"
