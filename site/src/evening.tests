import ./clock

test "a seed gives the same evening each time, and another seed a different one" {
  expect Evening(:friday, 1) == Evening(:friday, 1)
  expect Evening(:friday, 1) != Evening(:friday, 2)
}

test "an evening is in order, and is over in time to close" (scenario: Scenario, seed: u8) {
  evening = Evening(scenario, seed)
  expect evening.riders.map(rider => rider.requests).is_sorted()
  expect evening.visitors.map(visitor => visitor.arrives).is_sorted()
  for rider in evening.riders {
    expect evening.flights[rider.flight].lands < rider.requests < clock.closing - 20 * minute
  }
}

test "no two drivers share a name, and no two flights a code" {
  evening = Evening(:convention, 1)

  // That's the visitors, and enough from town to need a third initial.
  expect Set.of(List.filled_by(10_000, id => evening.driver(id).name)).size == 10_000
  expect Set.of(evening.flights.map(flight => flight.code)).size == evening.flights.size
}

test "the town has every class, and four in five of each heed advice" {
  (evening, class) = (Evening(:friday, 1), each(Class.all))
  in_town = List
    .filled_by(150, nth => evening.driver(evening.visitors.size + nth))
    .filter(driver => driver.class == class)
  expect in_town.size == 50 and in_town.count(driver => driver.heeds_advice) == 40
}

test "what the console assumes about trips matches the trips that are drawn" {
  scenario = each(Scenario.friday, Scenario.convention)
  riders = [1, 2, 3, 4, 5, 6].flat_map(seed => Evening(scenario, seed).riders)
  mean = F64(riders.sum(rider => rider.miles)) / F64(riders.size)
  expect (mean - F64(scenario.typical_miles())).abs() < 0.8
  for miles in [1, 3, 5, 12] {
    percent = 100 * riders.count(rider => rider.miles <= miles) / riders.size
    expect (percent - scenario.percent_within(miles)).abs() <= 2
  }
}
