const late_flight = Flight {
  code: "KS 1",
  origin: "Denver",
  passengers: 100,
  due: 60 * minute,
  lands: 80 * minute,
  bags_start: 110 * minute,
}

test "a delay is known only once it's announced" {
  expect late_flight.as_known_at(19 * minute).lands == 60 * minute
  expect late_flight.as_known_at(20 * minute).lands == 80 * minute
}

test "late bags are expected on time, and then soon, until they come" {
  expected = [80, 100, 115].map(now => late_flight.as_known_at(now * minute).bags_start / minute)
  expect expected == [98, 105, 110]
}

test "a flight goes through each stage" {
  expect [19, 20, 80, 98, 110, 122].map(now => late_flight.stage_at(now * minute)) == Stage.all
}
