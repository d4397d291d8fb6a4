// Thirty of its passengers ride: one a minute from 67 to 78, and 1.5 a minute once the bags come.
fn jumbo(bags_minute: Int) -> Flight {
  Flight {
    code: "KS 1",
    origin: "Denver",
    passengers: 300,
    due: 60 * minute,
    lands: 60 * minute,
    bags_start: bags_minute * minute,
  }
}

test "riders with carry-ons come first, and the rest after their bags" {
  forecast = Forecast([jumbo(78)], 0)
  expect [66, 67, 77, 78, 79, 89, 90].map(at => forecast.by_minute[at])
    == [0, 1000, 1000, 2500, 1500, 1500, 0]
  expect forecast.by_minute.sum() == 30 * one_request
}

test "late bags change the forecast only once they're late" {
  expect Forecast([jumbo(95)], 70 * minute) == Forecast([jumbo(78)], 70 * minute)
  expect Forecast([jumbo(95)], 90 * minute) == Forecast([jumbo(99)], 90 * minute)
  expect Forecast([jumbo(95)], 90 * minute).requests_within(60, :standard) == 13
  expect Forecast([jumbo(78)], 90 * minute).requests_within(60, :standard) == 0
}

test "bags that are due in a minute are expected in a minute" {
  forecast = Forecast([jumbo(78)], 77 * minute)
  expect [77, 78, 79].map(at => forecast.by_minute[at]) == [1000, 2500, 1500]
}

test "each class gets its share of the coming requests" {
  forecast = Forecast([jumbo(78)], 67 * minute)
  expect Class.all.map(class => forecast.requests_within(10, class)) == [7, 2, 1]
  expect forecast.requests_within(0, :standard) == 0
}

test "waiting riders are turns now, and passes yet to be earned take some of the later turns" {
  steady = Forecast { made_in: 0, by_minute: List.filled(400, one_request) }
  expect steady.turns(:standard, 3, 0)[0] == 3
  expect steady.turns(:standard, 3, 0)[100] == 75

  // A quarter of the 52 fares in the first 68 minutes are back with a pass.
  expect steady.turns(:standard, 3, 25)[100] == 62
}

test "nothing more is expected at closing" {
  expect Forecast([jumbo(78)], clock.closing).turns(:xl, 0, 25) == [0]
}

test "the window slides between one minute and the next" {
  surge = Forecast { made_in: 0, by_minute: [0, 0, 50 * one_request] }
  expect [0, 15, 30].map(seconds => surge.requests_within(2, :standard, seconds: seconds))
    == [0, 9, 18]
}
