import test_tabs { css }
import ../helpers/evenings { at, friday }
import ../helpers/page { friday_figures, open_paused, open_with_lane }

fn mean_minutes(seconds: [Int]) -> Text {
  "{(F64(seconds.sum()) / F64(seconds.size) / 60.0).to_fixed(1)} min"
}

test "the figures match the evening's records" with test_tabs {
  airport = friday(at(4, 48)).airport
  books = airport.ledger
  standing = airport.waiting_riders().map(rider => 48 * 60 - rider.requests)
  kept = 100 * books.quote_errors.count(error => error <= 600) / books.quote_errors.size
  tab = open_paused()
  expect tab.texts(css(".figures dt"))
    == ["Rider wait", "Curb overflow", "Driver wait", "Hourly pay"]
  expect tab.texts(css(".figure")) == [
    mean_minutes(books.rider_waits + standing),
    "{(books.samples.count(sample => sample.cars >= 7) + 3) / 4} min",
    mean_minutes(books.driver_waits),
    wording.dollars(books.everyone.cents * 3600 / books.everyone.seconds),
  ]
  expect tab.texts(css(".figures .note")) == [
    "{books.samples[48 * 4 - 1].riders} at the curb now",
    "{books.samples[48 * 4 - 1].cars} cars for 6 spaces now",
    "Quotes kept: {kept}%",
    "After short fare: {wording.dollars(books.unlucky.cents * 3600 / books.unlucky.seconds)}",
  ]
}

test "the first Friday closes with these figures under the house rules" with test_tabs {
  tab = open_paused()
  tab.type("Time", "420")
  expect tab.texts(css(".figure")) == friday_figures
  expect tab.is_visible("Quotes kept: 92%")
}

test "with 16 places in the lane, the first Friday closes with these" with test_tabs {
  tab = open_with_lane(16, 420)
  expect tab.texts(css(".figure")) == ["2.1 min", "0 min", "32.8 min", "$29.42"]
  expect tab.texts(css(".closing b")) == ["448", "6", "19", "0", "148"]
}

const other_closings: List<(Text, List<Text>, List<Text>)> = [
  ("Thunderstorms", ["2.0 min", "182 min", "38.0 min", "$27.25"], ["441", "27", "12", "135"]),
  ("Hotel convention", ["2.2 min", "97 min", "27.4 min", "$26.81"], ["482", "28", "16", "165"]),
  ("Quiet Tuesday", ["1.8 min", "56 min", "47.9 min", "$23.32"], ["252", "20", "12", "290"]),
]

test "the first evening of each other kind closes with these" with test_tabs {
  set_time_limit(120s)
  (evening, figures, counts) = each(other_closings)
  tab = open_paused()
  tab.type("Evening", evening)
  tab.type("Time", "420")
  expect tab.texts(css(".figure")) == figures and tab.texts(css(".closing b")) == counts
}

test "an evening on which a full line turns drivers away closes with these" with test_tabs {
  set_time_limit(120s)
  tab = open_paused()
  tab.type("Evening", "Hotel convention")
  for _ in 0..24 { tab.click("New flights") }
  tab.type("A fare is short up to", "12")
  tab.type("Time", "0")
  tab.type("Time", "76")
  expect tab.is_visible("XL · 16 in line, 7 called")
  tab.type("Time", "420")
  expect tab.texts(css(".figure")) == ["2.6 min", "109 min", "27.6 min", "$25.66"]
  expect tab.texts(css(".closing b")) == ["511", "21", "27", "238"]
}
