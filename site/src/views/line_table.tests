import test_tabs { css }
import ../helpers/evenings { at, friday }
import ../helpers/page { open_paused, open_with_lane }
import ../line { Standing }

with test_tabs

test "a line is listed in order, and each quote has a rider for everyone above it" {
  airport = friday(at(4, 48)).airport
  line = airport.fleet.lines[:xl]
  tab = open_paused()
  tab.click("XL")
  expect tab.texts(css(".lines td:nth-child(1)")).filter(text => not text.is_empty())
    == List.filled_by(line.places.size, ahead => "{ahead + 1}")
  expect tab.texts(css(".lines td:nth-child(2)")) == line.places.map(place => {
    airport.evening.driver(place.driver).name + (if place.has_pass { "Pass" } else { "" })
  })

  expect tab.texts(css(".tally")) == [
    "Passes: {line.passes_earned} earned, {line.passes_used} used, {line.passes_given_up} given up",
  ]

  (waits, verdicts) =
    (tab.texts(css(".lines td:nth-child(4)")), tab.texts(css(".lines td:nth-child(5)")))
  expect line.places.last()?.standing == Standing.queued
  for ahead, place in line.places {
    if place.standing != :queued { continue }
    wait =
      max(airport.turns(:xl, :queued).find_where(turns => turns > ahead) else panic("no rider"), 10)
    expect waits[ahead] == "{wait} min"

    // A typical XL fare is $36.58 for 25 minutes, and the town pays $27 an hour.
    expect (verdicts[ahead] == "Not worth it") == (wait > 56)
  }
}

test "the tally tells the passes that were used from those that were given up" {
  set_time_limit(120s)
  at_10_04: List<Text> = ["Passes: 72 earned, 51 used, 0 given up"]
  tab = open_with_lane(16, 364)
  expect tab.texts(css(".tally")) == at_10_04 and tab.is_visible("Priya C.")
  tab.type("Time", "365")
  expect tab.texts(css(".tally")) == ["Passes: 72 earned, 52 used, 1 given up"]
  expect not tab.is_visible("Priya C.")

  tab.type("Time", "420")
  for (class, tally) in [
    ("XL", "Passes: 26 earned, 16 used, 10 given up"),
    ("Premium", "Passes: 14 earned, 11 used, 3 given up"),
    ("Standard", "Passes: 73 earned, 57 used, 16 given up"),
  ] {
    tab.click(class)
    expect tab.texts(css(".tally")) == [tally]
  }

  tab.type("Time", "364")
  expect tab.texts(css(".tally")) == at_10_04
}

test "calling by hand takes the next driver who's there, until nobody is left" {
  airport = friday(at(4, 48)).airport
  callable = airport.fleet.lines[:premium].places.filter(place => place.standing.can_be_called)
  tab = open_paused()
  tab.click("Premium")
  tab.click("Call next driver")
  expect tab.is_visible("{airport.evening.driver(callable[0].driver).name} is called to the curb")
  for _ in 1..callable.size { tab.click("Call next driver") }
  expect tab.is_disabled("Call next driver")
}

test "an empty line says so" {
  tab = open_paused()
  tab.type("Time", "0")
  expect tab.is_visible("Nobody is in this line.") and tab.is_disabled("Call next driver")
}

test "every driver's pass can be read beside their name" {
  tab = open_paused()
  tab.resize(each(390, 1440), 900)
  tab.click("Premium")
  expect tab.count(css(".lines .pass")) > 0
  for row in 1..=friday(at(4, 48)).airport.fleet.lines[:premium].places.size {
    expect not tab.overflows_horizontally(
      css(".lines tr[aria-rowindex='{row + 1}'] td:nth-child(2)")
    )
  }
}
