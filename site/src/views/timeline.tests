import test_tabs { BrowserTab, css, wait }
import ../airport { Airport }
import ../evening { Evening, Scenario }
import ../forecast { Forecast }
import ../helpers { friday_at, open_paused }
import ../rules { CallAheadMinutes, Rules }
import ../simulation

with test_tabs

test "the bars are the requests so far, and the line is the forecast" {
  airport = friday_at(48)
  tab = open_paused()
  for bar in 0..12 {
    count = airport.evening.riders.count(
      rider => rider.requests / 300 == bar and rider.requests <= 48 * 60
    )
    drawn = css("rect.request[x='{bar * 5}.5']")
    if count == 0 {
      expect tab.count(drawn) == 0
    } else {
      expect tab.attribute(drawn, "height") == "{count}"
    }
  }

  soon = F64(airport.forecast.by_minute[55..60].sum()) / 1000.0
  expect soon > 1.0
  expect (tab.attribute(css("path.forecast"), "d") else "").contains("L57.5 -{soon.to_fixed(1)} ")
}

test "skipping ahead and rewinding come back to the same moment" {
  tab = open_paused()
  before = tab.texts(css(".figures dd"))
  tab.type("Time", "200")
  expect tab.texts(css("time")) == ["7:20"] and tab.texts(css(".figures dd")) != before
  tab.type("Time", "48")
  expect tab.texts(css(".figures dd")) == before
}

test "the evening stops at closing, and is replayed from an empty lot" {
  tab = open_paused()
  tab.type("Time", "419")
  tab.click("Play")
  wait(10s)
  expect tab.texts(css("time")) == ["11:00"]
  tab.click("Replay")
  expect tab.texts(css(".figure")) == ["–", "0 min", "–", "–"]
  wait(2100ms)
  expect tab.texts(css("time")) == ["4:01"]
}

// The height of the forecast line over each five minutes, as it's drawn.
fn drawn_line(tab: BrowserTab) -> List<Text> {
  path = tab.attribute(css("path.forecast"), "d") else panic("the line has a path")
  path.split_text(" L").list().map(point => Text(point.cut('-').1 else panic("it has a height")))
}

test "a crowd that was forecast and didn't come stays on the chart" {
  six_o_clock = 120 / 5
  tab = open_paused()
  tab.type("Evening", "Thunderstorms")

  // At 5:50 the forecast was 14.05 requests. By 6:04 it's known that the bags are late.
  tab.type("Time", "110")
  expect drawn_line(tab)[six_o_clock] == "14.1"
  tab.type("Time", "124")
  expect drawn_line(tab)[six_o_clock] == "3.3"

  for minutes in [125, 420, 150] {
    tab.type("Time", "{minutes}")
    expect drawn_line(tab)[six_o_clock] == "14.1"
    expect tab.attribute(css("rect.request[x='120.5']"), "height") == "2"
  }
}

// The forecast that the console was really working from, in each minute of an evening.
fn forecasts_that_stood(evening: Evening) -> List<Forecast> {
  var airport = Airport(Frozen.of(evening), Rules {}), stood = List<Forecast>()
  for minutes in 0..=420 {
    simulation.run_until(edit airport, minutes * minute)
    stood.push(airport.forecast)
  }

  stood
}

fn expect_honest(tab: BrowserTab, stood: [Forecast]) {
  now = tab.value("Time").to_int() else panic("the slider has a number")
  expect drawn_line(tab) == List.filled_by(84, bar => {
    (begins, ends) = (bar * 5, bar * 5 + 5)
    made_in = if ends <= now { max(begins - 10, 0) } else { now }
    (F64(stood[made_in].by_minute[begins..ends].sum()) / 1000.0).to_fixed(1)
  })
}

type Minutes = Int where 0 <= it <= 420
type Move = drag_to(Minutes) | play | call_ahead(CallAheadMinutes) | new_flights
type Moves = List<Move> where it.size <= 6

test "the line has what stood ten minutes before each past bar, however the clock got here" (
  scenario: Scenario,
  moves: Moves,
) {
  set_time_limit(120s)
  tab = open_paused()
  tab.click("600×")
  tab.type("Evening", scenario.label)
  var seed = 1
  for move in moves + [:drag_to(420)] {
    match move {
      :drag_to(minutes) => tab.type("Time", "{minutes}")
      :call_ahead(minutes) => tab.type("Call ahead by", "{minutes}")
      :play => {
        tab.click(css(".playback .primary"))
        wait(650ms)
        if tab.is_visible("Pause") { tab.click("Pause") }
      }
      :new_flights => {
        tab.click("New flights")
        seed += 1
      }
    }

    expect_honest(tab, forecasts_that_stood(Evening(scenario, seed)))
  }
}
