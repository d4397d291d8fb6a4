import test_tabs { BrowserTab, css, wait }
import ../evening { Evening, Scenario }
import ../helpers/chart_model { as_forecast, forecasts_that_stood }
import ../helpers/evenings { at, friday }
import ../helpers/page { open_on_phone, open_paused, swipe }
import ../rules { Rules }

with test_tabs

test "the bars are the requests so far, and the line is the forecast" {
  airport = friday(at(4, 48)).airport
  tab = open_paused()
  for bar in 0..12 {
    count = airport.evening.riders.count(
      rider => rider.requests / 300 == bar and rider.requests <= 48 * 60
    )
    drawn = css("rect.request[x='{bar * 5}.5']")
    if count == 0 {
      expect tab.count(drawn) == 0
    } else {
      expect tab.attribute(drawn, "height") == "{count}"
    }
  }

  soon = F64(airport.forecast.by_minute[55..60].sum()) / 1000.0
  expect soon > 1.0
  expect (tab.attribute(css("path.forecast"), "d") else "").contains("L57.5 -{soon.to_fixed(1)} ")
}

test "skipping ahead and rewinding come back to the same moment" {
  tab = open_paused()
  before = tab.texts(css(".figures dd"))
  tab.type("Time", "200")
  expect tab.texts(css("time")) == ["7:20"] and tab.texts(css(".figures dd")) != before
  tab.type("Time", "48")
  expect tab.texts(css(".figures dd")) == before
}

test "the evening stops at closing, and is replayed from an empty lot" {
  tab = open_paused()
  tab.type("Time", "419")
  tab.click("Play")
  wait(10s)
  expect tab.texts(css("time")) == ["11:00"]
  tab.click("Replay")
  expect tab.texts(css(".figure")) == ["–", "0 min", "–", "–"]
  wait(2100ms)
  expect tab.texts(css("time")) == ["4:01"]
}

// The height of the forecast line over each five minutes, as it's drawn.
fn drawn_line(tab: BrowserTab) -> List<Text> {
  path = tab.attribute(css("path.forecast"), "d") else panic("the line has a path")
  path.split_text(" L").list().map(point => Text(point.cut('-').1 else panic("it has a height")))
}

test "a crowd that was forecast and didn't come stays on the chart" {
  six_o_clock = 120 / 5
  tab = open_paused()
  tab.type("Evening", "Thunderstorms")
  expect tab.is_visible("The past shows what was forecast ten minutes before.")

  // At 5:50 the forecast was 14.05 requests. By 6:04 it's known that the bags are late.
  tab.type("Time", "110")
  expect drawn_line(tab)[six_o_clock] == "14.1"
  tab.type("Time", "124")
  expect drawn_line(tab)[six_o_clock] == "3.3"

  for minutes in [125, 420, 150] {
    tab.type("Time", "{minutes}")
    expect drawn_line(tab)[six_o_clock] == "14.1"
    expect tab.attribute(css("rect.request[x='120.5']"), "height") == "2"
  }
}

type Move = drag_to(Int) | play | call_ahead(Int) | new_flights

const moves: List<Move> = [
  :drag_to(119), :play, :call_ahead(0), :play, :drag_to(420), :call_ahead(20), :drag_to(150),
  :drag_to(0), :play, :new_flights, :drag_to(420),
]

test "the line has what stood ten minutes before each past bar, however the clock got here" {
  set_time_limit(120s)
  scenario = Scenario.all[each(0..4)]
  tab = open_paused()
  tab.click("600×")
  tab.type("Evening", scenario.label)
  var seed = 1
  for move in moves {
    match move {
      :drag_to(minutes) => tab.type("Time", "{minutes}")
      :call_ahead(minutes) => tab.type("Call ahead by", "{minutes}")
      :play => {
        tab.click("Play")
        wait(650ms)
        tab.click("Pause")
      }
      :new_flights => {
        tab.click("New flights")
        seed += 1
      }
    }

    now = tab.value("Time").to_int() else panic("the slider has a number")
    expect drawn_line(tab)
      == as_forecast(forecasts_that_stood(Evening(scenario, seed), Rules {}), now)
        .map(total => (F64(total) / 1000.0).to_fixed(1))
  }
}

test "a swipe down from the chart scrolls the page, and keeps the time and a call by hand" {
  tab = open_on_phone()
  tab.type("Time", "100")
  tab.click("Nadia G.")
  tab.click("Call forward")
  expect swipe(tab, "Time", 0.1, down: 150.0)
  expect tab.texts(css("time")) == ["5:40"]
  expect tab.texts(css(".phone .message")) == ["You're called. Drive to the curb."]
}
