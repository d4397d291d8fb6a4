import test_tabs { BrowserTab, css, wait }
import ../helpers { friday_at, open_paused }

with test_tabs

test "the bars are the requests so far, and the line is the forecast" {
  airport = friday_at(48)
  tab = open_paused()
  for bar in 0..12 {
    count = airport.evening.riders.count(
      rider => rider.requests / 300 == bar and rider.requests <= 48 * 60
    )
    drawn = css("rect.request[x='{bar * 5}.5']")
    if count == 0 {
      expect tab.count(drawn) == 0
    } else {
      expect tab.attribute(drawn, "height") == "{count}"
    }
  }

  soon = F64(airport.forecast.by_minute[55..60].sum()) / 1000.0
  expect soon > 1.0
  expect (tab.attribute(css("path.forecast"), "d") else "").contains("L57.5 -{soon.to_fixed(1)} ")
}

test "skipping ahead and rewinding come back to the same moment" {
  tab = open_paused()
  before = tab.texts(css(".figures dd"))
  tab.type("Time", "200")
  expect tab.texts(css("time")) == ["7:20"] and tab.texts(css(".figures dd")) != before
  tab.type("Time", "48")
  expect tab.texts(css(".figures dd")) == before
}

test "the evening stops at closing, and is replayed from an empty lot" {
  tab = open_paused()
  tab.type("Time", "419")
  tab.click("Play")
  wait(10s)
  expect tab.texts(css("time")) == ["11:00"]
  tab.click("Replay")
  expect tab.texts(css(".figure")) == ["–", "0 min", "–", "–"]
  wait(2100ms)
  expect tab.texts(css("time")) == ["4:01"]
}

// The height of the forecast line over each five minutes, as it's drawn.
fn drawn_line(tab: BrowserTab) -> List<Text> {
  path = tab.attribute(css("path.forecast"), "d") else panic("the line has a path")
  path.split_text(" L").list().map(point => Text(point.cut('-').1 else panic("it has a height")))
}

test "a crowd that was forecast and didn't come stays on the chart" {
  six_o_clock = 120 / 5
  tab = open_paused()
  tab.type("Evening", "Thunderstorms")

  // At 5:50 the forecast was 14.05 requests. By 6:04 it's known that the bags are late.
  tab.type("Time", "110")
  expect drawn_line(tab)[six_o_clock] == "14.1"
  tab.type("Time", "124")
  expect drawn_line(tab)[six_o_clock] == "3.3"

  for minutes in [125, 420, 150] {
    tab.type("Time", "{minutes}")
    expect drawn_line(tab)[six_o_clock] == "14.1"
    expect tab.attribute(css("rect.request[x='120.5']"), "height") == "2"
  }
}
