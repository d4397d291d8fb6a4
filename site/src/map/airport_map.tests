import test_tabs { BrowserTab, css }
import ../helpers { friday_at, open_paused }

with test_tabs

fn center(tab: BrowserTab, driver: Int) -> (F64, F64) {
  style =
    tab.attribute(css(".placed:has([data-driver='{driver}'])"), "style") else panic("no such car")
  numbers = style.cut(')').0.split(',').list().filter_map(part => part.trim().to_float())
  (numbers[numbers.size - 2], numbers[numbers.size - 1])
}

test "each car is drawn where it is, and no two share a stall or a space" {
  tab = open_paused()
  var parked = Set<Text>()
  for driver, car in friday_at(48).cars {
    if car.spot is :on_trip | :returning | :to_lot { continue }
    (x, y) = center(tab, driver)
    expect match car.spot {
      :lot => x > 750.0 and layout.lane_top(car.class) < y < 350.0
      :to_curb => 469.0 < x < 750.0
      :circling => x < 511.0 and y > 335.0
      else => y == 307.0
    }

    if car.spot is :to_curb | :circling { continue }
    expect not parked.has("{x} {y}")
    parked.add("{x} {y}")
  }
}

test "the map counts the lines, the passes and the circling cars" {
  airport = friday_at(48)
  places = airport.lines.values().flat_map(line => line.places)
  tab = open_paused()
  expect tab.texts(css(".lane-name")) == airport.lines.map(
    (class, line) => "{class.label} · {line.places.size} in line, {line.called_count()} called"
  )
  expect tab.count(css(".car.with-pass")) == places.count(place => place.has_pass)
  expect tab.count(css(".kept.held")) == places.count(place => place.standing == :returning)
  expect tab.texts(css(".crowding .count"))
    == ["{airport.cars.count((_, car) => car.spot == :circling)} circling"]
}
