import test_tabs { BrowserTab, css }
import ../helpers/evenings { at, friday, shift_on }
import ../helpers/page { open_on_phone, open_paused, open_with_lane }
import ../helpers/playing { each_step }
import ../roster
import ../rules { Rules }

with test_tabs

fn center(tab: BrowserTab, driver: Int) -> (F64, F64) {
  style =
    tab.attribute(css(".placed:has([data-driver='{driver}'])"), "style") else panic("no such car")
  numbers = style.cut(')').0.split(',').list().filter_map(part => part.trim().to_float())
  (numbers[numbers.size - 2], numbers[numbers.size - 1])
}

test "each car is drawn where it is, and no two share a stall or a space" {
  tab = open_paused()
  var parked = Set<Text>()
  for driver, car in friday(at(4, 48)).airport.fleet.cars {
    if car.spot is :on_trip | :returning | :to_lot { continue }
    (x, y) = center(tab, driver)
    expect match car.spot {
      :lot => x > 750.0 and layout.stalls_top(car.class) < y < 350.0
      :to_curb => 469.0 < x < 750.0
      // Cars drive 5.5 to either side of the middle of the road.
      :circling => x <= 515.5 and y >= 330.5
      :at_entrance => 450.0 < x < 590.0 and 292.0 < y < 324.0
      else => y == 307.0
    }

    if car.spot is :to_curb | :circling { continue }
    expect not parked.has("{x} {y}")
    parked.add("{x} {y}")
  }
}

test "the map counts the lines, the passes and the circling cars" {
  airport = friday(at(4, 48)).airport
  places = airport.fleet.lines.values().flat_map(line => line.places)
  tab = open_paused()
  expect tab.texts(css(".line-name")) == airport.fleet.lines.map(
    (class, line) => "{class.label} · {line.places.size} in line, {line.called_count()} called"
  )
  expect tab.count(css(".car.with-pass")) == places.count(place => place.has_pass)
  expect tab.count(css(".kept.held")) == places.count(place => place.standing == :returning)
  expect tab.texts(css(".crowding .count"))
    == ["{airport.fleet.cars.count((_, car) => car.spot == :circling)} circling"]
}

test "the terminal shows the flights that have landed, and their riders inside and out" {
  airport = friday(at(4, 48)).airport
  (schedule, now) = (airport.evening.flights, airport.now)
  at_belts = schedule.filter(flight => flight.lands <= now < flight.bags_start + 720)
  inside =
    airport.evening.riders.count(rider => schedule[rider.flight].lands <= now < rider.requests)
  tab = open_paused()
  expect tab.texts(css(".claim .code")).sorted() == at_belts.map(flight => flight.code).sorted()
  expect tab.count(css(".passenger")) == inside and inside > 0
  expect tab.count(css(".rider")) == airport.waiting_riders().size
  expect tab.count(css(".plane")) == schedule.count(flight => 16 * 60 < flight.lands <= 50 * 60)
}

test "each stall is colored by its driver's outlook" {
  airport = friday(at(4, 48)).airport
  waiting = Class.all
    .flat_map(class => roster.entries(airport, class))
    .filter(entry => entry.status is :parked | :returning | :sent_back)
  tab = open_paused()
  expect tab.count(css(".kept.verdict-leave")) > 0
  for verdict in Verdict.all {
    expect tab.count(css(".kept.verdict-{verdict.name}"))
      == waiting.count(entry => entry.advice.verdict == verdict)
  }
}

test "cars that wait at the entrance are on the map, and count as at the terminal" {
  set_time_limit(120s)
  var shift = shift_on(:convention, 8, rules: Rules { call_ahead_minutes: 15 })
  shift.go_to(at(6, 28))
  waiting = shift.airport.fleet.cars.values()
    .filter(car => car.spot == :at_entrance)
    .sorted_by(car => car.rider?.requests else 0)

  tab = open_paused()
  tab.type("Evening", "Hotel convention")
  for _ in 0..7 { tab.click("New flights") }
  tab.type("Call ahead by", "15")
  tab.type("Time", "0")
  tab.type("Time", "148")
  expect waiting.map(car => center(tab, car.driver))
    == [(460.0, 301.0), (460.0, 315.0), (484.0, 301.0)]
  expect tab.texts(css(".crowding .count")) == ["9 circling, 3 at the entrance"]
  expect tab.is_visible("{6 + 9 + 3} cars for 6 spaces now")
}

test "the feeder lane shows how full it is, with each car in a place of its own" {
  airport = friday(at(4, 48), rules: Rules { lane_places: 16 }).airport
  held = airport.fleet.cars.values().filter(car => car.spot == :in_lane)
  tab = open_with_lane(16, 48)
  expect held.size > 2 and tab.texts(css(".feeder .count")) == ["{held.size} of 16"]
  expect tab.count(css(".feeder .space")) == 16
  centers = held.map(car => center(tab, car.driver))
  expect centers.all(((x, y)) => 529.0 < x < 733.0 and 353.0 < y < 395.0)
  expect Set.of(centers.map(((x, y)) => "{x} {y}")).size == held.size

  // The clock is still stopped.
  tab.type("Places in the feeder lane", "2")
  expect tab.texts(css(".feeder .count")) == ["2 of 2"]
  tab.type("Places in the feeder lane", "0")
  expect tab.texts(css(".feeder .count")) == ["Closed"] and tab.count(css(".feeder .space")) == 0
}

test "a car that's sent back from the lane doesn't go by the terminal" {
  var shift = friday(0, rules: Rules { lane_places: 16 }), seen = 0
  each_step(edit shift, [], until: at(6, 0), (_, airport) => {
    rosters = Map.of(Class.all, class => (class, roster.entries(airport, class)))
    for marker in layout.markers(airport, rosters) {
      if airport.fleet.cars[marker.driver].spot != :to_lot { continue }
      expect marker.pose.x > 700.0
      seen += 1
    }
  })

  expect seen > 0
}

test "a tap picks a car" {
  airport = friday(at(4, 48)).airport
  driver =
    airport.fleet.cars.values().first_where(car => car.space() == 0)?.driver else panic("no car")
  tab = open_on_phone()
  tab.tap(css("[data-driver='{driver}']"))
  expect tab.has_text(css(".callout"), airport.evening.driver(driver).name)
}
