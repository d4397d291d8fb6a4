import test_tabs { BrowserTab, css, open_blank_tab, open_tab }
import ./airport { Airport }
import ./cars { Spot }
import ./clock { hour, minute }
import ./evening { Evening }
import ./forecast { Forecast }
import ./rules { Rules }
import ./shift { Shift }
import ./simulation
import ./vehicles { Class }

// Opens the page, and stops its clock where it begins, at 4:48.
pub fn open_paused() -> BrowserTab {
  tab = open_tab("/")
  tab.click("Pause")
  tab
}

// The same, on a phone.
pub fn open_on_phone() -> BrowserTab {
  tab = open_blank_tab()
  tab.add_touch_screen()
  tab.resize(390, 800)
  tab.visit("/")
  tab.click("Pause")
  tab
}

// Puts a finger some part of the way along a target, slides it by some pixels, and lifts it.
// Returns whether the page scrolled.
pub fn swipe(tab: BrowserTab, target: Str, along: F64, right: F64 = 0.0, down: F64 = 0.0) -> Bool {
  box = tab.bounding_box(target)
  (x, y) = (box.width * along, box.height / 2.0)
  tab.finger_down(target, x, y)
  top = tab.bounding_box(css("h1")).y
  if right != 0.0 or down != 0.0 { tab.finger_move(target, x + right, y + down) }
  tab.finger_up()
  tab.bounding_box(css("h1")).y != top
}

// Opens the page at some minute of an evening that has had a feeder lane from the start.
pub fn open_with_lane(places: Int, minutes: Int) -> BrowserTab {
  tab = open_paused()
  tab.type("Places in the feeder lane", "{places}")
  tab.type("Time", "0")
  tab.type("Time", "{minutes}")
  tab
}

// The page's first evening, played without the page.
pub fn friday_at(minutes: Int, rules: Rules = Rules {}) -> Airport {
  var airport = Airport(Frozen.of(Evening(:friday, 1)), rules)
  simulation.run_until(edit airport, minutes * minute)
  airport
}

// A time on the evening's clock.
pub fn at(hours: Int, minutes: Int, seconds: Int = 0) -> Int {
  (hours - 4) * hour + minutes * minute + seconds
}

pub fn driver_named(shift: Shift, name: Str) -> Int {
  shift.airport.evening.visitors.find_where(visitor => visitor.name == name) else panic("no driver")
}

pub fn spot_at(edit shift: Shift, time: Int, driver: Int) -> Spot {
  shift.go_to(time)
  shift.airport.fleet.cars[driver].spot
}

// The forecast that the console was really working from, in each minute of an evening.
pub fn forecasts_that_stood(evening: Evening, rules: Rules) -> List<Forecast> {
  var airport = Airport(Frozen.of(evening), rules), stood = List<Forecast>()
  for minutes in 0..=420 {
    simulation.run_until(edit airport, minutes * minute)
    stood.push(airport.forecast)
  }

  stood
}

// What the chart should say in the minute `now`, for each five minutes of the evening.
pub fn as_forecast(stood: [Forecast], now: Int) -> List<Int> {
  List.filled_by(84, bar => {
    (begins, ends) = (bar * 5, bar * 5 + 5)
    stood[if ends <= now { max(begins - 10, 0) } else { now }].by_minute[begins..ends].sum()
  })
}

// What a manager can do while the evening plays.
pub type Drivers = Int where 1 <= it <= 5
pub type Meddling = set_rules(Rules) | call(Class, Drivers)

// Does the next thing in the list every seven minutes, and starts again when it runs out, so that
// even a short list lasts all evening.
pub fn meddle(edit shift: Shift, meddling: [Meddling]) {
  pause = 7 * minute
  if meddling.is_empty() or shift.airport.now % pause != 0 { return }
  match meddling[shift.airport.now / pause % meddling.size] {
    :set_rules(rules) => shift.set_rules(rules)
    :call(class, drivers) => for _ in 0..drivers { _ = shift.call(class) }
  }
}

// This calls each class by hand, and takes each rule to both of its ends.
pub const restless: List<Meddling> = [
  :call(:standard, 5),
  :set_rules(Rules { short_fare_miles: 12, call_ahead_minutes: 20, send_back_minutes: 1 }),
  :call(:xl, 3),
  :set_rules(Rules { gives_passes: false, call_ahead_minutes: 0, sends_advice: false }),
  :call(:premium, 3),
  :set_rules(Rules { repeats_passes: false, top_up_dollars: 20, send_back_minutes: 1 }),
  :set_rules(Rules { short_fare_miles: 0, send_back_minutes: 15 }),
]
