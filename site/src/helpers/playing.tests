// Playing through an evening, while a manager meddles with it.
import ../clock { minute }
import ../rules { Rules }
import ../shift { Shift }
import ../vehicles { Class }

// What a manager can do while the evening plays.
pub type Drivers = Int where 1 <= it <= 5
pub type Meddling = set_rules(Rules) | call(Class, Drivers)

// Does the next thing in the list every seven minutes, and starts again when it runs out, so that
// even a short list lasts all evening.
pub fn meddle(edit shift: Shift, meddling: [Meddling]) {
  pause = 7 * minute
  if meddling.is_empty() or shift.airport.now % pause != 0 { return }
  match meddling[shift.airport.now / pause % meddling.size] {
    :set_rules(rules) => shift.set_rules(rules)
    :call(class, drivers) => for _ in 0..drivers { _ = shift.call(class) }
  }
}

// This calls each class by hand, and takes each rule to both of its ends.
pub const restless: List<Meddling> = [
  :call(:standard, 5),
  :set_rules(Rules { short_fare_miles: 12, call_ahead_minutes: 20, send_back_minutes: 1 }),
  :call(:xl, 3),
  :set_rules(Rules { gives_passes: false, call_ahead_minutes: 0, sends_advice: false }),
  :call(:premium, 3),
  :set_rules(Rules { repeats_passes: false, top_up_dollars: 20, send_back_minutes: 1 }),
  :set_rules(Rules { short_fare_miles: 0, send_back_minutes: 15 }),
]
