// Playing through an evening a step at a time, while a manager meddles with it.
import ../airport { Airport }
import ../clock { closing, minute, tick }
import ../rules { LanePlaces, Rules }
import ../shift { Shift }
import ../vehicles { Class }

// What a manager can do while the evening plays.
pub type Meddling = wait | set_rules(Rules) | resize_lane(LanePlaces) | call(Class, CallCount)
pub type CallCount = Int where 1 <= it <= 5

// This calls each class by hand, and takes each rule to both of its ends.
pub const restless: List<Meddling> = [
  :call(:standard, 5),
  :set_rules(Rules { short_fare_miles: 12, call_ahead_minutes: 20, send_back_minutes: 1 }),
  :call(:xl, 3),
  :set_rules(Rules { gives_passes: false, call_ahead_minutes: 0, sends_advice: false }),
  :call(:premium, 3),
  :set_rules(Rules { repeats_passes: false, top_up_dollars: 20, send_back_minutes: 1 }),
  :set_rules(Rules { short_fare_miles: 0, send_back_minutes: 15 }),
]

const usual_pause = 7 * minute

// Shows `check` the airport before and after each step, each call by hand and each change of rules.
// The manager does the next thing in her list after each `pause`, and starts again when it runs
// out, so that even a short list lasts all evening.
pub fn each_change(
  edit shift: Shift,
  meddling: [Meddling],
  check: fn(Airport, Airport),
  pause: Int = usual_pause,
  until: Int = closing,
) {
  loop {
    now = copy shift.airport.now
    if not meddling.is_empty() and now % pause == 0 {
      meddle(edit shift, meddling[now / pause % meddling.size], check)
    }

    if now >= until { return }
    before = copy shift.airport
    shift.go_to(now + tick)
    check(before, shift.airport)
  }
}

// The same, but `check` sees only the steps.
pub fn each_step(
  edit shift: Shift,
  meddling: [Meddling],
  check: fn(Airport, Airport),
  until: Int = closing,
) {
  each_change(
    edit shift,
    meddling,
    (before, after) => if is_step(before, after) { check(before, after) },
    until: until,
  )
}

// Only a step moves the clock.
pub fn is_step(before: Airport, after: Airport) -> Bool { after.now > before.now }

fn meddle(edit shift: Shift, meddling: Meddling, check: fn(Airport, Airport)) {
  times = if meddling is :call(_, count) { count } else { 1 }
  for _ in 0..times {
    before = copy shift.airport
    match meddling {
      :wait => return
      :set_rules(rules) => shift.set_rules(rules)
      :resize_lane(lane_places) => shift.set_rules(Rules { ..before.rules, lane_places })
      :call(class, _) => _ = shift.call(class)
    }

    check(before, shift.airport)
  }
}
