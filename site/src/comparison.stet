// Plays one evening under several sets of rules, to see what each would do.
import json { Json }
import ./airport { Airport }
import ./clock
import ./evening { Evening }
import ./metrics { Outcome }
import ./rules { Rules }
import ./simulation

pub data Plan { key name: Text, rules: Rules }
pub Plan is Json

pub const presets: List<Plan> = [
  Plan { name: "House rules", rules: Rules {} },
  Plan {
    name: "No console",
    rules: Rules { gives_passes: false, call_ahead_minutes: 0, sends_advice: false },
  },
  Plan { name: "Strict order", rules: Rules { gives_passes: false } },
  Plan { name: "Cash, not passes", rules: Rules { gives_passes: false, top_up_dollars: 8 } },
  Plan { name: "Generous passes", rules: Rules { short_fare_miles: 10 } },
  Plan { name: "Clear curb", rules: Rules { call_ahead_minutes: 7, send_back_minutes: 1 } },
  Plan { name: "Feeder lane", rules: Rules { lane_places: 8 } },
]

// How many cars, or riders, there were at each step, and at most.
pub data Crowd { by_step: List<Int>, peak: Int }

pub data Trial { plan: Plan, outcome: Outcome, cars: Crowd, riders: Crowd }

pub fn Trial.new(evening: Frozen<Evening>, plan: Plan) -> Trial {
  var airport = Airport(evening, plan.rules)
  simulation.run_until(edit airport, clock.closing)
  books = airport.ledger
  Trial {
    plan,
    outcome: Outcome(airport),
    cars: Crowd { by_step: books.samples.map(sample => sample.cars), peak: books.peak_cars() },
    riders: Crowd {
      by_step: books.samples.map(sample => sample.riders),
      peak: books.peak_riders(),
    },
  }
}

// Lists how a set of rules differs from the house rules.
pub fn describe(rules: Rules) -> Text {
  house = Rules {}
  var changes = List<Text>()
  if rules.short_fare_miles != house.short_fare_miles {
    changes.push("short is {rules.short_fare_miles} mi")
  }

  if not rules.gives_passes { changes.push("no passes") }
  if rules.gives_passes and not rules.repeats_passes { changes.push("no repeat passes") }
  if rules.top_up_dollars > 0 { changes.push("${rules.top_up_dollars} top-up") }
  if not rules.sends_advice { changes.push("no advice") }
  if rules.call_ahead_minutes != house.call_ahead_minutes {
    changes.push("call {rules.call_ahead_minutes} min ahead")
  }

  if rules.send_back_minutes != house.send_back_minutes {
    changes.push("back after {rules.send_back_minutes} min")
  }

  if rules.is_lane_open() {
    changes.push("{rules.lane_places.with_noun("place", "places")} in the feeder lane")
  }

  if changes.is_empty() { "as the console starts" } else { changes.join(", ") }
}
