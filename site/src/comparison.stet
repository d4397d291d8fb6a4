// Plays one evening under several sets of rules, to see what each would do.
import fields
import json { Json }
import ./airport { Airport }
import ./clock
import ./evening { Evening }
import ./ledger { Sample }
import ./rules { Rules }
import ./simulation
import ./wording

pub data Plan { key name: Text, rules: Rules }
pub Plan is Json

pub const presets: List<Plan> = [
  Plan { name: "House rules", rules: Rules {} },
  Plan {
    name: "No console",
    rules: Rules { gives_passes: false, call_ahead_minutes: 0, sends_advice: false },
  },
  Plan { name: "Strict order", rules: Rules { gives_passes: false } },
  Plan { name: "Cash, not passes", rules: Rules { gives_passes: false, top_up_dollars: 8 } },
  Plan { name: "Generous passes", rules: Rules { short_fare_miles: 10 } },
  Plan { name: "Clear curb", rules: Rules { call_ahead_minutes: 7, send_back_minutes: 1 } },
  Plan { name: "Feeder lane", rules: Rules { lane_places: 8 } },
]

// Waits are in seconds, overflow is in minutes, and money is in cents.
pub data Outcome {
  rider_wait: Int?,
  overflow: Int,
  driver_wait: Int?,
  hourly: Int?,
  unlucky_hourly: Int?,
  top_ups: Int,
}

pub Outcome is fields.Fields

pub data Trial { plan: Plan, outcome: Outcome, samples: List<Sample> }

pub fn Trial.new(evening: Frozen<Evening>, plan: Plan) -> Trial {
  var airport = Airport(evening, plan.rules)
  simulation.run_until(edit airport, clock.closing)
  books = airport.ledger
  outcome = Outcome {
    rider_wait: airport.mean_rider_wait(),
    overflow: books.overflow_minutes(),
    driver_wait: ledger.mean(books.driver_waits),
    hourly: books.everyone.hourly_cents(),
    unlucky_hourly: books.unlucky.hourly_cents(),
    top_ups: books.top_up_cents,
  }

  Trial { plan, outcome, samples: books.samples }
}

// Each is named after its field in Outcome.
pub table Metric | label: Str         | more_is_better: Bool {
  rider_wait     | "Rider wait"       | false
  overflow       | "Curb overflow"    | false
  driver_wait    | "Driver wait"      | false
  hourly         | "Hourly pay"       | true
  unlucky_hourly | "After short fare" | true
  top_ups        | "Top-ups"          | false
}

pub fn Metric.of(self, outcome: Outcome) -> Int? {
  match self {
    :rider_wait => outcome.rider_wait
    :overflow => outcome.overflow
    :driver_wait => outcome.driver_wait
    :hourly => outcome.hourly
    :unlucky_hourly => outcome.unlucky_hourly
    :top_ups => outcome.top_ups
  }
}

pub fn Metric.write(self, amount: Int?) -> Text {
  match self {
    :rider_wait | :driver_wait => wording.minutes(amount)
    :overflow => "{amount else 0} min"
    :hourly | :unlucky_hourly | :top_ups => wording.dollars(amount)
  }
}

pub type Trend = better | worse | same

// Says how one outcome differs from another. A difference that's too small to show is none at all.
pub fn Metric.compare(self, ours: Outcome, theirs: Outcome) -> (Trend, Text) {
  (some(our_amount), some(their_amount)) = (@of(ours), @of(theirs)) else return (:same, "")
  gap = @write((our_amount - their_amount).abs())
  if gap == @write(0) { return (:same, "The same") }
  is_more = our_amount > their_amount
  trend: Trend = if is_more == @more_is_better { :better } else { :worse }
  (trend, if is_more { "{gap} more" } else { "{gap} less" })
}

// Lists how a set of rules differs from the house rules.
pub fn describe(rules: Rules) -> Text {
  house = Rules {}
  var changes = List<Text>()
  if rules.short_fare_miles != house.short_fare_miles {
    changes.push("short is {rules.short_fare_miles} mi")
  }

  if not rules.gives_passes { changes.push("no passes") }
  if rules.gives_passes and not rules.repeats_passes { changes.push("no repeat passes") }
  if rules.top_up_dollars > 0 { changes.push("${rules.top_up_dollars} top-up") }
  if not rules.sends_advice { changes.push("no advice") }
  if rules.call_ahead_minutes != house.call_ahead_minutes {
    changes.push("call {rules.call_ahead_minutes} min ahead")
  }

  if rules.send_back_minutes != house.send_back_minutes {
    changes.push("back after {rules.send_back_minutes} min")
  }

  if rules.is_lane_open() {
    changes.push("{rules.lane_places.with_noun("place", "places")} in the feeder lane")
  }

  if changes.is_empty() { "as the console starts" } else { changes.join(", ") }
}
