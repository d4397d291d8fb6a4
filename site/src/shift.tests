import ./clock { hour, minute }
import ./evening { Scenario }
import ./helpers { Meddling, meddle }

const eager = Rules { call_ahead_minutes: 20, gives_passes: false }

fn friday(rules: Rules) -> Shift { Shift(Frozen.of(Evening(:friday, 1)), rules) }

test "rewinding gives back the airport as it was, with the orders given until then" {
  var shift = friday(Rules {})
  shift.go_to(hour / 2)
  _ = shift.call(:xl)
  shift.set_rules(eager)
  shift.go_to(hour)
  seen = copy shift.airport
  shift.go_to(2 * hour)
  _ = shift.call(:standard)
  shift.go_to(hour)
  expect shift.airport == seen
}

test "rewinding to the start plays the whole evening under the latest rules" {
  var shift = friday(Rules {}), fresh = friday(eager)
  shift.go_to(hour)
  shift.set_rules(eager)
  shift.go_to(0)
  shift.go_to(3 * hour)
  shift.go_to(2 * hour)
  fresh.go_to(2 * hour)
  expect shift.airport == fresh.airport
}

type Minutes = Int where 0 <= it <= 180

test "rewinding to any minute gives back that minute, with the latest rules" (
  scenario: Scenario,
  meddling: List<Meddling>,
  back_to: Minutes,
) {
  var shift = Shift(Frozen.of(Evening(scenario, 1)), Rules {}), seen = List<Airport>()
  for minutes in 0..=181 {
    shift.go_to(minutes * minute)
    meddle(edit shift, meddling)
    if minutes == back_to { seen.push(shift.airport) }
  }

  rules = copy shift.airport.rules
  shift.go_to(back_to * minute)

  // The latest rules may have a smaller lane, which moves cars on as it would have at the time.
  dispatch.set_rules(edit seen[0], rules)
  expect [shift.airport] == seen
}
