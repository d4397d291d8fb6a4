// Whether a wait is worthwhile. Time that's already been spent doesn't come into it.
import ./clock { hour, minute }
import ./vehicles { Class }

pub table Verdict | label: Str {
  stay            | "Worth waiting"
  close           | "Close call"
  leave           | "Not worth it"
}

// `hourly_cents` is a typical fare and the average top-up, spread over the wait and the trip.
pub data Advice {
  verdict: Verdict,
  fare_cents: Int,
  top_up_cents: Int,
  wait_minutes: Int?,
  trip_minutes: Int,
  hourly_cents: Int,
}

// Waiting has to beat the town by this much to be more than a close call.
const clear_margin_percent = 15

pub fn advise(class: Class, wait_minutes: Int?, typical_miles: Int, top_up_cents: Int) -> Advice {
  // Nobody is told to wait for less than the town pays, or for a rider who isn't coming.
  claim (result.verdict == :leave) == (result.hourly_cents < class.town_cents)
  claim if wait_minutes is none { result.verdict == :leave }

  fare_cents = class.fare_cents(typical_miles)
  trip_minutes = vehicles.trip_time(typical_miles).ceil_div(minute)
  pay_cents = fare_cents + top_up_cents
  hourly_cents =
    wait_minutes.map(wait => pay_cents * (hour / minute) / (wait + trip_minutes)) else 0
  Advice {
    verdict: judge(hourly_cents, class.town_cents),
    fare_cents,
    top_up_cents,
    wait_minutes,
    trip_minutes,
    hourly_cents,
  }
}

fn judge(hourly_cents: Int, town_cents: Int) -> Verdict {
  if hourly_cents < town_cents { return :leave }
  if hourly_cents * 100 < town_cents * (100 + clear_margin_percent) { :close } else { :stay }
}

// Ten miles take 20 minutes and pay $22, which is an hour in town.
expect advise(:standard, 10, 10, 0) == Advice {
  verdict: :stay,
  fare_cents: 2200,
  top_up_cents: 0,
  wait_minutes: 10,
  trip_minutes: 20,
  hourly_cents: 4400,
}

expect [32, 33, 40, 41].map(wait => advise(:standard, wait, 10, 0).verdict)
  == [:stay, :close, :close, :leave]
