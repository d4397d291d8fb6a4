// The requests that the console expects, from what it knows of the flights.
import ./clock { minute }
import ./flights { Flight }
import ./vehicles { Class }

// Requests are counted in thousandths, so that a minute can have part of one.
pub const one_request = 1000

// Nobody is quoted a longer wait than this.
pub const horizon_minutes = 180

// About how long it takes to drive a short fare, return to the lot and be called to the curb again.
const pass_round_trip_minutes = 32

// `by_minute` covers the whole evening, and `made_in` is the minute in which it was made.
pub data Forecast { made_in: Int, by_minute: List<Int> }

pub fn Forecast.new(schedule: [Flight], now: Int) -> Forecast {
  var by_minute = List.filled(clock.closing / minute, 0)
  for flight in schedule {
    known = flight.as_known_at(now)
    requests = known.passengers * one_request * flights.riding_percent / 100
    with_carry_on = requests * flights.carry_on_percent / 100
    add_trickle(edit by_minute, known.lands + flights.walk_time, with_carry_on)
    add_trickle(edit by_minute, known.bags_start, requests - with_carry_on)
  }

  Forecast { made_in: now / minute, by_minute }
}

fn add_trickle(edit by_minute: List<Int>, start: Int, requests: Int) {
  first = start / minute
  minutes = flights.trickle_time / minute
  for at in first..min(first + minutes, by_minute.size) { by_minute[at] += requests / minutes }
}

// The requests expected for one class over the coming minutes, to the nearest one. The window
// slides with the `seconds` since the forecast was made, so that cars aren't called in clumps.
pub fn Forecast.requests_within(self, minutes: Int, class: Class, seconds: Int = 0) -> Int {
  this_window = @total_from(@made_in, minutes)
  next_window = @total_from(@made_in + 1, minutes)
  expected = this_window + (next_window - this_window) * seconds / minute
  nearest_whole(expected * class.share / 100)
}

pub fn Forecast.total_from(self, first: Int, minutes: Int) -> Int {
  @by_minute[min(first, @by_minute.size)..].first_items(minutes).sum()
}

// For each minute from now, how many of the drivers who are now in line should have a rider by
// then. That's fewer than the requests, since some will go to passes that have yet to be earned.
pub fn Forecast.turns(self, class: Class, riders_waiting: Int, pass_percent: Int) -> List<Int> {
  var totals: List<Int> = [riders_waiting * one_request]
  end = min(@made_in + horizon_minutes, @by_minute.size)
  for at, requests in @by_minute[@made_in..end] {
    totals.push(totals[at] + requests * class.share / 100)
  }

  List.filled_by(totals.size, at => {
    back_by_then = if at < pass_round_trip_minutes {
      0
    } else {
      totals[at - pass_round_trip_minutes]
    }

    nearest_whole(totals[at] - back_by_then * pass_percent / 100)
  })
}

fn nearest_whole(thousandths: Int) -> Int { (thousandths + one_request / 2) / one_request }
