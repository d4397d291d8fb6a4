// The whole airport at one moment. traffic.stet and dispatch.stet move it along.
import ./advice { Advice }
import ./cars { Car }
import ./clock { minute }
import ./evening { Evening, Rider }
import ./fleet { Fleet, cars_with, next_to_serve }
import ./forecast { Forecast }
import ./ledger { Ledger, Sample }
import ./line { Standing }
import ./quotes { Quote }
import ./rules { Rules }
import ./vehicles { Class }

const drive_minutes = vehicles.curb_drive / minute
const lane_minutes = vehicles.lane_drive / minute

pub data Airport {
  evening: Frozen<Evening>,
  rules: Rules,
  forecast: Forecast,
  now: Int = 0,
  fleet: Fleet = Fleet(),
  // Riders who have asked for a car, and haven't been given a driver.
  requests: List<Rider> = [],
  ledger: Ledger = Ledger {},
  // How many of the evening's riders and visitors have appeared.
  riders_seen: Int = 0,
  visitors_seen: Int = 0,
}

pub fn Airport.new(evening: Frozen<Evening>, rules: Rules) -> Airport {
  Airport { evening, rules, forecast: Forecast(evening.flights, 0) }
}

pub fn Airport.requests_for(self, class: Class) -> Int {
  @requests.count(rider => rider.class == class)
}

// The console wants a car forward for each request that it has, and each that it soon expects.
pub fn Airport.cars_wanted(self, class: Class) -> Int {
  @requests_for(class)
    + @forecast.requests_within(@rules.call_ahead_minutes, class, seconds: @now % minute)
}

// The riders who are standing at the curb, whether or not they have a driver yet.
pub fn Airport.waiting_riders(self) -> List<Rider> {
  // Stepping stone for is_sound.
  claim result.size == @requests.size + @fleet.cars.count((_, car) => car.is_picking_up())

  var waiting = copy @requests
  for _, car in @fleet.cars {
    if car.is_picking_up() and car.rider is some(rider) { waiting.push(rider) }
  }

  waiting
}

// A rider who's still waiting counts too, so that stranding people can't improve the figure.
pub fn Airport.mean_rider_wait(self) -> Int? {
  ledger.mean(@ledger.rider_waits + @waiting_riders().map(rider => @now - rider.requests))
}

pub fn Airport.cars_at_terminal(self) -> Int { @fleet.cars.count((_, car) => car.is_at_terminal()) }

// The share of this kind of evening's fares that are short, under the rules in force.
fn Airport.short_percent(self) -> Int { @evening.scenario.percent_within(@rules.short_fare_miles) }

// For each minute from now, how many of the line should have a rider by then, as it looks from a
// place with this standing.
pub fn Airport.turns(
  self,
  class: Class,
  standing: Standing,
  is_past_lane: Bool = false,
) -> List<Int> {
  pass_percent = if @rules.gives_passes and standing == :queued { @short_percent() } else { 0 }
  on_request = @forecast.turns(class, @requests_for(class), pass_percent)

  // A car that's called less than the drive ahead of its rider reaches the curb after them.
  late_by = if standing == :called { 0 } else { max(drive_minutes - @rules.call_ahead_minutes, 0) }

  // The feeder lane holds a car until its rider asks. One that's late anyway goes straight on.
  held_for = if @rules.is_lane_open() and not is_past_lane { lane_minutes } else { 0 }
  (List.filled(max(late_by, held_for), 0) + on_request).first_items(on_request.size)
}

pub fn Airport.quote(self, class: Class, position: Int) -> Quote {
  spec own = @fleet.lines[class].places[position]
  spec own_drive = @fleet.cars[own.driver].time_to_curb(@now)
  spec own_spot = @fleet.cars[own.driver].spot
  spec has_passed = own.standing == :called
    and (own_spot is :from_lane | :at_entrance | :circling | :idling(_)
      or (own_spot == :to_curb and own_drive <= minute))
  spec own_turns = @turns(class, own.standing, is_past_lane: has_passed)
  claim result.ahead.total() == position
  claim if own.standing == :returning { result.meanwhile >= 0 } else { result.meanwhile == 0 }
  claim if result.minutes is some(wait) {
    0 <= wait < own_turns.size
      and own_turns[wait] > result.going_first()
      and wait * minute >= own_drive
  }

  // No shorter wait would do.
  claim every wait in 0..(result.minutes else own_turns.size) {
    own_turns[wait] <= result.going_first() or wait * minute < own_drive
  }

  place = @fleet.lines[class].places[position]
  soonest = @fleet.cars[place.driver].time_to_curb(@now).ceil_div(minute)
  missed = if place.standing == :returning { @turns_missed(class, position) } else { 0 }

  // A driver who's at the curb with a short fare has to pass the lane again for their next.
  is_past_lane = place.standing == :called and @fleet.cars[place.driver].is_past_lane(@now)
  turns = @turns(class, place.standing, is_past_lane: is_past_lane)
  quotes.quote(@fleet.lines[class], position, turns, soonest, missed: missed)
}

// The line doesn't stop for a driver who's out on a short fare. When one is back, the cars that
// were called meanwhile go first, and so does each older pass that was away for those calls too.
fn Airport.turns_missed(self, class: Class, position: Int) -> Int {
  back_in = @fleet.lines[class].places[..position + 1]
    .filter(place => place.standing == :returning)
    .map(place => @fleet.cars[place.driver].time_to_curb(@now).ceil_div(minute) - drive_minutes)
  (older, own) = (back_in[..back_in.size - 1], back_in[back_in.size - 1])

  var missed = 0
  for minutes in back_in {
    if minutes > own { continue }
    called =
      @requests_for(class) + @forecast.requests_within(minutes + @rules.call_ahead_minutes, class)
    missed = max(missed, called + older.count(other => other >= minutes))
  }

  missed
}

// The fare that a driver is on is paid for already, so only the wait after it counts.
pub fn Airport.advise(self, car: Car, quote: Quote) -> Advice {
  // On average a fare pays the typical one, and the top-up as often as fares are short.
  spec miles = @evening.scenario.typical_miles()
  claim result.fare_cents == car.class.fare_cents(miles)
  claim result.top_up_cents
    == @rules.top_up_dollars * @evening.scenario.percent_within(@rules.short_fare_miles)

  spec pay_cents = result.fare_cents + result.top_up_cents
  spec trip = vehicles.trip_time(miles).ceil_div(minute)
  spec on_fare = car.time_to_drop_off(@now)
  claim if quote.minutes is some(wait) {
    result.hourly_cents == pay_cents * 60 / (wait - on_fare / minute + trip)
  }

  // Nobody is told to give up a wait that pays at least what the town does.
  claim if quote.minutes is some(wait) and 0 <= on_fare <= wait * minute {
    result.verdict != :leave or pay_cents * 60 < car.class.town_cents * (wait + trip)
  }

  unpaid_wait = quote.minutes.map(wait => wait - car.time_to_drop_off(@now) / minute)

  // Dollars times a percentage are cents.
  top_up_cents = @rules.top_up_dollars * @short_percent()
  advice.advise(car.class, unpaid_wait, @evening.scenario.typical_miles(), top_up_cents)
}

// Scores the quote that a driver was given on joining the line, unless that's been done.
pub fn Airport.settle_quote(edit self, driver: Int) {
  // Stepping stones for dispatch.assign_riders, which settles quotes as it hands out riders.
  claim @requests == old @requests
  claim every class: Class {
    next_to_serve(@fleet, class) == next_to_serve(old @fleet, class)
  }

  claim every rider: Rider { cars_with(@fleet, rider) == cars_with(old @fleet, rider) }

  promised = @fleet.cars[driver].promised else return
  @ledger.quote_errors.push(@now - promised)
  @fleet.set_promise(driver, none)
}

// The driver goes to work in town, and any time since their last fare was unpaid.
pub fn Airport.depart(edit self, driver: Int) {
  car = @fleet.remove(driver)
  @ledger.departed.add(driver)
  @ledger.record_work(0, @now - car.unpaid_since, @ledger.drew_nearby.get(driver) == true)
}

// The drivers who have come and gone, and never had a fare.
pub fn Airport.left_without_fare(self) -> Int {
  @ledger.departed.count(
    driver => not @fleet.cars.has(driver) and not @ledger.drew_nearby.has(driver)
  )
}

// A new pass goes ahead of the queue alone, so nobody else's quote depends on whether they're
// given.
pub proof fn new_passes_delay_only_the_queue(airport: Airport, class: Class, standing: Standing) {
  spec strict = Airport { ..airport, rules: Rules { ..airport.rules, gives_passes: false } }
  claim standing == :queued or airport.turns(class, standing) == strict.turns(class, standing)
}

// An open lane puts each turn back by one minute for a driver who has yet to pass it, unless
// calling late has done so already.
pub proof fn lane_adds_one_minute(
  airport: Airport,
  class: Class,
  standing: Standing,
  is_past: Bool,
) {
  spec closed = Airport { ..airport, rules: Rules { ..airport.rules, lane_places: 0 } }
  spec without = closed.turns(class, standing)
  spec turns = airport.turns(class, standing, is_past_lane: is_past)
  spec is_late = standing != :called and airport.rules.call_ahead_minutes < 10
  claim turns.size == without.size
  claim every wait in 0..turns.size {
    turns[wait]
      == if airport.rules.lane_places == 0 or is_past or is_late {
        without[wait]
      } else if wait == 0 {
        0
      } else {
        without[wait - 1]
      }
  }
}
