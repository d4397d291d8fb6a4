// A flight, and how its passengers make their way to the curb.
import ./clock { minute }

pub const riding_percent = 10
pub const carry_on_percent = 40

// The first passenger reaches baggage claim this long after landing, and the rest trickle after.
pub const walk_time = 7 * minute
pub const trickle_time = 12 * minute
pub const usual_bag_time = 18 * minute

// The airline announces a delay this long before the flight was due.
const delay_notice = 40 * minute

pub data Flight { code: Text, origin: Text, passengers: Int, due: Int, lands: Int, bags_start: Int }

pub table Stage | label: Str {
  on_time       | "On time"
  delayed       | "Delayed"
  landed        | "Landed"
  bags_late     | "Bags late"
  bags_out      | "Bags out"
  cleared       | "Cleared"
}

// The console can't see the future. It learns of a delay when that's announced, and of late bags
// only when they fail to appear, after which it expects them at any moment.
pub fn Flight.as_known_at(self, now: Int) -> Flight {
  // A flight that keeps to its schedule is never expected to be late.
  claim if @lands == @due and @bags_start == @lands + usual_bag_time { result == self }

  // Bags are expected at the usual time until that has passed, and never at a time that's gone by.
  claim if now < @bags_start {
    result.bags_start > now
      and (now >= result.lands + usual_bag_time
        or result.bags_start == result.lands + usual_bag_time)
  }

  lands = if now >= @due - delay_notice { @lands } else { @due }
  bags_start = if now >= @bags_start {
    @bags_start
  } else if now < lands + usual_bag_time {
    lands + usual_bag_time
  } else {
    now + 5 * minute
  }

  Flight { ..self, lands, bags_start }
}

pub fn Flight.stage_at(self, now: Int) -> Stage {
  if now >= @bags_start + trickle_time { return :cleared }
  if now >= @bags_start { return :bags_out }
  if now >= @lands + usual_bag_time { return :bags_late }
  if now >= @lands { return :landed }
  if @as_known_at(now).lands > @due { :delayed } else { :on_time }
}

// A delay that's yet to be announced, or bags that are yet to come, could turn out any other way,
// and the console would know no different.
pub proof fn future_is_unknown(flight: Flight, now: Int, lands: Int, bags_start: Int) {
  require lands == flight.lands or now < flight.due - delay_notice
  require bags_start == flight.bags_start or now < min(bags_start, flight.bags_start)
  claim Flight { ..flight, lands, bags_start }.as_known_at(now) == flight.as_known_at(now)
}
