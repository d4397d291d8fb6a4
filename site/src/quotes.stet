// The wait that's quoted for a place in line.
import ./line { Line, Place, is_entitled_before }

// The drivers who go first, by their reason.
pub data Ahead { forward: Int = 0, with_pass: Int = 0, returning: Int = 0, queued: Int = 0 }

pub fn Ahead.total(self) -> Int { @forward + @with_pass + @returning + @queued }

// `minutes` is the wait for a rider, or none if no rider is in sight for this place. `meanwhile` is
// how many more are expected to be called while this driver is out on a short fare.
pub data Quote { ahead: Ahead, meanwhile: Int = 0, minutes: Int? }

pub fn Quote.going_first(self) -> Int { @ahead.total() + @meanwhile }

// `turns[m]` is how many of the line should have a rider within m minutes, and `soonest` is how
// many minutes this driver needs to reach the curb. `missed` is how many turns will have gone to
// other cars before this one can be called.
pub fn quote(line: Line, position: Int, turns: [Int], soonest: Size, missed: Int = 0) -> Quote {
  require 0 <= position < line.places.size
  spec entitled = line.places.count(other => is_entitled_before(other, line.places[position]))
  claim result.ahead.total() == entitled and entitled == position
  claim is_tally_of(result.ahead, line.places[..position])
  claim result.going_first() == max(entitled, missed)

  // The wait is the shortest that has a rider for each of them, and then one for this driver.
  claim if result.minutes is some(wait) {
    soonest <= wait < turns.size and turns[wait] > max(entitled, missed)
  }

  claim every wait in soonest..(result.minutes else turns.size) {
    turns[wait] <= max(entitled, missed)
  }

  spec place = line.places[position]

  // Everyone in front of this place is entitled to go first.
  prove line.places[..position].count(other => is_entitled_before(other, place)) == position

  // Nobody else is.
  prove line.places[position..].count(other => is_entitled_before(other, place)) == 0
  ahead = count_ahead(line.places[..position])
  meanwhile = max(missed, position) - position
  for wait in soonest..turns.size {
    if turns[wait] > ahead.total() + meanwhile { return Quote { ahead, meanwhile, minutes: wait } }
  }

  Quote { ahead, meanwhile, minutes: none }
}

// From the same turns, nobody is promised a rider sooner than someone who goes first, unless
// they're nearer the curb or miss fewer turns.
pub proof fn no_quote_overtakes(
  line: Line,
  first: Int,
  second: Int,
  turns: [Int],
  near: Size,
  far: Size,
  few: Int,
  many: Int,
) {
  require 0 <= first < second < line.places.size and near <= far and few <= many
  claim if quote(line, second, turns, far, missed: many).minutes is some(later) {
    quote(line, first, turns, near, missed: few).minutes is some(sooner) and sooner <= later
  }
}

spec fn is_tally_of(ahead: Ahead, places: [Place]) -> Bool {
  ahead.forward == places.count(place => place.standing is :called | :sent_back)
    and ahead.with_pass == places.count(place => place.standing == :priority)
    and ahead.returning == places.count(place => place.standing == :returning)
    and ahead.queued == places.count(place => place.standing == :queued)
}

fn count_ahead(places: [Place]) -> Ahead {
  // Stepping stone for quote.
  claim result.total() == places.size and is_tally_of(result, places)

  var ahead = Ahead {}
  for place in places {
    match place.standing {
      :called | :sent_back => ahead.forward += 1
      :priority => ahead.with_pass += 1
      :returning => ahead.returning += 1
      :queued => ahead.queued += 1
    }
  }

  ahead
}
