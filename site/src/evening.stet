// Everything that's left to chance is drawn here, before the evening starts. So two sets of rules
// meet the same flights, riders and drivers, and any difference between them is the rules' doing.
import random { Rng }
import ./cars { Car }
import ./clock { hour, minute }
import ./flights { Flight }
import ./vehicles { Class }

part drivers

// The three chances are percentages: of a delay, of late bags, and of a trip to somewhere nearby.
pub table Scenario | label: Str         | flights: Int | delays: Int | late_bags: Int | nearby: Int {
  friday           | "Friday rush"      | 28           | 15          | 20             | 24
  storm            | "Thunderstorms"    | 28           | 70          | 55             | 24
  convention       | "Hotel convention" | 32           | 10          | 15             | 45
  quiet            | "Quiet Tuesday"    | 16           | 10          | 10             | 24
}

pub data Rider { requests: Int, class: Class, miles: Int, flight: Int }

// Each list is in order of time.
pub data Evening {
  scenario: Scenario = :friday,
  flights: List<Flight> = [],
  riders: List<Rider> = [],
  visitors: List<Visitor> = [],
}

// A trip is either nearby or far, and within its range each length is as likely as the next.
const shortest_miles = 2
pub const nearby_miles = 5
const longest_miles = 26

// Flights are scheduled in banks round these minutes, which is what makes the crowds.
const banks = [28, 120, 220, 316]
const last_landing = 345 * minute

const airlines = ["KS", "NW", "TR", "PA", "BL"]

const origins = [
  "Denver", "Chicago", "Atlanta", "Seattle", "Boston", "Dallas", "Miami", "Phoenix", "Toronto",
  "Newark", "Austin", "Detroit", "Orlando", "Portland", "Nashville", "San Diego", "Cancún",
]

pub fn Evening.new(scenario: Scenario, seed: Int) -> Evening {
  var rng = random.new(seed)
  schedule = List
    .filled_by(scenario.flights, i => draw_flight(edit rng, scenario, i))
    .sorted_by(flight => flight.due)

  var riders = List<Rider>()
  for number, flight in schedule {
    for _ in 0..flight.passengers {
      if not happens(edit rng, flights.riding_percent) { continue }
      riders.push(Rider {
        requests: draw_request(edit rng, flight),
        class: draw_class(edit rng),
        miles: draw_miles(edit rng, scenario),
        flight: number,
      })
    }
  }

  Evening {
    scenario,
    flights: schedule,
    riders: riders.sorted_by(rider => rider.requests),
    visitors: draw_visitors(edit rng),
  }
}

// The mean length of a trip, to the nearest mile.
pub fn Scenario.typical_miles(self) -> Int {
  nearby = @nearby * (shortest_miles + nearby_miles)
  far = (100 - @nearby) * (nearby_miles + 1 + longest_miles)
  (nearby + far + 100) / 200
}

// The percentage of trips that are no longer than `miles`.
pub fn Scenario.percent_within(self, miles: Int) -> Int {
  part_of(@nearby, miles, shortest_miles, nearby_miles)
    + part_of(100 - @nearby, miles, nearby_miles + 1, longest_miles)
}

fn part_of(percent: Int, miles: Int, from: Int, to: Int) -> Int {
  lengths = to - from + 1
  percent * (miles - from + 1).clamp(0, lengths) / lengths
}

fn happens(edit rng: Rng, percent: Int) -> Bool { rng.below(100) < percent }

fn draw_flight(edit rng: Rng, scenario: Scenario, number: Int) -> Flight {
  due = (banks[number % banks.size] + rng.between(-26, 26)) * minute
  delay = if happens(edit rng, scenario.delays) { rng.between(10, 55) * minute } else { 0 }
  bag_delay = if happens(edit rng, scenario.late_bags) { rng.between(8, 22) * minute } else { 0 }

  // A late flight's delay is cut short, so that its riders are home before the lot closes.
  lands = due + min(delay, (last_landing - due) / minute / 2 * minute)
  Flight {
    code: "{airlines[rng.below(airlines.size)]} {100 + number * 25 + rng.below(25)}",
    origin: origins[rng.below(origins.size)],
    passengers: rng.between(90, 240),
    due,
    lands,
    bags_start: lands + flights.usual_bag_time + bag_delay,
  }
}

fn draw_request(edit rng: Rng, flight: Flight) -> Int {
  has_carry_on = happens(edit rng, flights.carry_on_percent)
  first = if has_carry_on { flight.lands + flights.walk_time } else { flight.bags_start }
  first + rng.below(flights.trickle_time)
}

fn draw_miles(edit rng: Rng, scenario: Scenario) -> Int {
  if happens(edit rng, scenario.nearby) { return rng.between(shortest_miles, nearby_miles) }
  rng.between(nearby_miles + 1, longest_miles)
}

fn draw_class(edit rng: Rng) -> Class {
  Class.all[
    rng.weighted(Class.all.map(class => F64(class.share))) else panic("no class has a share")
  ]
}
