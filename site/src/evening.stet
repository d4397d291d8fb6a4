// Everything that's left to chance is drawn here, before the evening starts. So two sets of rules
// meet the same flights, riders and drivers, and any difference between them is the rules' doing.
import random { Rng }
import ./clock { hour, minute }
import ./flights { Flight }
import ./vehicles { Class }

// The three chances are percentages: of a delay, of late bags, and of a trip to somewhere nearby.
pub table Scenario | label: Str         | flights: Int | delays: Int | late_bags: Int | nearby: Int {
  friday           | "Friday rush"      | 28           | 15          | 20             | 24
  storm            | "Thunderstorms"    | 28           | 70          | 55             | 24
  convention       | "Hotel convention" | 32           | 10          | 15             | 45
  quiet            | "Quiet Tuesday"    | 16           | 10          | 10             | 24
}

pub data Rider { requests: Int, class: Class, miles: Int, flight: Int }
pub data Visitor { name: Text, arrives: Int, class: Class, heeds_advice: Bool }
pub data Driver { name: Text, class: Class, heeds_advice: Bool }

// Each list is in order of time. The visitors are the drivers who turn up by themselves.
pub data Evening {
  scenario: Scenario = :friday,
  flights: List<Flight> = [],
  riders: List<Rider> = [],
  visitors: List<Visitor> = [],
}

// A trip is either nearby or far, and within its range each length is as likely as the next.
const shortest_miles = 2
pub const nearby_miles = 5
const longest_miles = 26

// Flights are scheduled in banks round these minutes, which is what makes the crowds.
const banks = [28, 120, 220, 316]
const last_landing = 345 * minute

const drivers_at_opening = 58
const later_drivers = 430
const last_arrival = 6 * hour

const airlines = ["KS", "NW", "TR", "PA", "BL"]

const origins = [
  "Denver", "Chicago", "Atlanta", "Seattle", "Boston", "Dallas", "Miami", "Phoenix", "Toronto",
  "Newark", "Austin", "Detroit", "Orlando", "Portland", "Nashville", "San Diego", "Cancún",
]

const first_names = [
  "Amara", "Ben", "Carlos", "Dawit", "Elena", "Farid", "Grace", "Hassan", "Imani", "Jorge", "Kiran",
  "Lucia", "Minh", "Nadia", "Omar", "Priya", "Quinn", "Rosa", "Samir", "Tenzin", "Uma", "Victor",
  "Wei", "Ximena", "Yusuf", "Zoe", "Marta", "Andre", "Joy",
]

const initials = "ABCDFGHJKLMNOPRST"

pub fn Evening.new(scenario: Scenario, seed: Int) -> Evening {
  var rng = random.new(seed)
  schedule = List
    .filled_by(scenario.flights, i => draw_flight(edit rng, scenario, i))
    .sorted_by(flight => flight.due)

  var riders = List<Rider>()
  for number, flight in schedule {
    for _ in 0..flight.passengers {
      if not happens(edit rng, flights.riding_percent) { continue }
      riders.push(Rider {
        requests: draw_request(edit rng, flight),
        class: draw_class(edit rng),
        miles: draw_miles(edit rng, scenario),
        flight: number,
      })
    }
  }

  visitors = List.filled_by(drivers_at_opening + later_drivers, i => draw_visitor(edit rng, i))
  Evening {
    scenario,
    flights: schedule,
    riders: riders.sorted_by(rider => rider.requests),
    visitors: visitors.sorted_by(visitor => visitor.arrives),
  }
}

// A visitor's id is their position among the visitors. Every later id is that of a driver in town,
// who comes only when asked. Those take the classes in turn, and four in five heed advice.
pub fn Evening.driver(self, id: Int) -> Driver {
  if @visitors.get(id) is some(visitor) {
    return Driver { name: visitor.name, class: visitor.class, heeds_advice: visitor.heeds_advice }
  }

  Driver { name: name_for(id), class: Class.all[id % Class.all.size], heeds_advice: id % 5 != 0 }
}

// The mean length of a trip, to the nearest mile.
pub fn Scenario.typical_miles(self) -> Int {
  nearby = @nearby * (shortest_miles + nearby_miles)
  far = (100 - @nearby) * (nearby_miles + 1 + longest_miles)
  (nearby + far + 100) / 200
}

// The percentage of trips that are no longer than `miles`.
pub fn Scenario.percent_within(self, miles: Int) -> Int {
  part_of(@nearby, miles, shortest_miles, nearby_miles)
    + part_of(100 - @nearby, miles, nearby_miles + 1, longest_miles)
}

fn part_of(percent: Int, miles: Int, from: Int, to: Int) -> Int {
  lengths = to - from + 1
  percent * (miles - from + 1).clamp(0, lengths) / lengths
}

fn happens(edit rng: Rng, percent: Int) -> Bool { rng.below(100) < percent }

fn draw_flight(edit rng: Rng, scenario: Scenario, number: Int) -> Flight {
  due = (banks[number % banks.size] + rng.between(-26, 26)) * minute
  delay = if happens(edit rng, scenario.delays) { rng.between(10, 55) * minute } else { 0 }
  bag_delay = if happens(edit rng, scenario.late_bags) { rng.between(8, 22) * minute } else { 0 }

  // A late flight's delay is cut short, so that its riders are home before the lot closes.
  lands = due + min(delay, (last_landing - due) / minute / 2 * minute)
  Flight {
    code: "{airlines[rng.below(airlines.size)]} {100 + number * 25 + rng.below(25)}",
    origin: origins[rng.below(origins.size)],
    passengers: rng.between(90, 240),
    due,
    lands,
    bags_start: lands + flights.usual_bag_time + bag_delay,
  }
}

fn draw_request(edit rng: Rng, flight: Flight) -> Int {
  has_carry_on = happens(edit rng, flights.carry_on_percent)
  first = if has_carry_on { flight.lands + flights.walk_time } else { flight.bags_start }
  first + rng.below(flights.trickle_time)
}

fn draw_miles(edit rng: Rng, scenario: Scenario) -> Int {
  if happens(edit rng, scenario.nearby) { return rng.between(shortest_miles, nearby_miles) }
  rng.between(nearby_miles + 1, longest_miles)
}

fn draw_class(edit rng: Rng) -> Class {
  Class.all[
    rng.weighted(Class.all.map(class => F64(class.share))) else panic("no class has a share")
  ]
}

fn draw_visitor(edit rng: Rng, number: Int) -> Visitor {
  Visitor {
    name: name_for(number),
    arrives: if number < drivers_at_opening { 0 } else { rng.below(last_arrival) },
    class: draw_class(edit rng),
    heeds_advice: happens(edit rng, 80),
  }
}

// No two numbers have the same name. The two lists' sizes have no common factor, so every pair
// comes up before any does again, and further initials then count how often they all have.
fn name_for(number: Int) -> Text {
  var name = "{first_names[number * 12 % first_names.size]} {initial(number * 5)}"
  var rounds = number / (first_names.size * initials.size)
  while rounds > 0 {
    name.add(initial(rounds))
    rounds /= initials.size
  }

  name
}

fn initial(number: Int) -> Text { "{Char(initials[number % initials.size])}." }
