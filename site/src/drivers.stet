// Who an evening's drivers are, and what their ids mean. The first ids are the visitors', in the
// order that they turn up. Every later id is that of a driver who comes from town only when asked.
part of evening

pub data Driver { name: Text, class: Class, heeds_advice: Bool }

// A driver who turns up by themselves.
pub data Visitor { driver: Driver, arrives: Int }

const drivers_at_opening = 58
const later_drivers = 430
const last_arrival = 6 * hour

// One driver in this many ignores advice: by chance among the visitors, and in turn among the rest.
const ignoring_one_in = 5

const first_names = [
  "Amara", "Ben", "Carlos", "Dawit", "Elena", "Farid", "Grace", "Hassan", "Imani", "Jorge", "Kiran",
  "Lucia", "Minh", "Nadia", "Omar", "Priya", "Quinn", "Rosa", "Samir", "Tenzin", "Uma", "Victor",
  "Wei", "Ximena", "Yusuf", "Zoe", "Marta", "Andre", "Joy",
]

const initials = "ABCDFGHJKLMNOPRST"

pub fn Evening.driver(self, id: Int) -> Driver {
  if @visitors.get(id) is some(visitor) { return visitor.driver }
  class = Class.all[id % Class.all.size]
  Driver { name: name_for(id), class, heeds_advice: id % ignoring_one_in != 0 }
}

// The id of the next visitor, if it's time for them to turn up.
pub fn Evening.visitor_due(self, visitors_seen: Int, now: Int) -> Int? {
  if (try @visitors.get(visitors_seen)).arrives <= now { visitors_seen } else { none }
}

// The id of a driver of this class who's in town, and so isn't among the airport's `cars`.
pub fn Evening.driver_to_ask(self, class: Class, visitors_seen: Int, cars: Map<Int, Car>) -> Int {
  // Stepping stone for simulation.step, where each driver comes with a car of their own class.
  claim @driver(result).class == class

  // Those who've been and gone are asked first, in the order that they first came. A visitor who
  // has yet to turn up is never asked, so that they keep their time.
  for id, visitor in @visitors[..visitors_seen] {
    if not cars.has(id) and visitor.driver.class == class { return id }
  }

  // This ends, since the later ids take the classes in turn, and only so many of them are here.
  var id = copy @visitors.size
  while cars.has(id) or @driver(id).class != class { id += 1 }
  id
}

fn draw_visitors(edit rng: Rng) -> List<Visitor> {
  List
    .filled_by(drivers_at_opening + later_drivers, number => draw_visitor(edit rng, number))
    .sorted_by(visitor => visitor.arrives)
}

fn draw_visitor(edit rng: Rng, number: Int) -> Visitor {
  arrives = if number < drivers_at_opening { 0 } else { rng.below(last_arrival) }
  driver = Driver {
    name: name_for(number),
    class: draw_class(edit rng),
    heeds_advice: happens(edit rng, 100 - 100 / ignoring_one_in),
  }

  Visitor { driver, arrives }
}

// No two numbers have the same name. The two lists' sizes have no common factor, so every pair
// comes up before any does again, and further initials then count how often they all have.
fn name_for(number: Int) -> Text {
  var name = "{first_names[number * 12 % first_names.size]} {initial(number * 5)}"
  var rounds = number / (first_names.size * initials.size)
  while rounds > 0 {
    name.add(initial(rounds))
    rounds /= initials.size
  }

  name
}

fn initial(number: Int) -> Text { "{Char(initials[number % initials.size])}." }
