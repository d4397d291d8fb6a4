// A line as people see it: each place with its driver, quote and advice.
import ./advice { Advice }
import ./airport { Airport }
import ./cars { Car }
import ./line { Standing, is_entitled_before }
import ./quotes { Quote }
import ./vehicles { Class }

pub table Status | label: Str {
  at_curb        | "At the curb"
  circling       | "Circling"
  called         | "Called forward"
  in_lane        | "In the feeder lane"
  sent_back      | "Sent back, place kept"
  returning      | "Returning"
  parked         | "In the lot"
}

// `place` counts from 1.
pub data Entry {
  key driver: Int,
  name: Text,
  place: Int,
  status: Status,
  has_pass: Bool,
  quote: Quote,
  advice: Advice,
}

pub fn entries(airport: Airport, class: Class) -> List<Entry> {
  spec line = airport.fleet.lines[class].places
  claim result.map(entry => entry.driver) == line.map(place => place.driver)

  // Each driver is shown the quote and advice for their own place, in their own class's line and
  // forecast.
  claim every position, entry in result {
    entry.place == position + 1
      and entry.has_pass == line[position].has_pass
      and entry.quote.ahead.total()
        == line.count(other => is_entitled_before(other, line[position]))
      and entry.quote == airport.quote(class, position)
      and entry.advice == airport.advise(airport.fleet.cars[entry.driver], entry.quote)
  }

  claim every entry in result {
    (entry.advice.verdict == :leave)
      == (entry.quote.minutes is none or entry.advice.hourly_cents < class.town_cents)
  }

  places = airport.fleet.lines[class].places
  List.filled_by(places.size, position => {
    place = places[position]
    car = airport.fleet.cars[place.driver]
    quote = airport.quote(class, position)
    Entry {
      driver: place.driver,
      name: airport.evening.driver(place.driver).name,
      place: position + 1,
      status: status_of(place.standing, car),
      has_pass: place.has_pass,
      quote,
      advice: airport.advise(car, quote),
    }
  })
}

pub fn Entry.is_forward(self) -> Bool { @status is :at_curb | :circling | :called | :in_lane }

fn status_of(standing: Standing, car: Car) -> Status {
  match standing {
    :called if car.spot is :to_curb | :from_lane => :called
    :called if car.spot == :in_lane => :in_lane
    :called if car.spot == :circling => :circling
    :called => :at_curb
    :sent_back => :sent_back
    :returning => :returning
    :priority | :queued => :parked
  }
}
