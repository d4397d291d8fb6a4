// Evenings whose riders come just as they were forecast to, so that a quote has no excuse for being
// wrong.
import ../clock { minute }
import ../evening { Driver, Evening, Rider, Visitor }
import ../flights { Flight }
import ../roster { Entry }
import ../rules { Rules }
import ../shift { Shift }
import ./playing { each_step }

// Of a flight this size, 12 standard riders are forecast with carry-ons, and 18 with bags.
const passengers = 417

// The time between two landings, in steps of two minutes. At an even minute, a whole number of
// riders is still to come, so no rounding moves a driver from one crowd to the next.
pub type Gap = Int where 12 <= it <= 35

pub type Miles = Int where 2 <= it <= 14

// The riders take the trips in turn, and there are always more drivers than the lot can hold.
pub fn punctual_evening(gaps: (Gap, Gap), trips: [Int]) -> Evening {
  var schedule = List<Flight>(), riders = List<Rider>()
  for flight, steps in [10, 10 + gaps.0, 10 + gaps.0 + gaps.1] {
    lands = steps * 2 * minute
    bags_start = lands + 18 * minute
    schedule.push(Flight { code: "", origin: "", passengers, due: lands, lands, bags_start })
    times = List.filled_by(12, i => lands + 7 * minute + 30 + 60 * i)
      + List.filled_by(18, i => bags_start + 20 + 40 * i)
    for requests in times.sorted() {
      riders.push(Rider {
        requests,
        class: :standard,
        miles: trips[riders.size % trips.size],
        flight,
      })
    }
  }

  driver = Driver { name: "", class: :standard, heeds_advice: false }
  visitors = List.filled_by(500, i => Visitor { driver, arrives: max(i - 64, 0) * 30 })
  Evening { flights: schedule, riders, visitors }
}

// What a driver was told at some moment, and the fare that they then got, if they did. The line
// `ran_dry` if, in between, the console wanted a car and had nobody to call.
pub data Told {
  entry: Entry,
  at: Int,
  fares_before: Int = 0,
  ran_dry: Bool = false,
  seconds_with_rider: Int = 0,
  fare: Fare? = none,
}

pub data Fare { wait: Int, rider: Rider }

// Quotes the whole line every four minutes, and follows each driver until they leave it.
pub fn follow_line(evening: Evening, rules: Rules) -> List<Told> {
  var shift = Shift(Frozen.of(evening), rules), open = List<Told>(), done = List<Told>()
  each_step(edit shift, [], until: 220 * minute, (before, airport) => {
    if before.now % (4 * minute) == 0 {
      open.append(roster.entries(before, :standard).map(entry => Told { entry, at: before.now }))
    }

    served = airport.fleet.cars.values()
      .filter(car => car.rider is not none and before.fleet.cars[car.driver].rider is none)
    is_dry = airport.fleet.lines[:standard].called_count() < airport.cars_wanted(:standard)
    for told in open.take() {
      if served.first_where(car => car.driver == told.entry.driver)?.rider is some(rider) {
        // Those who were ahead, and got their riders in this same step, went first too.
        line = before.fleet.lines[:standard]
        ahead = line.places.first_items(line.position_of(told.entry.driver) else panic("no place"))
        fares_before =
          told.fares_before + served.count(car => ahead.any(place => place.driver == car.driver))
        done.push(Told { ..told, fares_before, fare: Fare { wait: airport.now - told.at, rider } })
      } else if airport.fleet.cars.has(told.entry.driver) {
        fares_before = told.fares_before + served.size
        has_rider = before.fleet.cars[told.entry.driver].rider is not none
        open.push(Told {
          ..told,
          fares_before,
          ran_dry: told.ran_dry or is_dry,
          seconds_with_rider: told.seconds_with_rider + (if has_rider { clock.tick } else { 0 }),
        })
      } else {
        done.push(told)
      }
    }
  })

  done + open
}
