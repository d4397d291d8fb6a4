import ./airport { Airport }
import ./boarding
import ./clock { minute }
import ./dispatch
import ./fleet { Fleet }
import ./forecast { Forecast }
import ./ledger { Sample }
import ./soundness { is_sound }
import ./traffic

// Runs the airport up to a time, or to closing if that's sooner.
pub fn run_until(edit airport: Airport, time: Int) {
  // Stepping stone for Shift's claim.
  claim if is_sound(old airport) { is_sound(airport) }

  while airport.now < min(time, clock.closing) { step(edit airport) }
}

pub fn step(edit airport: Airport) {
  // A driver is taken out of a line only when they've just chosen to leave.
  claim before Fleet.remove(cars, driver) {
    not cars.has_place(driver) or last traffic.gives_up(_, driver, _) returned true
  }

  // A driver comes with a car of their own class, and so joins that class's line.
  claim before Fleet.add(_, driver, class) { (old airport.evening).driver(driver).class == class }

  // Riders are handed out before any car is sent on a lap, so none starts one as it gets its rider.
  claim before Fleet.give_rider { Fleet.fill_curb never called }

  // Every step is counted once, as it ends, and no earlier one is forgotten.
  spec earlier = old airport.ledger.samples
  claim airport.ledger.samples.size == earlier.size + 1
    and airport.ledger.samples[..earlier.size] == earlier

  // Only the manager changes the rules.
  claim airport.rules == old airport.rules

  // Stepping stone for Shift's claim.
  claim is_sound(airport)

  airport.now += clock.tick
  if airport.now % minute == 0 {
    airport.forecast = Forecast(airport.evening.flights, airport.now)
  }

  expire_quotes(edit airport)
  traffic.move(edit airport)
  dispatch.run(edit airport)
  airport.fleet.fill_curb(airport.now)
  boarding.run(edit airport)

  sample = Sample { cars: airport.cars_at_terminal(), riders: airport.waiting_riders().size }
  airport.ledger.samples.push(sample)
}

// A quote is broken as soon as its time runs out, so that it counts even if no rider ever comes.
fn expire_quotes(edit airport: Airport) {
  var overdue = List<Int>()
  for driver, car in airport.fleet.cars {
    if car.promised is some(time) and airport.now > time + ledger.quote_grace {
      overdue.push(driver)
    }
  }

  for driver in overdue { airport.settle_quote(driver) }
}
