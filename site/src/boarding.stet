// Riders get into the cars that have a space, and their fares are booked.
import ./airport { Airport }
import ./curb
import ./evening { Rider }
import ./soundness { is_settled }
import ./vehicles

pub fn run(edit airport: Airport) {
  // Stepping stone for is_sound. Boarding comes last in a step, so it has to leave the feeder lane
  // and the entrance as the console and the curb have just settled them.
  claim if is_settled(old airport) { is_settled(airport) }

  var ready = List<(Int, Rider)>()
  for driver, car in airport.fleet.cars {
    if car.spot is :idling(_) and car.rider is some(rider) { ready.push((driver, rider)) }
  }

  for (driver, rider) in ready {
    airport.fleet.load(driver, airport.now)
    airport.ledger.rider_waits.push(airport.now - rider.requests)
    pay(edit airport, driver, rider.miles)
  }
}

// A fare is booked as it starts, against all of the driver's time up to the drop-off.
fn pay(edit airport: Airport, driver: Int, miles: Int) {
  // The top-up is the one that was settled, whatever the rules are by now.
  spec settled = (old airport.fleet).cars[driver]
  claim airport.ledger.top_up_cents == old airport.ledger.top_up_cents + settled.top_up_cents
  claim airport.ledger.everyone.cents
    == old airport.ledger.everyone.cents + settled.class.fare_cents(miles) + settled.top_up_cents

  drop_off = airport.now + curb.loading_time + vehicles.trip_time(miles)
  car = airport.fleet.cars[driver]
  is_unlucky = copy airport.ledger.drew_nearby.get_or_insert(driver, miles <= evening.nearby_miles)
  airport.ledger.record_work(
    car.class.fare_cents(miles) + car.top_up_cents,
    drop_off - car.unpaid_since,
    is_unlucky,
  )
  airport.ledger.top_up_cents += car.top_up_cents
  airport.fleet.set_paid(driver, drop_off)
}
