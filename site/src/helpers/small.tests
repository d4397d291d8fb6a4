// Evenings that are small enough to work out by hand.
import ../clock { minute }
import ../evening { Driver, Evening, Rider, Visitor }
import ../flights { Flight }
import ../rules { Rules }
import ../vehicles { Class }

// Its 300 passengers make for a forecast of 22 standard requests, from minute 27 to minute 50.
const denver = Flight {
  code: "KS 1",
  origin: "Denver",
  passengers: 300,
  due: 20 * minute,
  lands: 20 * minute,
  bags_start: 38 * minute,
}

// The console calls a car only once its rider has asked, and advises nobody to leave.
pub const on_request = Rules { call_ahead_minutes: 0, sends_advice: false }

// The drivers' ids count from 0. They all come at the first step, and heed advice. The flights make
// only the forecast, so the riders needn't come as it says.
pub fn small_evening(
  drivers: [Class],
  riders: [Rider],
  flights: [Flight] = [denver],
) -> Frozen<Evening> {
  visitors = drivers.map(class => Visitor {
    driver: Driver { name: "Ann", class, heeds_advice: true },
    arrives: 0,
  })

  Frozen.of(Evening { flights, riders, visitors })
}

pub fn standards(count: Int) -> List<Class> { List.filled(count, Class.standard) }

// A rider who asks for a car at this time.
pub fn asks(time: Int, class: Class = :standard, miles: Int = 10) -> Rider {
  Rider { requests: time, class, miles, flight: 0 }
}
