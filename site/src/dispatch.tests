import ./evening { Evening, Scenario }
import ./helpers { at }
import ./simulation

test "drivers come from town for the first Premium crowd, and nobody in it waits over 25 minutes" {
  (scenario, presses, rules) =
    each((Scenario.convention, 9, Rules {}), (Scenario.friday, 25, Rules { gives_passes: false }))
  var airport = Airport(Frozen.of(Evening(scenario, 1 + presses)), rules)
  var longest = 0, from_town = 0
  while airport.now < at(6, 0) {
    before = copy airport.fleet.cars
    simulation.step(edit airport)
    for rider in airport.waiting_riders() {
      if rider.class == :premium and rider.requests < at(5, 30) {
        // They get in at the next step, if not later.
        longest = max(longest, airport.now + clock.tick - rider.requests)
      }
    }

    if airport.now > at(4, 46) { continue }
    from_town += airport.fleet.cars.count(
      (driver, car) => car.class == :premium and car.spot == :returning and not before.has(driver)
    )
  }

  expect longest <= 25 * minute
  expect from_town > 0
}
