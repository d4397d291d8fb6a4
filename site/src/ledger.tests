test "an empty ledger has no averages" {
  ledger = Ledger {}
  expect ledger.everyone.hourly_cents() is none and ledger.quotes_kept_percent() is none
  expect ledger.peak_cars() == 0 and ledger.peak_riders() == 0
}

test "hourly earnings count the time of drivers who got no fare" {
  var ledger = Ledger {}
  ledger.record_work(3000, hour, false)
  ledger.record_work(1000, hour / 2, true)
  ledger.record_work(0, hour, false)
  expect ledger.everyone.hourly_cents() == 1600 and ledger.unlucky.hourly_cents() == 2000
}

test "a curb that's exactly full hasn't overflowed" {
  ledger = Ledger { samples: [6, 6, 6, 7, 11, 2].map(cars => Sample { cars, riders: 20 }) }
  expect ledger.overflow_minutes() == 1 and ledger.peak_cars() == 11 and ledger.peak_riders() == 20
}

test "a crowded step is a quarter of a minute, and the total is rounded up" {
  (steps, minutes) = each((0, 0), (1, 1), (4, 1), (5, 2))
  expect Ledger { samples: List.filled(steps, Sample { cars: 7, riders: 0 }) }.overflow_minutes()
    == minutes
}

expect Ledger { quote_errors: [-900, 0, 600, 601] }.quotes_kept_percent() == 75
