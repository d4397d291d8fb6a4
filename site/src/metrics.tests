test "a difference is better or worse according to what's measured" {
  ours = Outcome {
    rider_wait: 120,
    overflow: 50,
    driver_wait: 601,
    hourly: 2500,
    unlucky_hourly: 1900,
    top_ups: 800,
  }

  theirs = Outcome {
    rider_wait: 210,
    overflow: 10,
    driver_wait: 600,
    hourly: 2150,
    unlucky_hourly: 2000,
    top_ups: 0,
  }

  expect Metric.all.map(metric => metric.compare(ours, theirs)) == [
    (:better, "1.5 min less"), (:worse, "40 min more"), (:same, "The same"),
    (:better, "$3.50 more"), (:worse, "$1.00 less"), (:worse, "$8.00 more"),
  ]
}
