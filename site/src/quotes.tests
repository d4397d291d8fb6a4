import ./rules { Rules }

// A rider comes every five minutes, for 45 minutes.
const slow_turns = List.filled_by(46, minutes => minutes / 5)

// Three drivers have had short fares, and one of those is back. The order is 4 5 6 7 1 2 3 8 9 10.
fn busy_line() -> Line {
  var line = Line()
  for driver in 1..=10 { line.join(driver) }
  for _ in 0..7 { _ = line.call_next() }
  for _ in 0..3 { line.give_fare(2, Rules {}) }
  line.check_in(2)
  _ = line.send_back()
  line
}

test "a quote counts the called, the sent back, passes here or returning, and the queue" {
  expect quote(busy_line(), 8, slow_turns, 10)
    == Quote { ahead: Ahead { forward: 4, with_pass: 1, returning: 2, queued: 1 }, minutes: 45 }
}

test "no wait is quoted when the riders run out first" {
  expect quote(busy_line(), 9, slow_turns, 10).minutes is none
  expect quote(busy_line(), 0, [], 0).minutes is none
}

test "a quote is never shorter than the drive to the curb" {
  expect quote(busy_line(), 0, slow_turns, 0).minutes == 5
  expect quote(busy_line(), 0, slow_turns, 10).minutes == 10
  expect quote(busy_line(), 0, slow_turns, 99).minutes is none
}
