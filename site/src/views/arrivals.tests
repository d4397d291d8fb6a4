import test_tabs { css }
import ../evening { Evening }
import ../helpers/page { open_paused }

test "the board shows a delay only once it's announced, and drops cleared flights" with test_tabs {
  now = 270 * 60
  coming = Evening(:storm, 1).flights.filter(flight => now < flight.bags_start + 720)
  expect coming.any(flight => flight.lands > flight.due > now + 2400)
  times = coming.map(flight => if flight.due > now + 2400 { flight.due } else { flight.lands })

  tab = open_paused()
  tab.type("Evening", "Thunderstorms")
  tab.type("Time", "270")
  expect tab.texts(css(".lands")) == times.sorted().map(clock.time_of_day)
  tab.type("Time", "420")
  expect tab.is_visible("No more flights tonight.")
}

test "each arrival has its time, origin, flight, passengers and status" with test_tabs {
  cells = open_paused().texts(css(".arrivals td"))
  expect cells[..3] == ["4:29", "Cancún PA 309 · 177 aboard", "Bags out"]
  expect cells[3..6] == ["4:39", "Atlanta NW 117 · 100 aboard", "Landed"]
}
