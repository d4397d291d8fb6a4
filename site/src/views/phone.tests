import test_tabs { css }
import ../helpers { friday_at, open_paused, open_with_lane }
import ../line { Standing }
import ../roster
import ../rules { Rules }

with test_tabs

test "the phone counts everyone who goes first, and works out what the wait pays" {
  airport = friday_at(48)
  places = airport.fleet.lines[:standard].places
  (before, name) = (places[..30], airport.evening.visitors[places[30].driver].name)
  counts = [Standing.called, Standing.priority, Standing.returning, Standing.queued].map(
    standing => before.count(place => place.standing == standing)
  )
  wait = airport.turns(:standard, :queued).find_where(turns => turns >= 31) else panic("no rider")
  expect counts[2] > 0 and wait > 10

  tab = open_paused()
  tab.click(css("[data-driver='{places[30].driver}']"))
  expect tab.texts(css(".phone h2")) == ["{name} Standard"]
  expect tab.texts(css(".ahead dd")) == (counts + [30]).map(count => "{count}")
  expect tab.texts(css(".quote strong")) == ["{wait} min"]
  expect tab.texts(css(".callout text")) == ["{name} · #31 · {wait} min"]
  expect tab.has_text(css(".advice"), "over {wait} min unpaid and a 25 min trip")
  expect tab.has_text(css(".advice"), "makes {wording.dollars(2710 * 60 / (wait + 25))} an hour")
}

// The first minute in which a Standard driver in the lot is quoted this wait, and who that is.
fn first_quoted(wait: Int) -> (Int, Int) {
  for minutes in 0..420 {
    for entry in roster.entries(friday_at(minutes), :standard) {
      if entry.status == :parked and entry.quote.minutes == wait { return (minutes, entry.driver) }
    }
  }

  panic("nobody is quoted that wait")
}

test "the phone shows the average top-up beside the fare, and only if there is one" {
  (minutes, driver) = first_quoted(49)
  tab = open_paused()
  tab.type("Time", "{minutes}")
  tab.click(css("[data-driver='{driver}']"))
  plain = "A typical $27.10 fare, over 49 min unpaid and a 25 min trip, makes $21.97 an hour. "
  town = "Town pays $22.00 an hour."
  expect tab.texts(css(".advice > *")) == ["Not worth it", plain + town]

  tab.type("Top up short fares by", "20")
  topped_up = "A typical $27.10 fare plus an average top-up of $4.80, "
    + "over 49 min unpaid and a 25 min trip, makes $25.86 an hour. "
  expect tab.texts(css(".advice > *")) == ["Worth waiting", topped_up + town]

  // No fare is this short.
  tab.type("A fare is short up to", "1")
  expect tab.has_text(css(".advice"), "A typical $27.10 fare, over ")
}

test "a driver who's out on a short fare is told how many will be called meanwhile" {
  airport = friday_at(48)
  places = airport.fleet.lines[:standard].places
  position = places.find_last_where(place => place.standing == :returning) else panic("nobody away")
  quote = airport.quote(:standard, position)
  expect quote.meanwhile > 0

  tab = open_paused()
  tab.click(css("[data-driver='{places[position].driver}']"))
  expect tab.texts(css(".ahead dt"))[4] == "Likely called while you're away"
  expect tab.texts(css(".ahead dd"))[4..] == ["{quote.meanwhile}", "{position + quote.meanwhile}"]
}

test "a driver is followed from the table until the manager stops, or changes the evening" {
  airport = friday_at(48)
  name = airport.evening.visitors[airport.fleet.lines[:standard].places[0].driver].name
  tab = open_paused()
  newest = tab.texts(css(".phone h2"))
  tab.click(name)
  expect tab.texts(css(".phone h2")) == ["{name} Standard"]
  tab.click("Stop following")
  expect tab.texts(css(".phone h2")) == newest

  tab.click(name)
  tab.type("Time", "0")
  expect tab.is_visible("You're working in town.")
  tab.click("New flights")
  expect not tab.is_visible("Stop following")
}

test "with advice off, a driver gets a quote but no verdict" {
  tab = open_paused()
  expect tab.count(css(".advice")) == 1
  tab.click("Tell drivers if waiting pays")
  expect tab.count(css(".advice")) == 0 and tab.count(css(".quote")) == 1
}

test "a driver in the feeder lane can be picked, and is told to wait there until let through" {
  hassan = friday_at(22, rules: Rules { lane_places: 8 }).fleet.lines[:standard].places[0].driver
  tab = open_with_lane(8, 22)
  tab.click(css("[data-driver='{hassan}']"))
  expect tab.texts(css(".phone h2")) == ["Hassan S. Standard"]
  expect tab.texts(css(".phone .message")) == ["Wait in the feeder lane until you're let through."]
  expect tab.texts(css(".lines td:nth-child(3)"))[0] == "In the feeder lane"
  tab.type("Time", "23")
  expect tab.texts(css(".phone .message")) == ["You're called. Drive to the curb."]
  expect tab.texts(css(".lines td:nth-child(3)"))[0] == "Called forward"
}
