import test_tabs { BrowserTab, css, wait }
import ../helpers/evenings { at, friday }
import ../helpers/page { friday_figures, open_paused, open_with_lane }
import ../line { Standing }
import ../roster
import ../rules { Rules }

with test_tabs

test "the phone counts everyone who goes first, and works out what the wait pays" {
  airport = friday(at(4, 48)).airport
  places = airport.fleet.lines[:standard].places
  (before, name) = (places[..30], airport.evening.driver(places[30].driver).name)
  counts = [Standing.called, Standing.priority, Standing.returning, Standing.queued].map(
    standing => before.count(place => place.standing == standing)
  )
  wait = airport.turns(:standard, :queued).find_where(turns => turns >= 31) else panic("no rider")
  expect counts[2] > 0 and wait > 10

  tab = open_paused()
  tab.click(css("[data-driver='{places[30].driver}']"))
  expect tab.texts(css(".phone h2")) == ["{name} Standard"]
  expect tab.texts(css(".ahead dd")) == (counts + [30]).map(count => "{count}")
  expect tab.texts(css(".quote strong")) == ["{wait} min"]
  expect tab.texts(css(".callout text")) == ["{name} · #31 · {wait} min"]
  expect tab.has_text(css(".advice"), "over {wait} min unpaid and a 25 min trip")
  expect tab.has_text(css(".advice"), "makes {wording.dollars(2710 * 60 / (wait + 25))} an hour")
}

// The first minute in which a Standard driver in the lot is quoted this wait, and who that is.
fn first_quoted(wait: Int) -> (Int, Int) {
  for minutes in 0..420 {
    for entry in roster.entries(friday(minutes * 60).airport, :standard) {
      if entry.status == :parked and entry.quote.minutes == wait { return (minutes, entry.driver) }
    }
  }

  panic("nobody is quoted that wait")
}

test "the phone shows the average top-up beside the fare, and only if there is one" {
  (minutes, driver) = first_quoted(49)
  tab = open_paused()
  tab.type("Time", "{minutes}")
  tab.click(css("[data-driver='{driver}']"))
  plain = "A typical $27.10 fare, over 49 min unpaid and a 25 min trip, makes $21.97 an hour. "
  town = "Town pays $22.00 an hour."
  expect tab.texts(css(".advice > *")) == ["Not worth it", plain + town]

  tab.type("Top up short fares by", "20")
  topped_up = "A typical $27.10 fare plus an average top-up of $4.80, "
    + "over 49 min unpaid and a 25 min trip, makes $25.86 an hour. "
  expect tab.texts(css(".advice > *")) == ["Worth waiting", topped_up + town]

  // No fare is this short.
  tab.type("A fare is short up to", "1")
  expect tab.has_text(css(".advice"), "A typical $27.10 fare, over ")
}

test "a driver who's out on a short fare is told how many will be called meanwhile" {
  airport = friday(at(4, 48)).airport
  places = airport.fleet.lines[:standard].places
  position = places.find_last_where(place => place.standing == :returning) else panic("nobody away")
  quote = airport.quote(:standard, position)
  expect quote.meanwhile > 0

  tab = open_paused()
  tab.click(css("[data-driver='{places[position].driver}']"))
  expect tab.texts(css(".ahead dt"))[4] == "Likely called while you're away"
  expect tab.texts(css(".ahead dd"))[4..] == ["{quote.meanwhile}", "{position + quote.meanwhile}"]
}

test "a driver is followed from the table until the manager stops, or changes the evening" {
  airport = friday(at(4, 48)).airport
  name = airport.evening.driver(airport.fleet.lines[:standard].places[0].driver).name
  tab = open_paused()
  newest = tab.texts(css(".phone h2"))
  tab.click(name)
  expect tab.texts(css(".phone h2")) == ["{name} Standard"]
  tab.click("Stop following")
  expect tab.texts(css(".phone h2")) == newest

  tab.click(name)
  tab.type("Time", "0")
  expect tab.is_visible("You're working in town.")
  tab.click("New flights")
  expect not tab.is_visible("Stop following")
}

test "with advice off, a driver gets a quote but no verdict" {
  tab = open_paused()
  expect tab.count(css(".advice")) == 1
  tab.click("Tell drivers if waiting pays")
  expect tab.count(css(".advice")) == 0 and tab.count(css(".quote")) == 1
}

test "a driver in the feeder lane can be picked, and is told to wait there until let through" {
  hassan = friday(at(4, 22), rules: Rules {
    lane_places: 8,
  }).airport.fleet.lines[:standard].places[0].driver

  tab = open_with_lane(8, 22)
  tab.click(css("[data-driver='{hassan}']"))
  expect tab.texts(css(".phone h2")) == ["Hassan S. Standard"]
  expect tab.texts(css(".phone .message")) == ["Wait in the feeder lane until you're let through."]
  expect tab.texts(css(".lines td:nth-child(3)"))[0] == "In the feeder lane"
  tab.type("Time", "23")
  expect tab.texts(css(".phone .message")) == ["You're called. Drive to the curb."]
  expect tab.texts(css(".lines td:nth-child(3)"))[0] == "Called forward"
}

// Opens the page at some minute of the evening, and picks a name from a class's table.
fn open_following(name: Str, class: Class, minutes: Int) -> BrowserTab {
  tab = open_paused()
  tab.type("Time", "{minutes}")
  tab.click(class.label)
  tab.click(name)
  tab
}

// The place, name and status in a row of the table.
fn row_at(tab: BrowserTab, place: Int) -> List<Text> {
  tab.texts(css(".lines tr[aria-rowindex='{place + 1}'] td")).first_items(3)
}

test "a driver's phone tells her what to do, from the lot to her next fare" {
  tab = open_following("Nadia G.", :standard, 20)
  for (minutes, message) in [
    (20, "Stay in the lot until you're called."),
    (40, "Wait at the curb for your rider."),
    (43, "The curb is full. Go round again."),
    (45, "That's a short fare, so a place is held for you."),
    (120, "You have a rider. Drive safely."),
  ] {
    tab.type("Time", "{minutes}")
    expect tab.texts(css(".phone .message")) == [message]
  }
}

test "a driver who's been sent back is told that she keeps her place" {
  tab = open_following("Zoe G.", :xl, 80)
  expect tab.texts(css(".phone .message"))
    == ["No rider yet. Wait in the lot. You keep your place."]
}

test "a driver who's coming back without a pass is told that she'll join the back" {
  tab = open_following("Amara A.", :xl, 1)
  tab.click("A short fare earns a pass")
  tab.type("Time", "0")
  tab.type("Time", "38")
  expect tab.texts(css(".phone .message")) == ["You'll join the back of the line at the lot."]
}

test "with nobody picked and nobody in line, the phone says so" {
  tab = open_paused()
  tab.type("Time", "0")
  expect tab.texts(css(".phone .message")) == ["Nobody is in the Standard line."]
}

test "the table, the map and the phone all say when no rider is in sight for a driver" {
  tab = open_following("Rosa N.", :standard, 365)
  expect tab.texts(css(".lines tr[aria-rowindex='10'] td"))
    == ["9", "Rosa N.Pass", "Returning", "None in sight", "Not worth it"]
  expect tab.texts(css(".callout text")) == ["Rosa N. · #9 · None in sight"]
  expect tab.texts(css(".advice > *"))
    == ["Not worth it", "The forecast has no rider for your place. Town pays $22.00 an hour."]
}

test "a picked driver is called from her phone, and keeps her place and pass" {
  tab = open_following("Nadia G.", :standard, 100)
  expect row_at(tab, 4) == ["4", "Nadia G.Pass", "In the lot"]
  tab.click("Call forward")
  expect tab.is_visible("Nadia G. is called to the curb")
  expect row_at(tab, 4) == ["4", "Nadia G.Pass", "Called forward"]
  expect row_at(tab, 5) == ["5", "Dawit K.Pass", "In the lot"]
  expect tab.texts(css(".phone h2")) == ["Nadia G. StandardPass"]
  expect tab.texts(css(".phone .message")) == ["You're called. Drive to the curb."]
  expect tab.texts(css(".phone button")) == ["Stop following"]
  expect tab.texts(css("time")) == ["5:40"]
}

test "a driver who was sent back is called from her phone, whichever class the table shows" {
  tab = open_following("Zoe G.", :xl, 80)
  tab.click("Standard")
  standard = tab.texts(css(".lines td"))
  tab.click("Call forward")
  expect tab.is_visible("Zoe G. is called to the curb")
  expect tab.texts(css(".lines td")) == standard
  tab.click("XL")
  expect row_at(tab, 1) == ["1", "Zoe G.", "Called forward"]
  tab.type("Time", "92")
  expect row_at(tab, 1) == ["1", "Zoe G.", "Sent back, place kept"]
  expect tab.is_visible("Call forward")
}

test "a driver who's called from her phone has no button once she's in the feeder lane" {
  tab = open_following("Imani R.", :premium, 90)
  tab.type("Places in the feeder lane", "8")
  tab.click("Call forward")
  tab.type("Time", "99")
  expect row_at(tab, 1) == ["1", "Imani R.", "In the feeder lane"]
  expect tab.texts(css(".phone button")) == ["Stop following"]
}

test "there's no button for a driver who's called, on a fare, on the way back or in town" {
  tab = open_paused()
  expect tab.count(css(".phone button")) == 0 and tab.count(css(".turn")) == 0
  for name in ["Dawit K.", "Rosa F.", "Samir O.", "Joy L."] {
    tab.click(name)
    expect tab.has_text(css(".phone h2"), name) and tab.count(css(".turn")) == 0
    expect tab.texts(css(".phone button")) == ["Stop following"]
  }

  tab.type("Time", "0")
  expect tab.is_visible("You're working in town.")
  expect tab.texts(css(".phone button")) == ["Stop following"]
}

test "the newest arrival has no button until they're picked, even if they're next" {
  airport = friday(at(4, 1)).airport
  places = airport.fleet.lines[:standard].places
  name = airport.evening.driver(places[places.size - 1].driver).name
  tab = open_paused()
  tab.type("Time", "1")
  for _ in 1..places.size { tab.click("Call next driver") }
  expect tab.texts(css(".phone h2")) == ["{name} Standard"] and not tab.is_visible("Call forward")
  tab.click(name)
  expect tab.is_visible("Call forward")
}

test "a driver who's waiting behind another has no button until it's their turn" {
  (first, second, class, minutes) = each(
    ("Nadia G.", "Dawit K.", Class.standard, 100),
    ("Imani R.", "Tenzin O.", Class.premium, 90),
  )
  tab = open_following(second, class, minutes)
  expect not tab.is_visible("Call forward")
  expect tab.texts(css(".turn")) == ["Drivers are called in order, and {first} is next."]
  tab.click("Call next driver")
  expect tab.count(css(".turn")) == 0
  tab.click("Call forward")
  expect tab.is_visible("{second} is called to the curb")
}

test "rewinding to before a call from the phone brings back the button, and the usual figures" {
  set_time_limit(120s)
  tab = open_following("Nadia G.", :standard, 100)
  tab.click("Call forward")
  tab.type("Time", "115")
  tab.type("Time", "105")
  expect tab.texts(css(".phone .message")) == ["You're called. Drive to the curb."]
  tab.type("Time", "99")
  tab.type("Time", "100")
  expect row_at(tab, 4) == ["4", "Nadia G.Pass", "In the lot"] and tab.is_visible("Call forward")
  tab.type("Time", "420")
  expect tab.texts(css(".figure")) == friday_figures
}

test "the comparison leaves out a call from the phone" {
  set_time_limit(120s)
  tab = open_following("Zoe G.", :xl, 55)
  tab.click("Call forward")
  tab.type("Time", "420")
  expect tab.texts(css(".figure"))[1] == "108 min"
  tab.click("Compare rules")
  expect tab.texts(css(".amount")).first_items(4) == friday_figures
}

test "the button works while the evening plays" {
  tab = open_following("Zoe G.", :xl, 80)
  tab.click("Play")
  wait(1100ms)
  tab.click("Call forward")
  expect row_at(tab, 1) == ["1", "Zoe G.", "Called forward"] and tab.is_visible("Pause")
}

test "the button works by keyboard on a narrow screen, and leaves the focus on the phone" {
  tab = open_following("Nadia G.", :standard, 100)
  tab.resize(390, 800)
  expect not tab.overflows_horizontally(css("html"))
    and not tab.overflows_horizontally(css(".phone"))
  tab.focus("Stop following")
  tab.press("shift+tab")
  expect tab.is_focused("Call forward")
  tab.press(each("enter", "space"))
  expect tab.texts(css(".phone .message")) == ["You're called. Drive to the curb."]
  expect tab.is_focused(css(".phone"))
}

test "a driver from town can be followed, even back to before they were asked" {
  set_time_limit(120s)
  tab = open_paused()
  tab.type("Evening", "Hotel convention")
  for _ in 0..9 { tab.click("New flights") }
  tab.click("Premium")
  tab.click("Minh G.B.")
  expect tab.texts(css(".phone h2")) == ["Minh G.B. Premium"]
  expect tab.has_text(css(".callout"), "Minh G.B.")
  tab.type("Time", "10")
  expect tab.texts(css(".phone h2")) == ["Minh G.B. Premium"]
  expect tab.is_visible("You're working in town.")
}
