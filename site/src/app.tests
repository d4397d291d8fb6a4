import test_tabs { BrowserTab, css, open_tab, wait }
import ./helpers/evenings { at, friday }
import ./helpers/page { open_on_phone, open_paused, swipe }

with test_tabs

test "the evening plays at the chosen speed, and stops while it's paused" {
  tab = open_tab("/")
  wait(4100ms)
  expect tab.texts(css("time")) == ["4:50"]
  tab.click("Pause")
  tab.click("600×")
  wait(5s)
  expect tab.texts(css("time")) == ["4:50"]
  tab.click("Play")
  wait(1050ms)
  expect tab.texts(css("time")) == ["5:00"]
}

test "at 120×, two seconds are four minutes" {
  tab = open_paused()
  tab.click("120×")
  tab.click("Play")
  wait(2050ms)
  expect tab.texts(css("time")) == ["4:52"]
}

test "each evening has its own figures, and coming back to one repeats it" {
  tab = open_paused()
  friday = tab.texts(css(".figure"))
  tab.type("Evening", "Quiet Tuesday")
  expect tab.texts(css(".figure")) != friday
  tab.type("Evening", "Friday rush")
  expect tab.texts(css(".figure")) == friday
  tab.click("New flights")
  expect tab.texts(css(".figure")) != friday
}

test "README.md's first evening runs as shown" {
  set_time_limit(120s)
  tab = open_paused()
  tab.type("Time", "46")
  tab.press_in("Time", "left")
  expect tab.texts(css("time")) == ["4:45"]
  expect tab.is_visible("8 cars for 6 spaces now") and tab.is_visible("2 circling")

  tab.click("Ben K.")
  expect tab.texts(css("dd.total")) == ["25"] and tab.texts(css(".quote strong")) == ["16 min"]
  expect tab.has_text(css(".advice"), "makes $39.65 an hour. Town pays $22.00 an hour.")
  expect tab.texts(css(".advice strong")) == ["Worth waiting"]

  tab.type("Places in the feeder lane", "8")
  tab.type("Time", "0")
  tab.type("Time", "45")
  expect tab.is_visible("8 of 8") and tab.is_visible("0 circling")

  tab.click("Compare rules")
  tab.type("Compare against", "House rules")
  gaps = tab.texts(css(".gap"))
  expect tab.texts(css(".amount"))[1] == "5 min"
  expect [gaps[1], gaps[0], gaps[3]] == ["102 min less", "0.2 min more", "$0.31 more"]
}

test "the guide opens and closes" {
  tab = open_paused()
  tab.click("How it works")
  expect tab.is_visible("You run the airport queue") and tab.is_visible("The feeder lane")
  expect tab.has_text(css("dialog"), "it has a Call forward button")
  expect tab.has_text(css("dialog"), "A car with a rider never starts a lap")
  tab.click("Got it")
  expect not tab.is_visible("You run the airport queue")
}

test "both screens fit a phone" {
  tab = open_paused()
  tab.resize(390, 800)
  expect not tab.overflows_horizontally(css("html"))
  tab.click("Compare rules")
  expect not tab.overflows_horizontally(css("html"))
}

// One of each kind of control that's on a screen, and every slider.
fn controls(tab: BrowserTab, screen: Screen) -> List<Text> {
  sliders = tab.texts(css(".setting > span")) + (if screen == :watch { ["Time"] } else { [] })
  expect sliders.size == tab.count(css("input[type=range]"))
  others: List<Text> = match screen {
    :watch => [
      "Compare rules",
      css(".placed:has([data-driver='19']) .body"),
      "Play",
      "600×",
      "XL",
      "Call next driver",
      "Uma D.",
    ]
    :compare => [
      "Watch the evening",
      "Compare against",
      "Use Clear curb",
    ]
  }

  sliders
    + others
    + ["Evening", "New flights", "Tell drivers if waiting pays", "Back to the house rules"]
}

test "a swipe that scrolls changes nothing, even for a moment, whatever it starts on" {
  set_time_limit(120s)
  screen = each(Screen.all)
  tab = open_on_phone()
  tab.type("Places in the feeder lane", "8")
  tab.type("Time", "0")
  tab.type("Time", "48")
  tab.click(screen.label)
  (words, fields) = (tab.texts(css("main")), tab.screen())
  for target in controls(tab, screen) {
    for (along, right) in [(0.1, 0.0), (0.9, -20.0)] {
      // The finger goes toward the middle of the screen, so that it stays on it.
      tab.hover(target)
      down = if tab.bounding_box(target).y < 400.0 { 60.0 } else { -60.0 }
      always(
        () => tab.texts(css("main")) == words,
        () => _ = swipe(tab, target, along, right: right, down: down),
      )
      expect tab.screen() == fields
    }
  }
}

test "random use doesn't break the page" {
  set_time_limit(120s)
  open_paused().run_random_steps(60)
}

test "the end of the evening is summed up, and leads to the comparison" {
  airport = friday(at(11, 0)).airport
  books = airport.ledger
  tab = open_paused()
  expect not tab.is_visible("The lot is closed")
  tab.type("Time", "420")
  expect tab.is_visible("The lot is closed")
  counts = [
    airport.evening.riders.size,
    books.peak_cars(),
    books.sent_back,
    airport.left_without_fare(),
  ]
  expect tab.texts(css(".closing b")) == counts.map(count => "{count}")
  tab.click("See how other rules would have done")
  expect tab.is_visible("All the plans")
}

test "the closing card counts the cars that were moved on, if the lane was ever open" {
  set_time_limit(120s)
  tab = open_paused()
  tab.click("Compare rules")
  tab.click("Use Feeder lane")
  expect tab.value("Places in the feeder lane") == "8"
  tab.click("Watch the evening")
  tab.type("Time", "0")
  tab.type("Time", "420")
  moved_on = friday(at(11, 0), rules: Rules { lane_places: 8 }).airport.ledger.moved_on
  expect moved_on > 0
  expect tab.texts(css(".closing li"))[3] == "{moved_on} moved on from the feeder lane"

  // It's open only for the first five minutes, before any car comes.
  tab.type("Time", "5")
  tab.type("Places in the feeder lane", "0")
  tab.type("Time", "420")
  expect tab.texts(css(".closing li"))[3] == "0 moved on from the feeder lane"

  tab.type("Time", "0")
  tab.type("Time", "420")
  expect tab.count(css(".closing li")) == 4
}
