import test_tabs { css }
import ../helpers/evenings { at, friday }
import ../helpers/page { open_on_phone, open_paused, swipe }
import ../wording

with test_tabs

test "each control sets its own rule, and the evening is played by them" {
  tab = open_paused()
  tab.type("A fare is short up to", "8")
  tab.click("A pass trip can earn a new one")
  tab.type("Top up short fares by", "4")
  tab.click("Tell drivers if waiting pays")
  tab.type("Call ahead by", "16")
  tab.type("Send spare cars back after", "12")
  expect tab.texts(css(".setting strong")).last() == "Closed"
  tab.type("Places in the feeder lane", "16")
  expect tab.texts(css(".setting strong")) == ["8 miles", "$4", "16 min", "12 min", "16"]

  tab.type("Time", "0")
  tab.type("Time", "240")
  chosen = Rules {
    short_fare_miles: 8,
    repeats_passes: false,
    top_up_dollars: 4,
    sends_advice: false,
    call_ahead_minutes: 16,
    send_back_minutes: 12,
    lane_places: 16,
  }

  books = friday(at(8, 0), rules: chosen).airport.ledger
  expect tab.texts(css(".figure"))[1] == "{books.overflow_minutes()} min"
  expect tab.texts(css(".figure"))[3] == wording.dollars(books.everyone.hourly_cents())
}

test "ending passes doesn't take away those that were earned" {
  tab = open_paused()
  held = tab.count(css(".car.with-pass"))
  tab.click("A short fare earns a pass")
  expect tab.is_disabled("A pass trip can earn a new one")
  expect held > 0 and tab.count(css(".car.with-pass")) == held
  tab.type("Time", "200")
  expect tab.count(css(".car.with-pass")) == 0
}

test "the house rules can be brought back" {
  tab = open_paused()
  expect tab.is_disabled("Back to the house rules")
  tab.type("Call ahead by", "0")
  tab.click("New flights")
  expect tab.value("Call ahead by") == "0"
  tab.click("Back to the house rules")
  expect tab.value("Call ahead by") == "10"
}

test "a swipe up from a slider scrolls the page, and keeps the rule" {
  tab = open_on_phone()
  expect swipe(tab, "Call ahead by", 0.85, down: -150.0)
  expect tab.value("Call ahead by") == "10" and tab.is_disabled("Back to the house rules")
}
