// Opening and touching the page.
import test_tabs { BrowserTab, css, open_blank_tab, open_tab }

// The first Friday's rider wait, overflow, driver wait and hourly pay at closing, under the house
// rules.
pub const friday_figures: List<Text> = ["1.9 min", "107 min", "32.8 min", "$29.15"]

// Opens the page, and stops its clock where it begins, at 4:48.
pub fn open_paused() -> BrowserTab {
  tab = open_tab("/")
  tab.click("Pause")
  tab
}

// The same, on a phone.
pub fn open_on_phone() -> BrowserTab {
  tab = open_blank_tab()
  tab.add_touch_screen()
  tab.resize(390, 800)
  tab.visit("/")
  tab.click("Pause")
  tab
}

// Opens the page at some minute of an evening that has had a feeder lane from the start.
pub fn open_with_lane(places: Int, minutes: Int) -> BrowserTab {
  tab = open_paused()
  tab.type("Places in the feeder lane", "{places}")
  tab.type("Time", "0")
  tab.type("Time", "{minutes}")
  tab
}

// Puts a finger some part of the way along a target, slides it by some pixels, and lifts it.
// Returns whether the page scrolled.
pub fn swipe(tab: BrowserTab, target: Str, along: F64, right: F64 = 0.0, down: F64 = 0.0) -> Bool {
  box = tab.bounding_box(target)
  (x, y) = (box.width * along, box.height / 2.0)
  tab.finger_down(target, x, y)
  top = tab.bounding_box(css("h1")).y
  if right != 0.0 or down != 0.0 { tab.finger_move(target, x + right, y + down) }
  tab.finger_up()
  tab.bounding_box(css("h1")).y != top
}
