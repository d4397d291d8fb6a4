import test_tabs { BrowserTab, open_tab }
import ./airport { Airport }
import ./clock { minute }
import ./evening { Evening }
import ./rules { Rules }
import ./simulation

// Opens the page, and stops its clock where it begins, at 4:48.
pub fn open_paused() -> BrowserTab {
  tab = open_tab("/")
  tab.click("Pause")
  tab
}

// The page's first evening, played without the page.
pub fn friday_at(minutes: Int, rules: Rules = Rules {}) -> Airport {
  var airport = Airport(Frozen.of(Evening(:friday, 1)), rules)
  simulation.run_until(edit airport, minutes * minute)
  airport
}
