import test_tabs { css, open_tab, wait }
import ./helpers { open_paused }

with test_tabs

test "the evening plays at the chosen speed, and stops while it's paused" {
  tab = open_tab("/")
  wait(4100ms)
  expect tab.texts(css("time")) == ["4:50"]
  tab.click("Pause")
  tab.click("600×")
  wait(5s)
  expect tab.texts(css("time")) == ["4:50"]
  tab.click("Play")
  wait(1050ms)
  expect tab.texts(css("time")) == ["5:00"]
}

test "each evening has its own figures, and coming back to one repeats it" {
  tab = open_paused()
  friday = tab.texts(css(".figure"))
  tab.type("Evening", "Quiet Tuesday")
  expect tab.texts(css(".figure")) != friday
  tab.type("Evening", "Friday rush")
  expect tab.texts(css(".figure")) == friday
  tab.click("New flights")
  expect tab.texts(css(".figure")) != friday
}
