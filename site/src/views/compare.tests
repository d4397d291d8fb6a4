import test_tabs { BrowserTab, css, open_tab, wait }
import ../helpers/evenings { at, friday }
import ../helpers/page { open_paused }
import ../helpers/playing { each_step }
import ../rules { Rules }
import ../wording

with test_tabs

fn open_comparison() -> BrowserTab {
  tab = open_paused()
  tab.click("Compare rules")
  tab
}

test "the comparison gives the figures that watching the whole evening does" {
  tab = open_comparison()
  tab.click("Use Clear curb")
  expect tab.value("Call ahead by") == "7"
  compared = tab.texts(css(".amount"))
  expect tab.texts(css(".score")).first_items(6) == compared
  expect tab.texts(css(".score")).last_items(12).first_items(6) == compared

  tab.click("Watch the evening")
  tab.type("Time", "0")
  tab.type("Time", "420")
  expect tab.texts(css(".figure")) == compared[..4]
  expect tab.is_visible("After short fare: {compared[4]}")
}

test "the crowding that's reported is what playing a step at a time shows" {
  set_time_limit(120s)
  name = each("House rules", "Feeder lane", "Clear curb")
  plan = comparison.presets.first_where(one => one.name == name) else panic("no such plan")
  var shift = friday(0, rules: plan.rules), cars = 0, riders = 0, crowded_steps = 0
  each_step(edit shift, [], (_, airport) => {
    cars = max(cars, airport.cars_at_terminal())
    riders = max(riders, airport.waiting_riders().size)
    if airport.cars_at_terminal() > 6 { crowded_steps += 1 }
  })

  overflow = "{(crowded_steps + 3) / 4} min"
  tab = open_comparison()
  if plan.rules != Rules {} { tab.click("Use {plan.name}") }
  tab.type("Compare against", plan.name)
  expect tab.texts(css("figcaption")) == [
    "Cars at the terminal Peak of {cars}, against {cars}",
    "Riders waiting Peak of {riders}, against {riders}",
  ]
  expect tab.texts(css(".amount"))[1] == overflow
  for (chart, peak) in [("Cars at the terminal", cars), ("Riders waiting", riders)] {
    expect (tab.attribute(css("[aria-label='{chart}'] .ours"), "d") else "").contains(" V-{peak} ")
    expect tab.attribute(css("[aria-label='{chart}']"), "viewBox")
      == "0 -{max(peak, 10) + 1} 1680 {max(peak, 10) + 1}"
  }

  tab.click("Watch the evening")
  tab.type("Time", "0")
  tab.type("Time", "420")
  expect tab.texts(css(".closing li"))[1] == "{cars} cars at the terminal at worst"
  expect tab.texts(css(".figure"))[1] == overflow
}

test "the differences and the charts are between her rules and the chosen plan" {
  (ours, rival) = (
    friday(at(11, 0)).airport.ledger,
    friday(at(11, 0), rules: Rules { gives_passes: false }).airport.ledger,
  )
  gain = (ours.everyone.hourly_cents() else 0) - (rival.everyone.hourly_cents() else 0)
  tab = open_comparison()
  tab.type("Compare against", "Strict order")
  expect tab.texts(css(".gap"))[3] == "{wording.dollars(gain)} more"
  expect tab.texts(css("figcaption"))[0]
    == "Cars at the terminal Peak of {ours.peak_cars()}, against {rival.peak_cars()}"
  for (side, books) in [("ours", ours), ("rival", rival)] {
    expect tab.attribute(css("[aria-label='Cars at the terminal'] .{side}"), "d")
      == charts.steps_path(books.samples.map(sample => sample.cars))
    expect tab.attribute(css("[aria-label='Riders waiting'] .{side}"), "d")
      == charts.steps_path(books.samples.map(sample => sample.riders))
  }
}

test "the shortest wait and the highest pay are marked as best" {
  tab = open_comparison()
  tab.type("Call ahead by", "3")
  expect tab.texts(css("td:nth-child(4) .best")).first()
    == tab.texts(css("td:nth-child(4) .score")).min()
  expect tab.texts(css("td:nth-child(5) .best")).first()
    == tab.texts(css("td:nth-child(5) .score")).max()
}

test "a press on a heading sorts the plans by it, and ties keep their order" {
  tab = open_comparison()
  tab.click("Curb overflow")
  expect tab.texts(css(".name")) == [
    "Feeder lane", "No console", "Clear curb", "Your rules", "House rules", "Generous passes",
    "Strict order", "Cash, not passes",
  ]
  expect tab.texts(css("td:nth-child(3) .score"))
    == [5, 7, 15, 107, 107, 108, 112, 113].map(minutes => "{minutes} min")
}

test "kept plans are listed in order, and a removed plan's number isn't used again" {
  set_time_limit(120s)
  tab = open_comparison()
  for dollars in ["3", "4"] {
    tab.type("Top up short fares by", dollars)
    tab.click("Keep my rules as a plan")
  }

  tab.click("Remove Plan 2")
  tab.click("Keep my rules as a plan")
  expect tab.texts(css(".name"))[..4] == ["Your rules", "Plan 1", "Plan 3", "House rules"]
  expect tab.texts(css(".changes"))[1..3] == ["$3 top-up", "$4 top-up"]
}

test "a plan is kept once, outlasts a reload, and can be removed while it's being compared" {
  set_time_limit(120s)
  tab = open_comparison()
  expect tab.is_disabled("Keep my rules as a plan")
  tab.type("Top up short fares by", "3")
  tab.click("Keep my rules as a plan")
  expect tab.is_disabled("Keep my rules as a plan")

  tab.reload()
  expect tab.is_disabled("Back to the house rules")
  tab.click("Compare rules")
  tab.click("Use Plan 1")
  expect tab.value("Top up short fares by") == "3"
  tab.type("Compare against", "Plan 1")
  expect tab.texts(css(".gap")) == List.filled(6, "The same")
  tab.click("Remove Plan 1")
  expect tab.value("Compare against") == "House rules"
}

test "a plan that was kept before the feeder lane has it closed, and gives the same figures" {
  set_time_limit(120s)
  tab = open_comparison()
  old_rules = `"short_fare_miles":5,"gives_passes":true,"repeats_passes":true,"top_up_dollars":8,`
    + `"call_ahead_minutes":10,"send_back_minutes":3,"sends_advice":true`
  tab.store(
    :local,
    "kept-plans",
    `{"plans":[{"name":"Plan 1","rules":{` + old_rules + `}}],"last_number":1}`,
  )
  tab.type("Places in the feeder lane", "5")
  tab.click("Use Plan 1")
  expect tab.is_visible("$8 top-up") and tab.value("Places in the feeder lane") == "0"
  expect tab.texts(css(".amount"))
    == ["1.8 min", "108 min", "36.8 min", "$29.06", "$29.92", "$904.00"]
}

test "a plan keeps its places in the feeder lane, and says so" {
  set_time_limit(120s)
  tab = open_comparison()
  tab.type("Places in the feeder lane", "12")
  tab.click("Keep my rules as a plan")
  tab.reload()
  expect tab.value("Places in the feeder lane") == "0"
  tab.click("Compare rules")
  expect tab.is_visible("12 places in the feeder lane")
  tab.click("Use Plan 1")
  expect tab.value("Places in the feeder lane") == "12"
}

test "a plan's places can be read, however many other rules it changes" {
  tab = open_comparison()
  tab.resize(1440, 900)
  for label in ["Call ahead by", "Send spare cars back after", "Places in the feeder lane"] {
    tab.type(label, "12")
  }

  expect tab.is_visible("call 12 min ahead, back after 12 min, 12 places in the feeder lane")
  expect not tab.overflows_horizontally(css("tr[aria-rowindex='2'] td:first-child"))
}

test "a saved plan with impossible rules is ignored" {
  set_time_limit(120s)
  tab = open_comparison()
  tab.store(:local, "kept-plans", `{"plans":[{"name":"Plan 1","rules":{"call_ahead_minutes":4}}]}`)
  expect tab.is_visible("Use Plan 1")
  tab.store(:local, "kept-plans", `{"plans":[{"name":"Plan 1","rules":{"call_ahead_minutes":-4}}]}`)

  // An open page keeps the last plans that it could read, and a new one starts without any.
  expect tab.is_visible("call 4 min ahead")
  tab.reload()
  tab.click("Compare rules")
  expect not tab.is_visible("Use Plan 1")
}

test "the evening waits while she compares" {
  tab = open_tab("/")
  tab.click("Compare rules")
  wait(10s)
  tab.click("Watch the evening")
  expect tab.texts(css("time")) == ["4:48"] and tab.is_visible("Pause")
}
