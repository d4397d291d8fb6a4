import test_tabs { BrowserTab, css }
import ../helpers/page { open_on_phone, open_paused, swipe }

with test_tabs

// Each slider, and its least and greatest values.
const sliders: List<(Text, Int, Int)> = [
  ("A fare is short up to", 0, 12),
  ("Top up short fares by", 0, 20),
  ("Call ahead by", 0, 20),
  ("Send spare cars back after", 1, 15),
  ("Places in the feeder lane", 0, 16),
  ("Time", 0, 420),
]

// The number that the page gives for a slider, which isn't read from the slider itself.
fn shown(tab: BrowserTab, slider: Int) -> Int {
  words = tab.texts(css(".setting strong")).get(slider) else {
    (hours, minutes) = tab.texts(css("time"))[0].cut(':')
    return ((hours.to_int() else panic("no hour")) - 4) * 60
      + ((minutes else "").to_int() else panic("no minute"))
  }

  words.replace("Closed", "0").replace("$", "").cut(' ').0.to_int() else panic("no number")
}

test "each slider works by a tap, a sideways drag and the keyboard, even after a swipe" {
  set_time_limit(120s)
  tab = open_on_phone()
  for slider, (label, least, most) in sliders {
    before = shown(tab, slider)
    tab.hover(label)
    down = if tab.bounding_box(label).y < 400.0 { 60.0 } else { -60.0 }
    expect swipe(tab, label, 0.8, down: down) and shown(tab, slider) == before
    tab.press_in(label, "right")
    expect shown(tab, slider) == before + 1

    tab.tap(label)
    expect shown(tab, slider) == (least + most) / 2

    // The slider follows while the finger is still down.
    box = tab.bounding_box(label)
    tab.finger_down(label, box.width * 0.9, box.height / 2.0)
    tab.finger_move(label, 0.0, box.height / 2.0 + 5.0)
    expect shown(tab, slider) == least
    tab.finger_up()
    expect shown(tab, slider) == least and tab.value(label) == "{least}"
  }
}

test "each slider follows the mouse from the moment that it's pressed" {
  set_time_limit(120s)
  tab = open_paused()
  for slider, (label, least, most) in sliders {
    box = tab.bounding_box(label)
    tab.point_at(label, box.width / 2.0, box.height / 2.0)
    tab.pointer_down()
    expect shown(tab, slider) == (least + most) / 2
    tab.point_at(label, box.width + 5.0, box.height / 2.0)
    expect shown(tab, slider) == most
    tab.pointer_up()
  }
}

test "two fingers on a slider change nothing, even once one has lifted" {
  (right, down) = each((0.0, -60.0), (-80.0, 0.0))
  tab = open_on_phone()
  tab.finger_down("Time", 100.0, 30.0)
  tab.finger_down("Time", 200.0, 30.0, finger: 2)
  tab.finger_move("Time", 100.0 + right, 30.0 + down)
  tab.finger_up()
  tab.finger_move("Time", 260.0, 30.0 + down, finger: 2)
  tab.finger_up(finger: 2)
  expect tab.texts(css("time")) == ["4:48"]
  tab.type("Time", "100")
  expect tab.texts(css("time")) == ["5:40"]
}
