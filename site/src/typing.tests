// When a typed number counts, and that leaving its field by the river never costs a ring.
import test_tabs { BrowserTab, css, role, wait }
import ./player {
  Device, empty_tray_steadily, lose, open_rush, river, river_tab, sliders, tally, toss, type_rush,
  way,
}
import ./rules/fixtures { good_toss }

with test_tabs

test "a tap on the river that enters a number asks first, and tosses nothing" {
  set_time_limit(120s)
  device = each(Device.all)
  tab = open_rush(45, device: device)
  toss(tab, good_toss)
  wait(800ms)
  tab.type("Rush number", "7")
  device.press(tab, river())
  expect tab.is_visible("Throw out this dozen?")
  device.press(tab, "Keep frying")
  expect tally(tab) == "11 1 0 0" and way(tab) == "45"
  wait(1s)
  device.press(tab, river())
  expect tally(tab) == "10 2 0 0"
}

test "before the first toss, that tap starts the rush or is refused, and the clock stays still" {
  set_time_limit(120s)
  device = each(Device.all)
  tab = open_rush(45, device: device)
  for (text, alerts) in [("7", 0), ("91", 1)] {
    tab.type("Rush number", text)
    device.press(tab, river())
    wait(2s)
    expect tally(tab) == "12 0 0 0" and way(tab) == "7" and tab.count(css("dialog")) == 0
    expect tab.count(role(:alert)) == alerts and tab.texts(css(".clock"))[0] == "25s"
  }
}

table Gesture | device: Device {
  click       | :laptop
  slow_click  | :laptop
  tap         | :phone
  finger_drag | :phone
}

fn Gesture.make(self, tab: BrowserTab) {
  match self {
    :click | :tap => @device.press(tab, river())
    :slow_click => {
      tab.point_at(river(), 50.0, 50.0)
      tab.pointer_down()
      wait(600ms)
      tab.pointer_up()
    }
    :finger_drag => {
      tab.finger_down(river(), 50.0, 50.0)
      tab.finger_move(river(), 150.0, 150.0)
      tab.finger_up()
    }
  }
}

test "any press on the river only leaves the field, whatever it holds, and the next one tosses" {
  set_time_limit(10m)
  gesture = each(Gesture.all)
  lost = each(0, 1)
  tab = open_rush(45, device: gesture.device)
  for text in [none, some("45"), some("7"), some("91"), some("")] {
    lose(tab, lost)
    (tally_before, sliders_before) = (tally(tab), sliders(tab))
    if text is some(typed) { tab.type("Rush number", typed) } else { tab.click("Rush number") }
    gesture.make(tab)
    if text == "7" and lost > 0 {
      // Space answers the question that has just been asked.
      expect tab.is_focused("Keep frying")
      tab.press("space")
      wait(600ms)
    }

    expect tally(tab) == tally_before and tab.count(css("dialog")) == 0 and tab.is_focused(river())
    expect way(tab) == (if text == "7" and lost == 0 { "7" } else { "45" })
    expect tab.count(role(:alert)) == (if text == "91" or text == "" { 1 } else { 0 })

    // A mouse aims just by passing over the river.
    if gesture.device.has_touch { expect sliders(tab) == sliders_before }
    gesture.make(tab)
    expect tally(tab) == "{11 - lost} 1 0 {lost}"
    type_rush(tab, "1")
    tab.click("Throw it out")
    type_rush(tab, "45")
    wait(600ms)
  }
}

test "a press on the river can't answer the question that appears under it" {
  set_time_limit(5m)
  device = each(Device.all)
  answer = each("Keep frying", "Throw it out")
  tab = open_rush(45, device: device)
  lose(tab, 1)
  type_rush(tab, "7")
  (button, picture) = (tab.bounding_box(answer), tab.bounding_box(river()))
  tab.press("escape")
  wait(1s)
  tab.type("Rush number", "7")
  (x, y) = (button.x + 15.0 - picture.x, button.y + 15.0 - picture.y)
  if device.has_touch {
    tab.finger_down(river(), x, y)
    tab.finger_up()
  } else {
    tab.point_at(river(), x, y)
    tab.click(river())
  }

  expect tab.is_visible("Throw out this dozen?") and tally(tab) == "11 0 0 1"
}

test "once Tab has left the field, the very next press on the river tosses" {
  set_time_limit(120s)
  device = each(Device.all)
  tab = open_rush(45, device: device)
  tab.type("Rush number", "91")
  tab.press("tab")
  device.press(tab, river())
  expect tally(tab) == "11 1 0 0" and tab.count(role(:alert)) == 1
}

test "anything but a whole number from 1 to 90 gets a message, and leaves the rush as it was" {
  set_time_limit(120s)
  tab = open_rush(45)
  lose(tab, 1)
  type_rush(tab, each("0", "91", "4.5", ""))
  expect tab.texts(role(:alert)) == ["Type a whole number from 1 to 90."]
  expect way(tab) == "45" and tally(tab) == "11 0 0 1" and tab.count(css("dialog")) == 0
  type_rush(tab, "90")
  tab.click("Throw it out")
  expect way(tab) == "90" and tab.texts(role(:alert)) == []
}

test "zeros in front of a number make no difference" {
  set_time_limit(120s)
  tab = open_rush(45)
  lose(tab, 1)
  type_rush(tab, "045")
  expect tab.count(css("dialog")) == 0 and tab.texts(role(:alert)) == []
  expect way(tab) == "45" and tally(tab) == "11 0 0 1"
  type_rush(tab, "007")
  expect tab.is_visible("Throw out this dozen?")
  tab.click("Throw it out")
  expect way(tab) == "7" and tally(tab) == "12 0 0 0"
}

test "the game's keys do nothing in the number's field" {
  set_time_limit(120s)
  tab = open_rush(45)
  for key in ["left", "up", "f", "space"] { tab.press_in("Rush number", key) }
  expect sliders(tab) == "-20.0° 38.0" and tally(tab) == "12 0 0 0"
  expect tab.attribute("Fast forward", "aria-pressed") == "false"
}

test "a half-typed number stays while the river flows, and asks before it ends a dozen" {
  set_time_limit(120s)
  tab = open_rush(45)
  lose(tab, 1)
  tab.type("Rush number", "7")
  wait(1s)
  tab.press("enter")
  tab.click("Keep frying")
  expect way(tab) == "45" and tally(tab) == "11 0 0 1"

  // A tap on another river enters the number too, and the answer is for the river that it's from.
  tab.type("Rush number", "7")
  tab.tap(river_tab("Cruller Creek"))
  tab.click("Throw it out")
  expect tab.attribute(river_tab("Butter Bend"), "aria-selected") == "true"
  expect way(tab) == "7" and tally(tab) == "12 0 0 0"
}

test "a number that's typed but not entered when the box opens is dropped" {
  set_time_limit(5m)
  device = each(Device.all)
  tab = open_rush(45, device: device)
  empty_tray_steadily(tab)
  tab.type("Rush number", "7")
  wait(5s)
  expect tally(tab) == "0 0 12 0" and way(tab) == "45"
  expect tab.has_text(css(".summary"), "952 points in 46 seconds.")
  expect tab.count(css(".box canvas")) == 24
  device.press(tab, "Fry another dozen")
  expect tally(tab) == "12 0 0 0" and way(tab) == "45"
}
