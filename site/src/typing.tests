// Typing a rush's number, or leaving its field by the river, never costs a ring.
import test_tabs { css, role, wait }
import ./player { Device, river, tally, toss, way }

with test_tabs

test "a tap on the river that enters a number asks first, and tosses nothing" {
  set_time_limit(120s)
  device = each(Device.all)
  tab = device.open_rush(45)
  toss(tab, -18.0, 36.0)
  wait(800ms)
  tab.type("Rush number", "7")
  device.press(tab, river())
  expect tab.is_visible("Throw out this dozen?")
  device.press(tab, "Keep frying")
  expect tally(tab) == "11 1 0 0" and way(tab) == "45"
  wait(1s)
  device.press(tab, river())
  expect tally(tab) == "10 2 0 0"
}

test "before the first toss, that tap starts the rush or is refused, and the clock stays still" {
  set_time_limit(120s)
  device = each(Device.all)
  tab = device.open_rush(45)
  for (text, alerts) in [("7", 0), ("91", 1)] {
    tab.type("Rush number", text)
    device.press(tab, river())
    wait(2s)
    expect tally(tab) == "12 0 0 0" and way(tab) == "7" and tab.count(css("dialog")) == 0
    expect tab.count(role(:alert)) == alerts and tab.texts(css(".clock"))[0] == "25s"
  }
}
