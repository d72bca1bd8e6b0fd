// A finished box is always shown, unless the player chooses to move on first.
import test_tabs { css, wait }
import ./player { Device, empty_tray_steadily, tally, way }

with test_tabs

test "a number that's typed but not entered when the box opens is dropped" {
  set_time_limit(5m)
  device = each(Device.all)
  tab = device.open_rush(45)
  empty_tray_steadily(tab)
  tab.type("Rush number", "7")
  wait(5s)
  expect tally(tab) == "0 0 12 0" and way(tab) == "45"
  expect tab.has_text(css(".summary"), "952 points in 46 seconds.")
  expect tab.count(css(".box canvas")) == 24
  device.press(tab, "Fry another dozen")
  expect tally(tab) == "12 0 0 0" and way(tab) == "45"
}
