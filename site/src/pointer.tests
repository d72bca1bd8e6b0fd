import test_tabs { BrowserTab, css, wait }
import ./exits { Exit, open_popup }
import ./player { on_canvas, open_game, point_at, river, sliders, tally }

with test_tabs

// The spatula is at (100, 340), so this spot is 500 away, and 36.9 degrees to the right.
fn press_and_hold(tab: BrowserTab) {
  point_at(tab, 500.0, 640.0)
  tab.pointer_down()
}

test "the aim follows the pointer, and letting go tosses" {
  tab = open_game()
  press_and_hold(tab)
  expect sliders(tab) == "37.0° 40.0" and tally(tab) == "12 0 0 0"
  point_at(tab, 900.0, 340.0)
  tab.pointer_up()
  expect sliders(tab) == "0.0° 70.0" and tally(tab) == "11 1 0 0"
}

test "letting go outside, pressing Escape or right-clicking tosses nothing" {
  tab = open_game()
  press_and_hold(tab)
  point_at(tab, -30.0, 300.0)
  tab.pointer_up()
  press_and_hold(tab)
  tab.press("escape")
  tab.pointer_up()
  tab.right_click(river())
  expect tally(tab) == "12 0 0 0"
  tab.click(river())
  expect tally(tab) == "11 1 0 0"
}

test "on a phone, the first finger aims, and a touch that's interrupted tosses nothing" {
  tab = open_game()
  tab.resize(390, 800)
  wait(400ms)
  (x, y) = on_canvas(tab, 500.0, 641.0)
  tab.finger_down(river(), x, y)
  tab.finger_down(river(), 50.0, 50.0, finger: 2)
  tab.finger_up(finger: 2)
  tab.cancel_touch()
  expect sliders(tab) == "37.0° 40.0" and tally(tab) == "12 0 0 0"
  tab.tap(river())
  expect tally(tab) == "11 1 0 0"
}

test "a press that a popup interrupts tosses nothing, and the next one works" {
  tab = open_game()
  tab.finger_down(river(), 500.0, 150.0)
  tab.press("?")
  tab.finger_up()
  tab.press("escape")
  expect tally(tab) == "12 0 0 0"
  tab.tap(river())
  expect tally(tab) == "11 1 0 0"
}

test "a double click that throws out a dozen leaves the next one whole" {
  set_time_limit(120s)
  tab = open_game()
  tab.click(river())
  tab.click("Start again")
  tab.double_click("Throw it out")
  expect tally(tab) == "12 0 0 0"
}

test "whichever button closes a popup, a click on its heels tosses nothing, and a later one does" {
  set_time_limit(5m)
  exit = each(Exit.all)
  tab = open_popup(exit)
  tab.click(exit.button)
  wait(300ms)
  tab.click(river())
  expect tally(tab) == "{12 - exit.lost_after} 0 0 {exit.lost_after}"
  wait(300ms)
  tab.click(river())
  expect tally(tab) == "{11 - exit.lost_after} 1 0 {exit.lost_after}"
}

test "a double click beside a popup closes it, and tosses nothing" {
  set_time_limit(120s)
  tab = open_popup(each(Exit.help, Exit.box_so_far))
  tab.point_at(css("dialog"), -40.0, 200.0)
  for _ in 0..2 {
    tab.pointer_down()
    tab.pointer_up()
  }

  expect tab.count(css("dialog")) == 0 and tally(tab) == "11 0 0 1"
}
