import test_tabs { css, wait }
import ./player { color_at, is_dough, is_tile, open_game, tally, toss }
import ./rules/aim { Aim }
import ./rules/fixtures { quick_toss }

with test_tabs

test "the tally follows a toss into the oil and a toss onto the counter" {
  tab = open_game()
  expect tab.texts(css(".tally dt")) == ["Waiting", "Floating", "Boxed", "Lost", "Score"]
  expect tally(tab) == "12 0 0 0"
  toss(tab, quick_toss)
  expect tally(tab) == "11 1 0 0"
  toss(tab, Aim(0.0, 20.0), count: 2)
  wait(2s)
  expect tally(tab) == "9 0 1 2"
}

test "a ring leaves the tray, and lands where the sliders say" {
  tab = open_game()
  expect is_dough(color_at(tab, 114.0, 52.0)) and is_tile(color_at(tab, 400.0, 328.0))
  toss(tab, Aim(0.0, 20.0))
  expect tab.texts(css(".slider")) == ["Angle 0.0°", "Strength 20.0"]
  wait(2s)
  expect not is_dough(color_at(tab, 114.0, 52.0)) and is_dough(color_at(tab, 400.0, 328.0))
}

test "a double click tosses one ring" {
  tab = open_game()
  tab.double_click("Toss a classic")
  expect tally(tab) == "11 1 0 0"
}

test "the button names the cut that goes next" {
  tab = open_game()
  toss(tab, Aim(0.0, 20.0), count: 3)
  expect tab.is_visible("Toss a mini")
}
