import test_tabs { css, wait }
import ./player { lose, open_game, open_rush, river, set_sliders, sliders, tally }
import ./rules/aim { Aim }

with test_tabs

test "the arrows aim, and go on while they're held" {
  tab = open_game()
  expect sliders(tab) == "-20.0° 38.0"
  for key in ["left", "left", "right", "down"] { tab.press(key) }
  tab.key_down("up")
  for _ in 0..3 { tab.key_repeat("up") }
  expect sliders(tab) == "-21.0° 41.0"
}

test "the arrows stop at the widest angle and the full strength" {
  tab = open_game()
  set_sliders(tab, Aim(-74.5, 99.5))
  tab.focus(river())
  for key in ["left", "left", "up", "up"] { tab.press(key) }
  expect sliders(tab) == "-75.0° 100.0"
  for key in ["right", "down"] { tab.press(key) }
  expect sliders(tab) == "-74.0° 99.0"
}

test "holding Space tosses just one" {
  tab = open_game()
  tab.key_down("space")
  wait(2s)
  tab.key_repeat("space")
  expect tally(tab) == "11 1 0 0"
}

test "a slider that has the focus keeps the arrows, and Space still tosses" {
  tab = open_game()
  tab.press_in("Strength", "right")
  tab.press("space")
  expect sliders(tab) == "-20.0° 38.5" and tally(tab) == "11 1 0 0"
}

// These have their own use for Space, and are never disabled.
const keeping_space = ".ways button, .extras button, .chooser :is(input, button), .icons button"

// The river, its panel, a river's tab, two sliders, Toss, Take back and the nine that keep Space.
const tab_stops = 16

test "wherever the focus was, Space tosses unless a control that's enabled has a use for it" {
  set_time_limit(10m)
  stop = each(0..tab_stops)
  is_taken_back = each(false, true)
  tab = open_rush(45)
  tab.type("Angle", "0")
  tab.click(css(".toss"))
  tab.focus(css("[role=tab][aria-selected=true]"))
  for _ in 0..stop { tab.press("tab") }
  expect tab.is_focused(css(".icons button:last-child")) == (stop == tab_stops - 1)
  is_kept = tab.count(css(":is({keeping_space}):focus")) == 1
  if is_taken_back { tab.press("t") }
  wait(1s)
  tab.press("space")
  expect tab.texts(css(".tally dd"))[1] == (if is_kept { "0" } else { "1" })
}

test "Space tosses nothing behind a question, even after a click beside it has taken the focus" {
  set_time_limit(120s)
  tab = open_game()
  lose(tab, 1)
  tab.click("Start again")
  tab.point_at(css("dialog"), -40.0, 40.0)
  tab.pointer_down()
  tab.pointer_up()
  tab.press("space")
  expect tally(tab) == "11 0 0 1"
}
