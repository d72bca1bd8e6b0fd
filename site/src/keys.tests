import test_tabs
import ./player { open_game, river, set_sliders, sliders }
import ./rules/aim { Aim }

with test_tabs

test "the arrows aim, and go on while they're held" {
  tab = open_game()
  expect sliders(tab) == "-20.0° 38.0"
  for key in ["left", "left", "right", "down"] { tab.press(key) }
  tab.key_down("up")
  for _ in 0..3 { tab.key_repeat("up") }
  expect sliders(tab) == "-21.0° 41.0"
}

test "the arrows stop at the widest angle and the full strength" {
  tab = open_game()
  set_sliders(tab, Aim(-74.5, 99.5))
  tab.focus(river())
  for key in ["left", "left", "up", "up"] { tab.press(key) }
  expect sliders(tab) == "-75.0° 100.0"
  for key in ["right", "down"] { tab.press(key) }
  expect sliders(tab) == "-74.0° 99.0"
}

test "a slider that has the focus keeps the arrows" {
  tab = open_game()
  tab.press_in("Strength", "right")
  expect sliders(tab) == "-20.0° 38.5"
}
