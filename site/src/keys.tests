import test_tabs { wait }
import ./player { aim, open_game, tally }

with test_tabs

test "the arrows aim, and go on while they're held" {
  tab = open_game()
  expect aim(tab) == "-20.0° 38.0"
  for key in ["left", "left", "right", "down"] { tab.press(key) }
  tab.key_down("up")
  for _ in 0..3 { tab.key_repeat("up") }
  expect aim(tab) == "-21.0° 41.0"
}

test "holding Space tosses just one" {
  tab = open_game()
  tab.key_down("space")
  wait(2s)
  tab.key_repeat("space")
  expect tally(tab) == "11 1 0 0"
}

test "a slider that has the focus keeps the arrows, and Space still tosses" {
  tab = open_game()
  tab.press_in("Strength", "right")
  tab.press("space")
  expect aim(tab) == "-20.0° 38.5" and tally(tab) == "11 1 0 0"
}
