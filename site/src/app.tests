import test_tabs { css, wait }
import ./player { open_game, set_sliders, tally }
import ./rules/fixtures { good_toss }

with test_tabs

test "the tally adds up to twelve after a spell of random play" {
  set_time_limit(120s)
  tab = open_game()
  tab.run_random_steps(40)
  expect tally(tab).split(' ').list().sum(number => number.to_int() else 0) == 12
}

test "README.md's first toss gives the figures that it shows" {
  set_time_limit(120s)
  tab = open_game()
  set_sliders(tab, good_toss)
  tab.click("Toss a classic")
  wait(13s)
  expect tally(tab) == "11 1 0 0"
  wait(1s)
  expect tab.texts(css(".advice")) == ["Number 1 is golden on both faces. Lovely!"]
  expect tally(tab) == "11 0 1 0" and tab.texts(css(".score dd")) == ["100"]
}
