import test_tabs
import ./player { open_game, tally }

with test_tabs

test "the tally adds up to twelve after a spell of random play" {
  set_time_limit(120s)
  tab = open_game()
  tab.run_random_steps(40)
  expect tally(tab).split(' ').list().sum(number => number.to_int() else 0) == 12
}
