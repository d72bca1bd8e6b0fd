import test_tabs { css }
import ./player { open_game }

with test_tabs

test "the help explains the rush" {
  tab = open_game()
  tab.press("?")
  expect tab.has_text(css(".help"), "Blond (75), Golden (100) or Toasty (125)")
  expect tab.has_text(css(".help"), "minis rarely come out blond, or jumbos toasty")
}

test "the help explains the take-back, and lists its key" {
  set_time_limit(120s)
  tab = open_game()
  tab.press("?")
  expect tab.has_text(css(".help"), "Once in each dozen, Take back or T fetches the ring")
  expect tab.has_text(css(".keys"), "Take back")
}

test "the help says how long each cut takes" {
  tab = open_game()
  tab.press("?")
  expect tab.has_text(css(".help"), "4.5 seconds on a mini, 6 on a classic and 8 on a jumbo")
}
