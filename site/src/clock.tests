// When the river stands still, and when it hurries.
import test_tabs { css, wait }
import ./player { open_game, river_tab, set_sliders, sliders, tally, toss }
import ./rules/fixtures { good_toss, quick_toss }

with test_tabs

test "nothing cooks or is tossed while the help is open" {
  tab = open_game()
  toss(tab, quick_toss)
  tab.press("?")
  tab.press("space")
  wait(4s)
  expect tab.count(css(".help")) == 1
  tab.press("escape")
  expect tally(tab) == "11 1 0 0" and tab.count(css(".help")) == 0
}

test "the river stands still while the box is open" {
  set_time_limit(120s)
  tab = open_game()
  toss(tab, quick_toss)
  tab.press_in("Open the box", "space")
  tab.press("space")
  wait(4s)
  expect tab.is_visible("The box so far")
  expect tab.texts(css(".verdict"))[..2] == ["Floating", "Waiting"]
  tab.click("Keep frying")
  expect tally(tab) == "11 1 0 0"
  wait(3s)
  expect tally(tab) == "11 0 1 0"
}

test "nothing cooks while the tab is hidden" {
  tab = open_game()
  toss(tab, quick_toss)
  tab.hide()
  wait(1m)
  tab.show()
  wait(200ms)
  expect tally(tab) == "11 1 0 0"
}

test "fast forward gets a ring to the box sooner, until it's turned off" {
  tab = open_game()
  tab.click("Fast forward")
  toss(tab, quick_toss)
  expect tally(tab) == "11 0 1 0" and tab.attribute("Fast forward", "aria-pressed") == "true"
  tab.press("f")
  toss(tab, quick_toss)
  expect tally(tab) == "10 1 1 0"
}

test "another river or a new dozen ends fast forward, the help doesn't, and the aim stays put" {
  set_time_limit(120s)
  tab = open_game()
  set_sliders(tab, good_toss)
  for ending in [river_tab("Cruller Creek"), "Start again"] {
    for button in ["Fast forward", "How to play", "Back to the fryer"] { tab.click(button) }
    expect tab.attribute("Fast forward", "aria-pressed") == "true"
    expect sliders(tab) == "-18.0° 36.0"
    tab.click(ending)
    expect tab.attribute("Fast forward", "aria-pressed") == "false"
    expect sliders(tab) == "-18.0° 36.0"
  }
}
