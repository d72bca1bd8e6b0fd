import test_tabs { css, wait }
import ./player {
  color_at, is_dough, is_tile, open_game, river_tab, set_sliders, sliders, tally, toss,
}
import ./rules/aim { Aim }
import ./rules/fixtures { good_toss, quick_toss }

with test_tabs

test "the tally follows a toss into the oil and a toss onto the counter" {
  tab = open_game()
  expect tab.texts(css(".tally dt")) == ["Waiting", "Floating", "Boxed", "Lost", "Score"]
  expect tally(tab) == "12 0 0 0"
  toss(tab, quick_toss)
  expect tally(tab) == "11 1 0 0"
  toss(tab, Aim(0.0, 20.0), count: 2)
  wait(2s)
  expect tally(tab) == "9 0 1 2"
}

test "a ring leaves the tray, and lands where the sliders say" {
  tab = open_game()
  expect is_dough(color_at(tab, 114.0, 52.0)) and is_tile(color_at(tab, 400.0, 328.0))
  toss(tab, Aim(0.0, 20.0))
  expect tab.texts(css(".slider")) == ["Angle 0.0°", "Strength 20.0"]
  wait(2s)
  expect not is_dough(color_at(tab, 114.0, 52.0)) and is_dough(color_at(tab, 400.0, 328.0))
}

test "a double click tosses one ring" {
  tab = open_game()
  tab.double_click("Toss a classic")
  expect tally(tab) == "11 1 0 0"
}

test "the button names the cut that goes next" {
  tab = open_game()
  toss(tab, Aim(0.0, 20.0), count: 3)
  expect tab.is_visible("Toss a mini")
}

test "fast forward gets a ring to the box sooner, until it's turned off" {
  tab = open_game()
  tab.click("Fast forward")
  toss(tab, quick_toss)
  expect tally(tab) == "11 0 1 0" and tab.attribute("Fast forward", "aria-pressed") == "true"
  tab.press("f")
  toss(tab, quick_toss)
  expect tally(tab) == "10 1 1 0"
}

test "another river or a new dozen ends fast forward, the help doesn't, and the aim stays put" {
  set_time_limit(120s)
  tab = open_game()
  set_sliders(tab, good_toss)
  for ending in [river_tab("Cruller Creek"), "Start again"] {
    for button in ["Fast forward", "How to play", "Back to the fryer"] { tab.click(button) }
    expect tab.attribute("Fast forward", "aria-pressed") == "true"
    expect sliders(tab) == "-18.0° 36.0"
    tab.click(ending)
    expect tab.attribute("Fast forward", "aria-pressed") == "false"
    expect sliders(tab) == "-18.0° 36.0"
  }
}
