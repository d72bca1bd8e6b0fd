import test_tabs { css, role, wait }
import ./player { lose, open_game, open_rush, river_tab, sliders, tally, type_rush, way }

with test_tabs

test "the page opens on the plain dozen, and each draw gives a different rush" {
  set_time_limit(120s)
  tab = open_game()
  expect way(tab) == "plain" and not tab.is_visible("New orders")
  tab.click("Morning rush")
  for _ in 0..3 {
    drawn = way(tab)
    expect drawn.to_int() is some(1..=90)
    tab.click("Morning rush")
    expect way(tab) == drawn
    tab.press_in("New orders", "space")
    expect way(tab) != drawn and tally(tab) == "12 0 0 0"
  }

  tab.click("Plain dozen")
  expect way(tab) == "plain"
}

test "anything but a whole number from 1 to 90 gets a message, and leaves the rush as it was" {
  set_time_limit(120s)
  tab = open_rush(45)
  lose(tab, 1)
  type_rush(tab, each("0", "91", "4.5", ""))
  expect tab.texts(role(:alert)) == ["Type a whole number from 1 to 90."]
  expect way(tab) == "45" and tally(tab) == "11 0 0 1" and tab.count(css("dialog")) == 0
  type_rush(tab, "90")
  tab.click("Throw it out")
  expect way(tab) == "90" and tab.texts(role(:alert)) == []
}

test "the game's keys do nothing in the number's field" {
  set_time_limit(120s)
  tab = open_rush(45)
  for key in ["left", "up", "f", "space"] { tab.press_in("Rush number", key) }
  expect sliders(tab) == "-20.0° 38.0" and tally(tab) == "12 0 0 0"
  expect tab.attribute("Fast forward", "aria-pressed") == "false"
}

test "a half-typed number stays while the river flows, and asks before it ends a dozen" {
  set_time_limit(120s)
  tab = open_rush(45)
  lose(tab, 1)
  tab.type("Rush number", "7")
  wait(1s)
  tab.press("enter")
  tab.click("Keep frying")
  expect way(tab) == "45" and tally(tab) == "11 0 0 1"

  // A tap on another river enters the number too, and the answer is for the river that it's from.
  tab.type("Rush number", "7")
  tab.tap(river_tab("Cruller Creek"))
  tab.click("Throw it out")
  expect tab.attribute(river_tab("Butter Bend"), "aria-selected") == "true"
  expect way(tab) == "7" and tally(tab) == "12 0 0 0"
}

test "changing the way of playing asks first, and starting again repeats the rush" {
  set_time_limit(120s)
  tab = open_rush(45)
  for (button, before) in [
    ("Start again", "45"), ("Plain dozen", "45"), ("Morning rush", "plain"),
  ] {
    lose(tab, 1)
    tab.click(button)
    tab.click("Keep frying")
    expect way(tab) == before and tally(tab) == "11 0 0 1"
    tab.click(button)
    tab.click("Throw it out")
    expect tally(tab) == "12 0 0 0"
  }

  expect way(tab) != "plain"
}

test "each river keeps its own game" {
  set_time_limit(120s)
  tab = open_rush(45)
  lose(tab, 1)
  tab.click(river_tab("Cruller Creek"))
  expect way(tab) == "plain"
  tab.click("Morning rush")
  type_rush(tab, "7")
  tab.click(river_tab("Butter Bend"))
  expect way(tab) == "45" and tally(tab) == "11 0 0 1"
  lose(tab, 11)
  wait(2s)
  tab.click("On to Cruller Creek")
  expect way(tab) == "7"
}

test "a finished rush leads on to a rush on the next river" {
  set_time_limit(120s)
  tab = open_rush(45)
  lose(tab, 12)
  wait(2s)
  tab.click("On to Cruller Creek")
  expect way(tab) != "plain" and tally(tab) == "12 0 0 0"
}

test "a plain dozen leads on to a rush that's been chosen there, unless that one is finished" {
  set_time_limit(5m)
  (lost, way_after) = each((0, "7"), (12, "plain"))
  tab = open_game()
  tab.click(river_tab("Cruller Creek"))
  tab.click("Morning rush")
  type_rush(tab, "7")
  lose(tab, lost)
  tab.click(river_tab("Butter Bend"))
  lose(tab, 12)
  wait(2s)
  tab.click("On to Cruller Creek")
  expect tab.attribute(river_tab("Cruller Creek"), "aria-selected") == "true"
  expect way(tab) == way_after and tally(tab) == "12 0 0 0"
}

test "zeros in front of a number make no difference" {
  set_time_limit(120s)
  tab = open_rush(45)
  lose(tab, 1)
  type_rush(tab, "045")
  expect tab.count(css("dialog")) == 0 and tab.texts(role(:alert)) == []
  expect way(tab) == "45" and tally(tab) == "11 0 0 1"
  type_rush(tab, "007")
  expect tab.is_visible("Throw out this dozen?")
  tab.click("Throw it out")
  expect way(tab) == "7" and tally(tab) == "12 0 0 0"
}
