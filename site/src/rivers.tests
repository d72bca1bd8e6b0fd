import test_tabs { css, wait }
import ./player {
  color_at, is_oil, is_tile, lose, open_game, open_rush, river, river_tab, sliders, tally, toss,
  type_rush, way,
}
import ./rules/fixtures { quick_toss }

with test_tabs

test "a dozen waits, with its clock stopped, while another river is played" {
  tab = open_game()
  toss(tab, quick_toss)
  tab.click(river_tab("Cruller Creek"))
  wait(4s)
  expect tally(tab) == "12 0 0 0" and is_oil(color_at(tab, 600.0, 340.0))
  for _ in 0..2 { tab.click(river_tab("Butter Bend")) }
  wait(400ms)
  expect tally(tab) == "11 1 0 0" and is_tile(color_at(tab, 600.0, 340.0))
}

test "the arrows move between the tabs without moving the aim" {
  tab = open_game()
  tab.press_in(river_tab("Butter Bend"), "right")
  expect tab.attribute(river_tab("Cruller Creek"), "aria-selected") == "true"
  expect sliders(tab) == "-20.0° 38.0"
}

test "each river keeps its own game" {
  set_time_limit(120s)
  tab = open_rush(45)
  lose(tab, 1)
  tab.click(river_tab("Cruller Creek"))
  expect way(tab) == "plain"
  tab.click("Morning rush")
  type_rush(tab, "7")
  tab.click(river_tab("Butter Bend"))
  expect way(tab) == "45" and tally(tab) == "11 0 0 1"
  lose(tab, 11)
  wait(2s)
  tab.click("On to Cruller Creek")
  expect way(tab) == "7"
}

test "a finished box leads on to the next river, and can be opened again later" {
  set_time_limit(120s)
  tab = open_game()
  lose(tab, 12)
  expect tab.is_disabled("All tossed")
  wait(2s)
  tab.click("On to Cruller Creek")
  expect tally(tab) == "12 0 0 0" and tab.is_focused(river())
  tab.click(river_tab("Butter Bend"))
  tab.click("Open the box")
  expect tab.is_visible("One for the pigeons")
  tab.click("Fry another dozen")
  expect tally(tab) == "12 0 0 0" and tab.count(css(".box")) == 0
}

test "a finished rush leads on to a rush on the next river" {
  set_time_limit(120s)
  tab = open_rush(45)
  lose(tab, 12)
  wait(2s)
  tab.click("On to Cruller Creek")
  expect way(tab) != "plain" and tally(tab) == "12 0 0 0"
}

test "moving on keeps a dozen that's under way there, and replaces one that's finished" {
  set_time_limit(120s)
  (tossed, tally_after) = each((1, "11 0 0 1"), (12, "12 0 0 0"))
  tab = open_game()
  tab.click(river_tab("Cruller Creek"))
  lose(tab, tossed)
  tab.click(river_tab("Butter Bend"))
  lose(tab, 12)
  wait(2s)
  tab.click("On to Cruller Creek")
  expect tally(tab) == tally_after
}

test "a plain dozen leads on to a rush that's been chosen there, unless that one is finished" {
  set_time_limit(5m)
  (lost, way_after) = each((0, "7"), (12, "plain"))
  tab = open_game()
  tab.click(river_tab("Cruller Creek"))
  tab.click("Morning rush")
  type_rush(tab, "7")
  lose(tab, lost)
  tab.click(river_tab("Butter Bend"))
  lose(tab, 12)
  wait(2s)
  tab.click("On to Cruller Creek")
  expect tab.attribute(river_tab("Cruller Creek"), "aria-selected") == "true"
  expect way(tab) == way_after and tally(tab) == "12 0 0 0"
}

test "the last river's box offers only another dozen there" {
  set_time_limit(120s)
  tab = open_game()
  tab.click(river_tab("Glaze Canyon"))
  lose(tab, 12)
  wait(2s)
  expect tab.texts(css(".box button")) == ["Fry another dozen"]
  tab.click("Fry another dozen")
  expect tab.attribute(river_tab("Glaze Canyon"), "aria-selected") == "true"
  expect tally(tab) == "12 0 0 0"
}
