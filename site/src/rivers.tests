import test_tabs { wait }
import ./player { color_at, is_oil, is_tile, open_game, river_tab, sliders, tally, toss }
import ./rules/fixtures { quick_toss }

with test_tabs

test "a dozen waits, with its clock stopped, while another river is played" {
  tab = open_game()
  toss(tab, quick_toss)
  tab.click(river_tab("Cruller Creek"))
  wait(4s)
  expect tally(tab) == "12 0 0 0" and is_oil(color_at(tab, 600.0, 340.0))
  for _ in 0..2 { tab.click(river_tab("Butter Bend")) }
  wait(400ms)
  expect tally(tab) == "11 1 0 0" and is_tile(color_at(tab, 600.0, 340.0))
}

test "the arrows move between the tabs without moving the aim" {
  tab = open_game()
  tab.press_in(river_tab("Butter Bend"), "right")
  expect tab.attribute(river_tab("Cruller Creek"), "aria-selected") == "true"
  expect sliders(tab) == "-20.0° 38.0"
}
