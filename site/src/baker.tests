import test_tabs { css, wait }
import ./player { lose, open_game, open_rush, river_tab, tally, toss }
import ./rules/aim { Aim }
import ./rules/fixtures { good_toss, quick_toss }

with test_tabs

test "the baker's advice follows the latest ring, and starts over on another river" {
  set_time_limit(120s)
  tab = open_game()
  expect tab.has_text(css(".advice"), "Point at the oil")
  toss(tab, quick_toss)
  toss(tab, Aim(0.0, 0.0))
  wait(2s)
  expect tab.has_text(css(".advice"), "Number 1 never flipped.")
  toss(tab, Aim(0.0, 0.0))
  expect tab.has_text(css(".advice"), "Number 3 missed the oil.")
  tab.click(river_tab("Fritter Falls"))
  expect tab.has_text(css(".advice"), "Stay out of the middle")
  toss(tab, Aim(-24.0, 19.0))
  wait(1s)
  expect tab.has_text(css(".advice"), "Number 1 went down a drain.") and tally(tab) == "11 0 0 1"
}

test "in a rush the baker accounts for each ring in turn, even if they arrive together" {
  set_time_limit(120s)
  tab = open_rush(45)
  expect tab.has_text(css(".advice"), "Each customer wants two")
  toss(tab, quick_toss)
  wait(800ms)
  lose(tab, 1)
  expect tally(tab) == "10 0 1 1" and tab.texts(css(".score dd")) == ["0"]
  expect tab.texts(css(".advice")) == ["Number 1 is spare: it never flipped, so it suits no shade."]

  // Advice that's still to come doesn't follow the player to another river.
  is_leaving = each(false, true)
  if is_leaving { tab.click(river_tab("Fritter Falls")) }
  wait(1s)
  expect tab.has_text(css(".advice"), if is_leaving { "Stay out" } else { "Number 2 missed" })
}

test "the baker asks for a toss only until a rush's clock has started" {
  set_time_limit(120s)
  goal = "Each customer wants two, with both faces near their shade."
  tab = open_rush(45)
  expect tab.texts(css(".advice")) == ["{goal} Toss to start the clock."]
  toss(tab, good_toss)
  wait(3800ms)
  expect tab.texts(css(".advice")) == [goal]

  // Coming back to a river starts the advice over, and here the tray is full again too.
  tab.press("t")
  for title in ["Cruller Creek", "Butter Bend"] { tab.click(river_tab(title)) }
  expect tab.texts(css(".advice")) == [goal] and tally(tab) == "12 0 0 0"
}

test "the baker keeps up with a rush in fast forward" {
  set_time_limit(120s)
  tab = open_rush(45)
  tab.click("Fast forward")
  lose(tab, 6)
  expect tab.has_text(css(".advice"), "Number 6 missed")
}
