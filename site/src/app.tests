import test_tabs { css, wait }
import ./player { lose, open_game, open_rush, river_tab, tally, toss }
import ./rules/aim { Aim }
import ./rules/fixtures { good_toss, quick_toss }

with test_tabs

test "the baker's advice follows the latest ring, and starts over on another river" {
  set_time_limit(120s)
  tab = open_game()
  expect tab.has_text(css(".advice"), "Point at the oil")
  toss(tab, quick_toss)
  toss(tab, Aim(0.0, 0.0))
  wait(2s)
  expect tab.has_text(css(".advice"), "Number 1 never flipped.")
  toss(tab, Aim(0.0, 0.0))
  expect tab.has_text(css(".advice"), "Number 3 missed the oil.")
  tab.click(river_tab("Fritter Falls"))
  expect tab.has_text(css(".advice"), "Stay out of the middle")
  toss(tab, Aim(-24.0, 19.0))
  wait(1s)
  expect tab.has_text(css(".advice"), "Number 1 went down a drain.") and tally(tab) == "11 0 0 1"
}

test "in a rush the baker accounts for each ring in turn, even if they arrive together" {
  set_time_limit(120s)
  tab = open_rush(45)
  expect tab.has_text(css(".advice"), "Each customer wants two")
  toss(tab, quick_toss)
  wait(800ms)
  lose(tab, 1)
  expect tally(tab) == "10 0 1 1" and tab.texts(css(".score dd")) == ["0"]
  expect tab.texts(css(".advice")) == ["Number 1 is spare: it never flipped, so it suits no shade."]

  // Advice that's still to come doesn't follow the player to another river.
  is_leaving = each(false, true)
  if is_leaving { tab.click(river_tab("Fritter Falls")) }
  wait(1s)
  expect tab.has_text(css(".advice"), if is_leaving { "Stay out" } else { "Number 2 missed" })
}

test "the baker asks for a toss only until a rush's clock has started" {
  set_time_limit(120s)
  goal = "Each customer wants two, with both faces near their shade."
  tab = open_rush(45)
  expect tab.texts(css(".advice")) == ["{goal} Toss to start the clock."]
  toss(tab, good_toss)
  wait(3800ms)
  expect tab.texts(css(".advice")) == [goal]

  // Coming back to a river starts the advice over, and here the tray is full again too.
  tab.press("t")
  for title in ["Cruller Creek", "Butter Bend"] { tab.click(river_tab(title)) }
  expect tab.texts(css(".advice")) == [goal] and tally(tab) == "12 0 0 0"
}

test "the baker keeps up with a rush in fast forward" {
  set_time_limit(120s)
  tab = open_rush(45)
  tab.click("Fast forward")
  lose(tab, 6)
  expect tab.has_text(css(".advice"), "Number 6 missed")
}

test "nothing cooks or is tossed while the help is open" {
  tab = open_game()
  toss(tab, quick_toss)
  tab.press("?")
  tab.press("space")
  wait(4s)
  expect tab.has_text(css(".help"), "4.5 seconds on a mini, 6 on a classic and 8 on a jumbo")
  tab.press("escape")
  expect tally(tab) == "11 1 0 0" and tab.count(css(".help")) == 0
}

test "the help explains the rush" {
  tab = open_game()
  tab.press("?")
  expect tab.has_text(css(".help"), "Blond (75), Golden (100) or Toasty (125)")
  expect tab.has_text(css(".help"), "minis rarely come out blond, or jumbos toasty")
}

test "the help explains the take-back, and lists its key" {
  set_time_limit(120s)
  tab = open_game()
  tab.press("?")
  expect tab.has_text(css(".help"), "Once in each dozen, Take back or T fetches the ring")
  expect tab.has_text(css(".keys"), "Take back")
}

test "nothing cooks while the tab is hidden" {
  tab = open_game()
  toss(tab, quick_toss)
  tab.hide()
  wait(1m)
  tab.show()
  wait(200ms)
  expect tally(tab) == "11 1 0 0"
}

test "muting is remembered" {
  tab = open_game()
  tab.click("Mute")
  tab.reload()
  tab.click("Unmute")
  expect tab.is_visible("Mute")
}

test "the page and its popups fit a phone, and a laptop" {
  tab = open_game()
  for (width, height) in [(360, 780), (1280, 640)] {
    tab.resize(width, height)
    expect not tab.overflows_horizontally(css("html"))
    controls = tab.bounding_box(css(".controls"))
    expect controls.y + controls.height <= F64(height)
    for button in ["Open the box", "How to play"] {
      tab.click(button)
      expect not tab.overflows_horizontally(css("dialog"))
      tab.press("escape")
    }
  }
}

test "the tally adds up to twelve after a spell of random play" {
  set_time_limit(120s)
  tab = open_game()
  tab.run_random_steps(40)
  expect tally(tab).split(' ').list().sum(number => number.to_int() else 0) == 12
}
