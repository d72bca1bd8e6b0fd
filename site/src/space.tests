// Space tosses, unless a popup is open or a control has its own use for it.
import test_tabs { css, wait }
import ./exits { Exit, open_popup }
import ./player {
  keep_exact_time, launch, lose, open_game, open_rush, sliders, take_back_state, tally, toss,
  type_rush, way,
}
import ./rules/fixtures { bad_toss, good_toss }

with test_tabs

test "holding Space tosses just one" {
  tab = open_game()
  tab.key_down("space")
  wait(2s)
  tab.key_repeat("space")
  expect tally(tab) == "11 1 0 0"
}

// These have their own use for Space, and are never disabled.
const keeping_space = ".ways button, .extras button, .chooser :is(input, button), .icons button"

// The river, its panel, a river's tab, two sliders, Toss, Take back and the nine that keep Space.
const tab_stops = 16

test "wherever the focus was, Space tosses unless a control that's enabled has a use for it" {
  set_time_limit(10m)
  stop = each(0..tab_stops)
  is_taken_back = each(false, true)
  tab = open_rush(45)
  tab.type("Angle", "0")
  tab.click(css(".toss"))
  tab.focus(css("[role=tab][aria-selected=true]"))
  for _ in 0..stop { tab.press("tab") }
  expect tab.is_focused(css(".icons button:last-child")) == (stop == tab_stops - 1)
  is_kept = tab.count(css(":is({keeping_space}):focus")) == 1
  if is_taken_back { tab.press("t") }
  wait(1s)
  tab.press("space")
  expect tab.texts(css(".tally dd"))[1] == (if is_kept { "0" } else { "1" })
}

test "Space tosses from a slider that has just been moved, and leaves it alone" {
  tab = open_game()
  tab.press_in("Strength", "right")
  tab.press("space")
  expect sliders(tab) == "-20.0° 38.5" and tally(tab) == "11 1 0 0"
}

test "Space presses Mute, and tosses nothing" {
  tab = open_game()
  tab.press_in("Mute", "space")
  expect tab.is_visible("Unmute") and tally(tab) == "12 0 0 0"
}

test "Space tosses nothing in the number's field, and does once a number is entered" {
  set_time_limit(120s)
  tab = open_rush(45)
  tab.press_in("Rush number", "space")
  expect tally(tab) == "12 0 0 0"
  type_rush(tab, "7")
  tab.press("space")
  expect way(tab) == "7" and tally(tab) == "11 1 0 0"
}

test "Space presses Take back, and then tosses that ring again" {
  set_time_limit(120s)
  tab = open_game()
  toss(tab, good_toss, pause: 3s)
  launch(tab, bad_toss)
  tab.press_in("Take back", "space")
  expect tally(tab) == "11 1 0 0"
  tab.press("space")
  expect tally(tab) == "10 2 0 0"
}

test "Space tosses the twelfth again, after the Toss button has tossed it and T has fetched it" {
  set_time_limit(5m)
  tab = open_game()
  keep_exact_time(tab)
  toss(tab, bad_toss, count: 11, pause: 750ms)
  launch(tab, bad_toss)
  tab.press("t")
  expect tally(tab) == "1 0 0 11"
  tab.press("space")
  expect tally(tab) == "0 1 0 11"
}

test "Space tosses after T is pressed while the button has the focus" {
  set_time_limit(120s)
  tab = open_game()
  launch(tab, good_toss)
  tab.press("tab")
  expect tab.is_focused("Take back")
  for key in ["t", "space"] { tab.press(key) }
  expect tally(tab) == "11 1 0 0" and take_back_state(tab) == "spent, disabled"
}

test "Space tosses after the ring is lost while the button has the focus" {
  set_time_limit(120s)
  tab = open_game()
  launch(tab, bad_toss)
  tab.press("tab")
  expect tab.is_focused("Take back")
  wait(1s)
  tab.press("space")
  expect tally(tab) == "10 1 0 1" and take_back_state(tab) == "1 left"
}

test "Space tosses nothing behind a question, even after a click beside it has taken the focus" {
  set_time_limit(120s)
  tab = open_game()
  lose(tab, 1)
  tab.click("Start again")
  tab.point_at(css("dialog"), -40.0, 40.0)
  tab.pointer_down()
  tab.pointer_up()
  tab.press("space")
  expect tally(tab) == "11 0 0 1"
}

test "a stray Space, pressed as the finished box opens, doesn't close it" {
  set_time_limit(120s)
  tab = open_game()
  lose(tab, 12)
  wait(2s)
  tab.press("space")
  expect tab.is_visible("One for the pigeons") and tally(tab) == "0 0 0 12"
}

test "whichever button closes a popup, Space then tosses" {
  set_time_limit(5m)
  exit = each(Exit.all)
  tab = open_popup(exit)
  tab.press_in(exit.button, "enter")
  tab.press("space")
  expect tab.count(css("dialog")) == 0
  expect tally(tab) == "{11 - exit.lost_after} 1 0 {exit.lost_after}"
}

test "whichever popup Escape closes, Space then tosses" {
  set_time_limit(120s)
  tab = open_popup(each(Exit.help, Exit.box_so_far, Exit.keep))
  tab.press("escape")
  tab.press("space")
  expect tab.count(css("dialog")) == 0 and tally(tab) == "10 1 0 1"
}

test "after a click has decided not to start again, Space tosses" {
  set_time_limit(120s)
  tab = open_game()
  lose(tab, 1)
  tab.click("Start again")
  tab.click("Keep frying")
  tab.press("space")
  expect tab.count(css("dialog")) == 0 and tally(tab) == "10 1 0 1"
}
