// What has to hold for every popup, however it's closed.
import test_tabs { BrowserTab, css, wait }
import ./player { lose, open_game, river, tally }

with test_tabs

// Each way out of a popup, with how many rings are lost before it's opened and after it's closed.
table Exit    | opener: Str    | button: Str           | lost_before: Int | lost_after: Int {
  help        | "How to play"  | "Back to the fryer"   | 1                | 1
  box_so_far  | "Open the box" | "Keep frying"         | 1                | 1
  keep        | "Start again"  | "Keep frying"         | 1                | 1
  throw_out   | "Start again"  | "Throw it out"        | 1                | 0
  fry_another | "Open the box" | "Fry another dozen"   | 12               | 0
  move_on     | "Open the box" | "On to Cruller Creek" | 12               | 0
}

fn open_popup(exit: Exit) -> BrowserTab {
  tab = open_game()
  lose(tab, exit.lost_before)
  tab.click(exit.opener)
  tab
}

test "whichever button closes a popup, Space then tosses" {
  set_time_limit(5m)
  exit = each(Exit.all)
  tab = open_popup(exit)
  tab.press_in(exit.button, "enter")
  tab.press("space")
  expect tab.count(css("dialog")) == 0
  expect tally(tab) == "{11 - exit.lost_after} 1 0 {exit.lost_after}"
}

test "whichever popup Escape closes, Space then tosses" {
  set_time_limit(120s)
  tab = open_popup(each(Exit.help, Exit.box_so_far, Exit.keep))
  tab.press("escape")
  tab.press("space")
  expect tab.count(css("dialog")) == 0 and tally(tab) == "10 1 0 1"
}

test "whichever button closes a popup, a click on its heels tosses nothing, and a later one does" {
  set_time_limit(5m)
  exit = each(Exit.all)
  tab = open_popup(exit)
  tab.click(exit.button)
  wait(300ms)
  tab.click(river())
  expect tally(tab) == "{12 - exit.lost_after} 0 0 {exit.lost_after}"
  wait(300ms)
  tab.click(river())
  expect tally(tab) == "{11 - exit.lost_after} 1 0 {exit.lost_after}"
}

test "a double click beside a popup closes it, and tosses nothing" {
  set_time_limit(120s)
  tab = open_popup(each(Exit.help, Exit.box_so_far))
  tab.point_at(css("dialog"), -40.0, 200.0)
  for _ in 0..2 {
    tab.pointer_down()
    tab.pointer_up()
  }

  expect tab.count(css("dialog")) == 0 and tally(tab) == "11 0 0 1"
}
