// What has to hold for every popup, however it's closed.
import test_tabs { css, wait }
import ./exits { Exit, open_popup }
import ./player { river, tally }

with test_tabs

test "whichever button closes a popup, a click on its heels tosses nothing, and a later one does" {
  set_time_limit(5m)
  exit = each(Exit.all)
  tab = open_popup(exit)
  tab.click(exit.button)
  wait(300ms)
  tab.click(river())
  expect tally(tab) == "{12 - exit.lost_after} 0 0 {exit.lost_after}"
  wait(300ms)
  tab.click(river())
  expect tally(tab) == "{11 - exit.lost_after} 1 0 {exit.lost_after}"
}

test "a double click beside a popup closes it, and tosses nothing" {
  set_time_limit(120s)
  tab = open_popup(each(Exit.help, Exit.box_so_far))
  tab.point_at(css("dialog"), -40.0, 200.0)
  for _ in 0..2 {
    tab.pointer_down()
    tab.pointer_up()
  }

  expect tab.count(css("dialog")) == 0 and tally(tab) == "11 0 0 1"
}
