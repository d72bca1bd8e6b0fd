// What the tests of Space and of double clicks share: every way out of a popup.
import test_tabs { BrowserTab }
import ./player { lose, open_game }

// Each way out of a popup, with how many rings are lost before it's opened and after it's closed.
pub table Exit | opener: Str    | button: Str           | lost_before: Int | lost_after: Int {
  help         | "How to play"  | "Back to the fryer"   | 1                | 1
  box_so_far   | "Open the box" | "Keep frying"         | 1                | 1
  keep         | "Start again"  | "Keep frying"         | 1                | 1
  throw_out    | "Start again"  | "Throw it out"        | 1                | 0
  fry_another  | "Open the box" | "Fry another dozen"   | 12               | 0
  move_on      | "Open the box" | "On to Cruller Creek" | 12               | 0
}

pub fn open_popup(exit: Exit) -> BrowserTab {
  tab = open_game()
  lose(tab, exit.lost_before)
  tab.click(exit.opener)
  tab
}
