// Taking back a toss, through the page.
import test_tabs { BrowserTab, css, wait }
import ./player {
  color_at, is_dough, keep_exact_time, launch, lose, open_game, open_rush, point_at, river_tab,
  take_back_state, tally, toss,
}
import ./rules/fixtures { bad_toss, good_toss }

with test_tabs

fn advice(tab: BrowserTab) -> Text { tab.texts(css(".advice")).join("") }

test "T does nothing in a new dozen" {
  set_time_limit(120s)
  tab = open_game()
  tab.press("t")
  wait(2s)
  expect tally(tab) == "12 0 0 0" and take_back_state(tab) == "1 left, disabled"
  tab.click("Open the box")
  expect tab.has_text(css(".summary"), " in 0 seconds.")
}

test "each river's dozen has one take-back, until it's started again" {
  set_time_limit(120s)
  tab = open_game()
  keep_exact_time(tab)
  launch(tab, bad_toss)
  expect take_back_state(tab) == "1 left"
  tab.click("Take back")
  expect tally(tab) == "12 0 0 0" and advice(tab) == "Number 1 came back."
  launch(tab, good_toss)
  expect take_back_state(tab) == "spent, disabled"
  tab.press("f")
  wait(5s)
  tab.press("f")
  expect tally(tab) == "11 0 1 0"
  tab.click("Open the box")
  expect tab.texts(css(".box li"))[0] == "1. Classic 105 100 Golden +100"
  tab.press("escape")

  launch(tab, bad_toss)
  tab.press("t")
  expect tally(tab) == "10 1 1 0"
  wait(1s)
  expect tally(tab) == "10 0 1 1"
  tab.click(river_tab("Cruller Creek"))
  launch(tab, bad_toss)
  expect take_back_state(tab) == "1 left"
  tab.click(river_tab("Butter Bend"))
  expect take_back_state(tab) == "spent, disabled"
  tab.click("Start again")
  tab.click("Throw it out")
  expect take_back_state(tab) == "1 left, disabled"
}

test "only the last toss comes back" {
  set_time_limit(120s)
  tab = open_game()
  keep_exact_time(tab)
  launch(tab, good_toss)
  wait(2500ms)
  launch(tab, bad_toss)
  tab.click("Take back")
  expect tally(tab) == "11 1 0 0" and advice(tab) == "Number 2 came back."
}

test "the button is disabled once the last toss is lost, and a held T can't fetch the next" {
  set_time_limit(120s)
  tab = open_game()
  toss(tab, good_toss)
  lose(tab, 1)
  tab.key_down("t")
  expect tally(tab) == "10 1 0 1" and take_back_state(tab) == "1 left, disabled"
  launch(tab, good_toss)
  tab.key_repeat("t")
  expect tally(tab) == "9 2 0 1" and take_back_state(tab) == "1 left"
}

test "T does nothing while a popup is open" {
  set_time_limit(120s)
  tab = open_game()
  launch(tab, good_toss)
  tab.click(each("How to play", "Open the box", "Start again"))
  tab.press("t")
  tab.press("escape")
  expect tally(tab) == "11 1 0 0" and take_back_state(tab) == "1 left"
}

test "a ring from the river is back on the spatula, and is forecast with its browning" {
  set_time_limit(120s)
  tab = open_game()
  keep_exact_time(tab)
  launch(tab, good_toss)
  wait(2500ms)
  expect not is_dough(color_at(tab, 114.0, 52.0))
  tab.press("t")
  expect tally(tab) == "12 0 0 0"
  expect advice(tab) == "Number 1 came back at 38/0, and keeps that browning."

  // Number 2 has gone back to the tray. This toss would brown a raw ring to 126, and so this
  // to 164.
  point_at(tab, 882.5, 506.3)
  wait(500ms)
  expect is_dough(color_at(tab, 114.0, 52.0))
  tag = color_at(tab, 849.8, 472.0)
  expect (tag.r, tag.g, tag.b) == (91, 47, 23)
}

test "a rush stays under way when its first toss is taken back" {
  set_time_limit(120s)
  tab = open_rush(45)
  keep_exact_time(tab)
  launch(tab, bad_toss)
  tab.press("t")
  expect advice(tab) == "Number 1 came back."
  wait(9500ms)
  expect tab.texts(css(".clock"))[0] == "15s" and tally(tab) == "12 0 0 0"
  tab.click("New orders")
  expect tab.is_visible("Throw out this dozen?")
}

test "a rush with a take-back sets a record" {
  set_time_limit(5m)
  tab = open_rush(45)
  keep_exact_time(tab)
  launch(tab, bad_toss)
  tab.press("t")
  wait(2500ms)
  tab.press("f")
  toss(tab, good_toss, count: 12, pause: 1s)
  wait(5s)
  expect tab.texts(css(".box .best")) == ["Your best rush here is 852 in 49 seconds, in rush 45."]
}

test "taking back the twelfth keeps the dozen open" {
  set_time_limit(5m)
  tab = open_game()
  keep_exact_time(tab)
  toss(tab, bad_toss, count: 11, pause: 750ms)
  launch(tab, bad_toss)
  tab.press("t")
  wait(2s)
  expect tally(tab) == "1 0 0 11" and tab.count(css("dialog")) == 0
  expect tab.is_visible("Toss a classic") and not tab.is_disabled("Toss a classic")
  launch(tab, good_toss)
  tab.press("f")
  wait(6s)
  expect tab.texts(css(".summary b")) == ["100 points"]
  expect tab.has_text(css(".box .best"), "Your best here is 100 in")
}
