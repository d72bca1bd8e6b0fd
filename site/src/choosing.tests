import test_tabs { wait }
import ./player { lose, open_game, open_rush, river, tally, toss, way }
import ./rules/fixtures { quick_toss }

with test_tabs

test "the page opens on the plain dozen, and each draw gives a different rush" {
  set_time_limit(120s)
  tab = open_game()
  expect way(tab) == "plain" and not tab.is_visible("New orders")
  tab.click("Morning rush")
  for _ in 0..3 {
    drawn = way(tab)
    expect drawn.to_int() is some(1..=90)
    tab.click("Morning rush")
    expect way(tab) == drawn
    tab.press_in("New orders", "space")
    expect way(tab) != drawn and tally(tab) == "12 0 0 0"
  }

  tab.click("Plain dozen")
  expect way(tab) == "plain"
}

test "changing the way of playing asks first, and starting again repeats the rush" {
  set_time_limit(120s)
  tab = open_rush(45)
  for (button, before) in [
    ("Start again", "45"), ("Plain dozen", "45"), ("Morning rush", "plain"),
  ] {
    lose(tab, 1)
    tab.click(button)
    tab.click("Keep frying")
    expect way(tab) == before and tally(tab) == "11 0 0 1"
    tab.click(button)
    tab.click("Throw it out")
    expect tally(tab) == "12 0 0 0"
  }

  expect way(tab) != "plain"
}

test "starting again asks first, if it would waste dough" {
  tab = open_game()
  toss(tab, quick_toss)
  tab.click("Start again")
  wait(4s)
  tab.click("Keep frying")
  expect tally(tab) == "11 1 0 0"
  tab.click("Start again")
  tab.click("Throw it out")
  expect tally(tab) == "12 0 0 0" and tab.is_focused(river())
}
