import test_tabs { css }
import ./player { open_game, tally }

with test_tabs

test "the page and its popups fit a phone, and a laptop" {
  tab = open_game()
  for (width, height) in [(360, 780), (1280, 640)] {
    tab.resize(width, height)
    expect not tab.overflows_horizontally(css("html"))
    controls = tab.bounding_box(css(".controls"))
    expect controls.y + controls.height <= F64(height)
    for button in ["Open the box", "How to play"] {
      tab.click(button)
      expect not tab.overflows_horizontally(css("dialog"))
      tab.press("escape")
    }
  }
}

test "the tally adds up to twelve after a spell of random play" {
  set_time_limit(120s)
  tab = open_game()
  tab.run_random_steps(40)
  expect tally(tab).split(' ').list().sum(number => number.to_int() else 0) == 12
}
