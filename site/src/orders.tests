import test_tabs { BrowserTab, css, role, wait }
import ./player {
  color_at, keep_exact_time, lose, open_rush, river_tab, tally, toss, type_rush, way,
}
import ./rules/course { Course }
import ./rules/fixtures { good_toss, pass_time }
import ./rules/game { Game }

with test_tabs

fn clocks(tab: BrowserTab) -> Text { tab.texts(css(".clock")).join(" ") }

test "all six customers show before the first toss, each with a shade's name, number and color" {
  set_time_limit(120s)
  tab = open_rush(45)
  expect tab.texts(css(".orders li")) == [
    "1. Hops Golden 100 25s",
    "2. Kit Golden 100 30s",
    "3. Fern Blond 75 35s",
    "4. Pip Toasty 125 40s",
    "5. Otto Toasty 125 45s",
    "6. Bea Blond 75 50s",
  ]

  type_rush(tab, "90")
  expect tab.texts(css(".shade")).join(", ")
    == "Toasty 125, Toasty 125, Golden 100, Golden 100, Blond 75, Blond 75"
  for (nth, color) in [(1, "160, 92, 34"), (3, "208, 128, 44"), (5, "225, 168, 91")] {
    expect tab.attribute(css("li:nth-child({nth}) .shade"), "style")
      == "background-color: rgb({color});"
  }
}

test "the deadlines wait for the first toss, the help and a question" {
  set_time_limit(5m)
  var game = Game(Course.butter_bend.river())
  expect game.toss(good_toss)
  pass_time(edit game, 10)
  :frying(body) = game.rings[0].stage else panic("the ring isn't frying")

  tab = open_rush(45)
  keep_exact_time(tab)
  wait(1m)
  expect clocks(tab) == "25s 30s 35s 40s 45s 50s"
  toss(tab, good_toss)
  wait(8800ms)
  tab.click("How to play")
  wait(1m)
  tab.press("escape")
  expect clocks(tab) == "15s 20s 25s 30s 35s 40s"
  tab.click("New orders")
  wait(1m)
  tab.click("Keep frying")
  expect clocks(tab) == "15s 20s 25s 30s 35s 40s" and way(tab) == "45" and tally(tab) == "11 1 0 0"

  // The ring is where it was, and shows its first face, which browned to 105.
  crown = color_at(tab, body.position.x, body.position.y - 12.0)
  expect (crown.r, crown.g, crown.b) == (199, 121, 42)
}

test "the deadlines come three times as fast in fast forward, and not at all on another river" {
  set_time_limit(120s)
  tab = open_rush(1)
  tab.click("Fast forward")
  lose(tab, 1)
  wait(8s)
  tab.click(river_tab("Cruller Creek"))
  expect tab.count(css(".orders")) == 0
  wait(2s)
  tab.click(river_tab("Butter Bend"))
  expect clocks(tab) == "Gone 4s! 9s 14s 19s 24s"
  for look in ["Hops the rabbit, gone", "Kit the cat, fretting", "Fern the frog, waiting"] {
    expect tab.is_visible(role(:img, look))
  }
}

test "a customer shows each doughnut that they get, and two leave them served" {
  set_time_limit(120s)
  tab = open_rush(1)
  tab.click("Fast forward")
  toss(tab, good_toss, count: 3)
  wait(4s)
  expect tab.texts(css(".orders li"))[2..4]
    == ["3. Fern Golden 100 Served 100 100", "4. Pip Golden 100 18s 100"]
  expect tab.is_visible(role(:img, "Fern the frog, served"))
}
