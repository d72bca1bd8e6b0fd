import test_tabs { BrowserTab, css, role, wait }
import ./player {
  keep_exact_time, lose, open_game, open_rush, river_tab, tally, toss, toss_steadily, way,
}
import ./rules/aim { Aim }
import ./rules/course { Course }
import ./rules/doughnut { Doughnut }
import ./rules/fixtures { pass_time, quick_toss }
import ./rules/forecast { Forecast }
import ./rules/game { Game }

with test_tabs

fn crown(tab: BrowserTab, picture: Str) -> List<Int> {
  target = role(:img, picture)
  width = tab.bounding_box(target).width
  color = tab.color_at(target, 0.67 * width, 0.33 * width)
  [color.r, color.g, color.b]
}

test "the finished box shows both faces of all twelve, and grades each by the worse" {
  set_time_limit(120s)
  tab = open_game()
  for aim in [Aim(-17.0, 38.0), Aim(-17.0, 55.0), quick_toss] { toss(tab, aim) }
  lose(tab, 9)
  wait(5s)
  expect tab.texts(css(".box li"))[..4] == [
    "1. Classic 95 101 Golden +100",
    "2. Classic 94 70 Pale +50",
    "3. Classic 27 0 Raw +0",
    "4. Mini 0 0 Missed the oil",
  ]
  expect tab.count(css(".box canvas")) == 24
  expect tab.texts(css(".worse")) == ["95", "70", "0"]

  // The first ring is the last to arrive, after 0.69 + 5.7 + 0.5 + 6.06 seconds.
  expect tab.texts(css(".summary")) == ["150 points in 12 seconds. The next star is at 500."]
  expect tab.texts(css(".score dd")) == ["150"] and tab.texts(css(".rating")) == ["☆☆☆"]

  // The crust goes from (242, 208, 138) at 50 to (208, 128, 44) at 100.
  expect crown(tab, "Number 2, first face") == [213, 138, 56]
  expect crown(tab, "Number 2, second face") == [229, 176, 101]
}

test "a ring that goes down a drain keeps its browning, but gets no grade" {
  tab = open_game()
  tab.click(river_tab("Fritter Falls"))
  toss(tab, Aim(-24.0, 19.0))
  wait(1s)
  tab.click("Open the box")
  forecast = Forecast(Course.fritter_falls.river(), Doughnut(:classic), Aim(-24.0, 19.0), 2)
  percent = forecast.ring.doughnut.percent(:first)
  expect percent > 0 and tab.texts(css(".box li"))[0] == "1. Classic {percent} 0 Down the drain"
  expect tab.count(css(".worse")) == 0
}

test "a full box shows what the rules give for all twelve, at either of two frame rates" {
  set_time_limit(120s)
  var game = Game(Course.butter_bend.river())
  for _ in 0..12 {
    expect game.toss(Aim(-20.0, 38.0))
    pass_time(edit game, 1)
  }

  pass_time(edit game, 14)
  portions = List.filled_by(12, index => {
    doughnut = game.rings[index].doughnut
    mark = Grade(doughnut)
    "{index + 1}. {doughnut.cut.label} {doughnut.percent(:first)} {doughnut.percent(:second)} "
      + "{mark.verdict.label} +{mark.points}"
  })

  tab = open_game()
  keep_exact_time(tab, frame_rate: each(4, 5))
  for _ in 0..12 {
    tab.click(css(".toss"))
    wait(1s)
  }

  wait(15s)
  expect tab.texts(css(".box li")) == portions
  expect tab.texts(css(".summary b")) == ["{game.score()} points"] and 800 <= game.score() < 1050
  expect tab.texts(css(".rating")) == ["★★☆"] and tab.is_visible("Fit for the shop window")
  expect tab.has_text(css(".summary"), "The next star is at 1050.")
}

test "a finished rush's box gives each doughnut's order and points, or says that it's spare" {
  set_time_limit(5m)
  tab = open_rush(45)
  toss_steadily(tab)
  expect tab.texts(css(".box li")) == [
    "1. Classic 105 100 Order 1 +100 Hops, Golden",
    "2. Classic 103 100 Order 1 +100 Hops, Golden",
    "3. Classic 103 100 Order 2 +100 Kit, Golden",
    "4. Mini 138 133 Order 4 +84 Pip, Toasty",
    "5. Mini 138 133 Order 4 +84 Pip, Toasty",
    "6. Classic 103 100 Order 2 +100 Kit, Golden",
    "7. Jumbo 77 75 Order 3 +100 Fern, Blond",
    "8. Jumbo 77 75 Order 3 +100 Fern, Blond",
    "9. Classic 103 100 Spare",
    "10. Mini 138 133 Order 5 +84 Otto, Toasty",
    "11. Jumbo 77 75 Order 6 +100 Bea, Blond",
    "12. Classic 103 100 Spare",
  ]
  expect tab.count(css(".box canvas")) == 24
  expect tab.texts(css(".worse")).join(" ") == "105 103 103 138 138 103 77 77 138 77"
  expect tab.texts(css(".summary")) == ["952 points in 46 seconds. The next star is at 1050."]
  expect tab.texts(css(".rating")) == ["★★☆"]
  expect tally(tab) == "0 0 12 0" and tab.texts(css(".score dd")) == ["952"]
  expect tab.texts(css(".orders li"))[4..]
    == ["5. Otto Toasty 125 Gone 84", "6. Bea Blond 75 Gone 100"]
  tab.click("Fry another dozen")
  expect way(tab) == "45" and tally(tab) == "12 0 0 0"
}

test "a route for each cut earns three stars, and there's no next star to mention" {
  set_time_limit(5m)
  tab = open_game()
  keep_exact_time(tab)
  for _ in 0..12 {
    aim = match tab.texts(css(".toss"))[0] {
      "Toss a mini" => Aim(-19.5, 74.0)
      "Toss a jumbo" => Aim(-43.0, 17.0)
      else => Aim(-17.0, 38.0)
    }

    toss(tab, aim, pause: 4s)
  }

  wait(11s)
  expect tab.texts(css(".box li", showing: "Jumbo"))
    == [7, 8, 11].map(number => "{number}. Jumbo 93 97 Golden +96")
  expect tab.count(css(".verdict", text: "Golden +100")) == 9
  expect tab.texts(css(".rating")) == ["★★★"]
  expect tab.texts(css(".box h2")) == ["There's a queue round the block"]
  expect tab.texts(css(".summary")) == ["1,188 points in 57 seconds."]
}
