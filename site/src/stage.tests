import test_tabs { css, wait }
import ./player { color_at, is_dough, is_oil, is_tile, lose, open_game, point_at, river_tab, toss }
import ./rules/aim { Aim }
import ./rules/course { Course }
import ./rules/doughnut { Doughnut }
import ./rules/fixtures { pass_time }
import ./rules/forecast { Forecast }
import ./rules/game { Game }

with test_tabs

test "the river is drawn across the counter, on a wide screen or a tall one" {
  tab = open_game()
  for (width, height) in [(1280, 800), (390, 800)] {
    tab.resize(width, height)
    wait(400ms)
    expect is_oil(color_at(tab, 950.0, 110.0))
    expect is_tile(color_at(tab, 850.0, 320.0))
  }
}

test "the target is white over the oil, and red over the counter" {
  tab = open_game()
  point_at(tab, 1100.0, 340.0)
  wait(400ms)
  expect color_at(tab, 1080.0, 340.0).b > 230
  point_at(tab, 800.0, 340.0)
  wait(400ms)
  miss = color_at(tab, 780.0, 340.0)
  expect miss.r > 230 and miss.b < 150
}

test "cold dough leaves a blue patch, which fades" {
  set_time_limit(120s)
  tab = open_game()

  // This stills the glints, which would otherwise pass over the spot.
  tab.set_reduced_motion(true)
  warm = color_at(tab, 1060.0, 340.0)
  toss(tab, Aim(-2.0, 90.0))
  point_at(tab, 300.0, 340.0)
  wait(400ms)
  expect color_at(tab, 1060.0, 340.0).b > warm.b + 60
  wait(8s)
  expect color_at(tab, 1060.0, 340.0) == warm
}

test "a ring shows its raw face until it's flipped, and a golden one marks where it landed" {
  set_time_limit(120s)
  tab = open_game()
  for aim in [Aim(-17.0, 38.0), Aim(12.0, 70.0)] { toss(tab, aim) }
  point_at(tab, 300.0, 340.0)
  wait(14s)

  // These are the crowns of the box's first two. Only the first went over the ramp, browned to 105.
  flipped = color_at(tab, 60.0, 467.0)
  expect (flipped.r, flipped.g, flipped.b) == (199, 121, 42)
  expect is_dough(color_at(tab, 111.0, 467.0))
  marker = color_at(tab, 559.0, 211.0)
  expect (marker.r, marker.g, marker.b) == (0xd9, 0x36, 0x6f)
  tab.click("Open the box")
  expect tab.texts(css(".box li"))[0] == "1. Classic 105 97 Golden +100"
}

test "the target's tag forecasts the first face on its left, and the second on its right" {
  tab = open_game()

  // This lands beyond the ramp, so the first face browns to 126 and the second stays raw.
  point_at(tab, 882.5, 506.3)
  wait(400ms)
  (left, right) = (color_at(tab, 849.8, 472.0), color_at(tab, 887.0, 472.0))
  expect (left.r, left.g, left.b) == (159, 91, 34)
  expect (right.r, right.g, right.b) == (250, 242, 220)

  // The fourth ring is a mini, which would brown a third more.
  lose(tab, 3)
  point_at(tab, 882.5, 506.3)
  wait(400ms)
  mini = color_at(tab, 849.8, 476.0)
  expect (mini.r, mini.g, mini.b) == (84, 44, 22)
}

test "a floating ring's tag follows it, and shows the face that can't be seen" {
  var game = Game(Course.butter_bend.river())
  expect game.toss(Aim(-17.0, 38.0))
  pass_time(edit game, 5)
  :frying(body) = game.rings[0].stage else panic("the ring isn't frying")

  tab = open_game()
  toss(tab, Aim(-17.0, 38.0))
  wait(3800ms)

  // It has been in plain oil for 4.3 of a classic's 6 seconds, which browns it to 71.
  tag = color_at(tab, body.position.x - 30.0, body.position.y - 34.0)
  expect (tag.r, tag.g, tag.b) == (228, 175, 99)
}

test "a route starts out white, and a ramp's pink lip is in its own lane" {
  tab = open_game()
  tab.click(river_tab("Cruller Creek"))
  point_at(tab, 600.0, 340.0)
  wait(400ms)
  expect color_at(tab, 600.0, 340.0).g == 255
  lip = color_at(tab, 934.0, 362.0)
  expect (lip.r, lip.g, lip.b) == (0xd9, 0x36, 0x6f)
}

test "Glaze Canyon shows only the first six seconds of a route" {
  // There are eight marks to a second.
  marks = Forecast(Course.glaze_canyon.river(), Doughnut(:classic), Aim(0.0, 61.0), 30).marks
  (early, late) = (marks[5 * 8].position, marks[7 * 8].position)

  tab = open_game()
  tab.click(river_tab("Glaze Canyon"))
  point_at(tab, 810.0, 340.0)
  wait(400ms)
  expect color_at(tab, early.x, early.y).b == 255
  expect is_oil(color_at(tab, late.x, late.y))
}

test "the warning of a drain can be seen when the target is at the top of the picture" {
  set_time_limit(120s)
  tab = open_game()
  tab.click(river_tab("Glaze Canyon"))
  point_at(tab, 450.0, 32.0)
  wait(400ms)

  // This line runs through the middle of the word, whose letters are salmon pink.
  colors = List.filled_by(10, x => color_at(tab, 443.0 + F64(x), 11.0))
  expect colors.any(color => color.r > 230 and color.g < 150 and color.b > 100)
}

test "a tumbling ring shows its raw face until it's on edge, and then its golden one" {
  set_time_limit(120s)
  var game = Game(Course.butter_bend.river())
  expect game.toss(Aim(-17.0, 38.0))
  pass_time(edit game, 7)
  tab = open_game()
  toss(tab, Aim(-17.0, 38.0))
  point_at(tab, 300.0, 340.0)
  wait(5800ms)

  // It's flipped just after 7 seconds, and the page draws a frame every 24 ticks.
  for is_raw in [true, false] {
    for _ in 0..24 { _ = game.advance() }
    wait(200ms)
    :tumbling(body, seconds) = game.rings[0].stage else panic("the ring isn't tumbling")
    height = 38.0 * 4.0 * (seconds / 0.5) * (1.0 - seconds / 0.5)
    axle = game.river.bed.station_at(body.place.along).heading.turned_right()
    crown = body.position - axle * 10.0
    expect is_dough(color_at(tab, crown.x, crown.y - 0.6 * height)) == is_raw
  }
}
