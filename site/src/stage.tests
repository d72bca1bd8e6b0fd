import test_tabs { css, wait }
import ./player { color_at, is_dough, is_oil, is_tile, open_game, point_at, toss }

with test_tabs

test "the river is drawn across the counter, on a wide screen or a tall one" {
  tab = open_game()
  for (width, height) in [(1280, 800), (390, 800)] {
    tab.resize(width, height)
    wait(400ms)
    expect is_oil(color_at(tab, 950.0, 110.0))
    expect is_tile(color_at(tab, 850.0, 320.0))
  }
}

test "the target is white over the oil, and red over the counter" {
  tab = open_game()
  point_at(tab, 1100.0, 340.0)
  wait(400ms)
  expect color_at(tab, 1080.0, 340.0).b > 230
  point_at(tab, 800.0, 340.0)
  wait(400ms)
  miss = color_at(tab, 780.0, 340.0)
  expect miss.r > 230 and miss.b < 150
}

test "cold dough leaves a blue patch, which fades" {
  tab = open_game()

  // This stills the glints, which would otherwise pass over the spot.
  tab.set_reduced_motion(true)
  warm = color_at(tab, 1060.0, 340.0)
  toss(tab, -2.0, 90.0)
  point_at(tab, 300.0, 340.0)
  wait(400ms)
  expect color_at(tab, 1060.0, 340.0).b > warm.b + 60
  wait(8s)
  expect color_at(tab, 1060.0, 340.0) == warm
}

test "a ring shows its raw face until it's flipped, and a golden one marks where it landed" {
  set_time_limit(120s)
  tab = open_game()
  for (angle, strength) in [(-17.0, 38.0), (12.0, 70.0)] { toss(tab, angle, strength) }
  point_at(tab, 300.0, 340.0)
  wait(14s)

  // These are the crowns of the box's first two. Only the first went over the ramp, browned to 105.
  flipped = color_at(tab, 60.0, 467.0)
  expect (flipped.r, flipped.g, flipped.b) == (199, 121, 42)
  expect is_dough(color_at(tab, 111.0, 467.0))
  marker = color_at(tab, 559.0, 211.0)
  expect (marker.r, marker.g, marker.b) == (0xd9, 0x36, 0x6f)
  tab.click("Open the box")
  expect tab.texts(css(".box li"))[0] == "1. Classic 105 97 Golden +100"
}

test "the target's tag forecasts the first face on its left, and the second on its right" {
  tab = open_game()

  // This lands beyond the ramp, so the first face browns to 126 and the second stays raw.
  point_at(tab, 882.5, 506.3)
  wait(400ms)
  (left, right) = (color_at(tab, 849.8, 472.0), color_at(tab, 887.0, 472.0))
  expect (left.r, left.g, left.b) == (159, 91, 34)
  expect (right.r, right.g, right.b) == (250, 242, 220)
}
