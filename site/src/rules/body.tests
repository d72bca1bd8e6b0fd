import ./fixtures { straight_river }

fn body_at(x: F64, radius: F64) -> Body {
  Body { position: Vector(x, 0.0), place: Place { along: x, across: 0.0 }, radius }
}

test "bodies push each other apart only while they overlap" {
  expect body_at(0.0, 20.0).shove_from(body_at(40.0, 20.0), true) == Vector {}
  expect body_at(0.0, 20.0).shove_from(body_at(30.0, 20.0), true) == Vector(-5.0, 0.0)
}

test "a mini gives way more than a jumbo" {
  (mini, jumbo) = (body_at(0.0, 16.0), body_at(30.0, 24.0))
  expect mini.shove_from(jumbo, true).x == -6.0
  expect jumbo.shove_from(mini, false).x == 4.0
}

test "two bodies on the very same spot go opposite ways" {
  body = body_at(0.0, 20.0)
  expect body.shove_from(body, true).y == -20.0
  expect body.shove_from(body, false).y == 20.0
}

fn afloat(x: F64, y: F64, push: Vector = Vector {}) -> Body {
  position = Vector(x, y)
  Body { position, place: straight_river().bed.locate(position), radius: 20.0, push }
}

test "either bank sends a body back at half its speed, and lets one that's leaving go" {
  side = each(-1.0, 1.0)

  // A tenth of a second's drag leaves 0.7 of a push.
  var arriving = afloat(500.0, 340.0 + 45.0 * side, Vector(0.0, 100.0 * side))
  arriving.drift(straight_river(), 0.1)
  expect arriving.position.y.is_near(340.0 + 50.0 * side, 0.001)
  expect arriving.push.y.is_near(-35.0 * side, 0.001)

  var leaving = afloat(500.0, 340.0 + 65.0 * side, Vector(0.0, -100.0 * side))
  leaving.drift(straight_river(), 0.1)
  expect leaving.push.y.is_near(-70.0 * side, 0.001)
}

test "a whirlpool carries a body clockwise, and inward" {
  var body = afloat(560.0, 340.0)
  body.swirl(straight_river(), Vector(600.0, 340.0), 0.01)
  expect body.position.distance(Vector(560.48, 338.0)) < 0.001
}

test "however a body near the source is pushed, it stays in the oil" (x: u8, push: (i8, i8)) {
  var body = afloat(200.0 + F64(x), 340.0, Vector(F64(push.0), F64(push.1)) * 5.0)
  river = straight_river()
  for _ in 0..100 {
    body.drift(river, 0.01)
    expect body.position.x > 199.99 and (body.position.y - 340.0).abs() < 50.01
  }
}
