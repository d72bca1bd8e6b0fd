fn body_at(x: F64, radius: F64) -> Body {
  Body { position: Vector(x, 0.0), place: Place { along: x, across: 0.0 }, radius }
}

test "bodies push each other apart only while they overlap" {
  expect body_at(0.0, 20.0).shove_from(body_at(40.0, 20.0), true) == Vector {}
  expect body_at(0.0, 20.0).shove_from(body_at(30.0, 20.0), true) == Vector(-5.0, 0.0)
}

test "a mini gives way more than a jumbo" {
  (mini, jumbo) = (body_at(0.0, 16.0), body_at(30.0, 24.0))
  expect mini.shove_from(jumbo, true).x == -6.0
  expect jumbo.shove_from(mini, false).x == 4.0
}

test "two bodies on the very same spot go opposite ways" {
  body = body_at(0.0, 20.0)
  expect body.shove_from(body, true).y == -20.0
  expect body.shove_from(body, false).y == 20.0
}
