import ./course { Course }
import ./fixtures { pass_time, ramp_river }
import ./game { Game }

type Angle = Int where -12 <= it <= 12
type Strength = Int where 0 <= it <= 100

test "a ring that has the river to itself ends just as forecast" (
  angle: Angle,
  strength: Strength,
) {
  aim = Aim(F64(angle), F64(strength))
  var game = Game(ramp_river())
  expect game.toss(aim)
  pass_time(edit game, 10)
  expect Forecast(ramp_river(), Doughnut(:classic), aim, 10).ring == game.rings[0]
}

test "a lone ring of any cut ends just as forecast, on each of the real rivers" {
  river = each(Course.all).river()
  var game = Game(river)
  for index in 0..12 {
    aim = Aim.at(river.bed.point_at(40.0 + 100.0 * F64(index), 0.6 * F64(index % 3 - 1)))
    expect game.toss(aim)
    pass_time(edit game, 25)
    ring = game.rings[index]
    forecast = Forecast(river, Doughnut(ring.doughnut.cut), aim, 25)
    expect ring.splash is not none and ring == forecast.ring
  }
}

test "a lone ring that's taken back ends just as forecast, however far it had got" {
  river = each(Course.all).river()
  var game = Game(river)
  aim = Aim.at(river.bed.point_at(200.0, 0.0))
  expect game.toss(aim)
  pass_time(edit game, each(0, 2, 5, 9))
  expect game.take_back() == 0
  forecast = game.next_doughnut().map(doughnut => Forecast(river, doughnut, aim, 25))
  expect game.toss(aim)
  pass_time(edit game, 25)
  expect game.rings[0] == forecast?.ring
}

test "a forecast sees no further than it's asked to" {
  forecast = Forecast(ramp_river(), Doughnut(:classic), Aim(0.0, 10.0), 4)
  expect forecast.marks.last()?.position.x.round() == 702.0
  expect forecast.marks.all(mark => (mark.down == :first) == (mark.position.x < 600.0))
}
