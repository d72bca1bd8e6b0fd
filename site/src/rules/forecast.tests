import ./course { Course }
import ./fixtures { pass_time, ramp_river }
import ./game { Game }

type Angle = Int where -12 <= it <= 12
type Strength = Int where 0 <= it <= 100

test "a ring that has the river to itself ends just as forecast" (
  angle: Angle,
  strength: Strength,
) {
  aim = Aim(F64(angle), F64(strength))
  var game = Game(ramp_river())
  expect game.toss(aim)
  pass_time(edit game, 10)
  expect Forecast(ramp_river(), :classic, aim, 10).ring == game.rings[0]
}

test "a lone ring of any cut ends just as forecast, on each of the real rivers" {
  river = each(Course.all).river()
  var game = Game(river)
  for index in 0..12 {
    aim = Aim.at(river.bed.point_at(40.0 + 100.0 * F64(index), 0.6 * F64(index % 3 - 1)))
    expect game.toss(aim)
    pass_time(edit game, 25)
    ring = game.rings[index]
    expect ring.splash is not none and ring == Forecast(river, ring.doughnut.cut, aim, 25).ring
  }
}

test "a forecast sees no further than it's asked to" {
  forecast = Forecast(ramp_river(), :classic, Aim(0.0, 10.0), 4)
  expect forecast.marks.last()?.position.x.round() == 702.0
  expect forecast.marks.all(mark => (mark.down == :first) == (mark.position.x < 600.0))
}
