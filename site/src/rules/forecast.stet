// What a toss would do if it had the river to itself.
import ./aim { Aim }
import ./doughnut { Doughnut, Face }
import ./ring { Ring, ticks_per_second }
import ./river { River }
import ./vector { Vector }

const ticks_between_marks = 15

pub data Mark { position: Vector, down: Face }

// The marks are evenly spaced in time. `ring` is as it would be at the last of them.
pub data Forecast { marks: List<Mark>, ring: Ring }

// Looks ahead for up to `seconds` after the landing. A doughnut that was taken back may not be raw.
pub fn Forecast.new(river: River, doughnut: Doughnut, aim: Aim, seconds: Int) -> Forecast {
  var ring = Ring { doughnut, stage: :flying(aim, aim.flight_seconds()) }
  var marks = List<Mark>()
  for ticks in 0..=seconds * ticks_per_second {
    _ = ring.advance(river)
    if ring.is_done() { break }
    if ticks % ticks_between_marks == 0 and ring.stage is :frying(body) | :tumbling(body, _) {
      marks.push(Mark { position: body.position, down: ring.doughnut.down })
    }
  }

  Forecast { marks, ring }
}
