// The rivers that can be played. Each ends at the box, in the counter's bottom left corner.
import ./bed { Bed }
import ./river { Channel, Lane, Ramp, River }
import ./vector { Circle }

// `foresight` is how many seconds of its route a player sees before a toss.
pub table Course | title: Str    | foresight: Int {
  butter_bend    | "Butter Bend" | 30
}

pub fn Course.river(self) -> River {
  match self {
    :butter_bend => butter_bend()
  }
}

// Each corner is an x, a y and half of the river's width there.
fn bed_through(corners: [(Int, Int, Int)]) -> Bed {
  outline = corners.map(((x, y, half_width)) => Circle(F64(x), F64(y), F64(half_width)))
  Bed(outline + [Circle(300.0, 555.0, 62.0), Circle(225.0, 555.0, 56.0)])
}

fn butter_bend() -> River {
  River {
    bed: bed_through([
      (290, 130, 58), (420, 90, 66), (610, 250, 70), (820, 80, 70), (1090, 130, 72),
      (1110, 400, 72), (960, 590, 80), (690, 490, 100), (470, 570, 78),
    ]),
    speed: 135.0,
    ramps: [Ramp { along: 1130.0, lane: Lane(-1.0, 1.0) }],
    channels: [Channel { from: 1300.0, to: 1760.0, lane: Lane(-1.0, -0.3) }],
    pools: [Circle(700.0, 466.0, 62.0)],
  }
}
