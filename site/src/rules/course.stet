// The rivers that can be played. Each ends at the box, in the counter's bottom left corner.
import ./bed { Bed }
import ./river { Channel, Lane, Ramp, River }
import ./vector { Circle }

const left = Lane(-1.0, -0.3)
const middle = Lane(-0.3, 0.3)
const right = Lane(0.3, 1.0)

// `foresight` is how many seconds of its route a player sees before a toss.
pub table Course | title: Str      | foresight: Int {
  butter_bend    | "Butter Bend"   | 30
  cruller_creek  | "Cruller Creek" | 10
  fritter_falls  | "Fritter Falls" | 8
  glaze_canyon   | "Glaze Canyon"  | 6
}

pub fn Course.next(self) -> Course? { Course.all.get(Int(self) + 1) }

pub fn Course.river(self) -> River {
  match self {
    :butter_bend => butter_bend()
    :cruller_creek => cruller_creek()
    :fritter_falls => fritter_falls()
    :glaze_canyon => glaze_canyon()
  }
}

// Each corner is an x, a y and half of the river's width there.
fn bed_through(corners: [(Int, Int, Int)]) -> Bed {
  outline = corners.map(((x, y, half_width)) => Circle(F64(x), F64(y), F64(half_width)))
  Bed(outline + [Circle(300.0, 555.0, 62.0), Circle(225.0, 555.0, 56.0)])
}

// One ramp flips everything. After it, the channel suits a mini and the pools suit a jumbo.
fn butter_bend() -> River {
  River {
    bed: bed_through([
      (280, 125, 58), (420, 90, 66), (610, 250, 70), (820, 80, 70), (1090, 130, 72),
      (1110, 420, 72), (930, 590, 78), (690, 495, 96), (470, 565, 80),
    ]),
    speed: 148.0,
    ramps: [Ramp { along: 1230.0, lane: Lane(-1.0, 1.0) }],
    channels: [Channel { from: 1380.0, to: 1800.0, lane: left }],
    pools: [Circle(700.0, 462.0, 60.0), Circle(480.0, 496.0, 54.0)],
  }
}

// Each lane has its own way to flip, and suits one cut.
fn cruller_creek() -> River {
  River {
    bed: bed_through([
      (1130, 95, 56), (900, 80, 62), (700, 130, 66), (500, 70, 64), (350, 130, 64), (350, 290, 64),
      (520, 360, 70), (760, 300, 86), (980, 290, 70), (1110, 370, 66), (1110, 520, 66),
      (950, 600, 70), (700, 540, 80), (480, 580, 70),
    ]),
    speed: 170.0,
    ramps: [Ramp { along: 1500.0, lane: right }, Ramp { along: 1900.0, lane: middle }],
    channels: [Channel { from: 1940.0, to: 2540.0, lane: left }],
    pools: [Circle(350.0, 210.0, 62.0), Circle(700.0, 505.0, 54.0), Circle(470.0, 528.0, 48.0)],
    whirlpools: [Circle(810.0, 258.0, 42.0)],
  }
}

// The left lane flips a ring twice and the right lane three times. The middle ends in a drain.
fn fritter_falls() -> River {
  River {
    bed: bed_through([
      (1110, 625, 56), (1090, 420, 66), (1125, 200, 66), (1060, 85, 66), (910, 85, 66),
      (840, 200, 72), (890, 370, 84), (860, 520, 68), (780, 595, 66), (660, 590, 66),
      (590, 480, 70), (640, 310, 76), (610, 150, 66), (530, 85, 64), (410, 90, 64), (340, 200, 66),
      (420, 360, 66), (410, 500, 60),
    ]),
    speed: 160.0,
    ramps: [
      Ramp { along: 440.0, lane: right },
      Ramp { along: 820.0, lane: left },
      Ramp { along: 930.0, lane: right },
      Ramp { along: 1780.0, lane: right },
      Ramp { along: 2020.0, lane: left },
    ],
    channels: [Channel { from: 1500.0, to: 1850.0, lane: left }],
    pools: [Circle(840.0, 370.0, 60.0)],
    drains: [Circle(392.0, 305.0, 16.0)],
  }
}

// A jumbo has to thread the middle lane, with a drain on either side.
fn glaze_canyon() -> River {
  River {
    bed: bed_through([
      (850, 335, 54), (700, 360, 62), (540, 350, 64), (400, 360, 62), (300, 290, 62),
      (300, 140, 62), (430, 75, 62), (620, 140, 84), (830, 75, 56), (1030, 95, 66), (1105, 230, 72),
      (1100, 390, 90), (1075, 540, 64), (930, 605, 56), (760, 555, 70), (560, 595, 70),
      (420, 560, 64),
    ]),
    speed: 160.0,
    ramps: [Ramp { along: 1420.0, lane: middle }, Ramp { along: 1680.0, lane: right }],
    channels: [
      Channel { from: 120.0, to: 480.0, lane: left },
      Channel { from: 1980.0, to: 2400.0, lane: right },
    ],
    pools: [Circle(620.0, 168.0, 58.0), Circle(560.0, 624.0, 50.0)],
    whirlpools: [Circle(1148.0, 395.0, 34.0)],
    drains: [Circle(630.0, 78.0, 20.0), Circle(345.0, 165.0, 16.0)],
  }
}
