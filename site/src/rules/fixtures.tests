import ./aim { Aim }
import ./bed { Bed }
import ./doughnut { Doughnut }
import ./game { Game }
import ./ring { ticks_per_second }
import ./river { Lane, Ramp, River }
import ./vector { Circle }

// On Butter Bend, the good toss browns a lone classic to 105/100. The quick one lands beyond the
// ramp and is boxed within three seconds, and the bad one misses the oil.
pub const good_toss = Aim(-18.0, 36.0)
pub const quick_toss = Aim(30.0, 33.0)
pub const bad_toss = Aim(0.0, 36.0)

// This runs from x = 200 to x = 1000 at 100 a second, straight ahead of the spatula, so what
// happens on it can be worked out by hand.
pub fn straight_river() -> River {
  River { bed: Bed([Circle(200.0, 340.0, 70.0), Circle(1001.0, 340.0, 70.0)]), speed: 100.0 }
}

// The same river, with a ramp at x = 600. That goes from bank to bank unless it's given a lane.
pub fn ramp_river(lane: Lane = Lane(-1.0, 1.0)) -> River {
  River { ..straight_river(), ramps: [Ramp { along: 400.0, lane }] }
}

pub fn pass_time(edit game: Game, seconds: Int) {
  for _ in 0..seconds * ticks_per_second { _ = game.advance() }
}

// Makes the good toss twelve times, three seconds apart, and waits for the last to arrive.
pub fn toss_steadily(edit game: Game) {
  for _ in 0..12 {
    expect game.toss(good_toss)
    pass_time(edit game, 3)
  }

  pass_time(edit game, 11)
}

// The order that each of a rush's doughnuts went to, or in brackets why it's spare.
pub fn takers(game: Game) -> Text {
  names = List.filled_by(12, index => match game.fate(index) {
    some(:served(order, _)) => "{order + 1}"
    some(:spare(reason)) => "({reason.name})"
    none => "unserved"
  })

  names.join(" ")
}

// A doughnut whose faces have these percents. A jumbo takes 0.08 seconds for each.
pub fn browned(first: Int, second: Int) -> Doughnut {
  var jumbo = Doughnut(:jumbo)
  jumbo.fry(0.08 * F64(first), 180.0)
  jumbo.flip()
  jumbo.fry(0.08 * F64(second), 180.0)
  jumbo
}
