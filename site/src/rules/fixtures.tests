import ./bed { Bed }
import ./doughnut { Doughnut }
import ./game { Game }
import ./ring { ticks_per_second }
import ./river { Lane, Ramp, River }
import ./vector { Circle }

// This runs from x = 200 to x = 1000 at 100 a second, straight ahead of the spatula, so what
// happens on it can be worked out by hand.
pub fn straight_river() -> River {
  River { bed: Bed([Circle(200.0, 340.0, 70.0), Circle(1001.0, 340.0, 70.0)]), speed: 100.0 }
}

// The same river, with a ramp from bank to bank at x = 600.
pub fn ramp_river() -> River {
  River { ..straight_river(), ramps: [Ramp { along: 400.0, lane: Lane(-1.0, 1.0) }] }
}

pub fn pass_time(edit game: Game, seconds: Int) {
  for _ in 0..seconds * ticks_per_second { _ = game.advance() }
}

// A doughnut whose faces have these percents. A jumbo takes 0.08 seconds for each.
pub fn browned(first: Int, second: Int) -> Doughnut {
  var jumbo = Doughnut(:jumbo)
  jumbo.fry(0.08 * F64(first), 180.0)
  jumbo.flip()
  jumbo.fry(0.08 * F64(second), 180.0)
  jumbo
}
