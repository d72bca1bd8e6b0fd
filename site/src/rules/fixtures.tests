import ./bed { Bed }
import ./river { River }
import ./vector { Circle }

// This runs from x = 200 to x = 1000 at 100 a second, straight ahead of the spatula, so what
// happens on it can be worked out by hand.
pub fn straight_river() -> River {
  River { bed: Bed([Circle(200.0, 340.0, 70.0), Circle(1001.0, 340.0, 70.0)]), speed: 100.0 }
}
