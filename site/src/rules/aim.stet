// A toss: the player's two choices, and where they put the dough.
import ./vector { Vector }

pub const counter_width = 1200.0
pub const counter_height = 680.0
pub const spatula = Vector(100.0, 340.0)
pub const widest_angle = 75.0

const shortest_toss = 100.0
const reach_per_strength = 10.0

// The angle is in degrees to the right of straight ahead, and the strength is from 0 to 100.
pub type Aim { pub readonly angle: F64, pub readonly strength: F64 }

// Both go in halves, so that a good toss can be made again exactly.
pub fn Aim.new(angle: F64, strength: F64) -> Aim {
  Aim {
    angle: nearest_half(angle.clamp(-widest_angle, widest_angle)),
    strength: nearest_half(strength.clamp(0.0, 100.0)),
  }
}

fn nearest_half(number: F64) -> F64 { F64((number * 2.0).round().to_int_clamped()) / 2.0 }

pub fn Aim.at(target: Vector) -> Aim {
  offset = target - spatula
  Aim(offset.angle().to_degrees(), (offset.length() - shortest_toss) / reach_per_strength)
}

pub fn Aim.direction(self) -> Vector { Vector.at_angle(@angle.to_radians()) }

pub fn Aim.landing(self) -> Vector {
  spatula + @direction() * (shortest_toss + reach_per_strength * @strength)
}

pub fn Aim.flight_seconds(self) -> F64 { 0.5 + 0.005 * @strength }

// The dough keeps a little of its speed when it meets the oil.
pub fn Aim.skid(self) -> Vector { @direction() * (0.6 * @strength) }
