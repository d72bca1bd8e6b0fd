// How something that floats is moved by the oil. It knows nothing about cooking.
import ./bed { Place }
import ./river { River }
import ./vector { Vector }

const drag = 3.0
const bounce = 0.5
const springiness = 160.0
const swirl_turning = 5.0
const swirl_pull = 1.2

// `push` is its speed through the oil, from a skid or a bump, which the oil soon takes away.
pub data Body { position: Vector, place: Place, radius: F64, push: Vector = Vector {} }

pub fn Body.drift(edit self, river: River, seconds: F64) {
  @move(river, river.current_at(@place), seconds)
}

// Spirals clockwise in toward a whirlpool's center.
pub fn Body.swirl(edit self, river: River, center: Vector, seconds: F64) {
  outward = @position - center
  @move(river, outward.turned_right() * swirl_turning - outward * swirl_pull, seconds)
}

fn Body.move(edit self, river: River, current: Vector, seconds: F64) {
  @position += (current + @push) * seconds
  @push = @push * (1.0 - drag * seconds)
  @place = river.bed.locate_near(@position, @place.along)
  @keep_below_source(river)
  @keep_off_banks(river)
}

fn Body.keep_below_source(edit self, river: River) {
  if @place.along >= 0.0 { return }
  @place.along = 0.0
  @position = river.bed.point_at(0.0, @place.across)
}

fn Body.keep_off_banks(edit self, river: River) {
  station = river.bed.station_at(@place.along)
  limit = 1.0 - @radius / station.half_width
  if @place.across.abs() <= limit { return }
  side = @place.across.sign()
  @place.across = side * limit
  @position = station.point_at(@place.across)
  outward = station.heading.turned_right() * side
  @push -= outward * ((1.0 + bounce) * max(@push.dot(outward), 0.0))
}

// This body's share of the move that would part it from another. `is_first` breaks the tie when
// they're on the same spot.
pub fn Body.shove_from(self, other: Body, is_first: Bool) -> Vector {
  gap = @position - other.position
  touching = @radius + other.radius
  if gap.length() >= touching { return Vector {} }
  away = if gap.length() > 0.0 {
    gap.unit()
  } else {
    Vector(0.0, if is_first { -1.0 } else { 1.0 })
  }

  away * ((touching - gap.length()) * other.radius / touching)
}

pub fn Body.bump(edit self, shove: Vector, seconds: F64) {
  @push += shove * (springiness * seconds)
}
