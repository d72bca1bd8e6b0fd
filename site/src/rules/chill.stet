// The patch of cool oil that cold dough leaves where it lands.
import ./bed { Place }
import ./river { River }
import ./vector { Circle, Vector }

const lasts_seconds = 8.0
const degrees = 14.0
const most_degrees = 40.0
const first_radius = 85.0
const spread_per_second = 5.0

// Cool oil sinks, so it travels at only this share of the surface's speed.
const drift = 0.6

// `source` is the index of the ring that made it.
pub data Chill { source: Int, place: Place, patch: Circle, age: F64 = 0.0 }

pub fn Chill.new(source: Int, river: River, center: Vector) -> Chill {
  claim never panics

  Chill { source, place: river.bed.locate(center), patch: Circle { center, radius: first_radius } }
}

// This falls from 1 to 0 as the oil warms up again.
pub fn Chill.strength(self) -> F64 { 1.0 - @age / lasts_seconds }

pub fn Chill.advance(edit self, river: River, seconds: F64) {
  @age += seconds
  @place.along = min(@place.along + drift * river.speed * seconds, river.bed.length())
  @patch.center = river.bed.point_at(@place.along, @place.across)
  @patch.radius += spread_per_second * seconds
}

// How many degrees the other rings have taken from the oil under this one. Its own chill is left
// out, since a cut's time to golden already allows for that.
pub fn cooling(chills: [Chill], index: Int, position: Vector) -> F64 {
  var total = 0.0
  for chill in chills {
    if chill.source == index { continue }
    total += degrees * chill.strength() * chill.patch.influence(position)
  }

  min(total, most_degrees)
}
