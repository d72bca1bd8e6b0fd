// The shape of a river: a smooth center line, and a width at each point of it.
import ./vector { Circle, Vector }

const station_spacing = 8.0
const smoothing_rounds = 5
const most_corrections = 12
const halvings = 20

// `along` is the distance from the source. `across` is -1 at the left bank and 1 at the right.
pub data Place { along: F64, across: F64 }

// A cross section of the river.
pub data Station { center: Vector, heading: Vector, half_width: F64 }

pub type Bed { pub readonly stations: List<Station> } where stations.size >= 2

// The river runs from the first circle to the last, and cuts the corners that the others make.
pub fn Bed.new(outline: [Circle]) -> Bed {
  var curve = outline.list()
  for _ in 0..smoothing_rounds { curve = cut_corners(curve) }
  Bed { stations: survey(curve) }
}

fn between(from: Circle, to: Circle, share: F64) -> Circle {
  radius = from.radius + (to.radius - from.radius) * share
  Circle { center: from.center.toward(to.center, share), radius }
}

// This is one round of Chaikin's smoothing.
fn cut_corners(curve: [Circle]) -> List<Circle> {
  var smoother: List<Circle> = [curve[0]]
  for i in 1..curve.size {
    smoother.push(between(curve[i - 1], curve[i], 0.25))
    smoother.push(between(curve[i - 1], curve[i], 0.75))
  }

  smoother.push(curve[curve.size - 1])
  smoother
}

// Stations are evenly spaced, so that a distance along the river is an index.
fn survey(curve: [Circle]) -> List<Station> {
  var stations = List<Station>(), to_next = 0.0
  for i in 1..curve.size {
    leg = curve[i].center - curve[i - 1].center
    while to_next < leg.length() {
      here = between(curve[i - 1], curve[i], to_next / leg.length())
      stations.push(Station { center: here.center, heading: leg.unit(), half_width: here.radius })
      to_next += station_spacing
    }

    to_next -= leg.length()
  }

  stations
}

pub fn Bed.length(self) -> F64 { F64(@stations.size - 1) * station_spacing }

fn Bed.index_before(self, along: F64) -> Int {
  (along / station_spacing).floor().to_int_clamped(0, @stations.size - 2)
}

// Beyond either end, the river is taken to go straight on.
pub fn Bed.station_at(self, along: F64) -> Station {
  index = @index_before(along)
  (from, to) = (@stations[index], @stations[index + 1])
  share = along / station_spacing - F64(index)
  within = share.clamp(0.0, 1.0)
  Station {
    center: from.center.toward(to.center, share),
    heading: from.heading.toward(to.heading, within).unit(),
    half_width: from.half_width + (to.half_width - from.half_width) * within,
  }
}

pub fn Station.point_at(self, across: F64) -> Vector {
  @center + @heading.turned_right() * (across * @half_width)
}

fn Station.distance_ahead(self, point: Vector) -> F64 { (point - @center).dot(@heading) }

fn Station.across(self, point: Vector) -> F64 {
  (point - @center).dot(@heading.turned_right()) / @half_width
}

pub fn Bed.point_at(self, along: F64, across: F64) -> Vector { @station_at(along).point_at(across) }

pub fn Bed.locate(self, point: Vector) -> Place {
  var nearest = 0
  for i, station in @stations {
    if station.center.distance(point) < @stations[nearest].center.distance(point) { nearest = i }
  }

  // The point may be far outside a bend, where each of `locate_near`'s corrections would overshoot
  // more than the last. Halving a stretch of the river can't stray from it.
  var along = F64(nearest - 2) * station_spacing, stretch = 4.0 * station_spacing
  for _ in 0..halvings {
    stretch /= 2.0
    if @station_at(along + stretch).distance_ahead(point) >= 0.0 { along += stretch }
  }

  Place { along, across: @station_at(along).across(point) }
}

// This follows something that has moved only a little since it was at `guess`.
pub fn Bed.locate_near(self, point: Vector, guess: F64) -> Place {
  var along = guess, station = @station_at(guess)
  for _ in 0..most_corrections {
    error = station.distance_ahead(point)
    if error.abs() < 0.0001 { break }
    along += error
    station = @station_at(along)
  }

  Place { along, across: station.across(point) }
}

pub fn Bed.has(self, place: Place) -> Bool {
  0.0 <= place.along <= @length() and place.across.abs() <= 1.0
}
