// A river of oil: how it flows and how hot it is at each point.
import ./bed { Bed, Place }
import ./doughnut { usual_heat }
import ./vector { Circle, Vector }

const usual_half_width = 70.0
const pool_extra_heat = 16.0
const pool_slowing = 0.35
const channel_boost = 1.0

// A strip of the river's width, measured as a Place's `across` is.
pub data Lane { left: F64, right: F64 }

pub fn Lane.new(left: F64, right: F64) -> Lane { Lane { left, right } }
pub fn Lane.has(self, across: F64) -> Bool { @left <= across <= @right }
pub fn Lane.middle(self) -> F64 { (@left + @right) / 2.0 }

pub data Channel { from: F64, to: F64, lane: Lane }

pub fn Channel.has(self, place: Place) -> Bool {
  @from <= place.along <= @to and @lane.has(place.across)
}

pub data Ramp { along: F64, lane: Lane }

pub fn Ramp.is_crossed(self, from: F64, to: Place) -> Bool {
  from < @along <= to.along and @lane.has(to.across)
}

pub data River {
  bed: Bed,
  // How far the oil moves in a second, where the river has its usual width.
  speed: F64,
  channels: List<Channel> = [],
  pools: List<Circle> = [],
  ramps: List<Ramp> = [],
  whirlpools: List<Circle> = [],
  drains: List<Circle> = [],
}

fn River.pool_influence(self, point: Vector) -> F64 {
  var strongest = 0.0
  for pool in @pools { strongest = max(strongest, pool.influence(point)) }
  strongest
}

pub fn River.heat_at(self, point: Vector) -> F64 {
  usual_heat + pool_extra_heat * @pool_influence(point)
}

// The oil keeps to its lane, and runs faster where the banks close in.
pub fn River.current_at(self, place: Place) -> Vector {
  station = @bed.station_at(place.along)
  here = station.point_at(place.across)
  ahead = @bed.point_at(place.along + 1.0, place.across)
  var speed = @speed * usual_half_width / station.half_width
  speed *= 1.0 - pool_slowing * @pool_influence(here)
  if @channels.any(channel => channel.has(place)) { speed *= 1.0 + channel_boost }
  (ahead - here).unit() * speed
}
