// One ring of dough's journey, from the tray to the box.
import ./aim { Aim }
import ./body { Body }
import ./doughnut { Doughnut, Face, charred }
import ./river { Ramp, River }
import ./vector { Vector }

// Time passes in ticks of one length, so the same tosses end the same way on every screen.
pub const ticks_per_second = 120
pub const tick = 1.0 / F64(ticks_per_second)
pub const tumble_seconds = 0.5
const whirl_seconds = 1.5

pub type Loss = missed | drained

pub type Stage =
  | waiting
  | flying(aim: Aim, seconds: F64)
  | frying(body: Body)
  | tumbling(body: Body, seconds: F64)
  | boxed
  | lost(loss: Loss, position: Vector)

pub type Happening = splashed | flipped | boxed | lost(Loss)

// Something for the page to show and sound. `index` says which of the dozen it happened to.
pub data Event { index: Int, happening: Happening, position: Vector }

pub data Ring {
  doughnut: Doughnut,
  stage: Stage = :waiting,
  // Where it last met the oil, if it has.
  splash: Vector? = none,
  // Only ramps beyond this can flip it, so being bumped backward never earns a second flip.
  furthest: F64 = 0.0,
  // A whirlpool holds a ring for a set time and once a toss, so that none can be trapped.
  seconds_whirled: F64 = 0.0,
  whirlpools_passed: List<Int> = [],
}

// What the other rings are doing to one that's frying. `cooling` is in degrees.
pub data Crowding { shove: Vector = Vector {}, cooling: F64 = 0.0 }

pub fn Ring.is_done(self) -> Bool { @stage is :boxed | :lost(_, _) }

// A ring only goes onward, skips no stage, and can't be steered once it's in the air.
spec fn may_follow(before: Stage, after: Stage) -> Bool {
  match before {
    :waiting => after is :waiting
    :flying(aim, _) => match after {
      :flying(held, _) => identical(held, aim)
      else => after is :frying(_) | :lost(:missed, _)
    }
    :frying(_) => after is :frying(_) | :tumbling(_, _) | :boxed | :lost(:drained, _)
    :tumbling(_, _) => after is :tumbling(_, _) | :frying(_)
    :boxed | :lost(_, _) => identical(after, before)
  }
}

// All that the passing of time may do to a ring.
pub spec fn ages_fairly(before: Ring, after: Ring) -> Bool {
  (was, now) = (before.doughnut, after.doughnut)
  never_reverses = every face: Face { now.browning(face) >= was.browning(face) }
  only_in_oil = every face: Face {
    (before.stage is :frying(_) and face == was.down) or now.browning(face) == was.browning(face)
  }

  is_tipped = before.stage is :frying(_) and after.stage is :tumbling(_, _)
  turns_by_tumbling = (now.down != was.down) == is_tipped
  stays_done = before.stage is not :boxed | :lost(_, _) or identical(after, before)
  never_reverses
    and only_in_oil
    and turns_by_tumbling
    and stays_done
    and now.cut == was.cut
    and may_follow(before.stage, after.stage)
}

// Whichever face is down, it browns for one tick, by the heat of the oil there less the cooling.
pub spec fn browns_fairly(river: River, cooling: F64, before: Ring, after: Ring) -> Bool {
  :frying(body) = before.stage else return true
  was = before.doughnut
  gain = was.cut.browning_in(tick, river.heat_at(body.position) - cooling)
  after.doughnut.browning(was.down) == min(was.browning(was.down) + gain, charred)
}

spec fn is_ahead(ramp: Ramp, ring: Ring) -> Bool { ring.furthest < ramp.along }

spec fn has_reached(ramp: Ramp, ring: Ring) -> Bool {
  ring.stage is :frying(body) | :tumbling(body, _) and ramp.along <= body.place.along
}

// Each flip uses up a ramp that the ring has just reached, in that ramp's lane, or a whirlpool that
// it's in. A ring in the river never gets one back, so none flips it twice, however it's bumped.
pub spec fn flips_fairly(river: River, before: Ring, after: Ring) -> Bool {
  (passed_before, passed_after) = (before.whirlpools_passed, after.whirlpools_passed)
  uses_ramp = any ramp in river.ramps {
    is_in_lane = after.stage is :tumbling(body, _) and ramp.lane.has(body.place.across)
    is_in_lane and is_ahead(ramp, before) and has_reached(ramp, after)
  }

  uses_whirlpool = any i in 0..river.whirlpools.size {
    is_inside = before.stage is :frying(body) and river.whirlpools[i].has(body.position)
    is_inside and passed_after.has(i) and not passed_before.has(i)
  }

  keeps_ramp = any ramp in river.ramps { is_ahead(ramp, after) and has_reached(ramp, after) }
  regains_ramp = any ramp in river.ramps { is_ahead(ramp, after) and not is_ahead(ramp, before) }
  regains_whirlpool = any i in passed_before { not passed_after.has(i) }

  is_in_river = before.stage is :frying(_) | :tumbling(_, _)
  (after.doughnut.down == before.doughnut.down or uses_ramp or uses_whirlpool)
    and not keeps_ramp
    and not (is_in_river and (regains_ramp or regains_whirlpool))
}

// What the page has to be told when a ring goes from one stage to another.
pub spec fn news(before: Stage, after: Stage) -> Happening? {
  match (before, after) {
    (:flying(_, _), :frying(_)) => :splashed
    (:frying(_), :tumbling(_, _)) => :flipped
    (:frying(_), :boxed) => :boxed
    (:flying(_, _) | :frying(_), :lost(loss, _)) => :lost(loss)
    else => none
  }
}

// A ring in the box has no position of its own, so any will do.
pub spec fn is_at(stage: Stage, position: Vector) -> Bool {
  match stage {
    :frying(body) | :tumbling(body, _) => identical(body.position, position)
    :lost(_, spot) => identical(spot, position)
    :boxed => true
    :waiting | :flying(_, _) => false
  }
}

// Returns what happened in this tick, and where.
pub fn Ring.advance(
  edit self,
  river: River,
  crowding: Crowding = Crowding {},
) -> (Happening, Vector)? {
  claim never panics
  claim ages_fairly(old self, self)
  claim flips_fairly(river, old self, self)
  claim result?.0 == news(old @stage, @stage)
  claim if result is some((_, position)) { is_at(@stage, position) }
  claim browns_fairly(river, crowding.cooling, old self, self)

  match @stage {
    :flying(aim, seconds) if seconds >= aim.flight_seconds() => return @land(river, aim)
    :flying(aim, seconds) => @stage = :flying(aim, seconds + tick)
    :frying(body) => {
      @doughnut.fry(tick, river.heat_at(body.position) - crowding.cooling)
      return @float(river, body, crowding.shove)
    }
    :tumbling(body, seconds) => @tumble(river, body, seconds + tick)
    :waiting | :boxed | :lost(_, _) => {}
  }

  none
}

fn Ring.land(edit self, river: River, aim: Aim) -> (Happening, Vector) {
  position = aim.landing()
  place = river.bed.locate(position)
  if not river.bed.has(place) { return @lose(:missed, position) }
  @stage = :frying(Body { position, place, radius: @doughnut.cut.radius, push: aim.skid() })
  @splash = position
  @furthest = place.along
  (:splashed, position)
}

fn Ring.lose(edit self, loss: Loss, position: Vector) -> (Happening, Vector) {
  @stage = :lost(loss, position)
  (:lost(loss), position)
}

fn Ring.float(edit self, river: River, take body: Body, shove: Vector) -> (Happening, Vector)? {
  body.bump(shove, tick)
  whirlpool = @whirlpool_at(river, body.position)
  if whirlpool is some(index) {
    body.swirl(river, river.whirlpools[index].center, tick)
    @seconds_whirled += tick
  } else {
    body.drift(river, tick)
    @seconds_whirled = 0.0
  }

  is_on_ramp = river.ramps.any(ramp => ramp.is_crossed(@furthest, body.place))
  @furthest = max(@furthest, body.place.along)
  if is_on_ramp { return @flip(body) }
  if whirlpool is some(index) and @seconds_whirled >= whirl_seconds {
    @whirlpools_passed.push(index)
    return @flip(body)
  }

  if river.drains.any(drain => drain.has(body.position)) { return @lose(:drained, body.position) }
  if body.place.along >= river.bed.length() {
    @stage = :boxed
    return (:boxed, body.position)
  }

  @stage = :frying(body)
  none
}

fn Ring.whirlpool_at(self, river: River, position: Vector) -> Int? {
  for index, whirlpool in river.whirlpools {
    if whirlpool.has(position) and not @whirlpools_passed.has(index) { return index }
  }

  none
}

fn Ring.flip(edit self, body: Body) -> (Happening, Vector) {
  @doughnut.flip()
  @seconds_whirled = 0.0
  @stage = :tumbling(body, 0.0)
  (:flipped, body.position)
}

fn Ring.tumble(edit self, river: River, take body: Body, seconds: F64) {
  body.drift(river, tick)
  @furthest = max(@furthest, body.place.along)
  @stage = if seconds < tumble_seconds { :tumbling(body, seconds) } else { :frying(body) }
}
