// The moving surface of the oil. `time` is in seconds throughout.
import browser
import math { tau }
import ../rules/bed { Place }
import ../rules/body { Body }
import ../rules/game { Game }
import ../rules/river { Channel, River }
import ../rules/vector { Circle, Vector }
import ./pen { Pen, disc, glow, hoop, line, scatter }
import ./scenery

const glint_count = 130

// Glints ride the same current as the doughnuts, so they show how fast it really is.
pub type Surface { glints: List<Body>, time: F64 = 0.0 }

pub fn Surface.new(river: River) -> Surface {
  length = river.bed.length()
  Surface { glints: List.filled_by(glint_count, i => new_glint(river, i, length * scatter(i, 1))) }
}

fn new_glint(river: River, index: Int, along: F64) -> Body {
  across = 1.8 * scatter(index, 2) - 0.9
  Body { position: river.bed.point_at(along, across), place: Place { along, across }, radius: 5.0 }
}

pub fn Surface.advance(edit self, river: River, seconds: F64) {
  @time += seconds
  for index in 0..@glints.size {
    @glints[index].drift(river, seconds)
    beyond_mouth = @glints[index].place.along - river.bed.length()
    if beyond_mouth > 0.0 { @glints[index] = new_glint(river, index, beyond_mouth) }
  }
}

pub fn Surface.draw(self, pen: Pen, game: Game) {
  scenery.within_banks(pen, game.river.bed, () => {
    for chill in game.chills {
      glow(pen, chill.patch.center, chill.patch.radius, "130 205 255", 0.7 * chill.strength())
    }

    for index, glint in @glints {
      tail = glint.position - game.river.current_at(glint.place) * (0.05 + 0.1 * scatter(index, 3))
      shine = 0.24 + 0.2 * (1.7 * @time + F64(index)).sin()
      line(pen, [glint.position, tail], 2.2, "rgb(255 250 215 / {shine.to_fixed(2)})")
    }

    for channel in game.river.channels { draw_chevrons(pen, game.river, channel, @time) }
    for pool in game.river.pools { draw_boiling(pen, pool, @time) }
    for whirlpool in game.river.whirlpools { draw_whirlpool(pen, whirlpool, @time) }
    for index, ring in game.rings {
      if ring.stage is :frying(body) { draw_sizzle(pen, body, @time + F64(index)) }
    }
  })
}

fn draw_chevrons(pen: Pen, river: River, channel: Channel, time: F64) {
  spacing = 56.0
  middle = channel.lane.middle()
  var along = channel.from + (time * river.speed * 1.6).floor_mod(spacing)
  while along < channel.to {
    fade = min(min(along - channel.from, channel.to - along) / 70.0, 0.8)
    corners =
      [-0.17, 0.0, 0.17].map(side => river.bed.point_at(along - 70.0 * side.abs(), middle + side))
    line(pen, corners, 4.0, "rgb(255 255 255 / {fade.to_fixed(2)})")
    along += spacing
  }
}

// A bubble swells and bursts, and comes up somewhere else for its next life.
data Bubble { direction: Vector, reach: F64, growth: F64 }

fn Bubble.new(index: Int, lives: F64) -> Bubble {
  age = lives + scatter(index, 5)
  life = age.floor().to_int_clamped() % 500
  Bubble {
    direction: Vector.at_angle(tau * scatter(index, life)),
    reach: scatter(life, index + 50),
    growth: age.floor_mod(1.0),
  }
}

fn draw_boiling(pen: Pen, pool: Circle, time: F64) {
  for index in 0..14 {
    bubble = Bubble(index, 1.3 * time + pool.center.x)
    center = pool.center + bubble.direction * (0.85 * pool.radius * bubble.reach.sqrt())
    hoop(pen, center, 1.0 + 5.0 * bubble.growth, 1.4, "rgb(255 236 190 / 0.75)")
  }
}

fn draw_sizzle(pen: Pen, body: Body, time: F64) {
  glow(pen, body.position, body.radius + 14.0, "255 246 205", 0.9)
  for index in 0..16 {
    bubble = Bubble(index, 3.0 * time)
    center = body.position + bubble.direction * (body.radius + 1.0 + 6.0 * bubble.reach)
    disc(pen, center, 0.6 + 2.0 * bubble.growth, "rgb(255 252 235 / 0.85)")
  }
}

fn draw_whirlpool(pen: Pen, whirlpool: Circle, time: F64) {
  glow(pen, whirlpool.center, whirlpool.radius * 1.15, "120 58 0", 0.75)
  for arm in 0..4 {
    spiral = List.filled_by(18, step => {
      share = F64(step) / 17.0
      angle = 4.0 * time + tau * F64(arm) / 4.0 - 4.0 * share
      whirlpool.center + Vector.at_angle(angle) * (whirlpool.radius * share)
    })

    line(pen, spiral, 2.6, "rgb(255 240 190 / 0.7)")
  }
}
