// Draws each of the dozen wherever its journey has got to.
import browser
import math { pi }
import ../rules/aim { Aim }
import ../rules/doughnut { Doughnut }
import ../rules/game { Game }
import ../rules/ring { Ring, tumble_seconds }
import ../rules/vector { Vector }
import ./bench
import ./effects { Effect }
import ./pastry
import ./pen { Pen, placed, upright }

const tumble_height = 38.0
const exit_seconds = 0.6

// `position` is the point of the counter below the ring. A ring that's turning over has `tilt`
// radians still to go, and rolls toward `heading`.
pub data Pose {
  position: Vector,
  height: F64 = 0.0,
  tilt: F64 = 0.0,
  heading: F64 = 0.0,
  scale: F64 = 1.0,
}

pub fn draw(pen: Pen, game: Game, aim: Aim, effects: [Effect]) {
  var poses = List<(Int, Pose)>()
  for index in 0..game.rings.size {
    exit = effects.last_where(effect => effect.event.index == index)?.age else exit_seconds
    if pose_of(game, index, aim, min(exit / exit_seconds, 1.0)) is some(pose) {
      poses.push((index, pose))
    }
  }

  for (index, pose) in poses.sorted_by(((_, pose)) => pose.height > 0.0) {
    draw_posed(pen, game.rings[index].doughnut, pose, index)
  }

  for ring in game.rings {
    if ring.stage is :frying(body) | :tumbling(body, _) {
      upright(pen, body.position, () => pastry.draw_tag(pen, ring.doughnut))
    }
  }
}

// `exit` goes from 0 to 1 as a ring that's done hops into the box, or sinks down a drain.
fn pose_of(game: Game, index: Int, aim: Aim, exit: F64) -> Pose? {
  match game.rings[index].stage {
    :waiting if game.can_toss() and game.next() == index => Pose {
      position: bench.blade_center(aim),
    }
    :waiting => Pose { position: bench.tray_slot(index) }
    :flying(toss, seconds) => in_flight(toss, min(seconds / toss.flight_seconds(), 1.0))
    :frying(body) => Pose { position: body.position }
    :tumbling(body, seconds) => Pose {
      position: body.position,
      height: tumble_height * arch(seconds / tumble_seconds),
      tilt: pi * (1.0 - seconds / tumble_seconds),
      heading: game.river.bed.station_at(body.place.along).heading.angle(),
    }
    :boxed => {
      mouth = game.river.bed.point_at(game.river.bed.length(), 0.0)
      Pose {
        position: mouth.toward(bench.box_slot(index), exit),
        height: tumble_height * arch(exit),
      }
    }
    :lost(:missed, position) => Pose { position, tilt: 0.6, heading: F64(index) }
    :lost(:drained, position) if exit < 1.0 => Pose { position, scale: 1.0 - exit }
    :lost(:drained, _) => none
  }
}

pub fn in_flight(aim: Aim, progress: F64) -> Pose {
  position = bench.blade_center(aim).toward(aim.landing(), progress)
  Pose { position, height: (50.0 + aim.strength) * arch(progress) }
}

// This rises from 0 to 1 and falls back, as `progress` goes from 0 to 1.
fn arch(progress: F64) -> F64 { 4.0 * progress * (1.0 - progress) }

pub fn Pose.lifted(self) -> Vector { @position - Vector(0.0, 0.6 * @height) }

fn draw_posed(pen: Pen, doughnut: Doughnut, pose: Pose, seed: Int) {
  pastry.draw_shadow(pen, pose.position + Vector(2.0, 3.0), doughnut.cut.radius * pose.scale)
  showing = if pose.tilt > pi / 2.0 { doughnut.down } else { doughnut.up() }
  radius = doughnut.cut.radius * (pose.scale + pose.height / 170.0)
  placed(pen, pose.lifted(), pose.heading, () => {
    pen.scale(max(pose.tilt.cos().abs(), 0.25), 1)
    pen.rotate(-pose.heading)
    pastry.draw_face(pen, radius, doughnut.percent(showing), seed)
  })
}
