// Draws each of the dozen wherever its journey has got to.
import browser
import math { pi }
import ../rules/aim { Aim }
import ../rules/doughnut { Doughnut }
import ../rules/game { Game }
import ../rules/ring { Ring, tumble_seconds }
import ../rules/vector { Vector }
import ./bench
import ./pastry
import ./pen { Pen, placed, upright }

const tumble_height = 38.0

// `position` is the point of the counter below the ring. A ring that's turning over has `tilt`
// radians still to go, and rolls toward `heading`.
pub data Pose { position: Vector, height: F64 = 0.0, tilt: F64 = 0.0, heading: F64 = 0.0 }

pub fn draw(pen: Pen, game: Game, aim: Aim) {
  var poses = List<(Int, Pose)>()
  for index in 0..game.rings.size {
    if pose_of(game, index, aim) is some(pose) { poses.push((index, pose)) }
  }

  for (index, pose) in poses.sorted_by(((_, pose)) => pose.height > 0.0) {
    draw_posed(pen, game.rings[index].doughnut, pose, index)
  }

  for ring in game.rings {
    if ring.stage is :frying(body) | :tumbling(body, _) {
      upright(pen, body.position, () => pastry.draw_tag(pen, ring.doughnut))
    }
  }
}

fn pose_of(game: Game, index: Int, aim: Aim) -> Pose? {
  match game.rings[index].stage {
    :waiting if game.can_toss() and game.next() == index => Pose {
      position: bench.blade_center(aim),
    }
    :waiting => Pose { position: bench.tray_slot(index) }
    :flying(toss, seconds) => in_flight(toss, min(seconds / toss.flight_seconds(), 1.0))
    :frying(body) => Pose { position: body.position }
    :tumbling(body, seconds) => Pose {
      position: body.position,
      height: tumble_height * arch(seconds / tumble_seconds),
      tilt: pi * (1.0 - seconds / tumble_seconds),
      heading: game.river.bed.station_at(body.place.along).heading.angle(),
    }
    :boxed => Pose { position: bench.box_slot(index) }
    :lost(:missed, position) => Pose { position, tilt: 0.6, heading: F64(index) }
    :lost(:drained, _) => none
  }
}

pub fn in_flight(aim: Aim, progress: F64) -> Pose {
  position = bench.blade_center(aim).toward(aim.landing(), progress)
  Pose { position, height: (50.0 + aim.strength) * arch(progress) }
}

// This rises from 0 to 1 and falls back, as `progress` goes from 0 to 1.
fn arch(progress: F64) -> F64 { 4.0 * progress * (1.0 - progress) }

pub fn Pose.lifted(self) -> Vector { @position - Vector(0.0, 0.6 * @height) }

fn draw_posed(pen: Pen, doughnut: Doughnut, pose: Pose, seed: Int) {
  pastry.draw_shadow(pen, pose.position + Vector(2.0, 3.0), doughnut.cut.radius)
  showing = if pose.tilt > pi / 2.0 { doughnut.down } else { doughnut.up() }
  radius = doughnut.cut.radius * (1.0 + pose.height / 170.0)
  placed(pen, pose.lifted(), pose.heading, () => {
    pen.scale(max(pose.tilt.cos().abs(), 0.25), 1)
    pen.rotate(-pose.heading)
    pastry.draw_face(pen, radius, doughnut.percent(showing), seed)
  })
}
