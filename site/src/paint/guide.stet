// The marks that show where a toss will go, and how the earlier ones turned out.
import browser
import ../rules/aim { Aim }
import ../rules/forecast { Forecast }
import ../rules/game { Game }
import ../rules/river { River }
import ../rules/vector { Vector }
import ./pastry
import ./pen { Pen, caption, disc, hoop, upright }
import ./rings

const arc_dots = 26
const warning = "#ff8a7a"

pub fn draw(pen: Pen, aim: Aim, forecast: Forecast) {
  for dot in 2..arc_dots {
    point = rings.in_flight(aim, F64(dot) / F64(arc_dots)).lifted()
    disc(pen, point, 2.2, "rgb(255 255 255 / 0.55)")
  }

  draw_route(pen, forecast)
  radius = forecast.ring.doughnut.cut.radius
  hoop(pen, aim.landing(), radius, 6.0, "rgb(60 30 0 / 0.35)")
  hoop(pen, aim.landing(), radius, 3.0, if forecast.ring.splash is none { warning } else { "#fff" })
  draw_outcome(pen, forecast)
}

fn draw_route(pen: Pen, forecast: Forecast) {
  for mark in forecast.marks {
    disc(pen, mark.position, 4.0, "rgb(60 30 0 / 0.35)")
    disc(pen, mark.position, 3.0, if mark.down == :first { "#fff" } else { "#d9366f" })
  }
}

fn draw_outcome(pen: Pen, forecast: Forecast) {
  last = forecast.marks.last() else return
  doughnut = forecast.ring.doughnut
  match forecast.ring.stage {
    :lost(_, _) => caption(pen, "Drain!", forecast.marks[0].position, 16, warning, above: 36.0)

    // A final result goes at the target, where the player is looking.
    :boxed => upright(pen, forecast.marks[0].position, () => pastry.draw_tag(pen, doughnut))
    else => {
      hoop(pen, last.position, doughnut.cut.radius, 2.0, "rgb(255 255 255 / 0.8)")
      upright(pen, last.position, () => pastry.draw_tag(pen, doughnut, note: "so far"))
    }
  }
}

// Names the parts of a river, for someone who hasn't tossed into it yet.
pub fn draw_names(pen: Pen, river: River) {
  for ramp in river.ramps {
    draw_name(pen, "Ramp", river.bed.point_at(ramp.along, ramp.lane.middle()))
  }

  for channel in river.channels {
    middle = river.bed.point_at((channel.from + channel.to) / 2.0, channel.lane.middle())
    draw_name(pen, "Fast", middle)
  }

  for pool in river.pools { draw_name(pen, "Hot", pool.center) }
  for whirlpool in river.whirlpools { draw_name(pen, "Whirlpool", whirlpool.center) }
  for drain in river.drains { draw_name(pen, "Drain", drain.center) }
}

fn draw_name(pen: Pen, name: Str, center: Vector) { caption(pen, name, center, 15, "#fff3dc") }

// Each boxed doughnut's points are left where it landed, so that a good spot can be found again.
pub fn draw_results(pen: Pen, game: Game) {
  for index, ring in game.rings {
    if ring.stage is :boxed and ring.splash is some(splash) {
      color = if game.is_success(index) { "#d9366f" } else { "#a8690f" }
      disc(pen, splash, 0.8 * ring.doughnut.cut.radius, color)
      caption(pen, "{game.points(index)}", splash, 11, "#fff")
    }
  }
}
