// The marks that show where a toss will go, and how the earlier ones turned out.
import browser
import ../rules/aim { Aim }
import ../rules/forecast { Forecast }
import ../rules/game { Game }
import ../rules/grade { Grade }
import ./pastry
import ./pen { Pen, caption, disc, hoop, upright }
import ./rings

const arc_dots = 26
const warning = "#ff8a7a"

pub fn draw(pen: Pen, aim: Aim, forecast: Forecast) {
  for dot in 2..arc_dots {
    point = rings.in_flight(aim, F64(dot) / F64(arc_dots)).lifted()
    disc(pen, point, 2.2, "rgb(255 255 255 / 0.55)")
  }

  draw_route(pen, forecast)
  radius = forecast.ring.doughnut.cut.radius
  hoop(pen, aim.landing(), radius, 6.0, "rgb(60 30 0 / 0.35)")
  hoop(pen, aim.landing(), radius, 3.0, if forecast.ring.splash is none { warning } else { "#fff" })
}

fn draw_route(pen: Pen, forecast: Forecast) {
  last = forecast.marks.last() else return
  for mark in forecast.marks {
    disc(pen, mark.position, 4.0, "rgb(60 30 0 / 0.35)")
    disc(pen, mark.position, 3.0, if mark.down == :first { "#fff" } else { "#d9366f" })
  }

  if forecast.ring.stage is :lost(_, _) {
    caption(pen, "Drain!", last.position, 16, warning, above: 30.0)
  } else {
    hoop(pen, last.position, forecast.ring.doughnut.cut.radius, 2.0, "rgb(255 255 255 / 0.8)")
    upright(pen, last.position, () => pastry.draw_tag(pen, forecast.ring.doughnut))
  }
}

// Each boxed doughnut's points are left where it landed, so that a good spot can be found again.
pub fn draw_results(pen: Pen, game: Game) {
  for ring in game.rings {
    if ring.stage is :boxed and ring.splash is some(splash) {
      mark = Grade(ring.doughnut)
      color = if mark.verdict == :golden { "#d9366f" } else { "#a8690f" }
      disc(pen, splash, 0.8 * ring.doughnut.cut.radius, color)
      caption(pen, "{mark.points}", splash, 11, "#fff")
    }
  }
}
