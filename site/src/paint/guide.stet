// The marks that show where a toss will go.
import browser
import ../rules/aim { Aim }
import ../rules/forecast { Forecast }
import ./pastry
import ./pen { Pen, caption, disc, hoop, upright }
import ./rings

const arc_dots = 26
const warning = "#ff8a7a"

pub fn draw(pen: Pen, aim: Aim, forecast: Forecast) {
  for dot in 2..arc_dots {
    point = rings.in_flight(aim, F64(dot) / F64(arc_dots)).lifted()
    disc(pen, point, 2.2, "rgb(255 255 255 / 0.55)")
  }

  draw_route(pen, forecast)
  radius = forecast.ring.doughnut.cut.radius
  hoop(pen, aim.landing(), radius, 6.0, "rgb(60 30 0 / 0.35)")
  hoop(pen, aim.landing(), radius, 3.0, if forecast.ring.splash is none { warning } else { "#fff" })
}

fn draw_route(pen: Pen, forecast: Forecast) {
  last = forecast.marks.last() else return
  for mark in forecast.marks {
    disc(pen, mark.position, 4.0, "rgb(60 30 0 / 0.35)")
    disc(pen, mark.position, 3.0, if mark.down == :first { "#fff" } else { "#d9366f" })
  }

  if forecast.ring.stage is :lost(_, _) {
    caption(pen, "Drain!", last.position, 16, warning, above: 30.0)
  } else {
    hoop(pen, last.position, forecast.ring.doughnut.cut.radius, 2.0, "rgb(255 255 255 / 0.8)")
    upright(pen, last.position, () => pastry.draw_tag(pen, forecast.ring.doughnut))
  }
}
