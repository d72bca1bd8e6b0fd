// The marks that show where a toss will go.
import browser
import ../rules/aim { Aim }
import ./pen { Pen, disc, hoop }
import ./rings

const arc_dots = 26

pub fn draw(pen: Pen, aim: Aim) {
  for dot in 2..arc_dots {
    point = rings.in_flight(aim, F64(dot) / F64(arc_dots)).lifted()
    disc(pen, point, 2.4, "rgb(255 255 255 / 0.7)")
  }

  hoop(pen, aim.landing(), 20.0, 3.0, "#fff")
}
