// What a doughnut looks like. Each function draws at the pen's origin.
import browser
import colors { Color }
import math { tau }
import ../rules/doughnut { Doughnut, Face, Percent }
import ../rules/vector { Vector }
import ./pen { Pen, Rectangle, bring_into_view, disc, hoop, scatter, slab, stroke }

// Red, green and blue at every 50 of browning, from raw dough to charcoal.
const crusts = [[250, 242, 220], [242, 208, 138], [208, 128, 44], [112, 56, 24], [34, 22, 18]]

// The hole's radius, as a share of the doughnut's.
const hole = 0.3

pub fn crust_at(percent: Percent) -> Color {
  step = min(percent / 50, 3)
  (from, to, beyond) = (crusts[step], crusts[step + 1], percent - 50 * step)
  mix = List.filled_by(3, i => from[i] + (to[i] - from[i]) * beyond / 50)
  colors.rgb(u8(mix[0]), u8(mix[1]), u8(mix[2]))
}

fn crust_color(percent: Percent) -> Text {
  color = crust_at(percent)
  "rgb({color.red()} {color.green()} {color.blue()})"
}

expect [0, 75, 200].map(crust_color) == ["rgb(250 242 220)", "rgb(225 168 91)", "rgb(34 22 18)"]

pub fn draw_shadow(pen: Pen, center: Vector, radius: F64) {
  hoop(pen, center, radius * (1.0 + hole) / 2.0, radius * (1.05 - hole), "rgb(40 16 0 / 0.28)")
}

// `seed` gives each doughnut its own lumps and freckles.
pub fn draw_face(pen: Pen, radius: F64, percent: Percent, seed: Int) {
  // The crown sits deepest in the oil, so the edges stay paler.
  crust = pen.create_radial_gradient(0, 0, radius * hole, 0, 0, radius)
  for (at, share) in [(0.0, 6), (0.3, 10), (0.72, 10), (1.0, 6)] {
    crust.add_color_stop(at, crust_color(percent * share / 10))
  }

  trace_ring(pen, radius, seed)
  pen.fill_style = crust
  pen.fill(:evenodd)
  stroke(pen, radius * 0.06, "rgb(96 48 10 / 0.6)")
  for i in 0..9 {
    freckle = Vector.at_angle(tau * scatter(i, seed)) * (radius * (0.48 + 0.045 * F64(i)))
    disc(pen, freckle, radius * 0.035, "rgb(90 40 0 / 0.16)")
  }

  pen.begin_path()
  pen.arc(0, 0, radius * 0.84, -0.3, 1.9)
  stroke(pen, radius * 0.2, "rgb(110 50 0 / 0.12)")
  pen.begin_path()
  pen.arc(0, 0, radius * 0.68, 3.4, 4.5)
  stroke(pen, radius * 0.15, "rgb(255 255 255 / {0.75 - 0.0032 * F64(percent)})")
}

fn trace_ring(pen: Pen, radius: F64, seed: Int) {
  pen.begin_path()
  for i in 0..=40 {
    angle = tau * F64(i) / 40.0
    point = Vector.at_angle(angle) * (radius * (1.0 + 0.022 * (3.0 * angle + F64(seed)).sin()))
    pen.line_to(point.x, point.y)
  }

  pen.move_to(radius * hole, 0)
  pen.arc(0, 0, radius * hole, 0, tau)
}

// A label with the browning of both faces, since the one that's cooking can't be seen. A `note`
// goes after them.
pub fn draw_tag(pen: Pen, doughnut: Doughnut, note: Str? = none) {
  top = tag_top(pen, doughnut.cut.radius)
  pen.font = "bold 13px ui-rounded, system-ui, sans-serif"
  note_width = if note is some(words) { pen.measure_text(words).width + 8.0 } else { 0.0 }
  border = Rectangle(-36.0, top - 1.5, 72.0 + note_width, 21.0)
  bring_into_view(pen, border)
  slab(pen, border, 7.0, "rgb(40 22 10 / 0.85)")
  pen.text_align = :center
  pen.text_baseline = :middle
  for (face, left) in [(Face.first, -34.5), (Face.second, 0.5)] {
    percent = doughnut.percent(face)
    slab(pen, Rectangle(left, top, 34.0, 18.0), 5.5, crust_color(percent))
    pen.fill_style = if percent > 112 { "#fff" } else { "#28160a" }
    pen.fill_text("{percent}", left + 17.0, top + 10.0)
  }

  if note is some(words) {
    pen.fill_style = "#fff3dc"
    pen.fill_text(words, 35.0 + note_width / 2.0, top + 10.0)
  }
}

// A tag goes above its doughnut, unless the top of the canvas would cut it off.
fn tag_top(pen: Pen, radius: F64) -> F64 {
  above = -radius - 23.0
  to_pixels = pen.get_transform()
  if to_pixels.f + above * to_pixels.d < 0.0 { radius + 5.0 } else { above }
}
