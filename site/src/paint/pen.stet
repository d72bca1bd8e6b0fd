// Short ways to draw the shapes that the other painters share.
import browser
import math { pi, tau }
import ../rules/vector { Vector }

// On a wide canvas that's narrower than this, in the page's pixels, words stop shrinking with it.
// That keeps them a little larger than on an upright phone.
const legible_width = 840.0

// On a tall canvas they're half as large again, and stop shrinking below this height.
const legible_height = 467.0

pub type Pen = CanvasRenderingContext2D

pub data Rectangle { x: F64, y: F64, width: F64, height: F64 }

pub fn Rectangle.new(x: F64, y: F64, width: F64, height: F64) -> Rectangle {
  Rectangle { x, y, width, height }
}

pub fn Rectangle.inset(self, margin: F64) -> Rectangle {
  Rectangle(@x + margin, @y + margin, @width - 2.0 * margin, @height - 2.0 * margin)
}

pub fn slab(pen: Pen, shape: Rectangle, rounding: F64, color: Str) {
  pen.fill_style = color
  pen.begin_path()
  pen.round_rect(shape.x, shape.y, shape.width, shape.height, rounding)
  pen.fill()
}

pub fn disc(pen: Pen, center: Vector, radius: F64, color: Str) {
  pen.fill_style = color
  trace_circle(pen, center, radius)
  pen.fill()
}

pub fn hoop(pen: Pen, center: Vector, radius: F64, width: F64, color: Str) {
  trace_circle(pen, center, radius)
  stroke(pen, width, color)
}

// A disc that fades to nothing at its edge. `rgb` is three numbers, such as "255 90 0".
pub fn glow(pen: Pen, center: Vector, radius: F64, rgb: Str, opacity: F64) {
  fade = pen.create_radial_gradient(center.x, center.y, radius * 0.3, center.x, center.y, radius)
  fade.add_color_stop(0, "rgb({rgb} / {opacity})")
  fade.add_color_stop(1, "rgb({rgb} / 0)")
  pen.fill_style = fade
  trace_circle(pen, center, radius)
  pen.fill()
}

pub fn line(pen: Pen, points: [Vector], width: F64, color: Str) {
  trace_line(pen, points)
  stroke(pen, width, color)
}

pub fn polygon(pen: Pen, corners: [Vector], color: Str) {
  pen.fill_style = color
  trace_line(pen, corners)
  pen.fill()
}

pub fn trace_circle(pen: Pen, center: Vector, radius: F64) {
  pen.begin_path()
  pen.arc(center.x, center.y, radius, 0, tau)
}

pub fn trace_line(pen: Pen, points: [Vector]) {
  pen.begin_path()
  for point in points { pen.line_to(point.x, point.y) }
}

pub fn stroke(pen: Pen, width: F64, color: Str) {
  pen.line_width = width
  pen.line_cap = :round
  pen.line_join = :round
  pen.stroke_style = color
  pen.stroke()
}

// Draws with the origin moved to `origin`, and the x axis turned to `angle`.
pub fn placed(pen: Pen, origin: Vector, angle: F64, draw: fn()) {
  pen.save()
  pen.translate(origin.x, origin.y)
  pen.rotate(angle)
  draw()
  pen.restore()
}

// A tall canvas shows the counter on its side. This draws words the right way up on either, and
// larger on a phone's, which is tall or small.
pub fn upright(pen: Pen, origin: Vector, draw: fn()) {
  placed(pen, origin, 0.0, () => {
    if pen.canvas.height > pen.canvas.width {
      pen.rotate(pi / 2.0)
      growth = 1.5 * max(legible_height / F64(pen.canvas.client_height), 1.0)
      pen.scale(growth, growth)
    } else {
      growth = max(legible_width / F64(pen.canvas.client_width), 1.0)
      pen.scale(growth, growth)
    }

    draw()
  })
}

// Moves an upright pen just far enough that no edge of the canvas cuts off this shape.
pub fn bring_into_view(pen: Pen, shape: Rectangle) {
  to_pixels = pen.get_transform()
  (left, top) = (-to_pixels.e / to_pixels.a, -to_pixels.f / to_pixels.d)
  right = left + F64(pen.canvas.width) / to_pixels.a
  bottom = top + F64(pen.canvas.height) / to_pixels.d
  x = max(min(shape.x, right - shape.width), left)
  y = max(min(shape.y, bottom - shape.height), top)
  pen.translate(x - shape.x, y - shape.y)
}

// Outlined words, `above` a point as the player sees it.
pub fn caption(pen: Pen, words: Str, center: Vector, size: Int, color: Str, above: F64 = 0.0) {
  upright(pen, center, () => {
    pen.font = "bold {size}px ui-rounded, system-ui, sans-serif"
    pen.text_align = :center
    pen.text_baseline = :middle
    pen.line_join = :round
    pen.line_width = 4
    pen.stroke_style = "rgb(40 22 10 / 0.85)"
    width = pen.measure_text(words).width + pen.line_width
    height = F64(size) + pen.line_width
    bring_into_view(pen, Rectangle(-width / 2.0, -above - height / 2.0, width, height))
    pen.stroke_text(words, 0, -above)
    pen.fill_style = color
    pen.fill_text(words, 0, -above)
  })
}

// A number from 0 to 1 that looks random, but is always the same for the same arguments.
pub fn scatter(index: Int, salt: Int) -> F64 {
  ((F64(index) * 12.9898 + F64(salt) * 78.233).sin() * 43758.5453).floor_mod(1.0)
}
