// How the counter fits a canvas. On a tall one it's turned, so that the spatula is at the bottom.
import browser
import ../rules/aim { counter_width }
import ../rules/vector { Vector }
import ./pen { Pen }

// No corner is mitered, so that setting is free to mark a pen that has been fitted.
const fitted_miter_limit = 1.0

// Resizes a pen's canvas, which wipes it, and has the pen draw in the counter's units.
pub fn fit(pen: Pen, width: Int, height: Int) {
  pen.canvas.width = width
  pen.canvas.height = height
  pen.miter_limit = fitted_miter_limit
  scale = F64(max(width, height)) / counter_width
  if height > width {
    pen.translate(0, height)
    pen.transform(0, -scale, scale, 0, 0, 0)
  } else {
    pen.scale(scale, scale)
  }
}

// This turns false again if the browser wipes the canvas and resets its pen, as it does when it
// loses its GPU.
pub fn is_fitted(pen: Pen) -> Bool { pen.miter_limit == fitted_miter_limit }

// Copies a whole canvas onto another of the same size.
pub fn cover(pen: Pen, source: Pen) {
  pen.save()
  pen.reset_transform()
  pen.draw_image(source.canvas, 0, 0)
  pen.restore()
}

// The point of the counter that shows at a point of a canvas of this size.
pub fn to_counter(point: Vector, width: F64, height: F64) -> Vector {
  turned = if height > width { Vector(height - point.y, point.x) } else { point }
  turned * (counter_width / max(width, height))
}
