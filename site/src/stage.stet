// The canvas, and the loop that keeps it painted.
import browser
import ./paint/camera
import ./paint/fittings
import ./paint/scenery
import ./rules/course { Course }

// Beyond this, more pixels cost frames and don't look any sharper.
const finest_pixel_ratio = 2.0

pub view Stage() {
  <canvas id="river" role="img" aria-label="The river" on.mount={await animate(element)}></canvas>
}

fn animate(canvas: HTMLCanvasElement) {
  pen = canvas.get_context("2d") else return
  river = Course.butter_bend.river()

  // The scenery is slow to paint, so it's kept on a canvas of its own.
  backdrop = document.create_element("canvas").get_context("2d") else return
  var painted_size = (0, 0)
  loop {
    _ = await Window.next_frame()
    size = (in_pixels(canvas.client_width), in_pixels(canvas.client_height))
    if size != painted_size {
      for layer in [pen, backdrop] { camera.fit(layer, size.0, size.1) }
      scenery.draw(backdrop, river)
      painted_size = size
    }

    camera.cover(pen, backdrop)
    fittings.draw(pen, river)
  }
}

fn in_pixels(length: Int) -> Int {
  (F64(length) * min(window.device_pixel_ratio, finest_pixel_ratio)).round().to_int_clamped(1)
}
