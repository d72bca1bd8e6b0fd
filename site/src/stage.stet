// The canvas, and the loop that keeps it painted.
import browser
import ./clock
import ./effects
import ./paint/bench
import ./paint/camera
import ./paint/effects as paint_effects
import ./paint/fittings
import ./paint/rings
import ./paint/scenery
import ./paint/guide
import ./paint/surface { Surface }
import ./play
import ./pointer
import ./popups
import ./typing

// Beyond this, more pixels cost frames and don't look any sharper.
const finest_pixel_ratio = 2.0

pub view Stage() {
  <canvas
    id="river"
    role="img"
    aria-label="A winding river of hot oil, with a spatula at one end of the counter"
    tabindex="0"
    on.pointerdown={pointer.press(event)}
    on.pointermove={pointer.follow(event)}
    on.pointerup={pointer.release(event)}
    on.pointercancel={pointer.cancel()}
    on.mousedown={typing.finish_leaving(event.handle)}
    on.touchend={typing.finish_leaving(event.handle)}
    on.mount={await animate(element)}
  ></canvas>
}

fn animate(canvas: HTMLCanvasElement) {
  pen = canvas.get_context("2d") else return

  // The scenery is slow to paint, so it's kept on a canvas of its own.
  backdrop = document.create_element("canvas").get_context("2d") else return
  var painted = ((0, 0), play.course), painted_time = 0.0
  var surface = Surface(play.river)
  stillness = window.match_media("(prefers-reduced-motion: reduce)")
  loop {
    _ = await Window.next_frame()
    size = (in_pixels(canvas.client_width), in_pixels(canvas.client_height))
    is_intact = camera.is_fitted(pen) and camera.is_fitted(backdrop)
    if (size, play.course) != painted or not is_intact {
      for layer in [pen, backdrop] { camera.fit(layer, size.0, size.1) }
      scenery.draw(backdrop, play.river)
      surface = Surface(play.river)
      painted = (size, play.course)
    } else if popups.is_open {
      continue
    }

    if not stillness.matches { surface.advance(play.river, clock.time - painted_time) }
    painted_time = clock.time
    camera.cover(pen, backdrop)
    surface.draw(pen, play.game)
    draw_action(pen)
  }
}

fn draw_action(pen: CanvasRenderingContext2D) {
  fittings.draw(pen, play.river)
  bench.draw_tray_and_box(pen)
  bench.draw_spatula(pen, play.aim)
  if play.forecast is some(forecast) { guide.draw(pen, play.aim, forecast) }
  if not play.game.has_begun() { guide.draw_names(pen, play.river) }
  guide.draw_results(pen, play.game)
  rings.draw(pen, play.game, play.aim, effects.showing)
  for effect in effects.showing { paint_effects.draw(pen, play.game, effect) }
}

fn in_pixels(length: Int) -> Int {
  (F64(length) * min(window.device_pixel_ratio, finest_pixel_ratio)).round().to_int_clamped(1)
}
