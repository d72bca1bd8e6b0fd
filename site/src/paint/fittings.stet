// The metalwork that stands in the oil: ramps, drains, the spout and the draining rack.
import browser
import ../rules/bed { Bed, Station }
import ../rules/river { Ramp, River }
import ../rules/vector { Circle, Vector }
import ./pen { Pen, Rectangle, disc, glow, hoop, line, placed, slab }

pub fn draw(pen: Pen, river: River) {
  for ramp in river.ramps { draw_ramp(pen, river.bed, ramp) }
  for drain in river.drains { draw_drain(pen, drain) }
  draw_spout(pen, river.bed.station_at(0.0))
  draw_rack(pen, river.bed.station_at(river.bed.length()))
}

fn draw_ramp(pen: Pen, bed: Bed, ramp: Ramp) {
  station = bed.station_at(ramp.along)
  width = (ramp.lane.right - ramp.lane.left) * station.half_width
  top = -width / 2.0
  placed(pen, station.point_at(ramp.lane.middle()), station.heading.angle(), () => {
    slab(pen, Rectangle(8.0, top, 24.0, width), 8.0, "rgb(90 40 0 / 0.35)")

    // The slats fade as the ramp goes down under the oil.
    for slat in 0..5 {
      shape = Rectangle(-22.0 + 7.5 * F64(slat), top, 6.5, width)
      slab(pen, shape, 1.5, "rgb(236 243 245 / {0.3 + 0.175 * F64(slat)})")
    }

    slab(pen, Rectangle(14.0, top, 9.0, width), 3.0, "#d9366f")
    for side in [top, -top] {
      line(pen, [Vector(-18.0, side), Vector(21.0, side)], 3.5, "#5b6c72")
    }
  })
}

fn draw_drain(pen: Pen, drain: Circle) {
  glow(pen, drain.center, drain.radius * 1.8, "60 25 0", 0.8)
  disc(pen, drain.center, drain.radius, "#2b2420")
  disc(pen, drain.center, drain.radius * 0.72, "#171210")
  disc(pen, drain.center, drain.radius * 0.45, "#000")
  hoop(pen, drain.center, drain.radius, 4.0, "#b9c6c9")
}

fn draw_spout(pen: Pen, source: Station) {
  reach = source.half_width + 16.0
  placed(pen, source.center, source.heading.angle(), () => {
    housing = Rectangle(-34.0, -reach, 38.0, 2.0 * reach)
    slab(pen, housing, 12.0, "#66777d")
    slab(pen, housing.inset(2.5), 10.0, "#d5dfe1")
    for vent in -3..=3 {
      slab(pen, Rectangle(-14.0, F64(vent) * reach / 4.6 - 4.0, 19.0, 8.0), 4.0, "#e9a11b")
    }
  })
}

fn draw_rack(pen: Pen, mouth: Station) {
  reach = mouth.half_width + 12.0
  placed(pen, mouth.center, mouth.heading.angle(), () => {
    slab(pen, Rectangle(0.0, -reach, 40.0, 2.0 * reach), 4.0, "#3d4a4e")
    for roller in 0..5 {
      x = -8.0 + 8.5 * F64(roller)
      line(pen, [Vector(x, 4.0 - reach), Vector(x, reach - 4.0)], 4.5, "#d5dfe1")
    }
  })
}
