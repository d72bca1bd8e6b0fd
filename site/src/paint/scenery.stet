// The parts of the picture that never move: the counter, the trough and the oil in it.
import browser
import ../rules/aim { counter_height, counter_width }
import ../rules/bed { Bed }
import ../rules/river { Channel, Lane, River }
import ../rules/vector { Circle, Vector }
import ./pen { Pen, Rectangle, disc, glow, hoop, line, polygon, scatter, slab, trace_line }

const tile_size = 68.0
const bank_to_bank = Lane(-1.0, 1.0)

pub fn draw(pen: Pen, river: River) {
  draw_tiles(pen)
  draw_flour(pen)
  draw_trough(pen, river.bed)
  draw_oil(pen, river.bed)
  within_banks(pen, river.bed, () => {
    for channel in river.channels { draw_channel(pen, river.bed, channel) }
    for pool in river.pools { draw_burner(pen, pool) }
  })
}

pub fn within_banks(pen: Pen, bed: Bed, paint: fn()) {
  pen.save()
  trace_line(pen, outline(bed, 0.0, bed.length(), bank_to_bank))
  pen.clip()
  paint()
  pen.restore()
}

// The edge of a stretch of one lane: down its left side, back up its right and across to the start.
fn outline(bed: Bed, from: F64, to: F64, lane: Lane) -> List<Vector> {
  steps = ((to - from) / 10.0).to_int_clamped(1, 1000)
  stations =
    List.filled_by(steps + 1, i => bed.station_at(from + (to - from) * F64(i) / F64(steps)))
  left = stations.map(station => station.point_at(lane.left))
  right = stations.reversed().map(station => station.point_at(lane.right))
  left + right + [stations[0].point_at(lane.left)]
}

fn draw_tiles(pen: Pen) {
  slab(pen, Rectangle(0.0, 0.0, counter_width, counter_height + 2.0), 0.0, "#173f44")
  for row in 0..10 {
    for column in 0..18 {
      tile = Rectangle(F64(column) * tile_size, F64(row) * tile_size, tile_size, tile_size)
      slab(pen, tile.inset(1.5), 5.0, "hsl(184 43% {22.0 + 3.5 * scatter(column, row)}%)")
    }
  }
}

fn draw_flour(pen: Pen) {
  heap = Vector(105.0, 340.0)
  glow(pen, heap, 135.0, "255 250 235", 0.16)
  for i in 0..260 {
    offset = Vector.at_angle(F64(i)) * (150.0 * scatter(i, 1))
    disc(pen, heap + offset, 0.4 + 1.3 * scatter(i, 2), "rgb(255 250 235 / 0.3)")
  }

  for i in 0..130 {
    sprinkle = Vector(counter_width * scatter(i, 3), counter_height * scatter(i, 4))
    tip = sprinkle + Vector.at_angle(F64(i)) * 7.0
    line(pen, [sprinkle, tip], 3.2, "hsl({i * 67} 80% 78% / 0.4)")
  }
}

fn draw_trough(pen: Pen, bed: Bed) {
  banks = outline(bed, 0.0, bed.length(), bank_to_bank)
  line(pen, banks.map(point => point + Vector(3.0, 7.0)), 34.0, "rgb(4 20 24 / 0.35)")
  line(pen, banks, 28.0, "#66777d")
  line(pen, banks, 24.0, "#e6edee")
  line(pen, banks, 18.0, "#b9c6c9")
  line(pen, banks, 5.0, "#6b4a1c")
  for i in 4..bed.stations.size by 9 {
    station = bed.stations[i]
    rim = 1.0 + 7.5 / station.half_width
    for side in [-rim, rim] { disc(pen, station.point_at(side), 1.8, "#73858b") }
  }
}

// Thin layers, each narrower than the last, make the oil look deep at the banks.
fn draw_oil(pen: Pen, bed: Bed) {
  polygon(pen, outline(bed, 0.0, bed.length(), bank_to_bank), "#c47a0c")
  for layer in 1..=16 {
    reach = 1.0 - (F64(layer) / 17.0).pow(1.7)
    polygon(pen, outline(bed, 0.0, bed.length(), Lane(-reach, reach)), "rgb(255 200 56 / 0.11)")
  }
}

fn draw_channel(pen: Pen, bed: Bed, channel: Channel) {
  for layer in -4..=4 {
    (inset, narrowing) = (9.0 * F64(layer), 0.014 * F64(layer))
    lane = Lane(channel.lane.left + narrowing, channel.lane.right - narrowing)
    edge = outline(bed, channel.from + inset, channel.to - inset, lane)
    polygon(pen, edge, "rgb(255 236 150 / 0.1)")
  }
}

fn draw_burner(pen: Pen, pool: Circle) {
  glow(pen, pool.center, pool.radius * 1.2, "226 56 14", 0.85)
  for coil in [0.2, 0.42, 0.64] {
    hoop(pen, pool.center, pool.radius * coil, 6.0, "rgb(200 30 10 / 0.45)")
    hoop(pen, pool.center, pool.radius * coil, 2.0, "rgb(255 190 110 / 0.8)")
  }
}
