// The baker's end of the counter: the tray of dough, the spatula and the box.
import browser
import ../rules/aim { Aim, spatula }
import ../rules/vector { Vector }
import ./pen { Pen, Rectangle, disc, line, placed, slab }

const tray = Rectangle(14.0, 16.0, 176.0, 226.0)
const box = Rectangle(14.0, 440.0, 176.0, 226.0)
const slot_size = 51.0

pub fn tray_slot(index: Int) -> Vector { slot(tray, index) }
pub fn box_slot(index: Int) -> Vector { slot(box, index) }

// There are four rows of three.
fn slot(holder: Rectangle, index: Int) -> Vector {
  middle = Vector(holder.x + holder.width / 2.0, holder.y + holder.height / 2.0)
  middle + Vector(F64(index % 3) - 1.0, F64(index / 3) - 1.5) * slot_size
}

pub fn draw_tray_and_box(pen: Pen) {
  for holder in [tray, box] {
    shadow = Rectangle { ..holder, x: holder.x + 3.0, y: holder.y + 6.0 }
    slab(pen, shadow, 12.0, "rgb(4 20 24 / 0.4)")
  }

  slab(pen, tray, 14.0, "#c9d4d6")
  slab(pen, tray.inset(5.0), 10.0, "#66777d")
  slab(pen, tray.inset(8.0), 8.0, "#84969b")
  slab(pen, box, 6.0, "#ff9dbf")
  slab(pen, box.inset(5.0), 3.0, "#d9628d")
  slab(pen, box.inset(9.0), 2.0, "#ffe9ee")
  for index in 0..12 {
    disc(pen, tray_slot(index), 18.0, "rgb(255 250 235 / 0.14)")
    disc(pen, box_slot(index), 21.0, "#fbcfdc")
  }
}

// The spatula is drawn back further for a stronger toss.
pub fn blade_center(aim: Aim) -> Vector { spatula - aim.direction() * (0.14 * aim.strength) }

pub fn draw_spatula(pen: Pen, aim: Aim) {
  disc(pen, spatula + Vector(3.0, 6.0), 52.0, "rgb(4 20 24 / 0.4)")
  disc(pen, spatula, 52.0, "#9a6634")
  disc(pen, spatula, 47.0, "#c8935a")
  placed(pen, blade_center(aim), aim.angle.to_radians(), () => {
    line(pen, [Vector(-50.0, 0.0), Vector(-20.0, 0.0)], 8.0, "#a9b7ba")
    line(pen, [Vector(-76.0, 0.0), Vector(-46.0, 0.0)], 15.0, "#d9366f")
    blade = Rectangle(-31.0, -30.0, 66.0, 60.0)
    slab(pen, blade, 11.0, "#66777d")
    slab(pen, blade.inset(2.0), 9.0, "#c9d4d6")
    for y in [-15.0, 0.0, 15.0] {
      line(pen, [Vector(-18.0, y), Vector(24.0, y)], 5.0, "#7d5a35")
    }
  })
}
