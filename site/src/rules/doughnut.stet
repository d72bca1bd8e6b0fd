// A doughnut's two faces, and how they brown.

// Browning is a whole number, so that its rules can be proved exactly.
const per_percent = 10_000
pub const charred = 200 * per_percent

// The oil's temperature in Celsius, away from hot pools and cold dough.
pub const usual_heat = 180.0
const degrees_to_double = 20.0

pub type Browning = Int where 0 <= it <= charred

// Browning as the player sees it: 0 is raw, 100 is golden and 200 is charcoal.
pub type Percent = Int where 0 <= it <= 200

// The first face is the one that's down when the doughnut first lands.
pub type Face = first | second

pub table Cut | label: Str | radius: F64 | seconds_to_golden: F64 {
  classic     | "Classic"  | 20.0        | 6.0
  mini        | "Mini"     | 16.0        | 4.5
  jumbo       | "Jumbo"    | 24.0        | 8.0
}

// How much a face browns in some seconds, in oil of this heat.
pub fn Cut.browning_in(self, seconds: F64, heat: F64) -> Browning {
  speed = ((heat - usual_heat) / degrees_to_double).exp2()
  percent = 100.0 * speed * seconds / @seconds_to_golden
  (percent * F64(per_percent)).round().to_int_clamped(0, charred)
}

// Other files can't write these fields, so a doughnut changes only by `fry` and `flip`.
pub type Doughnut {
  pub readonly cut: Cut,
  pub readonly down: Face = :first,
  first: Browning = 0,
  second: Browning = 0,
}

pub fn Doughnut.new(cut: Cut) -> Doughnut {
  claim every face: Face { result.browning(face) == 0 }
  claim result.cut == cut and result.down == :first

  Doughnut { cut }
}

pub fn Doughnut.up(self) -> Face {
  claim result != @down

  if @down == :first { :second } else { :first }
}

pub fn Doughnut.browning(self, face: Face) -> Browning {
  if face == :first { @first } else { @second }
}

pub fn Doughnut.percent(self, face: Face) -> Percent {
  // The rules of frying speak of browning, and those of grading of percents. This joins them.
  claim result * 10_000 <= @browning(face) < (result + 1) * 10_000

  @browning(face) / per_percent
}

pub fn Doughnut.fry(edit self, seconds: F64, heat: F64) { @brown(@cut.browning_in(seconds, heat)) }

fn Doughnut.brown(edit self, amount: Browning) {
  claim @down == old @down and @cut == old @cut
  claim @browning(@up()) == old @browning(@up())
  claim @browning(@down) == min(old @browning(@down) + amount, charred)

  match @down {
    :first => @first = min(@first + amount, charred)
    :second => @second = min(@second + amount, charred)
  }
}

pub fn Doughnut.flip(edit self) {
  claim @down != old @down
  claim every face: Face { @browning(face) == (old self).browning(face) }

  @down = @up()
}
