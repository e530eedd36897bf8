// Three-axis magnetic moments.
//
// With arbitrary floats, `(moment - holder) + holder` often differs from `moment` in its last
// digit. So a moment is kept in whole fA·m² (1e-15 A·m²), which floats add and subtract exactly
// up to 2^53. That unit is a thousandth of a cryogenic magnetometer's noise.

must only panic explicitly

import ./axes { Axis }

const femto_per_unit = 1e15

// The largest component in A·m². The difference of two is then under 2^53 fA·m².
pub const max_component = 4.0

// The moment of one count in A·m², which is negative if the axis points the other way. Under 1e-15,
// a count would be lost when the moment is rounded.
pub type Scale = F64 where it.is_finite() and it.abs() >= 1e-15

// Moments can be added, subtracted and negated exactly. They can also be scaled, as for a mean,
// which may leave a fraction of an fA·m² that `rounded` removes.
pub type MagneticMoment { femto_x: F64, femto_y: F64, femto_z: F64 }

pub MagneticMoment is vector
pub MagneticMoment is Equal

pub MagneticMoment is Shown {
  fn text(self) -> Text { "({@along(:x)}, {@along(:y)}, {@along(:z)}) A·m²" }
}

// Which way a moment points, in degrees.
pub data Direction {
  // From +x towards +y. It's at least 0 and under 360.
  declination: F64,
  // From -90 to 90, and positive towards +z.
  inclination: F64,
}

pub data OutOfRange {}

pub OutOfRange is Shown {
  fn text(self) -> Text {
    "a moment's components must be numbers within ±{max_component} A·m²"
  }
}

// Takes components in A·m², and rounds each to the nearest 1e-15.
pub fn MagneticMoment.new(x: F64, y: F64, z: F64) -> MagneticMoment fails OutOfRange {
  claim succeeds == (x.abs() <= 4.0 and y.abs() <= 4.0 and z.abs() <= 4.0)
  claim if succeeds { result.is_whole() }
  claim if succeeds {
    is_rounded(result.along(:x), x)
      and is_rounded(result.along(:y), y)
      and is_rounded(result.along(:z), z)
  }

  from_femto(x * femto_per_unit, y * femto_per_unit, z * femto_per_unit)
}

pub fn MagneticMoment.zero() -> MagneticMoment {
  claim result.is_whole()
  claim every axis: Axis { result.along(axis) == 0.0 }

  MagneticMoment { femto_x: 0.0, femto_y: 0.0, femto_z: 0.0 }
}

// Returns the nearest moment that `new` could have made.
pub fn MagneticMoment.rounded(self) -> MagneticMoment fails OutOfRange {
  claim succeeds == @is_in_range()
  claim if succeeds { result.is_whole() }
  claim if succeeds {
    result.femto_x == @femto_x.round()
      and result.femto_y == @femto_y.round()
      and result.femto_z == @femto_z.round()
  }

  from_femto(@femto_x, @femto_y, @femto_z)
}

// Returns one component in A·m².
pub fn MagneticMoment.along(self, axis: Axis) -> F64 {
  femto = match axis {
    :x => @femto_x
    :y => @femto_y
    :z => @femto_z
  }

  femto / femto_per_unit
}

// Returns the moment's length in A·m².
pub fn MagneticMoment.intensity(self) -> F64 {
  @femto_x.hypot(@femto_y).hypot(@femto_z) / femto_per_unit
}

// Returns none for a zero moment, and for one that `*` or `/` has made infinite or NaN.
pub fn MagneticMoment.direction(self) -> Direction? {
  claim (result is none) == (self == MagneticMoment.zero() or not @is_finite())

  // The prover can't follow atan2.
  tested claim if result is some(direction) { 0.0 <= direction.declination < 360.0 }
  tested claim if result is some(direction) { -90.0 <= direction.inclination <= 90.0 }

  if self == MagneticMoment.zero() or not @is_finite() { return none }

  // Negating a moment leaves -0 in it, which atan2 would take for a half turn.
  is_vertical = @femto_x == 0.0 and @femto_y == 0.0
  declination = if is_vertical { 0.0 } else { degrees(@femto_y, @femto_x).floor_mod(360.0) }
  Direction { declination, inclination: degrees(@femto_z, @femto_x.hypot(@femto_y)) }
}

fn MagneticMoment.is_finite(self) -> Bool {
  @femto_x.is_finite() and @femto_y.is_finite() and @femto_z.is_finite()
}

// Returns the angle of a slope. Adding 0 turns -0 into 0.
fn degrees(rise: F64, run: F64) -> F64 { rise.atan2(run).to_degrees() + 0.0 }

// Returns the mean of four whole moments, rounded to a whole one with halves away from zero.
pub fn mean(four: [MagneticMoment; 4]) -> MagneticMoment {
  proved require every at in 0..4 { four[at].is_whole() }

  claim result.is_whole() and is_mean(result, four)

  [a, b, c, d] = four
  MagneticMoment {
    femto_x: mean_component(a.femto_x, b.femto_x, c.femto_x, d.femto_x),
    femto_y: mean_component(a.femto_y, b.femto_y, c.femto_y, d.femto_y),
    femto_z: mean_component(a.femto_z, b.femto_z, c.femto_z, d.femto_z),
  }
}

// The sum is an Int, since it can pass 2^53, where a float would round it.
fn mean_component(a: F64, b: F64, c: F64, d: F64) -> F64 {
  proved require is_whole_femto(a), is_whole_femto(b), is_whole_femto(c), is_whole_femto(d)

  claim is_whole_femto(result) and is_mean_component(result, a, b, c, d)

  sum = Int(a) + Int(b) + Int(c) + Int(d)
  F64((sum + 2 * sum.sign()) / 4)
}

fn from_femto(x: F64, y: F64, z: F64) -> MagneticMoment fails OutOfRange {
  MagneticMoment { femto_x: whole(x), femto_y: whole(y), femto_z: whole(z) }
}

fn whole(femto: F64) -> F64 fails OutOfRange {
  claim succeeds == (femto.abs() <= 4e15)
  claim if succeeds { is_whole_femto(result) and result == femto.round() }

  if femto.is_nan() or femto.abs() > max_component * femto_per_unit { fail OutOfRange {} }

  // Going through an Int turns -0 into 0, which an axis with a negative calibration would show.
  F64(Int(femto.round()))
}

// Whether a component in A·m² is within half an fA·m² of a value, give or take the value's own last
// digits.
pub spec fn is_rounded(component: F64, value: F64) -> Bool {
  (component - value).abs() <= 5.001e-16 + 1e-15 * value.abs()
}

// Whether a moment is the nearest whole one to the mean of four, with halves away from zero.
pub spec fn is_mean(moment: MagneticMoment, four: [MagneticMoment; 4]) -> Bool {
  [a, b, c, d] = four
  is_mean_component(moment.femto_x, a.femto_x, b.femto_x, c.femto_x, d.femto_x)
    and is_mean_component(moment.femto_y, a.femto_y, b.femto_y, c.femto_y, d.femto_y)
    and is_mean_component(moment.femto_z, a.femto_z, b.femto_z, c.femto_z, d.femto_z)
}

spec fn is_mean_component(middle: F64, a: F64, b: F64, c: F64, d: F64) -> Bool {
  if not [middle, a, b, c, d].all(femto => femto.abs() <= 4e15) { return false }
  sum = Int(a) + Int(b) + Int(c) + Int(d)
  excess = 4 * Int(middle) - sum
  if sum >= 0 { -2 < excess <= 2 } else { -2 <= excess < 2 }
}

pub spec fn MagneticMoment.is_in_range(self) -> Bool {
  @femto_x.abs() <= 4e15 and @femto_y.abs() <= 4e15 and @femto_z.abs() <= 4e15
}

// Whether each component is a whole number of fA·m², and in range.
pub spec fn MagneticMoment.is_whole(self) -> Bool {
  is_whole_femto(@femto_x) and is_whole_femto(@femto_y) and is_whole_femto(@femto_z)
}

spec fn is_whole_femto(femto: F64) -> Bool {
  any n: WholeFemto { identical(femto, F64(n)) }
}

type WholeFemto = Int where -4_000_000_000_000_000 <= it <= 4_000_000_000_000_000

// Subtracting the holder's moment and adding it back gives exactly the original.
pub proof fn holder_adds_back(moment: MagneticMoment, holder: MagneticMoment) {
  require moment.is_whole(), holder.is_whole()

  claim (moment - holder) + holder == moment

  // The operators work on each axis by itself.
  component_adds_back(moment.femto_x, holder.femto_x)
  component_adds_back(moment.femto_y, holder.femto_y)
  component_adds_back(moment.femto_z, holder.femto_z)
}

// A scaled moment, such as a mean, may hold a fraction of an fA·m² that a larger holder has no room
// for. Only its last digits can be lost.
pub proof fn holder_nearly_adds_back(moment: MagneticMoment, holder: MagneticMoment) {
  require moment.is_in_range(), holder.is_in_range()

  spec back = (moment - holder) + holder
  claim is_nearly_back(back.femto_x, moment.femto_x, holder.femto_x)
  claim is_nearly_back(back.femto_y, moment.femto_y, holder.femto_y)
  claim is_nearly_back(back.femto_z, moment.femto_z, holder.femto_z)
}

spec fn is_nearly_back(back: F64, moment: F64, holder: F64) -> Bool {
  (back - moment).abs() <= 1e-15 * (moment.abs() + holder.abs()) + 1e-30
}

// Whole floats under 2^53 add and subtract as their integers do.
proof fn component_adds_back(a: F64, b: F64) {
  require is_whole_femto(a), is_whole_femto(b)

  claim (a - b) + b == a

  prove every i: WholeFemto {
    every j: WholeFemto { (F64(i) - F64(j)) + F64(j) == F64(i) }
  } by {
    // The difference is at most 8e15, so it isn't rounded, and nor is the sum that undoes it.
    prove F64(i) - F64(j) == F64(i - j)
    prove F64(i - j) + F64(j) == F64(i)
  }
}
