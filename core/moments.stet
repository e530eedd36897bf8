// Three-axis magnetic moments.
//
// With arbitrary floats, `(moment - holder) + holder` often differs from `moment` in its last
// digit. So a moment is kept in whole fA·m² (1e-15 A·m²), which floats add and subtract exactly
// up to 2^53. That unit is a thousandth of a cryogenic magnetometer's noise.

must only panic explicitly

import ./axes { Axis }

const femto_per_unit = 1e15

// The largest component in A·m². The difference of two is then under 2^53 fA·m².
pub const max_component = 4.0

// Moments can be added, subtracted and negated exactly. They can also be scaled, as for a mean,
// which may leave a fraction of an fA·m² that `rounded` removes.
pub type MagneticMoment { femto_x: F64, femto_y: F64, femto_z: F64 }

pub MagneticMoment is vector
pub MagneticMoment is Equal

pub MagneticMoment is Shown {
  fn text(self) -> Text { "({@along(:x)}, {@along(:y)}, {@along(:z)}) A·m²" }
}

pub data OutOfRange {}

pub OutOfRange is Shown {
  fn text(self) -> Text {
    "a moment's components must be numbers within ±{max_component} A·m²"
  }
}

// Takes components in A·m², and rounds each to the nearest 1e-15.
pub fn MagneticMoment.new(x: F64, y: F64, z: F64) -> MagneticMoment fails OutOfRange {
  claim succeeds == (x.abs() <= 4.0 and y.abs() <= 4.0 and z.abs() <= 4.0)
  claim if succeeds {
    is_rounded(result.along(:x), x)
      and is_rounded(result.along(:y), y)
      and is_rounded(result.along(:z), z)
  }

  from_femto(x * femto_per_unit, y * femto_per_unit, z * femto_per_unit)
}

pub fn MagneticMoment.zero() -> MagneticMoment {
  MagneticMoment { femto_x: 0.0, femto_y: 0.0, femto_z: 0.0 }
}

// Returns the nearest moment that `new` could have made.
pub fn MagneticMoment.rounded(self) -> MagneticMoment fails OutOfRange {
  from_femto(@femto_x, @femto_y, @femto_z)
}

// Returns one component in A·m².
pub fn MagneticMoment.along(self, axis: Axis) -> F64 {
  femto = match axis {
    :x => @femto_x
    :y => @femto_y
    :z => @femto_z
  }

  femto / femto_per_unit
}

fn from_femto(x: F64, y: F64, z: F64) -> MagneticMoment fails OutOfRange {
  MagneticMoment { femto_x: whole(x), femto_y: whole(y), femto_z: whole(z) }
}

fn whole(femto: F64) -> F64 fails OutOfRange {
  if femto.is_nan() or femto.abs() > max_component * femto_per_unit { fail OutOfRange {} }

  // Adding zero turns -0 into 0, which an axis with a negative calibration would otherwise show.
  femto.round() + 0.0
}

// Whether a component in A·m² is within half an fA·m² of a value, give or take the value's own last
// digits.
pub spec fn is_rounded(component: F64, value: F64) -> Bool {
  (component - value).abs() <= 5.001e-16 + 1e-15 * value.abs()
}
