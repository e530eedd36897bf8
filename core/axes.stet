// The instrument's three axes.

pub type Axis = x | y | z

// How far a specimen is turned about z. A turn of 90° shows the instrument (x, y, z) as (-y, x, z).
pub type Turn = by_0 | by_90 | by_180 | by_270

// One value for each axis.
pub data PerAxis<T: Plain> { x: T, y: T, z: T }

pub fn PerAxis.along(self, axis: Axis) -> T {
  match axis {
    :x => @x
    :y => @y
    :z => @z
  }
}

pub fn PerAxis.same(value: T) -> PerAxis<T> { PerAxis { x: value, y: value, z: value } }
