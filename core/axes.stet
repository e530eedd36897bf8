// The instrument's three axes.

pub type Axis = x | y | z

// One value for each axis.
pub data PerAxis<T: Plain> { x: T, y: T, z: T }

pub fn PerAxis.along(self, axis: Axis) -> T {
  match axis {
    :x => @x
    :y => @y
    :z => @z
  }
}

pub fn PerAxis.same(value: T) -> PerAxis<T> { PerAxis { x: value, y: value, z: value } }
