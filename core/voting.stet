// Outvotes a wild reading, by taking the middle of several.

must only panic explicitly

import ./axes { PerAxis }

// How many readings a run takes at each step. It's odd, so that one of them is the middle.
pub type ReadingsPerStep = Int where 1 <= it <= 99 and it % 2 == 1

// Returns the middle value on each axis, so the three may come from different readings.
pub fn middle(readings: [PerAxis<Int>]) -> PerAxis<Int> {
  proved require readings.size % 2 == 1

  PerAxis {
    x: middle_value(readings.map(counts => counts.x)),
    y: middle_value(readings.map(counts => counts.y)),
    z: middle_value(readings.map(counts => counts.z)),
  }
}

fn middle_value(values: [Int]) -> Int {
  proved require values.size % 2 == 1

  values.sorted()[values.size / 2]
}
