// Outvotes a wild reading, by taking the middle of several.

must only panic explicitly

import ./axes { PerAxis }

// How many readings a run takes at each step. It's odd, so that one of them is the middle.
pub type ReadingsPerStep = Int where 1 <= it <= 99 and it % 2 == 1

// Returns the middle value on each axis, so the three may come from different readings.
pub fn middle(readings: [PerAxis<Int>]) -> PerAxis<Int> {
  proved require readings.size % 2 == 1

  claim is_middle(result, readings)
  claim if readings is [only] { result == only }

  PerAxis {
    x: middle_value(readings.map(counts => counts.x)),
    y: middle_value(readings.map(counts => counts.y)),
    z: middle_value(readings.map(counts => counts.z)),
  }
}

fn middle_value(values: [Int]) -> Int {
  proved require values.size % 2 == 1

  claim is_middle_value(result, values)

  values.sorted()[values.size / 2]
}

pub spec fn is_middle(counts: PerAxis<Int>, readings: [PerAxis<Int>]) -> Bool {
  opaque

  is_middle_value(counts.x, readings.map(reading => reading.x))
    and is_middle_value(counts.y, readings.map(reading => reading.y))
    and is_middle_value(counts.z, readings.map(reading => reading.z))
}

// Whether it's one of the values, with under half of them on each side of it.
spec fn is_middle_value(value: Int, values: [Int]) -> Bool {
  values.has(value)
    and 2 * values.count(other => other < value) < values.size
    and 2 * values.count(other => other > value) < values.size
}

// However wild the rest are, what most of the readings agree on is their middle.
pub proof fn majority_wins(readings: [PerAxis<Int>], counts: PerAxis<Int>, agreed: PerAxis<Int>) {
  require is_middle(counts, readings)
  require 2 * readings.count(reading => reading == agreed) > readings.size

  claim counts == agreed
}
