import ../tests/helpers { pico, xyz }

const pico_scale = PerAxis<Scale>.same(1e-12)
const nothing = xyz(0, 0, 0)

fn only_drift(drift: PerAxis<Int>) -> StepCounts {
  [nothing, nothing, nothing, nothing, nothing, drift]
}

test "a run scales each axis by itself, and keeps fifths of a count" {
  counts = [
    nothing,
    xyz(101, -25, -1),
    xyz(-48, -50, -1),
    xyz(-99, 26, 0),
    xyz(53, 50, 0),
    xyz(3, 0, 0),
  ]
  scale = PerAxis<Scale> { x: 1e-12, y: -2e-12, z: 1e-15 }
  run = from_counts(counts, 100, scale, MagneticMoment.zero())
  expect run.positions == [
    pico(100.4, 50.0, -0.001),
    pico(100.0, 49.2, -0.001),
    pico(100.8, 52.0, 0.0),
    pico(100.0, 50.6, 0.0),
  ]
  expect run.moment == pico(100.3, 50.45, -0.001)
  expect run.scatter.is_near(1.24231e-12, 5e-18)
}

test "a drift of exactly the limit is taken out" {
  run = from_counts(only_drift(xyz(0, 0, 100)), 100, pico_scale, MagneticMoment.zero())
  expect run.positions[..] == [-20.0, -40.0, -60.0, -80.0].map(z => pico(0.0, 0.0, z))
  expect run.moment == pico(0.0, 0.0, -50.0)
}

test "a drift of one count over the limit is too much, on any axis and in either direction" {
  over = each(101, -101)
  drift = each(xyz(over, 0, 0), xyz(0, over, 0), xyz(0, 0, over))
  expect from_counts(only_drift(drift), 100, pico_scale, MagneticMoment.zero()) fails TooMuchDrift(
    error
  ) and error.drift == drift
}

test "too much drift says how much" {
  expect "{TooMuchDrift { drift: xyz(0, -101, 2) }}"
    == "the run drifted by (0, -101, 2) counts, which is over its drift_limit"
}

test "a position that's only out of range once it's corrected is refused" {
  counts = [nothing, xyz(0, 0, 4), nothing, nothing, nothing, xyz(0, 0, -1)]
  scale = PerAxis<Scale>.same(1.0)
  expect from_counts(counts, 1, scale, MagneticMoment.zero()) fails OutOfRange {}
  expect from_counts(counts, 0, scale, MagneticMoment.zero()) fails TooMuchDrift { .. }
}

test "taking the holder off may leave more than 4 A·m²" {
  top = xyz(0, 0, 4)
  holder = MagneticMoment(0.0, 0.0, -4.0)
  run = from_counts([nothing, top, top, top, top, nothing], 0, PerAxis<Scale>.same(1.0), holder)
  expect run.moment.along(:z) == 8.0
  expect run.moment + holder == run.raw
}

test "turning back leaves no -0" {
  run = from_counts(only_drift(nothing), 0, pico_scale, MagneticMoment.zero())
  expect run.positions.all(position => "{position}" == "(0, 0, 0) A·m²")
}
