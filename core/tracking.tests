test "counts run on through many wraps, in both directions" {
  var track = Track.zeroed_at(Counters { x: 65_000, y: 10, z: 5 })
  for step in 1..=100 {
    counters = Counters { x: u16.wrap(65_000 + 9000 * step), y: u16.wrap(10 - 7000 * step), z: 5 }
    track = track.followed_by(counters, 9000)
  }

  expect track.counts == PerAxis { x: 900_000, y: -700_000, z: 0 }
  expect track.is_clean
}

test "a jump is flagged once, on its own axis, and the track stays unclean" {
  zeroed = Track.zeroed_at(Counters { x: 0, y: 0, z: 0 })
  jumped = zeroed.followed_by(Counters { x: 100, y: 101, z: 65_436 }, 100)
  expect jumped.jumps == PerAxis { x: false, y: true, z: false }
  expect not jumped.is_clean

  later = jumped.followed_by(jumped.counters, 100)
  expect later.jumps == PerAxis { x: false, y: false, z: false }
  expect not later.is_clean
}

test "a step is a jump if it's over the limit from the last, on any axis and either way" {
  size = each(30_000, 30_001, 65_536) * each(1, -1)
  (x, y, z) = each((size, 0, 0), (0, size, 0), (0, 0, size))
  first = Track.zeroed_at(Counters { x: 0, y: 0, z: 0 }).after_step(PerAxis<Int>.same(7), 30_000)
  counts = PerAxis { x: 7 + x, y: 7 + y, z: 7 + z }
  second = first.after_step(counts, 30_000)
  expect second.is_clean == (size.abs() == 30_000)
  expect second.after_step(counts, 30_000).is_clean == second.is_clean
}
