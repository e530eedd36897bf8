test "counts run on through many wraps, in both directions" {
  var track = Track.zeroed_at(Counters { x: 65_000, y: 10, z: 5 })
  for step in 1..=100 {
    counters = Counters { x: u16.wrap(65_000 + 9000 * step), y: u16.wrap(10 - 7000 * step), z: 5 }
    track = track.followed_by(counters, 9000)
  }

  expect track.counts == PerAxis { x: 900_000, y: -700_000, z: 0 }
  expect track.is_clean
}

test "a jump is flagged once, on its own axis, and the track stays unclean" {
  zeroed = Track.zeroed_at(Counters { x: 0, y: 0, z: 0 })
  jumped = zeroed.followed_by(Counters { x: 100, y: 101, z: 65_436 }, 100)
  expect jumped.jumps == PerAxis { x: false, y: true, z: false }
  expect not jumped.is_clean

  later = jumped.followed_by(jumped.counters, 100)
  expect later.jumps == PerAxis { x: false, y: false, z: false }
  expect not later.is_clean
}
