// Laws about several readings. The package's users can't import this file.

import ./core/axes { PerAxis }
import ./core/counter { JumpLimit }
import ./core/moments { MagneticMoment, Scale }
import ./core/protocol { Counters }
import ./core/runs { StepCounts }
import ./core/tracking { Track, is_within_jump_limit }

// Tracks the true flux along a path, seeing only the wrapped counters. As long as each step is
// physically possible, the counts never drift and there's never a false alarm.
pub fn track_path(start: PerAxis<Int>, path: [PerAxis<Int>], limit: JumpLimit) -> Track {
  proved require every at in 0..path.size {
    is_within_jump_limit(position(start, path, at), path[at], limit)
  }

  claim result.is_clean and measures(result, start, position(start, path, path.size))

  var track = Track.zeroed_at(wrapped(start))
  for at, flux in path {
    invariant track.is_clean and measures(track, start, position(start, path, at))
    invariant track.counters == wrapped(position(start, path, at))

    track = track.followed_by(wrapped(flux), limit)
  }

  track
}

// Adding the same counts from each step of a run to the next changes only the drift that it gives.
pub proof fn steady_drift_cancels(
  counts: StepCounts,
  drifted: StepCounts,
  per_step: PerAxis<Int>,
  drift_limit: Size,
  scale: PerAxis<Scale>,
  holder: MagneticMoment,
) {
  require holder.is_whole()
  require every at in 0..6 { is_shifted(drifted[at], counts[at], per_step, at) }

  claim if runs.from_counts(counts, drift_limit, scale, holder) returns still
      and runs.from_counts(drifted, drift_limit, scale, holder) returns moving {
    identical(moving.raw, still.raw)
      and identical(moving.moment, still.moment)
      and identical(moving.positions, still.positions)
      and identical(moving.scatter, still.scatter)
  }
}

// Wild readings can leave a step's counts whole turns of the counter from the truth. If the true
// steps were physically possible, that's caught, and there's never a false alarm.
pub proof fn hidden_turn_is_caught(counts: StepCounts, truth: StepCounts, limit: JumpLimit) {
  require counts[0] == truth[0]
  require every at in 1..6 { is_within_jump_limit(truth[at - 1], truth[at], limit) }
  require every at in 1..6 { wrapped(counts[at]) == wrapped(truth[at]) }

  claim tracking.is_each_step_within_jump_limit(counts, limit) == (counts == truth)

  // Each step starts from the truth, so the first to be a turn out would be most of a turn long.
  if tracking.is_each_step_within_jump_limit(counts, limit) {
    prove counts[1] == truth[1]
    prove counts[2] == truth[2]
    prove counts[3] == truth[3]
    prove counts[4] == truth[4]
    prove counts[5] == truth[5]
  }
}

// Takes the first single reading after a run's step, with any replies in between, however wild.
// `step` and `truth` are counts since the zero. If that movement is possible, the reading is right
// or unclean.
pub fn read_after_step(
  zero: Counters,
  step: PerAxis<Int>,
  replies: [Counters],
  truth: PerAxis<Int>,
  limit: JumpLimit,
) -> Track {
  proved require is_within_jump_limit(step, truth, limit)

  claim if result.is_clean { result.counts == truth }

  var track = Track.zeroed_at(zero).after_step(step, limit)
  for counters in replies {
    invariant track.last_step == step and track.counters == shown(zero, track.counts)

    track = track.followed_by(counters, limit)
  }

  track.after_single_reading(shown(zero, truth), limit)
}

fn shown(zero: Counters, counts: PerAxis<Int>) -> Counters {
  moved = wrapped(counts)
  Counters { x: zero.x +% moved.x, y: zero.y +% moved.y, z: zero.z +% moved.z }
}

spec fn is_shifted(
  to: PerAxis<Int>,
  from: PerAxis<Int>,
  per_step: PerAxis<Int>,
  steps: Int,
) -> Bool {
  to.x == from.x + steps * per_step.x
    and to.y == from.y + steps * per_step.y
    and to.z == from.z + steps * per_step.z
}

fn wrapped(flux: PerAxis<Int>) -> Counters {
  Counters { x: u16.wrap(flux.x), y: u16.wrap(flux.y), z: u16.wrap(flux.z) }
}

spec fn position(start: PerAxis<Int>, path: [PerAxis<Int>], steps: Int) -> PerAxis<Int> {
  path.get(steps - 1) else start
}

spec fn measures(track: Track, start: PerAxis<Int>, flux: PerAxis<Int>) -> Bool {
  track.counts.x == flux.x - start.x
    and track.counts.y == flux.y - start.y
    and track.counts.z == flux.z - start.z
}
