// Follows the three counters from one reading to the next.

must only panic explicitly

import ./axes { Axis, PerAxis }
import ./counter { Change, JumpLimit }
import ./protocol { Counters }

// What's known after a reading.
pub type Track {
  pub readonly counters: Counters,
  // How far each counter has moved since the zero, without wrapping.
  pub readonly counts: PerAxis<Int>,
  // How far each moved in the latest reading.
  pub readonly changes: PerAxis<Change>,
  // Which of those changes exceeded the limit.
  pub readonly jumps: PerAxis<Bool>,
  // Whether, since the zero, no reading has been flagged, and neither a run's step nor the first
  // single reading after one has been over the jump limit from the last complete step.
  pub readonly is_clean: Bool,
  // The counts of a run's latest complete step, which whatever follows is judged against. The
  // latest counters won't do for that, since they may be those of a wild reading that was outvoted.
  pub readonly last_step: PerAxis<Int>?,
}

pub fn Track.zeroed_at(counters: Counters) -> Track {
  claim result.counters == counters and result.is_clean and result.last_step is none
  claim every axis: Axis { result.counts.along(axis) == 0 }

  Track {
    counters,
    counts: PerAxis<Int>.same(0),
    changes: PerAxis<Change>.same(0),
    jumps: PerAxis<Bool>.same(false),
    is_clean: true,
    last_step: none,
  }
}

// A jump is added to the counts like any other change, since there's no telling how much of it was
// real. That's why the track stays unclean.
pub fn Track.followed_by(self, counters: Counters, limit: JumpLimit) -> Track {
  claim result.counters == counters and result.last_step == @last_step
  claim every axis: Axis {
    spec change = result.changes.along(axis)
    change == counter.unwrap(@counters.along(axis), counters.along(axis))
      and result.counts.along(axis) == @counts.along(axis) + change
      and result.jumps.along(axis) == (change.abs() > limit)
  }

  claim result.is_clean == (@is_clean and every axis: Axis { not result.jumps.along(axis) })

  changes = PerAxis<Change> {
    x: counter.unwrap(@counters.x, counters.x),
    y: counter.unwrap(@counters.y, counters.y),
    z: counter.unwrap(@counters.z, counters.z),
  }

  counts = PerAxis {
    x: moved(@counts.x, changes.x),
    y: moved(@counts.y, changes.y),
    z: moved(@counts.z, changes.z),
  }

  jumps = PerAxis {
    x: counter.is_flux_jump(changes.x, limit),
    y: counter.is_flux_jump(changes.y, limit),
    z: counter.is_flux_jump(changes.z, limit),
  }

  Track {
    counters,
    counts,
    changes,
    jumps,
    is_clean: @is_clean and not (jumps.x or jumps.y or jumps.z),
    last_step: @last_step,
  }
}

// Takes in a reading that isn't part of a run. The first after a run is judged against that run's
// last step as well, and later ones only against the reading before.
pub fn Track.after_single_reading(self, counters: Counters, limit: JumpLimit) -> Track {
  // Its counts, changes and flags are those of any other reading.
  spec followed = @followed_by(counters, limit)
  claim identical(result, Track { ..followed, is_clean: result.is_clean, last_step: none })

  next = @followed_by(counters, limit)
  is_clean = next.is_clean and @is_within_jump_limit_of_last_step(next.counts, limit)
  Track { ..next, is_clean, last_step: none }
}

// Takes in a complete step of a run. One that's too far from the step before is a jump, even if no
// reading was flagged: a wild one may have split the jump in two, or hidden a turn of the counter.
pub fn Track.after_step(self, counts: PerAxis<Int>, limit: JumpLimit) -> Track {
  Track {
    ..self,
    is_clean: @is_clean and @is_within_jump_limit_of_last_step(counts, limit),
    last_step: counts,
  }
}

fn Track.is_within_jump_limit_of_last_step(self, counts: PerAxis<Int>, limit: JumpLimit) -> Bool {
  claim result == if @last_step is some(step) { is_within_jump_limit(step, counts, limit) }

  step = @last_step else return true
  is_axis_within_jump_limit(step.x, counts.x, limit)
    and is_axis_within_jump_limit(step.y, counts.y, limit)
    and is_axis_within_jump_limit(step.z, counts.z, limit)
}

fn is_axis_within_jump_limit(from: Int, to: Int, limit: JumpLimit) -> Bool {
  (i128(to) - i128(from)).abs() <= limit
}

// Moves the zero to where the counts were `zero`. The next change is still measured from the latest
// counters.
pub fn Track.counted_from(self, zero: PerAxis<Int>) -> Track {
  claim every axis: Axis {
    result.counts.along(axis) == @counts.along(axis) - zero.along(axis)
  }

  claim identical(result, Track { ..self, counts: result.counts })

  counts = PerAxis {
    x: since(@counts.x, zero.x),
    y: since(@counts.y, zero.y),
    z: since(@counts.z, zero.z),
  }

  Track { ..self, counts }
}

fn since(count: Int, zero: Int) -> Int {
  count.checked_sub(zero) else panic("it takes 2^48 readings to overflow a count")
}

fn moved(count: Int, change: Change) -> Int {
  count.checked_add(change) else panic("it takes 2^48 readings to overflow a count")
}

// Whether the flux could really have moved that far, with no jump.
pub spec fn is_within_jump_limit(from: PerAxis<Int>, to: PerAxis<Int>, limit: Int) -> Bool {
  (to.x - from.x).abs() <= limit
    and (to.y - from.y).abs() <= limit
    and (to.z - from.z).abs() <= limit
}

// Takes the counts of a run's steps in order, from step 0.
pub spec fn is_each_step_within_jump_limit(steps: [PerAxis<Int>], limit: Int) -> Bool {
  every at in 1..steps.size { is_within_jump_limit(steps[at - 1], steps[at], limit) }
}
