// Follows the three counters from one reading to the next.

must only panic explicitly

import ./axes { Axis, PerAxis }
import ./counter { Change, JumpLimit }
import ./protocol { Counters }

// What's known after a reading.
pub type Track {
  pub readonly counters: Counters,
  // How far each counter has moved since the zero, without wrapping.
  pub readonly counts: PerAxis<Int>,
  // How far each moved in the latest reading.
  pub readonly changes: PerAxis<Change>,
  // Which of those changes exceeded the limit.
  pub readonly jumps: PerAxis<Bool>,
  // Whether no counter has jumped since the zero.
  pub readonly is_clean: Bool,
}

pub fn Track.zeroed_at(counters: Counters) -> Track {
  claim result.counters == counters and result.is_clean
  claim every axis: Axis { result.counts.along(axis) == 0 }

  Track {
    counters,
    counts: PerAxis<Int>.same(0),
    changes: PerAxis<Change>.same(0),
    jumps: PerAxis<Bool>.same(false),
    is_clean: true,
  }
}

// A jump is added to the counts like any other change, since there's no telling how much of it was
// real. That's why the track stays unclean.
pub fn Track.followed_by(self, counters: Counters, limit: JumpLimit) -> Track {
  claim result.counters == counters
  claim every axis: Axis {
    spec change = result.changes.along(axis)
    change == counter.unwrap(@counters.along(axis), counters.along(axis))
      and result.counts.along(axis) == @counts.along(axis) + change
      and result.jumps.along(axis) == (change.abs() > limit)
  }

  claim result.is_clean == (@is_clean and every axis: Axis { not result.jumps.along(axis) })

  changes = PerAxis<Change> {
    x: counter.unwrap(@counters.x, counters.x),
    y: counter.unwrap(@counters.y, counters.y),
    z: counter.unwrap(@counters.z, counters.z),
  }

  counts = PerAxis {
    x: moved(@counts.x, changes.x),
    y: moved(@counts.y, changes.y),
    z: moved(@counts.z, changes.z),
  }

  jumps = PerAxis {
    x: counter.is_flux_jump(changes.x, limit),
    y: counter.is_flux_jump(changes.y, limit),
    z: counter.is_flux_jump(changes.z, limit),
  }

  Track {
    counters,
    counts,
    changes,
    jumps,
    is_clean: @is_clean and not (jumps.x or jumps.y or jumps.z),
  }
}

// Moves the zero to where the counts were `zero`. The next change is still measured from the latest
// counters.
pub fn Track.counted_from(self, zero: PerAxis<Int>) -> Track {
  claim every axis: Axis {
    result.counts.along(axis) == @counts.along(axis) - zero.along(axis)
  }

  claim identical(result, Track { ..self, counts: result.counts })

  counts = PerAxis {
    x: since(@counts.x, zero.x),
    y: since(@counts.y, zero.y),
    z: since(@counts.z, zero.z),
  }

  Track { ..self, counts }
}

fn since(count: Int, zero: Int) -> Int {
  count.checked_sub(zero) else panic("it takes 2^48 readings to overflow a count")
}

fn moved(count: Int, change: Change) -> Int {
  count.checked_add(change) else panic("it takes 2^48 readings to overflow a count")
}

// Whether the flux could really have moved that far, with no jump.
pub spec fn is_possible(from: PerAxis<Int>, to: PerAxis<Int>, limit: Int) -> Bool {
  (to.x - from.x).abs() <= limit
    and (to.y - from.y).abs() <= limit
    and (to.z - from.z).abs() <= limit
}
