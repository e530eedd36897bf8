// The calls that take one reading at most, and the moment that a reading gives.

part of magnetometer

pub type Reading {
  // How far each counter has moved since the zero, without wrapping.
  pub readonly counts: PerAxis<Int>,
  // How far each moved since the last reading.
  pub readonly changes: PerAxis<Change>,
  // Which of those changes exceeded the limit.
  pub readonly jumps: PerAxis<Bool>,
  // Whether there has been no jump since the zero, in this reading or an earlier one. Going too far
  // from a run's step counts as one, though no reading is flagged for it.
  pub readonly is_clean: Bool,
  // The counts as a moment, with the holder and any jumps still in it.
  pub readonly raw: MagneticMoment,
  // The holder's moment at the time of this reading.
  pub readonly holder: MagneticMoment,
}
  claim @raw.is_whole() and @holder.is_whole()
  claim if @is_clean { not (@jumps.x or @jumps.y or @jumps.z) }

// Whether a counter leapt by more than the limit between the last reading and this one.
pub fn Reading.is_flux_jump(self) -> Bool { @jumps.x or @jumps.y or @jumps.z }

// Returns the specimen's moment, without the holder's. A jump offsets every reading until the next
// zero, so this fails for all of those, and not only for the one that was flagged.
pub fn Reading.moment(self) -> MagneticMoment fails FluxJump {
  claim succeeds == @is_clean
  claim if succeeds { identical(result, @raw - @holder) }
  claim if succeeds { result + @holder == @raw } by { moments.holder_adds_back(@raw, @holder) }

  if not @is_clean { fail FluxJump {} }
  @raw - @holder
}

pub data NotZeroed {}

pub NotZeroed is Shown {
  fn text(self) -> Text { "the magnetometer has to be zeroed before it's read" }
}

// Takes the counters as they stand for a moment of zero, and forgets any earlier jump. Call it
// with nothing in the chamber.
pub fn Magnetometer.zero(edit self) fails LineError uses Serial {
  claim poll.calls.size == 1 and fails == (poll failed _)
  claim identical(@holder, old @holder)
  claim if fails { identical(@track, old @track) }
  claim if succeeds {
    last poll returned counters and identical(@track, some(Track.zeroed_at(counters)))
  }

  @track = Track.zeroed_at(@fetch_counters())
}

// Takes one reading. If it fails, it's safe to try again. One that's out of range still counts, so
// the driver keeps up with the counters and remembers any jump. After a run with three or more
// readings at each step, the first is also a jump if it's too far from the last complete step.
pub fn Magnetometer.read(edit self) -> Reading fails NotZeroed | LineError | OutOfRange
    uses Serial {
  claim if old @track is none { fails NotZeroed and poll never called } else { poll called }
  claim (fails NotZeroed) == (old @track is none)
  claim (fails LineError) == (poll failed _)
  claim identical(@holder, old @holder)
  claim if succeeds { identical(result.holder, @holder) }
  claim if succeeds or fails OutOfRange(_) {
    last poll returned counters
      and old @track is some(earlier)
      and identical(@track, some(earlier.after_single_reading(counters, @settings.jump_limit)))
  } else {
    identical(@track, old @track)
  }

  claim if succeeds {
    @track is some(track)
      and result.counts == track.counts
      and result.changes == track.changes
      and result.jumps == track.jumps
      and result.is_clean == track.is_clean
  }

  claim if succeeds {
    result.is_flux_jump()
      == any axis: Axis { result.changes.along(axis).abs() > @settings.jump_limit }
  }

  // It's unclean after any jump, and if it's the first after a run and too far from its last step.
  claim if succeeds {
    old @track is some(earlier)
      and result.is_clean
        == (earlier.is_clean
          and not result.is_flux_jump()
          and if earlier.last_step is some(step) {
            tracking.is_within_jump_limit(step, result.counts, @settings.jump_limit)
          })
  }

  claim if succeeds or fails OutOfRange(_) { @last_step() is none }

  // The raw moment is each axis's counts times its own scale, and it's only refused if too large.
  claim if succeeds { is_scaled(result.raw, result.counts, @settings.scale) }
  claim if fails OutOfRange(_) {
    @track is some(track) and not is_in_range(track.counts, @settings.scale)
  }

  earlier = @track else fail NotZeroed {}
  track = earlier.after_single_reading(@fetch_counters(), @settings.jump_limit)
  @track = track
  raw = to_moment(track.counts, @settings.scale)
  Reading {
    counts: track.counts,
    changes: track.changes,
    jumps: track.jumps,
    is_clean: track.is_clean,
    raw,
    holder: @holder,
  }
}

// Reads the empty holder, and subtracts its moment from later readings. If it fails, the holder's
// earlier moment is kept.
pub fn Magnetometer.measure_holder(edit self) fails NotZeroed | LineError | OutOfRange | FluxJump
    uses Serial {
  claim if fails { identical(@holder, old @holder) }
  claim (fails FluxJump) == (last Magnetometer.read returned reading and not reading.is_clean)

  // It counts as a reading, even if that shows a jump or is out of range.
  claim if succeeds or fails FluxJump(_) or fails OutOfRange(_) {
    last poll returned counters
      and old @track is some(earlier)
      and identical(@track, some(earlier.after_single_reading(counters, @settings.jump_limit)))
  } else {
    Magnetometer.read failed _ and identical(@track, old @track)
  }

  claim if succeeds {
    last Magnetometer.read returned reading and reading.is_clean and identical(@holder, reading.raw)
  }

  reading = @read()
  if not reading.is_clean { fail FluxJump {} }
  @holder = reading.raw
}

// Uses a holder's moment from elsewhere, such as a mean of several readings. It's rounded, so that
// subtracting it is exact.
pub fn Magnetometer.set_holder(edit self, holder: MagneticMoment) fails OutOfRange {
  claim succeeds == holder.is_in_range()
  claim if succeeds { identical(@holder, holder.rounded()) } else { identical(self, old self) }
  claim identical(self, Magnetometer { ..old self, holder: @holder })

  @holder = holder.rounded()
}

fn to_moment(counts: PerAxis<Int>, scale: PerAxis<Scale>) -> MagneticMoment fails OutOfRange {
  claim succeeds == is_in_range(counts, scale)
  claim if succeeds { is_scaled(result, counts, scale) }

  MagneticMoment(F64(counts.x) * scale.x, F64(counts.y) * scale.y, F64(counts.z) * scale.z)
}

spec fn is_scaled(moment: MagneticMoment, counts: PerAxis<Int>, scale: PerAxis<Scale>) -> Bool {
  moments.is_rounded(moment.along(:x), F64(counts.x) * scale.x)
    and moments.is_rounded(moment.along(:y), F64(counts.y) * scale.y)
    and moments.is_rounded(moment.along(:z), F64(counts.z) * scale.z)
}

spec fn is_in_range(counts: PerAxis<Int>, scale: PerAxis<Scale>) -> Bool {
  (F64(counts.x) * scale.x).abs() <= 4.0
    and (F64(counts.y) * scale.y).abs() <= 4.0
    and (F64(counts.z) * scale.z).abs() <= 4.0
}
