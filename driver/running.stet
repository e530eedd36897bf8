// Takes a run's readings, step by step. core/runs.stet makes a result of their counts.

part of magnetometer

const default_retries = 2
const no_counts = PerAxis<Int>.same(0)

// Measures a specimen at four turns, between two readings of the empty chamber, and takes out the
// drift. `load` is asked for each step in order, and returns once the chamber is ready. The step is
// then read `readings` times, and its counts are their middle on each axis, which has to be within
// the jump limit of the step before. The first step is a zero, so single readings can carry on
// afterwards. After silence, a bad reply or noise, it sends a new request, up to `retries` times
// for each reading. A small flux shift passes for drift, and can put the moment out by half of
// `drift_limit`, so keep that small and check the scatter.
pub fn Magnetometer.run<E>(
  edit self,
  load: fn(RunStep) fails E,
  drift_limit: Size,
  retries: Size = default_retries,
  readings: ReadingsPerStep = 1,
) -> Run fails E | LineError | OutOfRange | FluxJump | TooMuchDrift uses Serial {
  claim identical(@holder, old @holder)
  claim if succeeds { identical(result.holder, @holder) }
  claim if succeeds { @is_sound(result, drift_limit, readings) }
  claim @remembers_last_step(readings) and has_asked_at_most(6 * readings, retries)

  runs.from_counts(@take_steps(load, retries, readings), drift_limit, @settings.scale, @holder)
}

// Runs the empty holder, with nothing taken off, and subtracts its mean from later runs and
// readings. If it fails, the holder's earlier moment is kept.
pub fn Magnetometer.holder_run<E>(
  edit self,
  load: fn(RunStep) fails E,
  drift_limit: Size,
  retries: Size = default_retries,
  readings: ReadingsPerStep = 1,
) -> ignorable Run fails E | LineError | OutOfRange | FluxJump | TooMuchDrift uses Serial {
  claim if fails { identical(@holder, old @holder) }
  claim if succeeds {
    identical(@holder, result.raw) and result.holder == MagneticMoment.zero()
  }

  claim if succeeds { @is_sound(result, drift_limit, readings) }
  claim @remembers_last_step(readings) and has_asked_at_most(6 * readings, retries)

  counts = @take_steps(load, retries, readings)
  run = runs.from_counts(counts, drift_limit, @settings.scale, MagneticMoment.zero())
  @holder = run.raw
  run
}

// Takes all six steps, and ends at the first that fails or leaps.
fn Magnetometer.take_steps<E>(
  edit self,
  load: fn(RunStep) fails E,
  retries: Size,
  readings: ReadingsPerStep,
) -> StepCounts fails E | LineError | OutOfRange | FluxJump {
  claim before poll(sequence, _) { sequence == u16.wrap(old @next_sequence + poll.calls.size) }
  claim @keeps_up_since(old self)
  claim has_asked_at_most(6 * readings, retries)
  claim @remembers_last_step(readings)
  claim if succeeds {
    has_read_cleanly(6 * readings) and @has_passed_all_steps(result)
  }

  claim if succeeds { result[1..] == counts_of_later_steps() }

  @take_zero_step(load, retries, readings)

  var counts = [no_counts; 6]
  for at in 1..6 {
    invariant @keeps_up_since(old self) and has_asked_at_most(at * readings, retries)
    invariant has_read_cleanly(at * readings) and @has_passed_steps(counts[..at])
    invariant @last_step() == step_to_keep(counts[at - 1], readings)
    invariant counts_of_later_steps() == counts[1..at]
    invariant if at == 6 { @has_passed_all_steps(counts) }

    prove at * readings * (retries + 1) + readings * (retries + 1) <= 6 * readings * (retries + 1)

    counts[at] = @take_step(RunStep.all[at], load, retries, readings)
    prove counts_of_later_steps() == counts[1..at + 1]
    @judge_step(counts[at], readings)
    prove tracking.is_within_jump_limit(counts[at - 1], counts[at], @settings.jump_limit)
  }

  counts
}

// Takes step 0. Its first good reply stands as the zero until the step is complete, and then the
// middle of its readings does.
fn Magnetometer.take_zero_step<E>(
  edit self,
  load: fn(RunStep) fails E,
  retries: Size,
  readings: ReadingsPerStep,
) fails E | LineError | OutOfRange | FluxJump {
  claim before poll(sequence, _) { sequence == u16.wrap(old @next_sequence + poll.calls.size) }
  claim @keeps_up_since(old self)
  claim has_asked_at_most(readings, retries)
  claim if succeeds {
    has_read_cleanly(readings)
      and @is_clean()
      and @last_step() == step_to_keep(no_counts, readings)
      and @reference_counts() == no_counts
  }

  claim if succeeds {
    spec all_counts = [no_counts] + counts_of_readings(Magnetometer.take_reading.calls)
    Magnetometer.take_reading.calls.size == readings - 1
      and last Track.counted_from(_, zero) returned _
      and voting.is_middle(zero, all_counts)
  }

  load(:empty_before)
  @track = Track.zeroed_at(@fetch_with_retries(retries))
  taken = [no_counts] + @take_readings(readings - 1, retries)
  zero = voting.middle(taken)

  // The driver stands at the last reading, which is the middle too if it's the only one.
  prove @is_clean() and @last_step() is none and @counts() == taken[readings - 1]

  @track = @zeroed_track().counted_from(zero)
  prove @is_clean() and @last_step() is none and @keeps_up_since(old self)
  prove if taken.size == 1 { @counts() == no_counts }
  @judge_step(no_counts, readings)
}

// Loads the chamber once for a later step, and returns the middle of its readings' counts.
fn Magnetometer.take_step<E>(
  edit self,
  step: RunStep,
  load: fn(RunStep) fails E,
  retries: Size,
  readings: ReadingsPerStep,
) -> PerAxis<Int> fails E | LineError | OutOfRange | FluxJump {
  claim before poll(sequence, _) { sequence == u16.wrap(old @next_sequence + poll.calls.size) }
  claim @keeps_up_since(old self) and @last_step() == (old self).last_step()
  claim has_asked_at_most(readings, retries)
  claim if succeeds {
    Magnetometer.take_reading.calls.size == readings
      and voting.is_middle(result, counts_of_readings(Magnetometer.take_reading.calls))
  }

  // A step that won't be kept has already been judged, as its only reading.
  claim if succeeds {
    has_read_cleanly(readings)
      and @is_clean()
      and if step_to_keep(result, readings) is none { @has_followed_readings([result], old self) }
  }

  load(step)
  voting.middle(@take_readings(readings, retries))
}

// Judges a complete step's counts against the step before, and keeps them to judge what follows.
// With one reading at each step nothing is outvoted, so each reading is only judged against the
// last.
fn Magnetometer.judge_step(edit self, counts: PerAxis<Int>, readings: ReadingsPerStep)
    fails FluxJump {
  if readings == 1 { return }
  track = @zeroed_track().after_step(counts, @settings.jump_limit)
  @track = track
  if not track.is_clean { fail FluxJump {} }
}

fn Magnetometer.take_readings(edit self, count: Size, retries: Size) -> List<PerAxis<Int>>
    fails LineError | OutOfRange | FluxJump {
  claim before poll(sequence, _) { sequence == u16.wrap(old @next_sequence + poll.calls.size) }
  claim @keeps_up_since(old self) and @last_step() == (old self).last_step()
  claim has_asked_at_most(count, retries)
  claim if succeeds {
    has_read_cleanly(count) and @has_followed_readings(result, old self)
  }

  claim if succeeds {
    result.size == count
      and Magnetometer.take_reading.calls.size == count
      and result == counts_of_readings(Magnetometer.take_reading.calls)
  }

  var taken = List<PerAxis<Int>>()
  for at in 0..count {
    invariant @keeps_up_since(old self) and @last_step() == (old self).last_step()
    invariant has_asked_at_most(at, retries)
    invariant taken.size == at and Magnetometer.take_reading.calls.size == at

    taken.push(@take_reading(retries))
  }

  taken
}

// Returns the counts since the zero. Unlike a single reading's, they may be far from the last step,
// since they may yet be outvoted.
fn Magnetometer.take_reading(edit self, retries: Size) -> PerAxis<Int>
    fails LineError | OutOfRange | FluxJump {
  claim before poll(sequence, _) { sequence == u16.wrap(old @next_sequence + poll.calls.size) }
  claim @keeps_up_since(old self) and @last_step() == (old self).last_step()
  claim has_asked_at_most(1, retries)
  claim if succeeds {
    has_read_cleanly(1) and @has_followed_readings([result], old self)
  }

  claim if fails LineError(_) {
    Track.followed_by never called and identical(@track, old @track)
  }

  counters = @fetch_with_retries(retries)
  track = @zeroed_track().followed_by(counters, @settings.jump_limit)
  @track = track
  check_range(track.counts, @settings.scale)
  if not track.is_clean { fail FluxJump {} }
  track.counts
}

// Asks until there's a good reply or no retries are left.
fn Magnetometer.fetch_with_retries(edit self, retries: Size) -> Counters fails LineError {
  claim before poll(sequence, _) { sequence == u16.wrap(old @next_sequence + poll.calls.size) }
  claim Serial.write.calls.size == poll.calls.size and has_asked_at_most(1, retries)
  claim identical(self, Magnetometer {
    ..old self,
    next_sequence: u16.wrap(old @next_sequence + poll.calls.size),
  })

  claim if succeeds {
    last poll returned counters and counters == result
  } else {
    poll never returned _
  }

  // A caller's deadline looks like silence, but the next request then fails with :canceled.
  for _ in 0..retries {
    return @fetch_counters() catch LineError.no_reply | LineError.bad_reply
        | LineError.too_much_noise {
      continue
    }
  }

  @fetch_counters()
}

fn Magnetometer.zeroed_track(self) -> Track { @track else panic("a run starts with a zero") }

fn check_range(counts: PerAxis<Int>, scale: PerAxis<Scale>) fails OutOfRange {
  claim succeeds == is_in_range(counts, scale)

  for axis in Axis.all {
    component = F64(counts.along(axis)) * scale.along(axis)
    if component.abs() > moments.max_component { fail OutOfRange {} }
  }
}

// The spec functions below are the terms that a run's claims use.

// Whether a run took all of its readings and passed all of its steps, and its drift is the last
// step's counts and within the limit.
spec fn Magnetometer.is_sound(self, run: Run, drift_limit: Int, readings: Int) -> Bool {
  has_read_cleanly(6 * readings)
    and last Magnetometer.take_steps returned counts
    and @has_passed_all_steps(counts)
    and run.drift == counts[5]
    and runs.is_within_drift_limit(run.drift, drift_limit)
}

// Whether, however a run ended, what follows will be judged against its last complete step. If that
// step itself leapt, nothing is clean.
spec fn Magnetometer.remembers_last_step(self, readings: Int) -> Bool {
  later = counts_of_later_steps()
  if Magnetometer.take_zero_step returned _ {
    @last_step() == step_to_keep(later.last() else no_counts, readings)
      and if @is_clean() {
        tracking.is_each_step_within_jump_limit([no_counts] + later, @settings.jump_limit)
      }
  }
}

// A step of one reading isn't kept, since it has nothing that the reading doesn't.
spec fn step_to_keep(counts: PerAxis<Int>, readings: Int) -> PerAxis<Int>? {
  if readings > 1 { some(counts) } else { none }
}

spec fn Magnetometer.has_passed_all_steps(self, counts: StepCounts) -> Bool {
  @has_passed_steps(counts)
    and last Magnetometer.take_step(step: step) returned last_counts
    and step is :empty_after
    and last_counts == counts[5]
}

// Whether these steps' counts start from zero and never leap, and the driver is clean and will
// judge what follows against the last of them.
spec fn Magnetometer.has_passed_steps(self, steps: [PerAxis<Int>]) -> Bool {
  steps.first() == no_counts
    and tracking.is_each_step_within_jump_limit(steps, @settings.jump_limit)
    and @is_clean()
    and @reference_counts() == steps.last()
}

// Whether the first of these readings is within the jump limit of where `start` stood, and the
// driver is clean and stands at the last of them.
spec fn Magnetometer.has_followed_readings(
  self,
  taken: [PerAxis<Int>],
  start: Magnetometer,
) -> Bool {
  if taken.first() is some(first) {
    start.counts() is some(earlier)
      and tracking.is_within_jump_limit(earlier, first, @settings.jump_limit)
      and @is_clean()
      and @counts() == taken.last()
  }
}

// Whether the requests since `start` have each used up a sequence number, the last reply has been
// counted, and nothing else has changed.
spec fn Magnetometer.keeps_up_since(self, start: Magnetometer) -> Bool {
  Serial.write.calls.size == poll.calls.size
    and @next_sequence == u16.wrap(start.next_sequence + poll.calls.size)
    and identical(@settings, start.settings)
    and identical(@holder, start.holder)
    and (poll called or identical(@track, start.track))
    and if last poll returned counters { @track is some(track) and track.counters == counters }
}

// Whether there have been no more requests than this many readings may need.
spec fn has_asked_at_most(readings: Int, retries: Int) -> Bool {
  poll.calls.size <= readings * (retries + 1)
}

// Whether exactly this many readings were taken, and none was flagged or unclean.
spec fn has_read_cleanly(readings: Int) -> Bool {
  Magnetometer.fetch_with_retries.calls.size == readings
    and every Track.followed_by returned track {
      track.is_clean and not (track.jumps.x or track.jumps.y or track.jumps.z)
    }
}

// The counts of the steps after step 0 that this run has completed, in order.
spec fn counts_of_later_steps() -> [PerAxis<Int>] {
  Magnetometer.take_step.calls.filter_map(call => call.result)
}

// The counts of the readings that these calls took, in order.
spec fn counts_of_readings(calls: [CallOf<Magnetometer.take_reading>]) -> [PerAxis<Int>] {
  opaque

  calls.filter_map(call => call.result)
}

// The counts that the next step has to be within the jump limit of.
spec fn Magnetometer.reference_counts(self) -> PerAxis<Int>? { @last_step() else @counts() }

spec fn Magnetometer.counts(self) -> PerAxis<Int>? { @track?.counts }

spec fn Magnetometer.is_clean(self) -> Bool { @track is some(track) and track.is_clean }
