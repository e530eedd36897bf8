// Takes a run's readings, step by step. core/runs.stet makes a result of their counts.

part of magnetometer

const default_retries = 2
const no_counts = PerAxis<Int>.same(0)

// Measures a specimen at four turns, between two readings of the empty chamber, and takes out the
// drift. `load` is asked for each step in order, and returns once the chamber is ready. The step is
// then read `readings` times, and its counts are their middle on each axis, which has to be within
// the jump limit of the step before. The first step is a zero, so single readings can carry on
// afterwards. After silence, a bad reply or noise, it sends a new request, up to `retries` times
// for each reading. A small flux shift passes for drift, and can put the moment out by half of
// `drift_limit`, so keep that small and check the scatter.
pub fn Magnetometer.run<E>(
  edit self,
  load: fn(RunStep) fails E,
  drift_limit: Size,
  retries: Size = default_retries,
  readings: ReadingsPerStep = 1,
) -> Run fails E | LineError | OutOfRange | FluxJump | TooMuchDrift uses Serial {
  claim identical(@holder, old @holder)
  claim if succeeds {
    identical(result.holder, @holder) and @is_sound(result, drift_limit, readings)
  }

  claim @remembers_last_step(readings)
  claim poll.calls.size <= 6 * readings * (retries + 1)
  claim if succeeds { Magnetometer.take_reading.calls.size == 6 * readings }

  runs.from_counts(@take_steps(load, retries, readings), drift_limit, @settings.scale, @holder)
}

// Runs the empty holder, with nothing taken off, and subtracts its mean from later runs and
// readings. If it fails, the holder's earlier moment is kept.
pub fn Magnetometer.holder_run<E>(
  edit self,
  load: fn(RunStep) fails E,
  drift_limit: Size,
  retries: Size = default_retries,
  readings: ReadingsPerStep = 1,
) -> ignorable Run fails E | LineError | OutOfRange | FluxJump | TooMuchDrift uses Serial {
  claim if fails { identical(@holder, old @holder) }
  claim if succeeds {
    identical(@holder, result.raw) and result.holder == MagneticMoment.zero()
  }

  claim if succeeds { @is_sound(result, drift_limit, readings) }
  claim @remembers_last_step(readings)
  claim poll.calls.size <= 6 * readings * (retries + 1)
  claim if succeeds { Magnetometer.take_reading.calls.size == 6 * readings }

  counts = @take_steps(load, retries, readings)
  run = runs.from_counts(counts, drift_limit, @settings.scale, MagneticMoment.zero())
  @holder = run.raw
  run
}

fn Magnetometer.take_steps<E>(
  edit self,
  load: fn(RunStep) fails E,
  retries: Size,
  readings: ReadingsPerStep,
) -> StepCounts fails E | LineError | OutOfRange | FluxJump {
  claim before poll(sequence, _) { sequence == u16.wrap(old @next_sequence + poll.calls.size) }
  claim @keeps_up_since(old self)
  claim poll.calls.size <= 6 * readings * (retries + 1)
  claim if succeeds { Magnetometer.take_reading.calls.size == 6 * readings }
  claim if succeeds {
    @has_ended_at(result[5], readings) and is_every_reading_clean()
  }

  claim if succeeds {
    tracking.is_each_step_within_jump_limit(result, @settings.jump_limit)
  }

  claim if succeeds {
    counts_of_steps(Magnetometer.take_step.calls)[1..] == result[1..] and result[0] == no_counts
  }

  claim @remembers_last_step(readings)

  // Step 0 counts from its first reply, until its middle is known.
  zero = @take_step(:empty_before, load, retries, readings)
  track = @track else panic("a run starts with a zero")
  @track = track.counted_from(zero)
  @judge_step(no_counts, readings)

  var counts = [no_counts; 6]
  for at in 1..6 {
    invariant @keeps_up_since(old self) and poll.calls.size <= at * readings * (retries + 1)
    invariant Magnetometer.take_reading.calls.size == at * readings
    invariant is_every_reading_clean() and if at == 6 { @has_ended_at(counts[5], readings) }
    invariant counts_of_steps(Magnetometer.take_step.calls) == [zero] + counts[1..at]
      and counts[0] == no_counts
    invariant tracking.is_each_step_within_jump_limit(counts[..at], @settings.jump_limit)
    invariant @has_completed(counts[at - 1], readings)

    counts[at] = @take_step(RunStep.all[at], load, retries, readings)
    @judge_step(counts[at], readings)
  }

  counts
}

// Judges a step's counts against the step before, and keeps them to judge what follows. With one
// reading at each step nothing is outvoted, so each reading is only judged against the last.
fn Magnetometer.judge_step(edit self, counts: PerAxis<Int>, readings: ReadingsPerStep)
    fails FluxJump {
  if readings == 1 { return }
  earlier = @track else panic("a run starts with a zero")
  track = earlier.after_step(counts, @settings.jump_limit)
  @track = track
  if not track.is_clean { fail FluxJump {} }
}

// Loads the chamber once, and returns the middle of its readings' counts.
fn Magnetometer.take_step<E>(
  edit self,
  step: RunStep,
  load: fn(RunStep) fails E,
  retries: Size,
  readings: ReadingsPerStep,
) -> PerAxis<Int> fails E | LineError | OutOfRange | FluxJump {
  claim before poll(sequence, _) { sequence == u16.wrap(old @next_sequence + poll.calls.size) }
  claim @keeps_up_since(old self)
  claim poll.calls.size <= readings * (retries + 1)
  claim if succeeds {
    @is_clean_after(result, readings) and is_every_reading_clean()
  }

  claim if succeeds {
    Magnetometer.take_reading.calls.size == readings
      and voting.is_middle(result, counts_of_readings(Magnetometer.take_reading.calls))
  }

  claim if step is not :empty_before { @last_step() == (old self).last_step() }
  claim if succeeds and step is :empty_before { @last_step() is none }
  claim if succeeds and step is not :empty_before and readings == 1 { @is_near(old self) }

  load(step)

  var taken = List<PerAxis<Int>>()
  for at in 0..readings {
    invariant taken.size == at and Magnetometer.take_reading.calls.size == at
    invariant taken == counts_of_readings(Magnetometer.take_reading.calls)
    invariant @keeps_up_since(old self) and poll.calls.size <= at * (retries + 1)
    invariant is_every_reading_clean() and if at > 0 { @is_clean_at(taken[at - 1]) }
    invariant @last_step()
      == if step is :empty_before and at > 0 { none } else { (old self).last_step() }
    invariant if step is not :empty_before and at == 1 { @is_near(old self) }

    taken.push(@take_reading(is_zero: step is :empty_before and at == 0, retries))
  }

  voting.middle(taken)
}

// Asks until there's a good reply or no retries are left, and returns the counts since the zero.
fn Magnetometer.take_reading(edit self, is_zero: Bool, retries: Size) -> PerAxis<Int>
    fails LineError | OutOfRange | FluxJump {
  claim before poll(sequence, _) { sequence == u16.wrap(old @next_sequence + poll.calls.size) }
  claim @keeps_up_since(old self)
  claim poll.calls.size <= retries + 1
  claim if succeeds { @is_clean_at(result) and is_every_reading_clean() }
  claim @last_step() == if is_zero and succeeds { none } else { (old self).last_step() }
  claim if succeeds and not is_zero { @is_near(old self) }

  // A caller's deadline looks like silence, but the next request then fails with :canceled.
  for _ in 0..retries {
    return @read_counts(is_zero) catch LineError.no_reply | LineError.bad_reply
        | LineError.too_much_noise {
      continue
    }
  }

  @read_counts(is_zero)
}

fn Magnetometer.read_counts(edit self, is_zero: Bool) -> PerAxis<Int>
    fails LineError | OutOfRange | FluxJump {
  claim if succeeds { @is_clean_at(result) and is_every_reading_clean() }
  claim if fails LineError(_) {
    Track.followed_by never called and identical(@track, old @track)
  }

  claim @last_step() == if is_zero and succeeds { none } else { (old self).last_step() }
  claim if succeeds and not is_zero { @is_near(old self) }

  if is_zero {
    @zero()
    return no_counts
  }

  // Unlike a single reading, this may be far from the last step, since it may yet be outvoted.
  earlier = @track else panic("a run starts with a zero")
  track = earlier.followed_by(@fetch_counters(), @settings.jump_limit)
  @track = track
  _ = to_moment(track.counts, @settings.scale)  // This fails if it's out of range.
  if not track.is_clean { fail FluxJump {} }
  track.counts
}

// Whether the requests since `start` have each used up a sequence number, the last reply has been
// counted, and nothing else has changed.
spec fn Magnetometer.keeps_up_since(self, start: Magnetometer) -> Bool {
  Serial.write.calls.size == poll.calls.size
    and @next_sequence == u16.wrap(start.next_sequence + poll.calls.size)
    and identical(@settings, start.settings)
    and identical(@holder, start.holder)
    and (poll called or identical(@track, start.track))
    and if last poll returned counters { @track is some(track) and track.counters == counters }
}

// Whether no reading or step jumped, and the run's drift is its last step's counts and within the
// limit.
spec fn Magnetometer.is_sound(self, run: Run, drift_limit: Int, readings: Int) -> Bool {
  is_every_reading_clean()
    and last Magnetometer.take_steps returned counts
    and tracking.is_each_step_within_jump_limit(counts, @settings.jump_limit)
    and @has_ended_at(run.drift, readings)
    and runs.is_within_drift_limit(run.drift, drift_limit)
}

spec fn Magnetometer.has_ended_at(self, drift: PerAxis<Int>, readings: Int) -> Bool {
  @is_clean_after(drift, readings)
    and last Magnetometer.take_step(step: step) returned counts
    and step is :empty_after
    and counts == drift
}

// A step's counts are only sure to be the driver's latest if it had a single reading.
spec fn Magnetometer.is_clean_after(self, counts: PerAxis<Int>, readings: Int) -> Bool {
  @track is some(track) and track.is_clean and (readings > 1 or track.counts == counts)
}

// Whether, however a run ended, what follows will be judged against its last complete step. If that
// step itself leapt, nothing is clean.
spec fn Magnetometer.remembers_last_step(self, readings: Int) -> Bool {
  steps = counts_of_steps(Magnetometer.take_step.calls)
  if not steps.is_empty() {
    later = steps[1..]
    last_counts = later.last() else no_counts
    @last_step() == (if readings > 1 { some(last_counts) } else { none })
      and if @track is some(track) and track.is_clean {
        tracking.is_each_step_within_jump_limit([no_counts] + later, @settings.jump_limit)
      }
  }
}

// The counts of the steps that these calls completed, in order.
spec fn counts_of_steps(calls: [CallOf<Magnetometer.take_step>]) -> [PerAxis<Int>] {
  calls.filter_map(call => call.result)
}

// Whether the run's next step would be judged against these counts.
spec fn Magnetometer.has_completed(self, counts: PerAxis<Int>, readings: Int) -> Bool {
  @is_clean_after(counts, readings)
    and @last_step() == if readings > 1 { some(counts) } else { none }
}

// Whether the counts have moved by no more than the jump limit since `start`.
spec fn Magnetometer.is_near(self, start: Magnetometer) -> Bool {
  @track is some(track)
    and start.track is some(earlier)
    and tracking.is_within_jump_limit(earlier.counts, track.counts, @settings.jump_limit)
}

// The counts of the readings that these calls took, in order.
spec fn counts_of_readings(calls: [CallOf<Magnetometer.take_reading>]) -> [PerAxis<Int>] {
  calls.filter_map(call => call.result)
}

spec fn Magnetometer.is_clean_at(self, counts: PerAxis<Int>) -> Bool {
  @track is some(track) and track.is_clean and track.counts == counts
}

spec fn is_every_reading_clean() -> Bool {
  every Track.followed_by returned track {
    track.is_clean and not (track.jumps.x or track.jumps.y or track.jumps.z)
  }
}
