// Runs that take several readings at each step. Moments are in units of 1e-12 A·m², which is one
// count.

import sim
import tasks

import ../magnetometer {
  Axis, Change, Fault, FluxJump, JumpLimit, MagneticMoment, Magnetometer, OutOfRange, PerAxis,
  RunStep, Scale, Serial, TooMuchDrift,
}
import ./helpers {
  Stuck, drift_limit, new_driver, no_limit, on_z, pico, right, spoil, weak_specimen, xyz,
}
import ./loading { TurningScript }

with magnetometer

test "a wild reading is outvoted" {
  var driver = new_driver()
  var script = TurningScript { step: :at_0, faults: [right, :off_by(400, 0, 0)] }
  run = driver.run(step => script.load(step), drift_limit, readings: 3)
  expect run.moment == weak_specimen()
    and run.positions == [weak_specimen(); 4]
    and run.scatter == 0.0
  expect Serial.write.calls.size == 18 and script.loadings == 6
}

test "unless it's told otherwise, a run reads once at each step, and believes it" {
  var driver = new_driver(), script = TurningScript { step: :at_0, faults: [:off_by(400, 0, 0)] }
  run = driver.run(step => script.load(step), drift_limit)
  expect run.moment == pico(120.0, 0.0, 0.0) and run.scatter.is_near(200e-12, 1e-24)
  expect Serial.write.calls.size == 6
}

test "a step's readings are voted on one axis at a time" {
  faults: List<Fault> = [:off_by(1, 5, -3), :off_by(-1, 0, 7), :off_by(280, -2, 0)]
  var driver = new_driver(), script = TurningScript { step: :at_0, faults }
  run = driver.run(step => script.load(step), drift_limit, readings: 3)
  expect run.positions[0] == pico(21.0, 0.0, 0.0) and run.moment == pico(20.25, 0.0, 0.0)
  expect run.scatter.is_near(0.5e-12, 1e-26)
}

test "a wild reading anywhere in step 0 doesn't become the zero" {
  var driver = new_driver()
  var script = TurningScript { faults: List.filled(each(0..3), right) + [:off_by(0, 0, 400)] }
  run = driver.run(step => script.load(step), drift_limit, readings: 3)
  expect run.moment == weak_specimen() and run.scatter == 0.0 and run.drift == xyz(0, 0, 0)
  expect driver.read().counts == xyz(0, 0, 0)
}

test "a wild last reading isn't the drift, but the next change is measured from it" {
  faults = [right, right, :off_by(500, 0, 0)]
  var driver = new_driver(), script = TurningScript { step: :empty_after, faults, x_drift: 5 }
  run = driver.run(step => script.load(step), drift_limit, readings: 3)
  expect run.moment == weak_specimen() and run.drift == xyz(25, 0, 0)

  reading = driver.read()
  expect reading.counts == xyz(25, 0, 0)
  expect reading.changes == PerAxis<Change> { x: -500, y: 0, z: 0 }
}

test "two wild readings of three in the last step are taken for drift" {
  faults = [right, :off_by(500, 0, 0), :off_by(500, 0, 0)]
  var driver = new_driver(), script = TurningScript { step: :empty_after, faults, x_drift: 5 }
  expect driver.run(step => script.load(step), drift_limit, readings: 3) fails TooMuchDrift {
    drift: xyz(525, 0, 0),
  }
}

test "a holder run outvotes two wild readings of five" {
  holder = pico(40.0, 0.0, 10.0)
  faults = [Fault.off_by(0, 300, 0), right, right, :off_by(0, 900, 0)]
  var driver = new_driver(), script = TurningScript { step: :at_180, faults, moment: holder }
  run = driver.holder_run(step => script.load(step), drift_limit, readings: 5)
  expect driver.holder == holder and run.scatter == 0.0 and Serial.write.calls.size == 30
}

test "after a failure in step 0, its first good reply stands as the zero" {
  var driver = new_driver(), script = TurningScript { faults: [:off_by(0, 0, 400), right, :lost] }
  expect driver.run(step => script.load(step), drift_limit, retries: 0, readings: 3) fails :no_reply
  expect Serial.write.calls.size == 3
  expect driver.read().counts == xyz(0, 0, -400)
}

test "after a failure in step 1, the middle of step 0 is the zero" {
  faults = [Fault.off_by(0, 0, 400), right, right, :lost]
  var driver = new_driver(), script = TurningScript { faults }
  expect driver.run(step => script.load(step), drift_limit, retries: 0, readings: 3) fails :no_reply
  expect driver.read().counts == xyz(20, 0, 0)
}

test "a reading that's wild enough to be a flux jump ends a run at once, at any step" {
  wild_step = each(RunStep.all)
  var driver = new_driver()
  var script = TurningScript { step: wild_step, faults: [right, :off_by(0, 0, 10_001)] }
  expect driver.holder_run(step => script.load(step), drift_limit, readings: 3) fails FluxJump {}
  expect Serial.write.calls.size == 3 * Int(wild_step) + 2
  expect driver.holder == MagneticMoment.zero() and not driver.read().is_clean
}

test "a wild reading that's out of range ends a run at once, at any step" {
  wild_step = each(RunStep.all)
  var driver = new_driver(PerAxis<Scale>.same(0.1))
  var script = TurningScript { step: wild_step, faults: [right, :off_by(0, 0, 41)] }
  expect driver.run(step => script.load(step), drift_limit, readings: 3) fails OutOfRange {}
  expect Serial.write.calls.size == 3 * Int(wild_step) + 2
}

test "one wild reading of any size gives the same moment or none" (
  jump_limit: JumpLimit,
  counts: [i16; 3],
  wild_step: RunStep,
  wild_at: u8,
  wild: [i16; 3],
  has_five: Bool,
) {
  readings = if has_five { 5 } else { 3 }
  moment = pico(F64(counts[0]), F64(counts[1]), F64(counts[2]))
  var driver = new_driver(jump_limit: jump_limit)
  var script = TurningScript { moment }
  steady = driver.run(step => script.load(step), no_limit, readings: readings) catch FluxJump {
    return
  }

  faults = List.filled(wild_at % readings, right) + [:off_by(wild[0], wild[1], wild[2])]
  script = TurningScript { step: wild_step, faults, moment }
  run = driver.run(step => script.load(step), no_limit, readings: readings) catch FluxJump {
    return
  }

  expect run == steady
}

test "a wild reading that sends the counts the wrong way round gives no moment and no holder" {
  // Going to 40,000 looks like a clean -25,536, and the next two readings then count -40,536.
  sign = each(1, -1)
  var driver = new_driver(jump_limit: 30_000)
  moment = pico(0.0, 0.0, F64(sign * 25_000))
  var script = TurningScript { step: :at_0, faults: [:off_by(0, 0, sign * 15_000)], moment }
  expect driver.run(step => script.load(step), no_limit, readings: 3) fails FluxJump {}
  expect driver.holder_run(step => script.load(step), no_limit, readings: 3) fails FluxJump {}
  expect driver.holder == MagneticMoment.zero()

  expect driver.run(step => script.load(step), drift_limit, readings: 3) fails FluxJump {}
}

test "a jump that a wild reading splits in two doesn't get into the holder" {
  (offset, requests) = each((-400, 9), (0, 7))
  var driver = new_driver(jump_limit: 1000)
  var script = TurningScript { step: :at_90, faults: [:off_by(0, 0, offset)] }
  expect driver.holder_run(step => {
    script.load(step)
    if step is :at_90 { Serial.shift_flux(:z, 1200) }
  }, drift_limit: 1500, readings: 3) fails FluxJump {}

  expect Serial.write.calls.size == requests and script.loadings == 3
  expect driver.holder == MagneticMoment.zero()
  expect driver.read().moment() fails FluxJump {}
}

test "a hidden turn ends a run at once, and nothing is clean until the next zero" {
  var driver = new_driver(jump_limit: 30_000)
  var script = TurningScript { step: :at_0, faults: [:off_by(0, 0, 15_000)], moment: on_z(25_000) }
  any_drift_limit = each(100, 100_000)
  expect driver.run(step => script.load(step), any_drift_limit, readings: 3) fails FluxJump {}
  expect Serial.write.calls.size == 6 and script.loadings == 2

  Serial.empty()
  reading = driver.read()
  expect reading.counts == xyz(0, 0, -65_536)
  expect reading.changes == PerAxis<Change> { x: 0, y: 0, z: -25_000 }
  expect not reading.is_flux_jump() and not reading.is_clean
  expect reading.moment() fails FluxJump {}
  expect driver.measure_holder() fails FluxJump {}
  expect driver.holder == MagneticMoment.zero()

  driver.zero()
  expect driver.read().moment() == MagneticMoment.zero()
}

// Each step of 1,000 or so into or out of the chamber is read as two smaller ones.
fn TurningScript.load_with_split_ends(edit self, step: RunStep) {
  @load(step)
  if step is :at_0 { Serial.spoil_reply(:off_by(0, 0, -400)) }
  if step is :empty_after { Serial.spoil_reply(:off_by(0, 0, 400)) }
}

test "a step may be exactly the jump limit from the one before, and no further" {
  var driver = new_driver(jump_limit: 1000), script = TurningScript { moment: on_z(1000) }
  run = driver.run(step => script.load_with_split_ends(step), drift_limit, readings: 3)
  expect run.moment == on_z(1000) and run.scatter == 0.0 and Serial.write.calls.size == 18

  script = TurningScript { moment: on_z(1001) }
  expect driver.run(
    step => script.load_with_split_ends(step),
    drift_limit,
    readings: 3,
  ) fails FluxJump {}
  expect Serial.write.calls.size == 18 + 6 and script.loadings == 2
}

test "a wild reading may be over the jump limit from the step before, and still be outvoted" {
  var driver = new_driver()
  var script = TurningScript {
    step: :at_0,
    faults: [right, :off_by(0, 0, 2000)],
    moment: on_z(9000),
  }

  run = driver.run(step => script.load(step), drift_limit, readings: 3)
  expect run.moment == on_z(9000) and run.scatter == 0.0
}

fn off_along(axis: Axis, counts: Int) -> Fault {
  match axis {
    :x => :off_by(counts, 0, 0)
    :y => :off_by(0, counts, 0)
    :z => :off_by(0, 0, counts)
  }
}

type LaterStep = RunStep where it != :empty_before

test "no wild reading hides a leap from one step to the next, in the run or after it" (
  jump_limit: JumpLimit,
  axis: Axis,
  leap_step: LaterStep,
  leap: i16,
  wild_at: u8,
  wild: i16,
  has_five: Bool,
) {
  if Int(leap).abs() <= jump_limit { return }

  // Half of the leap is the likeliest to hide it, just before it or just after.
  readings = if has_five { 5 } else { 3 }
  leap_at = Int(leap_step) * readings
  (at, offset) =
    each((wild_at % (6 * readings), Int(wild)), (leap_at - 1, leap / 2), (leap_at, -(leap / 2)))
  faults = List.filled(at, right) + [off_along(axis, offset)]
  var driver = new_driver(jump_limit: jump_limit)
  var script = TurningScript { faults, moment: MagneticMoment.zero() }
  expect driver.holder_run(step => {
    script.load(step)
    if step == leap_step { Serial.shift_flux(axis, leap) }
  }, no_limit, readings: readings) fails FluxJump {}

  expect script.loadings <= Int(leap_step) + 1
  expect driver.read().moment() fails FluxJump {}
  expect driver.measure_holder() fails FluxJump {}
}

test "after a step that's cut short, a reading that's a turn out gives no moment" {
  is_wild = each(true, false)
  first = if is_wild { Fault.off_by(0, 0, 15_000) } else { right }
  var driver = new_driver(jump_limit: 30_000)
  var script = TurningScript { step: :at_0, faults: [first, right, :lost], moment: on_z(25_000) }
  expect driver.run(step => script.load(step), drift_limit, retries: 0, readings: 3) fails :no_reply
  expect Serial.write.calls.size == 6

  Serial.empty()
  reading = driver.read()
  if is_wild {
    expect reading.counts == xyz(0, 0, -65_536) and reading.moment() fails FluxJump {}
  } else {
    expect reading.moment() == MagneticMoment.zero()
  }
}

test "after a loading that fails, a reading that's a turn out doesn't become the holder" {
  faults = [right, right, :off_by(0, 0, 15_000)]
  var driver = new_driver(jump_limit: 30_000)
  var script = TurningScript { step: :at_0, faults, moment: on_z(25_000) }
  expect driver.run(step => {
    if step is :at_90 { fail Stuck { step } }
    script.load(step)
  }, drift_limit, readings: 3) fails Stuck { step: :at_90 }

  Serial.empty()
  expect driver.measure_holder() fails FluxJump {}
  expect driver.holder == MagneticMoment.zero()
}

// Returns a driver whose run has outvoted its very last reply.
fn after_wild_end(jump_limit: JumpLimit, offset: Int) -> Magnetometer {
  var driver = new_driver(jump_limit: jump_limit)
  var script = TurningScript { step: :empty_after, faults: [right, right, :off_by(0, 0, offset)] }
  expect driver.run(step => script.load(step), drift_limit, readings: 3).moment == weak_specimen()
  driver
}

test "a good run's wild last reading can't put the next moment a turn out" {
  var driver = after_wild_end(30_000, -15_000)
  Serial.insert(on_z(25_000))
  for _ in 0..2 {
    reading = driver.read()
    expect reading.counts == xyz(0, 0, -40_536) and not reading.is_flux_jump()
    expect reading.moment() fails FluxJump {}
  }
}

test "only the first reading after a run has to be within the jump limit of its last step" {
  var driver = after_wild_end(30_000, -15_000)
  for counts in [10_000, 35_000] {
    Serial.insert(on_z(counts))
    expect driver.read().moment() == on_z(counts)
  }
}

test "the first reading after a run may be exactly the jump limit from its last step" {
  var driver = after_wild_end(1000, 400)
  Serial.insert(on_z(1000))
  reading = driver.read()
  expect reading.changes == PerAxis<Change> { x: 0, y: 0, z: 600 }
  expect reading.moment() == on_z(1000)
}

test "a call that gets no reply doesn't let the next reading go too far from a run's last step" {
  var driver = after_wild_end(1000, 400)
  first = each("nothing", "read", "measure_holder", "zero", "run")
  if first != "nothing" { Serial.spoil_reply(:lost) }
  match first {
    "read" => { expect driver.read() fails :no_reply }
    "measure_holder" => { expect driver.measure_holder() fails :no_reply }
    "zero" => { expect driver.zero() fails :no_reply }
    "run" => {
      expect driver.run(_ => {}, drift_limit, retries: 0) fails :no_reply
    }
    else => {}
  }

  Serial.insert(on_z(1001))
  reading = driver.read()
  expect reading.changes == PerAxis<Change> { x: 0, y: 0, z: 601 }
  expect not reading.is_flux_jump() and reading.moment() fails FluxJump {}
}

test "a new zero forgets a run's last step" {
  var driver = after_wild_end(1000, 400)
  Serial.shift_flux(:z, 5000)
  driver.zero()
  Serial.insert(on_z(-1000))
  expect driver.read().moment() == on_z(-1000)
}

// The instrument still shows a count for each 1e-12 A·m², but only 40 of them are in range.
const coarse = PerAxis<Scale>.same(0.1)

test "a reading that's out of range is still the first after a run" {
  counts = each(50, 51)
  var driver = new_driver(coarse, jump_limit: 50)
  var script = TurningScript { step: :empty_after, faults: [right, right, :off_by(0, 0, 10)] }
  _ = driver.run(step => script.load(step), drift_limit, readings: 3)
  Serial.insert(on_z(counts))
  expect driver.read() fails OutOfRange {}
  Serial.insert(on_z(40))
  expect driver.read().is_clean == (counts == 50)
}

test "with one reading at each step, what follows a run is only judged against its last reply" {
  readings = each(1, 3)
  var driver = new_driver(coarse, jump_limit: 30)
  expect driver.run(step => {
    if step is :at_0 { Serial.insert(pico(20.0, 0.0, 0.0)) }
    if step is :at_90 { Serial.insert(pico(41.0, 0.0, 20.0)) }
  }, drift_limit, readings: readings) fails OutOfRange {}

  Serial.insert(pico(40.0, 0.0, 40.0))
  expect driver.read().is_clean == (readings == 1)
}

type Movement = Int where -32_767 <= it <= 32_767

test "however a run ends, one wild reading never makes the next moment wrong" (
  axis: Axis,
  shifts: [Movement; 6],
  movement: Movement,
  wild: Movement,
  wild_at: u8,
  ends_at: u8,
  is_stuck: Bool,
  has_five: Bool,
) {
  // The run gets this many replies, which complete step 0 at least. Then one is lost, unless the
  // next loading fails first.
  readings = if has_five { 5 } else { 3 }
  replies = each(6 * readings, readings + ends_at % (5 * readings))
  var faults = List.filled(replies, right) + [:lost]
  faults[each(replies - 1, wild_at % replies)] = off_along(axis, wild * each(1, -1))

  var jump_limit: JumpLimit = max(movement.abs(), wild.abs())
  for shift in shifts { jump_limit = max(jump_limit, shift.abs()) }
  var driver = new_driver(jump_limit: jump_limit), flux = 0
  spoil(faults)
  _ = driver.run(
    step => {
      if is_stuck and Serial.write.calls.size == replies { fail Stuck { step } }
      Serial.shift_flux(axis, shifts[Int(step)])
      flux += shifts[Int(step)]
    },
    no_limit,
    retries: 0,
    readings: readings,
  ) catch _ {}

  target = shifts[..replies / readings].sum(shift => Int(shift)) + movement
  Serial.shift_flux(axis, target - flux)
  reading = driver.read() catch :no_reply { driver.read() }
  moment = reading.moment() catch FluxJump { return }
  expect moment.along(axis).is_near(F64(target - shifts[0]) * 1e-12, 1e-18)
}

test "a small flux shift passes for drift, and only the scatter or a small drift limit shows it" {
  var driver = new_driver(), script = TurningScript {}
  run = driver.holder_run(step => script.load_with_shift(step, 100), drift_limit, readings: 3)
  expect driver.holder == pico(20.0, 0.0, 50.0) and run.scatter.is_near(25.8e-12, 0.05e-12)

  expect driver.holder_run(
    step => script.load_with_shift(step, 100),
    10,
    readings: 3,
  ) fails TooMuchDrift { drift: xyz(0, 0, 100) }
}

fn TurningScript.load_with_shift(edit self, step: RunStep, counts: Int) {
  @load(step)
  if step is :at_0 { Serial.shift_flux(:z, counts) }
}

test "a run can take 99 readings at each step, and outvote 49" {
  var driver = new_driver()
  var script = TurningScript {
    step: :at_0,
    faults: List.filled(each(0, 49), Fault.off_by(400, 0, 0)),
  }

  expect driver.run(step => script.load(step), drift_limit, readings: 99).moment == weak_specimen()
  expect Serial.write.calls.size == 594 and script.loadings == 6
}

test "a number of readings that's even or out of range is refused before any load or request" {
  sim.allow_panics(1)
  readings: Int = each(0, 2, 101, -1)
  is_holder_run = each(false, true)
  expect tasks.isolated(() => {
    var driver = new_driver()
    if is_holder_run {
      driver.holder_run(_ => fail Loaded {}, drift_limit, readings: readings)
    } else {
      driver.run(_ => fail Loaded {}, drift_limit, readings: readings)
    }
  }) fails tasks.StopReport(_)

  expect Serial.write never called
}

data Loaded {}
