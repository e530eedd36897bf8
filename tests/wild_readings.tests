// Runs that outvote a wild reading, by taking the middle of several at each step. Moments are in
// units of 1e-12 A·m², which is one count.

import sim
import tasks

import ../magnetometer {
  Change, Fault, FluxJump, JumpLimit, MagneticMoment, OutOfRange, PerAxis, RunStep, Scale, Serial,
  TooMuchDrift,
}
import ./helpers { drift_limit, new_driver, no_limit, pico, right, weak_specimen, xyz }
import ./loading { TurningScript }

with magnetometer

// Shows that a script was asked to load the chamber.
data Loaded {}

test "a wild reading is outvoted" {
  var driver = new_driver()
  var script = TurningScript { step: :at_0, faults: [right, :off_by(400, 0, 0)] }
  run = driver.run(step => script.load(step), drift_limit, readings: 3)
  expect run.moment == weak_specimen()
    and run.positions == [weak_specimen(); 4]
    and run.scatter == 0.0
  expect Serial.write.calls.size == 18 and script.loadings == 6
}

test "unless it's told otherwise, a run reads once at each step, and believes it" {
  var driver = new_driver(), script = TurningScript { step: :at_0, faults: [:off_by(400, 0, 0)] }
  run = driver.run(step => script.load(step), drift_limit)
  expect run.moment == pico(120.0, 0.0, 0.0) and run.scatter.is_near(200e-12, 1e-24)
  expect Serial.write.calls.size == 6
}

test "a step's readings are voted on one axis at a time" {
  faults: List<Fault> = [:off_by(1, 5, -3), :off_by(-1, 0, 7), :off_by(280, -2, 0)]
  var driver = new_driver(), script = TurningScript { step: :at_0, faults }
  run = driver.run(step => script.load(step), drift_limit, readings: 3)
  expect run.positions[0] == pico(21.0, 0.0, 0.0) and run.moment == pico(20.25, 0.0, 0.0)
  expect run.scatter.is_near(0.5e-12, 1e-26)
}

test "a holder run outvotes two wild readings of five" {
  holder = pico(40.0, 0.0, 10.0)
  faults = [Fault.off_by(0, 300, 0), right, right, :off_by(0, 900, 0)]
  var driver = new_driver(), script = TurningScript { step: :at_180, faults, moment: holder }
  run = driver.holder_run(step => script.load(step), drift_limit, readings: 5)
  expect driver.holder == holder and run.scatter == 0.0 and Serial.write.calls.size == 30
}

test "one wild reading of any size gives the same moment or none" (
  jump_limit: JumpLimit,
  counts: [i16; 3],
  wild_step: RunStep,
  wild_at: u8,
  wild: [i16; 3],
  has_five: Bool,
) {
  readings = if has_five { 5 } else { 3 }
  moment = pico(F64(counts[0]), F64(counts[1]), F64(counts[2]))
  var driver = new_driver(jump_limit: jump_limit)
  var script = TurningScript { moment }
  steady = driver.run(step => script.load(step), no_limit, readings: readings) catch FluxJump {
    return
  }

  faults = List.filled(wild_at % readings, right) + [:off_by(wild[0], wild[1], wild[2])]
  script = TurningScript { step: wild_step, faults, moment }
  run = driver.run(step => script.load(step), no_limit, readings: readings) catch FluxJump {
    return
  }

  expect run == steady
}

test "a wild reading anywhere in step 0 doesn't become the zero" {
  var driver = new_driver()
  var script = TurningScript { faults: List.filled(each(0..3), right) + [:off_by(0, 0, 400)] }
  run = driver.run(step => script.load(step), drift_limit, readings: 3)
  expect run.moment == weak_specimen() and run.scatter == 0.0 and run.drift == xyz(0, 0, 0)
  expect driver.read().counts == xyz(0, 0, 0)
}

test "after a failure in step 0, its first good reply stands as the zero" {
  var driver = new_driver(), script = TurningScript { faults: [:off_by(0, 0, 400), right, :lost] }
  expect driver.run(step => script.load(step), drift_limit, retries: 0, readings: 3) fails :no_reply
  expect Serial.write.calls.size == 3
  expect driver.read().counts == xyz(0, 0, -400)
}

test "after a failure in step 1, the middle of step 0 is the zero" {
  faults = [Fault.off_by(0, 0, 400), right, right, :lost]
  var driver = new_driver(), script = TurningScript { faults }
  expect driver.run(step => script.load(step), drift_limit, retries: 0, readings: 3) fails :no_reply
  expect driver.read().counts == xyz(20, 0, 0)
}

test "a wild last reading isn't the drift, but the next change is measured from it" {
  faults = [right, right, :off_by(500, 0, 0)]
  var driver = new_driver(), script = TurningScript { step: :empty_after, faults, x_drift: 5 }
  run = driver.run(step => script.load(step), drift_limit, readings: 3)
  expect run.moment == weak_specimen() and run.drift == xyz(25, 0, 0)

  reading = driver.read()
  expect reading.counts == xyz(25, 0, 0)
  expect reading.changes == PerAxis<Change> { x: -500, y: 0, z: 0 }
}

test "two wild readings of three in the last step are taken for drift" {
  faults = [right, :off_by(500, 0, 0), :off_by(500, 0, 0)]
  var driver = new_driver(), script = TurningScript { step: :empty_after, faults, x_drift: 5 }
  expect driver.run(step => script.load(step), drift_limit, readings: 3) fails TooMuchDrift {
    drift: xyz(525, 0, 0),
  }
}

test "a reading that's wild enough to be a flux jump ends a run at once, at any step" {
  wild_step = each(RunStep.all)
  var driver = new_driver()
  var script = TurningScript { step: wild_step, faults: [right, :off_by(0, 0, 10_001)] }
  expect driver.holder_run(step => script.load(step), drift_limit, readings: 3) fails FluxJump {}
  expect Serial.write.calls.size == 3 * Int(wild_step) + 2
  expect driver.holder == MagneticMoment.zero() and not driver.read().is_clean
}

test "a wild reading that's out of range ends a run at once, at any step" {
  wild_step = each(RunStep.all)
  var driver = new_driver(PerAxis<Scale>.same(0.1))
  var script = TurningScript { step: wild_step, faults: [right, :off_by(0, 0, 41)] }
  expect driver.run(step => script.load(step), drift_limit, readings: 3) fails OutOfRange {}
  expect Serial.write.calls.size == 3 * Int(wild_step) + 2
}

test "a run can take 99 readings at each step, and outvote 49" {
  var driver = new_driver()
  var script = TurningScript {
    step: :at_0,
    faults: List.filled(each(0, 49), Fault.off_by(400, 0, 0)),
  }

  expect driver.run(step => script.load(step), drift_limit, readings: 99).moment == weak_specimen()
  expect Serial.write.calls.size == 594 and script.loadings == 6
}

test "a number of readings that's even or out of range is refused before any load or request" {
  sim.allow_panics(1)
  readings: Int = each(0, 2, 101, -1)
  is_holder_run = each(false, true)
  expect tasks.isolated(() => {
    var driver = new_driver()
    if is_holder_run {
      driver.holder_run(_ => fail Loaded {}, drift_limit, readings: readings)
    } else {
      driver.run(_ => fail Loaded {}, drift_limit, readings: readings)
    }
  }) fails tasks.StopReport(_)

  expect Serial.write never called
}
