// With three or more readings, each step's counts have to be within the jump limit of the step
// before, even if no reading is flagged.

import ../magnetometer {
  Axis, Change, FluxJump, JumpLimit, MagneticMoment, PerAxis, RunStep, Serial,
}
import ./helpers { drift_limit, new_driver, no_limit, off_along, on_z, pico, right, xyz }
import ./loading { TurningScript }

with magnetometer

type LaterStep = RunStep where it != :empty_before

// Each step of 1,000 or so into or out of the chamber is read as two smaller ones.
fn TurningScript.load_with_split_ends(edit self, step: RunStep) {
  @load(step)
  if step is :at_0 { Serial.spoil_reply(:off_by(0, 0, -400)) }
  if step is :empty_after { Serial.spoil_reply(:off_by(0, 0, 400)) }
}

test "a step may be exactly the jump limit from the one before, and no further" {
  var driver = new_driver(jump_limit: 1000), script = TurningScript { moment: on_z(1000) }
  run = driver.run(step => script.load_with_split_ends(step), drift_limit, readings: 3)
  expect run.moment == on_z(1000) and run.scatter == 0.0 and Serial.write.calls.size == 18

  script = TurningScript { moment: on_z(1001) }
  expect driver.run(
    step => script.load_with_split_ends(step),
    drift_limit,
    readings: 3,
  ) fails FluxJump {}
  expect Serial.write.calls.size == 18 + 6 and script.loadings == 2
}

test "a wild reading may be over the jump limit from the step before, and still be outvoted" {
  var driver = new_driver()
  var script = TurningScript {
    step: :at_0,
    faults: [right, :off_by(0, 0, 2000)],
    moment: on_z(9000),
  }

  run = driver.run(step => script.load(step), drift_limit, readings: 3)
  expect run.moment == on_z(9000) and run.scatter == 0.0
}

test "a jump that a wild reading splits in two doesn't get into the holder" {
  (offset, requests) = each((-400, 9), (0, 7))
  var driver = new_driver(jump_limit: 1000)
  var script = TurningScript { step: :at_90, faults: [:off_by(0, 0, offset)] }
  expect driver.holder_run(step => {
    script.load(step)
    if step is :at_90 { Serial.shift_flux(:z, 1200) }
  }, drift_limit: 1500, readings: 3) fails FluxJump {}

  expect Serial.write.calls.size == requests and script.loadings == 3
  expect driver.holder == MagneticMoment.zero()
  expect driver.read().moment() fails FluxJump {}
}

test "a wild reading that sends the counts the wrong way round gives no moment and no holder" {
  // Going to 40,000 looks like a clean -25,536, and the next two readings then count -40,536.
  sign = each(1, -1)
  var driver = new_driver(jump_limit: 30_000)
  moment = pico(0.0, 0.0, F64(sign * 25_000))
  var script = TurningScript { step: :at_0, faults: [:off_by(0, 0, sign * 15_000)], moment }
  expect driver.run(step => script.load(step), no_limit, readings: 3) fails FluxJump {}
  expect driver.holder_run(step => script.load(step), no_limit, readings: 3) fails FluxJump {}
  expect driver.holder == MagneticMoment.zero()

  expect driver.run(step => script.load(step), drift_limit, readings: 3) fails FluxJump {}
}

test "a hidden turn ends a run at once, and nothing is clean until the next zero" {
  var driver = new_driver(jump_limit: 30_000)
  var script = TurningScript { step: :at_0, faults: [:off_by(0, 0, 15_000)], moment: on_z(25_000) }
  any_drift_limit = each(100, 100_000)
  expect driver.run(step => script.load(step), any_drift_limit, readings: 3) fails FluxJump {}
  expect Serial.write.calls.size == 6 and script.loadings == 2

  Serial.empty()
  reading = driver.read()
  expect reading.counts == xyz(0, 0, -65_536)
  expect reading.changes == PerAxis<Change> { x: 0, y: 0, z: -25_000 }
  expect not reading.is_flux_jump() and not reading.is_clean
  expect reading.moment() fails FluxJump {}
  expect driver.measure_holder() fails FluxJump {}
  expect driver.holder == MagneticMoment.zero()

  driver.zero()
  expect driver.read().moment() == MagneticMoment.zero()
}

test "no wild reading hides a leap from one step to the next, in the run or after it" (
  jump_limit: JumpLimit,
  axis: Axis,
  leap_step: LaterStep,
  leap: i16,
  wild_at: u8,
  wild: i16,
  has_five: Bool,
) {
  if Int(leap).abs() <= jump_limit { return }

  // Half of the leap is the likeliest to hide it, just before it or just after.
  readings = if has_five { 5 } else { 3 }
  leap_at = Int(leap_step) * readings
  (at, offset) =
    each((wild_at % (6 * readings), Int(wild)), (leap_at - 1, leap / 2), (leap_at, -(leap / 2)))
  faults = List.filled(at, right) + [off_along(axis, offset)]
  var driver = new_driver(jump_limit: jump_limit)
  var script = TurningScript { faults, moment: MagneticMoment.zero() }
  expect driver.holder_run(step => {
    script.load(step)
    if step == leap_step { Serial.shift_flux(axis, leap) }
  }, no_limit, readings: readings) fails FluxJump {}

  expect script.loadings <= Int(leap_step) + 1
  expect driver.read().moment() fails FluxJump {}
  expect driver.measure_holder() fails FluxJump {}
}
