// With three or more readings, the first single reading after a run has to be within the jump limit
// of that run's last complete step.

import ../magnetometer {
  Axis, Change, Fault, FluxJump, JumpLimit, MagneticMoment, Magnetometer, OutOfRange, PerAxis,
  Scale, Serial,
}
import ./helpers {
  Stuck, drift_limit, new_driver, no_limit, off_along, on_z, pico, right, spoil, weak_specimen, xyz,
}
import ./loading { TurningScript }

with magnetometer

// The instrument still shows a count for each 1e-12 A·m², but only 40 of them are in range.
const coarse = PerAxis<Scale>.same(0.1)

type Movement = Int where -32_767 <= it <= 32_767

// Returns a driver whose run has outvoted its very last reply.
fn after_wild_end(jump_limit: JumpLimit, offset: Int) -> Magnetometer {
  var driver = new_driver(jump_limit: jump_limit)
  var script = TurningScript { step: :empty_after, faults: [right, right, :off_by(0, 0, offset)] }
  expect driver.run(step => script.load(step), drift_limit, readings: 3).moment == weak_specimen()
  driver
}

test "the first reading after a run may be exactly the jump limit from its last step" {
  var driver = after_wild_end(1000, 400)
  Serial.insert(on_z(1000))
  reading = driver.read()
  expect reading.changes == PerAxis<Change> { x: 0, y: 0, z: 600 }
  expect reading.moment() == on_z(1000)
}

test "a call that gets no reply doesn't let the next reading go too far from a run's last step" {
  var driver = after_wild_end(1000, 400)
  first = each("nothing", "read", "measure_holder", "zero", "run")
  if first != "nothing" { Serial.spoil_reply(:lost) }
  match first {
    "read" => { expect driver.read() fails :no_reply }
    "measure_holder" => { expect driver.measure_holder() fails :no_reply }
    "zero" => { expect driver.zero() fails :no_reply }
    "run" => {
      expect driver.run(_ => {}, drift_limit, retries: 0) fails :no_reply
    }
    else => {}
  }

  Serial.insert(on_z(1001))
  reading = driver.read()
  expect reading.changes == PerAxis<Change> { x: 0, y: 0, z: 601 }
  expect not reading.is_flux_jump() and reading.moment() fails FluxJump {}
}

test "only the first reading after a run has to be within the jump limit of its last step" {
  var driver = after_wild_end(30_000, -15_000)
  for counts in [10_000, 35_000] {
    Serial.insert(on_z(counts))
    expect driver.read().moment() == on_z(counts)
  }
}

test "a reading that's out of range is still the first after a run" {
  counts = each(50, 51)
  var driver = new_driver(coarse, jump_limit: 50)
  var script = TurningScript { step: :empty_after, faults: [right, right, :off_by(0, 0, 10)] }
  _ = driver.run(step => script.load(step), drift_limit, readings: 3)
  Serial.insert(on_z(counts))
  expect driver.read() fails OutOfRange {}
  Serial.insert(on_z(40))
  expect driver.read().is_clean == (counts == 50)
}

test "setting the holder isn't the first reading after a run" {
  is_too_far = each(false, true)
  var driver = after_wild_end(1000, 400)
  driver.set_holder(on_z(5))
  Serial.insert(on_z(if is_too_far { 1001 } else { 1000 }))
  reading = driver.read()
  expect not reading.is_flux_jump()
  if is_too_far {
    expect reading.moment() fails FluxJump {}
  } else {
    expect reading.moment() == on_z(995)
  }
}

test "a new zero forgets a run's last step" {
  var driver = after_wild_end(1000, 400)
  Serial.shift_flux(:z, 5000)
  driver.zero()
  Serial.insert(on_z(-1000))
  expect driver.read().moment() == on_z(-1000)
}

test "with one reading at each step, what follows a run is only judged against its last reply" {
  readings = each(1, 3)
  var driver = new_driver(coarse, jump_limit: 30)
  expect driver.run(step => {
    if step is :at_0 { Serial.insert(pico(20.0, 0.0, 0.0)) }
    if step is :at_90 { Serial.insert(pico(41.0, 0.0, 20.0)) }
  }, drift_limit, readings: readings) fails OutOfRange {}

  Serial.insert(pico(40.0, 0.0, 40.0))
  expect driver.read().is_clean == (readings == 1)
}

test "a good run's wild last reading can't put the next moment a turn out" {
  var driver = after_wild_end(30_000, -15_000)
  Serial.insert(on_z(25_000))
  for _ in 0..2 {
    reading = driver.read()
    expect reading.counts == xyz(0, 0, -40_536) and not reading.is_flux_jump()
    expect reading.moment() fails FluxJump {}
  }
}

test "after a step that's cut short, a reading that's a turn out gives no moment" {
  is_wild = each(true, false)
  first = if is_wild { Fault.off_by(0, 0, 15_000) } else { right }
  var driver = new_driver(jump_limit: 30_000)
  var script = TurningScript { step: :at_0, faults: [first, right, :lost], moment: on_z(25_000) }
  expect driver.run(step => script.load(step), drift_limit, retries: 0, readings: 3) fails :no_reply
  expect Serial.write.calls.size == 6

  Serial.empty()
  reading = driver.read()
  if is_wild {
    expect reading.counts == xyz(0, 0, -65_536) and reading.moment() fails FluxJump {}
  } else {
    expect reading.moment() == MagneticMoment.zero()
  }
}

test "after a loading that fails, a reading that's a turn out doesn't become the holder" {
  faults = [right, right, :off_by(0, 0, 15_000)]
  var driver = new_driver(jump_limit: 30_000)
  var script = TurningScript { step: :at_0, faults, moment: on_z(25_000) }
  expect driver.run(step => {
    if step is :at_90 { fail Stuck { step } }
    script.load(step)
  }, drift_limit, readings: 3) fails Stuck { step: :at_90 }

  Serial.empty()
  expect driver.measure_holder() fails FluxJump {}
  expect driver.holder == MagneticMoment.zero()
}

test "however a run ends, one wild reading never makes the next moment wrong" (
  axis: Axis,
  shifts: [Movement; 6],
  movement: Movement,
  wild: Movement,
  wild_at: u8,
  ends_at: u8,
  is_stuck: Bool,
  has_five: Bool,
) {
  // The run gets this many replies, which complete step 0 at least. Then one is lost, unless the
  // next loading fails first.
  readings = if has_five { 5 } else { 3 }
  replies = each(6 * readings, readings + ends_at % (5 * readings))
  var faults = List.filled(replies, right) + [:lost]
  faults[each(replies - 1, wild_at % replies)] = off_along(axis, wild * each(1, -1))

  var jump_limit: JumpLimit = max(movement.abs(), wild.abs())
  for shift in shifts { jump_limit = max(jump_limit, shift.abs()) }
  var driver = new_driver(jump_limit: jump_limit), flux = 0
  spoil(faults)
  _ = driver.run(
    step => {
      if is_stuck and Serial.write.calls.size == replies { fail Stuck { step } }
      Serial.shift_flux(axis, shifts[Int(step)])
      flux += shifts[Int(step)]
    },
    no_limit,
    retries: 0,
    readings: readings,
  ) catch _ {}

  target = shifts[..replies / readings].sum(shift => Int(shift)) + movement
  Serial.shift_flux(axis, target - flux)
  reading = driver.read() catch :no_reply { driver.read() }
  moment = reading.moment() catch FluxJump { return }
  expect moment.along(axis).is_near(F64(target - shifts[0]) * 1e-12, 1e-18)
}
