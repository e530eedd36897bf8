// What no driver can tell from real movement or drift, and so gives a wrong moment. README.md warns
// of each.

import ../magnetometer { MagneticMoment, RunStep, Serial, TooMuchDrift }
import ./helpers { drift_limit, new_driver, on_z, pico, xyz, zeroed_driver }
import ./loading { TurningScript }

with magnetometer

fn TurningScript.load_with_shift(edit self, step: RunStep, counts: Int) {
  @load(step)
  if step is :at_0 { Serial.shift_flux(:z, counts) }
}

// On z, step 2's replies show 0, 800 and 1,200, and every later one shows 1,200.
fn load_with_split_jump(step: RunStep) {
  var script = TurningScript { step: :at_90, faults: [:off_by(0, 0, -1200), :off_by(0, 0, -400)] }
  script.load(step)
  if step is :at_90 { Serial.shift_flux(:z, 1200) }
}

test "a small flux shift passes for drift, and only the scatter or a small drift limit shows it" {
  var driver = new_driver(), script = TurningScript {}
  run = driver.holder_run(step => script.load_with_shift(step, 100), drift_limit, readings: 3)
  expect driver.holder == pico(20.0, 0.0, 50.0) and run.scatter.is_near(25.8e-12, 0.05e-12)

  expect driver.holder_run(
    step => script.load_with_shift(step, 100),
    10,
    readings: 3,
  ) fails TooMuchDrift { drift: xyz(0, 0, 100) }
}

test "a jump partway through a step can be split by a wild reading, and then passes for drift" {
  var driver = new_driver(jump_limit: 1000)
  expect driver.holder_run(
    step => load_with_split_jump(step),
    drift_limit,
    readings: 3,
  ) fails TooMuchDrift { drift: xyz(0, 0, 1200) }
  expect Serial.write.calls.size == 18 and driver.holder == MagneticMoment.zero()

  run = driver.holder_run(step => load_with_split_jump(step), drift_limit: 1500, readings: 3)
  expect driver.holder == pico(20.0, 0.0, 200.0) and run.scatter.is_near(309.8e-12, 0.05e-12)
}

test "a lost reply between two large steps hides a turn, unless that reading is repeated" {
  is_repeated = each(false, true)
  var driver = zeroed_driver(jump_limit: 30_000)
  Serial.insert(on_z(30_000))
  Serial.spoil_reply(:lost)
  expect driver.read() fails :no_reply
  if is_repeated { expect driver.read().moment() == on_z(30_000) }

  Serial.insert(on_z(60_000))
  expect driver.read().moment() == on_z(if is_repeated { 60_000 } else { -5536 })
}
