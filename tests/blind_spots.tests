// What no driver can tell from real movement or drift, and so gives a wrong moment. README.md warns
// of each.

import ../magnetometer { RunStep, Serial, TooMuchDrift }
import ./helpers { drift_limit, new_driver, pico, xyz }
import ./loading { TurningScript }

with magnetometer

fn TurningScript.load_with_shift(edit self, step: RunStep, counts: Int) {
  @load(step)
  if step is :at_0 { Serial.shift_flux(:z, counts) }
}

test "a small flux shift passes for drift, and only the scatter or a small drift limit shows it" {
  var driver = new_driver(), script = TurningScript {}
  run = driver.holder_run(step => script.load_with_shift(step, 100), drift_limit, readings: 3)
  expect driver.holder == pico(20.0, 0.0, 50.0) and run.scatter.is_near(25.8e-12, 0.05e-12)

  expect driver.holder_run(
    step => script.load_with_shift(step, 100),
    10,
    readings: 3,
  ) fails TooMuchDrift { drift: xyz(0, 0, 100) }
}
