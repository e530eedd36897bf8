// A script that starts again makes a new driver, on a line that may still hold an earlier one's
// replies.

import ../magnetometer { MagneticMoment, Magnetometer, Serial, Settings, simulated_scale }

with magnetometer

const settings = Settings { scale: simulated_scale, jump_limit: 10_000 }

test "a new driver doesn't take its zero from an earlier driver's late reply" {
  var earlier = Magnetometer(settings)
  Serial.spoil_reply(:late)
  expect earlier.zero() fails :no_reply

  Serial.shift_flux(:x, 700)
  var driver = Magnetometer(settings)
  driver.zero()
  specimen = MagneticMoment(3e-9, -2e-9, 1e-9)
  Serial.insert(specimen)
  expect driver.read().moment() == specimen
}
