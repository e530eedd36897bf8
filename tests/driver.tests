// These see only what an importer does.

import ../magnetometer {
  Axis, Fault, FluxJump, LineError, MagneticMoment, Magnetometer, NotZeroed, OutOfRange, PerAxis,
  Scale, Serial, Settings, SimulatedMagnetometer, simulated_scale,
}
import ./helpers { new_driver, pico, zeroed_driver }

with magnetometer

const uneven_scale = PerAxis<Scale> { x: 2e-12, y: -5e-12, z: 1e-13 }

test "a specimen is measured across a wrap, which isn't a jump" {
  var driver = zeroed_driver()
  specimen = MagneticMoment(3e-9, -2e-9, 1e-9)
  Serial.insert(specimen)
  reading = driver.read()
  expect reading.counts == PerAxis { x: 3000, y: -2000, z: 1000 }
  expect not reading.is_flux_jump()
  expect reading.moment() == specimen
}

test "each axis has its own scale" {
  var driver = zeroed_driver(uneven_scale)
  Serial.shift_flux(:x, 10)
  Serial.shift_flux(:y, 20)
  Serial.shift_flux(:z, -30)
  expect driver.read().moment() == MagneticMoment(2e-11, -1e-10, -3e-12)
}

test "a driver and an instrument with the same calibration agree on a specimen"
    with Serial = SimulatedMagnetometer(uneven_scale) {
  var driver = zeroed_driver(uneven_scale)
  specimen = MagneticMoment(3e-9, -2e-9, 1e-10)
  Serial.insert(specimen)
  reading = driver.read()
  expect reading.counts == PerAxis { x: 1500, y: 400, z: 1000 }
  expect reading.raw == specimen
}

test "a strong specimen can be brought in by steps, over many wraps" {
  var driver = zeroed_driver()
  specimen = MagneticMoment(1e-6, -5e-7, 0.0)
  for step in 1..=100 {
    Serial.insert(specimen * F64(step) / 100)
    expect driver.read().is_clean
  }

  expect driver.read().moment() == specimen
}

test "a jump is flagged once, and there's no moment until the next zero" {
  var driver = zeroed_driver()
  axis = each(Axis.all)
  Serial.shift_flux(axis, each(10_001, -10_001, 32_768))
  jumped = driver.read()
  expect jumped.is_flux_jump()
  expect Axis.all.filter(other => jumped.jumps.along(other)) == [axis]
  expect jumped.moment() fails FluxJump {}

  later = driver.read()
  expect not later.is_flux_jump()
  expect later.moment() fails FluxJump {}

  driver.zero()
  expect driver.read().moment() == MagneticMoment.zero()
}

test "a jump behind a garbled frame is flagged by the next good one" {
  var driver = zeroed_driver()
  Serial.shift_flux(:z, 20_000)
  Serial.spoil_reply(:garbled(8, 0x40))
  expect driver.read() fails :bad_reply
  expect driver.read().is_flux_jump()
}

test "nothing is read before a zero has succeeded" {
  var driver = new_driver(jump_limit: 100)
  Serial.spoil_reply(:late)
  expect driver.zero() fails :no_reply
  expect driver.read() fails NotZeroed {}
  expect Serial.write.calls.size == 1
}

test "a moment that's too large fails, and the driver carries on" {
  var driver = zeroed_driver(PerAxis<Scale>.same(1.0))
  Serial.shift_flux(:x, 5)
  expect driver.read() fails OutOfRange {}
  Serial.shift_flux(:x, -1)
  expect driver.read().moment() == MagneticMoment(4.0, 0.0, 0.0)
}

test "the counts go on through a reading that's out of range" {
  var driver = zeroed_driver(PerAxis<Scale>.same(1e-4), jump_limit: 30_000)
  Serial.shift_flux(:x, 30_000)
  expect driver.read().counts.x == 30_000

  // Two steps together are nearly a whole turn, and would look like a small step back.
  for _ in 0..2 {
    Serial.shift_flux(:x, 30_000)
    expect driver.read() fails OutOfRange {}
  }

  Serial.shift_flux(:x, -30_000)
  expect driver.read() fails OutOfRange {}
  Serial.shift_flux(:x, -30_000)
  expect driver.read().moment() == MagneticMoment(3.0, 0.0, 0.0)
}

test "a jump in a reading that's out of range isn't forgotten" {
  var driver = zeroed_driver(PerAxis<Scale>.same(3e-4))
  Serial.shift_flux(:x, 15_000)
  if each(true, false) {
    expect driver.read() fails OutOfRange {}
  } else {
    expect driver.measure_holder() fails OutOfRange {}
  }

  Serial.shift_flux(:x, -6000)
  expect driver.read().moment() fails FluxJump {}
}

test "a scale has to be a number that a count can be seen in" {
  expect Scale.of(each(0.0, 1e-16, F64.infinity(), 0.0 / 0.0)) is none
}

test "one count is seen at the smallest scale" {
  scale = each(1e-15, -1e-15)
  var driver = zeroed_driver(PerAxis<Scale>.same(scale))
  Serial.shift_flux(:y, 1)
  expect driver.read().moment() == MagneticMoment(0.0, scale, 0.0)
}

test "the measured holder is subtracted, and outlasts a zero" {
  holder = MagneticMoment(4e-11, -1.2e-11, 7e-12)
  specimen = MagneticMoment(3e-9, -2e-9, 1e-9)
  var driver = zeroed_driver()
  Serial.insert(holder)
  driver.measure_holder()
  driver.measure_holder()
  expect driver.holder == holder

  Serial.empty()
  driver.zero()
  Serial.insert(holder + specimen)
  reading = driver.read()
  expect reading.moment() == specimen
  expect reading.raw == holder + specimen
}

test "a jump or a bad frame never becomes the holder's moment" {
  holder = MagneticMoment(4e-11, 0.0, 0.0)
  var driver = zeroed_driver()
  driver.set_holder(holder)
  Serial.spoil_reply(:garbled(4, 1))
  expect driver.measure_holder() fails :bad_reply
  Serial.shift_flux(:x, 20_000)
  expect driver.measure_holder() fails FluxJump {}
  expect driver.measure_holder() fails FluxJump {}
  expect driver.holder == holder
}

test "setting the holder replaces the one before" {
  var driver = zeroed_driver()
  Serial.insert(MagneticMoment(4e-11, -1.2e-11, 7e-12))
  driver.measure_holder()
  for holder in [MagneticMoment(1e-11, 2e-11, 3e-11), MagneticMoment(0.0, -5e-12, 0.0)] {
    driver.set_holder(holder)
    expect driver.holder == holder
  }

  expect driver.read().moment() == MagneticMoment(4e-11, -7e-12, 7e-12)
}

test "a reading keeps the holder that it was taken with" {
  var driver = zeroed_driver()
  driver.set_holder(pico(40.0, 0.0, -10.0))
  Serial.insert(pico(3040.0, 0.0, 990.0))
  reading = driver.read()
  driver.set_holder(pico(0.0, 5.0, 0.0))
  expect reading.holder == pico(40.0, 0.0, -10.0)
  expect reading.moment() == pico(3000.0, 0.0, 1000.0)
  expect driver.read().moment() == pico(3040.0, -5.0, 990.0)
}

test "setting the holder keeps the counts, and doesn't forget a jump" {
  var driver = zeroed_driver()
  Serial.shift_flux(:x, 20_000)
  expect driver.read().is_flux_jump()
  driver.set_holder(MagneticMoment(4e-11, 0.0, 0.0))
  reading = driver.read()
  expect reading.counts == PerAxis { x: 20_000, y: 0, z: 0 }
  expect reading.moment() fails FluxJump {}
}

test "a holder that's out of range is refused" {
  var driver = zeroed_driver()
  expect driver.set_holder(MagneticMoment(3.0, 0.0, 0.0) * 2) fails OutOfRange {}
  expect driver.set_holder(MagneticMoment.zero() / 0) fails OutOfRange {}
  expect driver.holder == MagneticMoment.zero()
}

type Shift = Int where -10_000 <= it <= 10_000
type Weight = Int where 1 <= it <= 1_000_000

test "adding the holder back gives the raw moment, even for a mean" (
  shift: Shift,
  scale_weight: Weight,
  holder_weight: Weight,
) {
  var driver = zeroed_driver(PerAxis<Scale>.same(1e-8 / F64(scale_weight)))
  driver.set_holder(MagneticMoment(1e-4, -1e-9, 1e-12) / F64(holder_weight))
  for axis in Axis.all { Serial.shift_flux(axis, shift) }
  reading = driver.read()
  expect reading.moment() + driver.holder == reading.raw
}

test "a flood of noise fails one reading, and the next one is fresh" {
  var driver = zeroed_driver()
  Serial.spoil_reply(:noise(List.filled(4097, u8(0))))
  expect driver.read() fails :too_much_noise
  Serial.shift_flux(:x, 5)
  expect driver.read().counts.x == 5
}

test "one stray byte or late reply doesn't spoil the readings after it, whatever the noise limit" {
  max_noise_bytes = each(0..=15)
  var driver = Magnetometer(Settings { scale: simulated_scale, jump_limit: 100, max_noise_bytes })
  driver.zero()
  Serial.spoil_reply(each(Fault.late, Fault.noise([0])))
  _ = driver.read() catch _ {}
  Serial.shift_flux(:x, 5)
  expect driver.read().counts.x == 5
}

test "each error says what went wrong" {
  expect "{NotZeroed {}}" == "the magnetometer has to be zeroed before it's read"
  expect "{FluxJump {}}" == "the flux has jumped since the magnetometer was zeroed"
  expect "{OutOfRange {}}" == "a moment's components must be numbers within ±4 A·m²"
  expect "{LineError.no_reply}" == "the magnetometer didn't reply"
  expect "{LineError.bad_reply}"
    == "the magnetometer's reply was garbled, or was for an earlier request"
  expect "{LineError.too_much_noise}"
    == "more than max_noise_bytes arrived with no reply among them"
  expect "{LineError.disconnected}" == "the serial line is closed or broken"
  expect "{LineError.canceled}" == "the wait for the magnetometer was canceled"
}
