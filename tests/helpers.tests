// What several files of tests share.

import ../magnetometer {
  Axis, Fault, JumpLimit, MagneticMoment, Magnetometer, PerAxis, RunStep, Scale, Serial, Settings,
  simulated_scale,
}

with magnetometer

// The largest Size, for a drift limit or a number of retries that's never reached.
pub const no_limit: Size = 1 << 56

// The drift limit of a test that isn't about that limit.
pub const drift_limit = 100

// Lets one reply through unharmed, so that a later one can be spoiled.
pub const right = Fault.off_by(0, 0, 0)

// A script's own failure to load the chamber.
pub data Stuck { step: RunStep }

pub fn xyz(x: Int, y: Int, z: Int) -> PerAxis<Int> { PerAxis { x, y, z } }

// Takes components in units of 1e-12 A·m², which is one count of the simulated instrument.
pub fn pico(x: F64, y: F64, z: F64) -> MagneticMoment {
  MagneticMoment(x * 1e-12, y * 1e-12, z * 1e-12)
}

// A moment along z, which looks the same at every turn.
pub fn on_z(counts: Int) -> MagneticMoment { pico(0.0, 0.0, F64(counts)) }

pub fn weak_specimen() -> MagneticMoment { pico(20.0, 0.0, 0.0) }

pub fn strong_specimen() -> MagneticMoment { pico(3000.0, -2000.0, 1000.0) }

pub fn holder() -> MagneticMoment { pico(40.0, 0.0, -10.0) }

pub fn new_driver(
  scale: PerAxis<Scale> = simulated_scale,
  jump_limit: JumpLimit = 10_000,
) -> Magnetometer {
  Magnetometer(Settings { scale, jump_limit })
}

pub fn zeroed_driver(
  scale: PerAxis<Scale> = simulated_scale,
  jump_limit: JumpLimit = 10_000,
) -> Magnetometer {
  var driver = new_driver(scale, jump_limit)
  driver.zero()
  driver
}

pub fn driver_with_holder(scale: PerAxis<Scale> = simulated_scale) -> Magnetometer {
  var driver = new_driver(scale)
  driver.set_holder(holder())
  driver
}

pub fn off_along(axis: Axis, counts: Int) -> Fault {
  match axis {
    :x => :off_by(counts, 0, 0)
    :y => :off_by(0, counts, 0)
    :z => :off_by(0, 0, counts)
  }
}

// Spoils the next replies, with one fault each.
pub fn spoil(faults: [Fault]) {
  for fault in faults { Serial.spoil_reply(fault) }
}
