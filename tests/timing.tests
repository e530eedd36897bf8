// How long the driver waits on a slow line. The clock is simulated, and the tests turn off the
// 2 ms that a call of a fake would otherwise take, so that the times are exact.

import sim
import tasks

import ../magnetometer { Serial }
import ./helpers { no_limit, zeroed_driver }

with magnetometer

// Stands between the driver and the instrument, and pauses before each write and each byte.
type SlowLine { write_pause: Duration = 0s, read_pause: Duration = 0s }

SlowLine is Serial {
  fn write(self, bytes: [u8]) -> Serial.write {
    if tasks.sleep(@write_pause) is :woke { Serial.write(bytes) } else { :canceled }
  }

  fn read(self) -> Serial.read {
    if tasks.sleep(@read_pause) is :woke { Serial.read() } else { :canceled }
  }
}

test "the driver gives up after 2 seconds, on a silent line or a stuck write" {
  sim.set_max_delay(0ms)
  var driver = zeroed_driver(jump_limit: 100)
  start = Clock.monotonic()
  with Serial = each(SlowLine { read_pause: 1h }, SlowLine { write_pause: 1h }) {
    expect driver.read() fails :no_reply
  }

  expect Clock.monotonic() - start == 2s
}

test "a reply may take longer than 2 seconds, if no silence in it does" {
  sim.set_max_delay(0ms)
  var driver = zeroed_driver(jump_limit: 100)
  Serial.shift_flux(:x, 5)
  with Serial = SlowLine { write_pause: 1999ms, read_pause: 1999ms } {
    expect driver.read().counts.x == 5
  }
}

test "a caller's deadline ends a run, however many retries it has left" {
  sim.set_max_delay(0ms)
  var driver = zeroed_driver(jump_limit: 100), loadings = 0
  start = Clock.monotonic()
  with Serial = SlowLine { read_pause: 1h } {
    expect tasks.within(
      5s,
      () => driver.run(_ => loadings += 1, drift_limit: 0, retries: no_limit),
    ) fails :canceled
  }

  expect Clock.monotonic() - start == 5s and loadings == 1
}
