// Runs, as an importer sees them. Moments are in units of 1e-12 A·m², which is one count.

import ../magnetometer {
  Change, FluxJump, LineError, MagneticMoment, NotZeroed, OutOfRange, PerAxis, RunStep, Scale,
  Serial, TooMuchDrift,
}
import ./helpers {
  Stuck, drift_limit, driver_with_holder, holder, new_driver, no_limit, pico, strong_specimen,
}
import ./loading { CountsScript, drifting, ending_at }

with magnetometer

test "steady drift is taken out, and single readings carry on afterwards" {
  var driver = driver_with_holder(), script = drifting()
  run = driver.run(step => script.load(step), drift_limit)
  expect run.raw == pico(3040.0, -2000.0, 990.0)
  expect run.holder == holder() and driver.holder == holder()
  expect run.moment == strong_specimen()
  expect run.positions == [strong_specimen(); 4]
  expect run.drift == PerAxis { x: 25, y: -15, z: 0 }
  expect run.scatter == 0.0

  reading = driver.read()
  expect reading.counts == PerAxis { x: 25, y: -15, z: 0 }
  expect reading.changes == PerAxis<Change>.same(0)
}

test "each step is loaded once, in order, and then read" {
  var driver = driver_with_holder(), turns = List<Text>()
  _ = driver.run(step => {
    expect Int(step) == turns.size and Serial.write.calls.size == turns.size
    turns.push(step.turn?.name else "empty")
  }, drift_limit)

  expect turns == ["empty", "by_0", "by_90", "by_180", "by_270", "empty"]
  expect Serial.write.calls.size == 6
}

test "a jump ends a run at once, and the next run needs no zero of its own" {
  jump_at = each(1..=5)
  var driver = driver_with_holder(), script = drifting()
  expect driver.run(step => {
    script.load(step)
    if Int(step) == jump_at { Serial.shift_flux(:z, 25_000) }
  }, drift_limit) fails FluxJump {}

  expect script.asked == RunStep.all[..jump_at + 1]
  expect driver.read().moment() fails FluxJump {}

  expect driver.run(step => script.load(step), drift_limit).moment == strong_specimen()
}

test "drift over the limit fails a run, whose zero and readings still count" {
  var driver = driver_with_holder(), script = ending_at([0, 0, 100])
  expect driver.run(step => script.load(step), drift_limit).raw == pico(0.0, 0.0, -50.0)

  Serial.shift_flux(:x, 7)
  script = ending_at([0, -101, 0])
  expect driver.run(step => script.load(step), drift_limit) fails TooMuchDrift {
    drift: PerAxis { x: 0, y: -101, z: 0 },
  }

  expect driver.read().counts == PerAxis { x: 0, y: -101, z: 0 }
}

test "a reading that's out of range ends a run at once, even if it also jumped" {
  var driver = driver_with_holder(PerAxis<Scale>.same(1.0))
  var script = CountsScript { counts: [[4, 0, 0], [0, each(5, 25_000), 0], [0; 3], [0; 3], [0; 3]] }
  expect driver.run(step => script.load(step), drift_limit) fails OutOfRange {}
  expect script.asked.size == 3 and Serial.write.calls.size == 3
}

test "a failure to load ends a run with the script's own error" {
  var driver = driver_with_holder(), script = drifting()
  expect driver.run(step => {
    script.load(step)
    if step is :at_90 { fail Stuck { step } }
  }, drift_limit) fails Stuck { step: :at_90 }

  expect script.asked.size == 3 and Serial.write.calls.size == 2
}

test "a run whose first loading fails neither makes a zero nor loses one" {
  var driver = new_driver()
  expect driver.run(step => fail Stuck { step }, drift_limit, readings: 3) fails Stuck {
    step: :empty_before,
  }

  expect driver.read() fails NotZeroed {}
  expect driver.measure_holder() fails NotZeroed {}
  expect Serial.write never called

  driver.zero()
  Serial.insert(pico(0.0, 700.0, 0.0))
  expect driver.run(step => fail Stuck { step }, drift_limit, readings: 3) fails Stuck {
    step: :empty_before,
  }

  expect driver.read().moment() == pico(0.0, 700.0, 0.0)
}

test "a line that closes before or after the request ends a run at once" {
  var driver = driver_with_holder(), script = drifting()
  expect driver.run(step => {
    script.load(step)
    if step is :at_90 {
      if each(true, false) { Serial.unplug() } else { Serial.read.answer_next(:closed) }
    }
  }, drift_limit) fails :disconnected

  expect script.asked.size == 3 and Serial.write.calls.size == 3
}

test "a holder run takes nothing off, and its mean becomes the holder" {
  var driver = driver_with_holder()
  driver.set_holder(pico(7.0, 7.0, 7.0))
  var script = CountsScript {
    counts: [[46, 0, 10], [6, 40, 10], [-34, 0, 10], [6, -40, 10], [0, 0, 0]],
  }

  run = driver.holder_run(step => script.load(step), drift_limit)
  expect run.positions
    == [pico(46.0, 0.0, 10.0), pico(40.0, -6.0, 10.0), pico(34.0, 0.0, 10.0), pico(40.0, 6.0, 10.0)]
  expect run.scatter.is_near(6.92820e-12, 5e-18)
  expect run.holder == MagneticMoment.zero()
  expect run.moment == pico(40.0, 0.0, 10.0) and driver.holder == run.moment

  Serial.insert(pico(540.0, 0.0, 10.0))
  expect driver.read().moment() == pico(500.0, 0.0, 0.0)
}

test "a holder run with a jump leaves the holder as it was" {
  jump_at = each(3, 5)
  var driver = driver_with_holder(), script = drifting()
  expect driver.holder_run(step => {
    script.load(step)
    if Int(step) == jump_at { Serial.shift_flux(:z, 25_000) }
  }, drift_limit) fails FluxJump {}

  expect script.asked.size == jump_at + 1 and driver.holder == holder()
  expect driver.read().moment() fails FluxJump {}

  driver.holder_run(step => script.load(step), drift_limit)
  expect driver.holder == holder() + strong_specimen()
}

test "a holder run with too much drift leaves the holder as it was" {
  var driver = driver_with_holder(), script = ending_at([0, -101, 0])
  expect driver.holder_run(step => script.load(step), drift_limit) fails TooMuchDrift { .. }
  expect driver.holder == holder()
}

test "a holder run that's only out of range once it's corrected leaves the holder as it was" {
  var driver = new_driver(PerAxis<Scale>.same(1.0))
  driver.set_holder(MagneticMoment(1.0, 0.0, 0.0))
  var script = CountsScript { counts: [[0, 0, 4], [0; 3], [0; 3], [0; 3], [0, 0, -1]] }
  expect driver.holder_run(step => script.load(step), drift_limit, readings: 3) fails OutOfRange {}
  expect Serial.write.calls.size == 18 and driver.holder == MagneticMoment(1.0, 0.0, 0.0)
  expect driver.read().moment() == MagneticMoment(-1.0, 0.0, -1.0)
}

test "whatever the line loses or delays, a holder run is right or changes no holder" {
  var driver = driver_with_holder()
  simulate(() => {
    run = driver.holder_run(step => {
      if step.turn is some(turn) { Serial.insert(strong_specimen(), turn) } else { Serial.empty() }
      Serial.shift_flux(:x, 5)
    }, drift_limit) catch LineError(_) {
      expect driver.holder == holder()
      return
    }

    expect run.positions == [strong_specimen(); 4] and driver.holder == strong_specimen()
  })
}

test "a run with the largest steps, drift and limits is worked out exactly" {
  var driver = new_driver(PerAxis<Scale>.same(2e-5), jump_limit: 32_767)
  run = driver.run(
    step => {
      Serial.shift_flux(:x, 32_767)
      Serial.shift_flux(:y, -32_767)
      Serial.shift_flux(:z, if step is :empty_after { -32_767 } else { 32_767 })
    },
    drift_limit: no_limit,
    retries: no_limit,
    readings: each(1, 99),
  )
  expect run.drift == PerAxis { x: 163_835, y: -163_835, z: 98_301 }
  expect run.moment == MagneticMoment(0.0, 0.0, 0.65534)
}
