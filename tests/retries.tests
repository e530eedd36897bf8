// Which failures a run asks again after, and how often.

import ../magnetometer { Fault, FluxJump, LineError, RunStep, Serial }
import ./helpers {
  drift_limit, driver_with_holder, holder, new_driver, right, spoil, strong_specimen, weak_specimen,
}
import ./loading { TurningScript, drifting }

with magnetometer

const garbled = Fault.garbled(6, 0x01)

test "each step of a run has its own retries, and isn't loaded again" {
  var driver = driver_with_holder(), script = drifting()
  run = driver.run(step => {
    script.load(step)
    if step is :empty_before { spoil([:late]) }
    if step is :at_90 { spoil([:lost, garbled]) }
    if step is :at_270 { spoil([:lost, :lost]) }
  }, drift_limit)

  expect Serial.write.calls.size == 11 and script.asked == RunStep.all
  expect run == driver.run(step => script.load(step), drift_limit)
}

test "each reading has its own retries" {
  faults: List<Fault> = [:lost, :lost, right, :lost, :lost, right, :lost, :lost]
  var driver = new_driver(), script = TurningScript { step: :at_90, faults }
  expect driver.run(step => script.load(step), drift_limit, readings: 3).moment == weak_specimen()
  expect Serial.write.calls.size == 24 and script.loadings == 6
}

test "a step that runs out of retries fails with its last error" {
  var driver = driver_with_holder(), script = drifting()
  expect driver.run(step => {
    script.load(step)
    if step is :at_90 { spoil([:lost, :lost, garbled]) }
  }, drift_limit) fails :bad_reply

  expect script.asked.size == 3 and Serial.write.calls.size == 5
}

test "one reading that runs out of retries fails the run" {
  var driver = new_driver()
  var script = TurningScript { step: :at_90, faults: [right, :lost, :lost, :lost] }
  expect driver.run(step => script.load(step), drift_limit, readings: 3) fails :no_reply
  expect Serial.write.calls.size == 10 and script.loadings == 3
}

test "with no retries, one lost reply fails a run" {
  lost_at = each(0..=5)
  var driver = driver_with_holder()
  expect driver.run(
    step => if Int(step) == lost_at { spoil([:lost]) },
    drift_limit,
    retries: 0,
  ) fails :no_reply
  expect Serial.write.calls.size == lost_at + 1
}

test "a holder run retries twice, unless it's told otherwise" {
  var driver = driver_with_holder()
  spoil([:lost, :lost, :lost, :lost])
  expect driver.holder_run(_ => {}, drift_limit) fails :no_reply
  expect driver.holder_run(_ => {}, drift_limit, retries: 0) fails :no_reply
  expect Serial.write.calls.size == 4 and driver.holder == holder()
}

test "a run retries after a flood of noise" {
  var driver = driver_with_holder(), script = drifting()
  run = driver.run(step => {
    script.load(step)
    if step is :at_0 { spoil([:noise(List.filled(4097, u8(0)))]) }
  }, drift_limit)

  expect run.moment == strong_specimen() and Serial.write.calls.size == 7
}

test "a jump behind a lost reply still ends a run" {
  var driver = driver_with_holder()
  expect driver.run(step => {
    if step is :at_0 {
      Serial.shift_flux(:z, 25_000)
      spoil([:lost])
    }
  }, drift_limit) fails FluxJump {}

  expect Serial.write.calls.size == 3
}

test "a run doesn't retry after a cancellation" {
  var driver = driver_with_holder()
  expect driver.run(
    step => if step is :at_90 { Serial.read.answer_next(:canceled) },
    drift_limit,
  ) fails :canceled
  expect Serial.write.calls.size == 3
}

test "a failure to load isn't retried, even if it's a line's error" {
  stuck_at = each(0..=5)
  var driver = driver_with_holder(), script = drifting()
  expect driver.run(step => {
    script.load(step)
    if Int(step) == stuck_at { fail LineError.no_reply }
  }, drift_limit) fails :no_reply

  expect script.asked.size == stuck_at + 1 and Serial.write.calls.size == stuck_at
}
