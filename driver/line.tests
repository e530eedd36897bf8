const sample = Counters { x: 1, y: 2, z: 3 }

fn sample_reply(sequence: u16) -> List<u8> { reply_frame(sequence, sample) }

// Scripts the line to accept a request, and then to deliver these chunks.
fn script_line(chunks: [List<u8>]) {
  Serial.write.answer_next(:sent)
  for chunk in chunks { Serial.read.answer_next(:received(chunk)) }
}

test "a reply may be split anywhere" {
  reply = sample_reply(7)
  at = each(1..14)
  script_line([copy reply[..at], copy reply[at..]])
  expect poll(7, 0) == sample
  expect Serial.write.calls[0].args.bytes == protocol.request(7)
}

test "a write or a read that was cut short keeps what it did" {
  reply = sample_reply(7)
  Serial.write.answer_next(:cut_short(:sent))
  Serial.read.answer_next(:cut_short(:received(copy reply[..5])))
  Serial.read.answer_next(:cut_short(:received(copy reply[5..])))
  expect poll(7, 0) == sample
}

test "a late reply to an earlier request is passed over" {
  script_line([sample_reply(6), sample_reply(7)])
  expect poll(7, 100) == sample
  expect Serial.read.calls.size == 2
}

test "silence is told apart from a bad checksum" {
  script_line([])
  Serial.read.answer_next(:timed_out)
  expect poll(7, 100) fails :no_reply

  var garbled = sample_reply(7)
  garbled[5] ^= 1
  script_line([garbled])
  Serial.read.answer_next(:timed_out)
  expect poll(7, 100) fails :bad_reply
}

test "noise is put up with as far as the limit, and no further" {
  noise = List.filled(20, u8(0xa5))
  script_line((noise + sample_reply(7)).map(byte => [byte]))
  expect poll(7, 20) == sample

  script_line((noise + sample_reply(7))[..33].map(byte => [byte]))
  expect poll(7, 19) fails :too_much_noise
}

test "a line that can't be written isn't read" {
  Serial.write.answer_next(each(:closed, :malformed, :cut_short(:closed)))
  expect poll(7, 100) fails :disconnected
  Serial.write.answer_next(:timed_out)
  expect poll(7, 100) fails :no_reply
  Serial.write.answer_next(:canceled)
  expect poll(7, 100) fails :canceled
  expect Serial.read never called
}

test "a read reports a closed line and a cancel" {
  script_line([])
  Serial.read.answer_next(each(:closed, :malformed, :cut_short(:closed)))
  expect poll(7, 100) fails :disconnected

  script_line([])
  Serial.read.answer_next(:canceled)
  expect poll(7, 100) fails :canceled
}

test "the simulated counters wrap" with Serial = SimulatedMagnetometer() {
  expect poll(0, 100) == Counters { x: 65_535, y: 0, z: 65_000 }
  Serial.shift_flux(:x, 2)
  Serial.shift_flux(:y, -3)
  Serial.shift_flux(:z, 65_536 + 600)
  expect poll(1, 100) == Counters { x: 1, y: 65_533, z: 64 }
}

test "a simulated fault spoils one reply" with Serial = SimulatedMagnetometer() {
  at = each(0..14)
  for fault in [Fault.garbled(at, 0x10), Fault.byte_lost(at)] {
    Serial.spoil_reply(fault)
    expect poll(0, 100) fails :bad_reply
  }

  Serial.spoil_reply(:lost)
  expect poll(1, 100) fails :no_reply

  Serial.spoil_reply(:noise([0xa5, 0x44, 0, 2]))
  expect poll(2, 100).x == 65_535
}

test "a simulated late reply isn't taken for the next one" with Serial = SimulatedMagnetometer() {
  Serial.spoil_reply(:late)
  expect poll(0, 100) fails :no_reply
  Serial.shift_flux(:y, 9)
  expect poll(1, 100).y == 9
}

test "the simulated instrument can be unplugged" with Serial = SimulatedMagnetometer() {
  Serial.unplug()
  expect poll(0, 100) fails :disconnected
}

test "a late reply is passed over as the sequence number wraps"
    with Serial = SimulatedMagnetometer() {
  settings = Settings { scale: simulated_scale, jump_limit: 100 }
  var driver = Magnetometer { settings, next_sequence: 65_534 }
  driver.zero()
  Serial.spoil_reply(:late)
  expect driver.read() fails :no_reply
  Serial.shift_flux(:x, 5)
  expect driver.read().counts.x == 5
  expect Serial.write.calls[2].args.bytes == protocol.request(0)
}
