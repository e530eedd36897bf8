// Importers' tests rely on the simulated instrument, so these check its bytes without the driver.

import codec

import ../magnetometer { Fault, MagneticMoment, PerAxis, Scale, Serial, SimulatedMagnetometer }

with magnetometer

// The checksums in these frames were worked out by zlib. The reply is from an empty chamber.
const request_hex = "a5520102c3dc9c98"
const reply_hex = "a5440102ffff0000fde855d373a5"
const wrong_header_hex = "a5440102db77435a"

fn from_hex(hex: Str) -> List<u8> { codec.from_hex(hex) else panic("the frame is hex") }

fn request() -> List<u8> { from_hex(request_hex) }

fn reply() -> List<u8> { from_hex(reply_hex) }

// Writes a frame, and returns all that arrives before the line goes quiet.
fn exchange(frame: [u8]) -> List<u8> {
  expect Serial.write(frame) is :sent
  var arrived = List<u8>()
  while Serial.read() is :received(bytes) { arrived.extend(bytes) }
  arrived
}

fn shown_counters() -> List<u16> {
  frame = exchange(request())
  [4, 6, 8].filter_map(at => frame.be16(at))
}

test "a request gets the documented reply" { expect exchange(request()) == reply() }

test "a request with any bit flipped gets no reply" {
  for bit in 0..64 {
    var frame = request()
    frame[bit / 8] ^= u8(1) << (bit % 8)
    expect exchange(frame).is_empty()
  }
}

test "a frame with another header or size gets no reply, and doesn't use up a fault" {
  Serial.spoil_reply(:noise([7]))
  for frame in [from_hex(wrong_header_hex), copy request()[..7], request() + [0], []] {
    expect exchange(frame).is_empty()
  }

  expect exchange(request()) == [7] + reply()
}

test "a load is counted by the scale that the instrument was given"
    with Serial = SimulatedMagnetometer(PerAxis<Scale> { x: 2e-12, y: -5e-12, z: 1e-13 }) {
  Serial.insert(MagneticMoment(2e-11, -1e-10, -3e-12))
  expect shown_counters() == [9, 20, 64_970]
}

test "a load replaces the one before, and is rounded to the nearest count" {
  Serial.insert(MagneticMoment(1e-9, 1e-9, 1e-9))
  Serial.insert(MagneticMoment(2.6e-12, -2.6e-12, 2.4e-12))
  expect shown_counters() == [2, 65_533, 65_002]
}

test "a load can be held at each turn, and the next one isn't turned unless it says so" {
  moment = MagneticMoment(3e-11, 2e-11, 1e-11)
  Serial.insert(moment, :by_0)
  expect shown_counters() == [29, 20, 65_010]
  Serial.insert(moment, :by_90)
  expect shown_counters() == [65_515, 30, 65_010]
  Serial.insert(moment, :by_180)
  expect shown_counters() == [65_505, 65_516, 65_010]
  Serial.insert(moment, :by_270)
  expect shown_counters() == [19, 65_506, 65_010]
  Serial.insert(moment)
  expect shown_counters() == [29, 20, 65_010]
}

test "a load is turned before it's scaled"
    with Serial = SimulatedMagnetometer(PerAxis<Scale> { x: 2e-12, y: -5e-12, z: 1e-13 }) {
  Serial.insert(MagneticMoment(2e-11, -1e-10, -3e-12), :by_90)
  expect shown_counters() == [49, 65_532, 64_970]
}

test "shifts add up, and outlast the load" {
  Serial.insert(MagneticMoment(1e-9, 1e-9, 1e-9))
  for _ in 0..2 {
    Serial.shift_flux(:x, 1)
    Serial.shift_flux(:y, 20)
    Serial.shift_flux(:z, 300)
  }

  Serial.empty()
  expect shown_counters() == [1, 40, 64]
}

test "faults spoil one reply each, in the order they were queued" {
  faults: List<Fault> = [:garbled(6, 0x81), :lost, :byte_lost(3), :late, :noise([1, 2])]
  for fault in faults { Serial.spoil_reply(fault) }

  good = reply()
  expect exchange(request()) == good[..6] + [good[6] ^ 0x81] + good[7..]
  expect exchange(request()).is_empty()
  expect exchange(request()) == good[..3] + good[4..]
  expect exchange(request()).is_empty()
  expect exchange(request()) == good + [1, 2] + good
  expect exchange(request()) == good
}

test "a reply that's put off is the good frame for those counters, and the next is back to normal" {
  Serial.spoil_reply(:off_by(400, -3, 65_536 + 7))
  wild = exchange(request())
  expect exchange(request()) == reply()

  Serial.shift_flux(:x, 400)
  Serial.shift_flux(:y, -3)
  Serial.shift_flux(:z, 7)
  expect shown_counters() == [399, 65_533, 65_007]
  expect exchange(request()) == wild
}

test "an unplugged line is closed both ways, even with a reply waiting" {
  expect Serial.write(request()) is :sent
  Serial.unplug()
  expect Serial.read() is :closed
  expect Serial.write(request()) is :closed
}
