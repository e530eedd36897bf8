// A simulated instrument, for testing measurement sequences. It builds and checks its own frames,
// so that a mistake in the driver's isn't repeated here.

import crc

// A test that says `with magnetometer` gets this instrument.
with Serial = replaceable(SimulatedMagnetometer())

// The simulated instrument's calibration, unless it's given another.
pub const simulated_scale = PerAxis<Scale> { x: 1e-12, y: 1e-12, z: 1e-12 }

// What can go wrong with one reply.
pub type Fault =
  // The bits of a mask are flipped in the byte at a position.
  | garbled(FramePosition, BitMask)
  | byte_lost(FramePosition)
  // These bytes arrive first, and then the intact reply.
  | noise(List<u8>)
  // The reply never comes.
  | lost
  // The reply only comes once the next request has been sent.
  | late
  // The frame is good, but its x, y and z counters are off by these many counts.
  | off_by(Int, Int, Int)

pub type FramePosition = Int where 0 <= it < 14
pub type BitMask = u8 where it != 0

pub shared type SimulatedMagnetometer {
  scale: PerAxis<Scale>,
  // What's in the chamber, and how it's turned.
  load: MagneticMoment = MagneticMoment.zero(),
  turn: Turn = :by_0,
  // Where the counters stand with nothing in the chamber. The default is at or near the ends of
  // their range, so that most tests see them wrap.
  baseline: PerAxis<u16> = PerAxis { x: 65_535, y: 0, z: 65_000 },
  faults: Deque<Fault> = Deque(),
  outgoing: List<u8> = [],
  held_back: List<u8> = [],
  is_plugged_in: Bool = true,
}

pub fn SimulatedMagnetometer.new(scale: PerAxis<Scale> = simulated_scale) -> SimulatedMagnetometer {
  SimulatedMagnetometer { scale }
}

// Replaces what's in the chamber. For a specimen on its holder, pass the sum of their moments.
pub fn SimulatedMagnetometer.insert(edit self, moment: MagneticMoment, turn: Turn = :by_0) {
  @load = moment
  @turn = turn
}

pub fn SimulatedMagnetometer.empty(edit self) { @load = MagneticMoment.zero() }

// Shifts one counter for good. That's a flux jump if it's over the driver's limit, and drift if
// not.
pub fn SimulatedMagnetometer.shift_flux(edit self, axis: Axis, counts: Int) {
  shift = u16.wrap(counts)
  match axis {
    :x => @baseline.x = @baseline.x +% shift
    :y => @baseline.y = @baseline.y +% shift
    :z => @baseline.z = @baseline.z +% shift
  }
}

// Spoils the next reply that doesn't have a fault yet.
pub fn SimulatedMagnetometer.spoil_reply(edit self, take fault: Fault) { @faults.push_back(fault) }

pub fn SimulatedMagnetometer.unplug(edit self) { @is_plugged_in = false }

pub SimulatedMagnetometer is Serial {
  // Each write has to be one whole request, as the driver's are.
  fn write(edit self, bytes: [u8]) -> Serial.write {
    if not @is_plugged_in { return :closed }
    if requested_sequence(bytes) is some(sequence) { @answer(sequence) }
    :sent
  }

  // This delivers one byte at a time, as a slow line would.
  fn read(edit self) -> Serial.read {
    if not @is_plugged_in { return :closed }
    if @outgoing.is_empty() { return :timed_out }
    :received([@outgoing.remove(0)])
  }
}

fn SimulatedMagnetometer.answer(edit self, sequence: u16) {
  @outgoing.append(replace(edit @held_back, []))

  shown = PerAxis { x: @shown(:x), y: @shown(:y), z: @shown(:z) }
  var frame = reply_frame(sequence, shown)
  if @faults.pop_front() is some(fault) {
    match fault {
      :garbled(at, mask) => frame[at] ^= mask
      :byte_lost(at) => _ = frame.remove(at)
      :noise(bytes) => @outgoing.extend(bytes)
      :lost => frame.clear()
      :late => swap(edit @held_back, edit frame)
      :off_by(x, y, z) => frame = reply_frame(sequence, PerAxis {
        x: shown.x +% u16.wrap(x),
        y: shown.y +% u16.wrap(y),
        z: shown.z +% u16.wrap(z),
      })
    }
  }

  @outgoing.append(frame)
}

fn SimulatedMagnetometer.shown(self, axis: Axis) -> u16 {
  counts = (@turned_load().along(axis) / @scale.along(axis)).round().to_int()
    else panic("the moment is too large to simulate")
  @baseline.along(axis) +% u16.wrap(counts)
}

fn SimulatedMagnetometer.turned_load(self) -> PerAxis<F64> {
  var seen = PerAxis { x: @load.along(:x), y: @load.along(:y), z: @load.along(:z) }
  for _ in 0..Int(@turn) { seen = PerAxis { x: -seen.y, y: seen.x, z: seen.z } }
  seen
}

fn requested_sequence(frame: [u8]) -> u16? {
  if frame.size != 8 or frame.be16(0) != 0xa552 { return none }
  if frame.be32(4) != crc.crc32(0, frame[..4]) { return none }
  frame.be16(2)
}

fn reply_frame(sequence: u16, counters: PerAxis<u16>) -> List<u8> {
  var frame = List<u8>()
  for word in [0xa544, sequence, counters.x, counters.y, counters.z] { frame.put_be16(word) }
  frame.put_be32(crc.crc32(0, frame))
  frame
}
