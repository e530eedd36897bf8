// Compares the driver with a plain model that knows the true flux, on a line that misbehaves.

import crc

import ../magnetometer {
  Axis, Fault, FluxJump, JumpLimit, LineError, MagneticMoment, Magnetometer, Serial, Settings,
  simulated_scale,
}

with magnetometer

const max_noise_bytes = 30

type Shift = Int where -140_000 <= it <= 140_000

type Step =
  | shift(Axis, Shift)
  | read(Fault?)
  | zero(Fault?)
  | measure_holder(Fault?)
  | set_holder(Shift, Shift, Shift)

// Each array has the x, y and z axes, in counts.
data Model {
  limit: Int,
  unseen: [Int; 3] = [0; 3],
  counts: [Int; 3] = [0; 3],
  holder: [Int; 3] = [0; 3],
  has_jumped: Bool = false,
}

// Takes in the movement since the last good reading, and returns the axes that jumped.
fn Model.read(edit self, fault: Fault?) -> List<Axis> {
  var jumped = List<Axis>()
  for at, axis in Axis.all {
    var change = @unseen[at] + offset_of(fault)[at]
    while change >= 32_768 { change -= 65_536 }
    while change < -32_768 { change += 65_536 }
    @counts[at] += change
    if change > @limit or change < -@limit {
      jumped.push(axis)
      @has_jumped = true
    }
  }

  @unseen = way_back(fault)
  jumped
}

// After a reply that was put off, the counters seem to move back.
fn way_back(fault: Fault?) -> [Int; 3] {
  [x, y, z] = offset_of(fault)
  [-x, -y, -z]
}

fn offset_of(fault: Fault?) -> [Int; 3] {
  if fault is some(:off_by(x, y, z)) { [x % 65_536, y % 65_536, z % 65_536] } else { [0; 3] }
}

fn Model.specimen(self) -> MagneticMoment {
  net = [0, 1, 2].map(at => F64(@counts[at] - @holder[at]) * 1e-12)
  MagneticMoment(net[0], net[1], net[2])
}

// This follows the actual bytes, since a frame that loses its first byte is made whole again if
// the frame before it happens to end in A5.
data Line {
  sequence: Int,
  flux: [Int; 3] = [65_535, 0, 65_000],
  unread: List<u8> = [],
  late: List<u8> = [],
}

// Sets up the fault for the next request, and returns the error that it should cause, if any.
fn Line.arrange(edit self, fault: Fault?) -> LineError? {
  if fault is some(spoiler) { Serial.spoil_reply(spoiler) }

  var reply = List<u8>()
  for word in [0xa544, @sequence] { reply.put_be16(u16.wrap(word)) }
  for at in 0..3 { reply.put_be16(u16.wrap(@flux[at] + offset_of(fault)[at])) }
  reply.put_be32(crc.crc32(0, reply))
  @sequence += 1

  sent: List<u8> = match fault {
    none | some(:off_by(_, _, _)) => reply
    some(:noise(bytes)) => bytes + reply
    some(:garbled(at, mask)) => reply[..at] + [reply[at] ^ mask] + reply[at + 1..]
    some(:byte_lost(at)) => reply[..at] + reply[at + 1..]
    some(:lost | :late) => []
  }

  waiting = @unread + @late + sent
  @late = if fault is some(:late) { reply } else { [] }
  patience = max_noise_bytes + reply.size
  seen = waiting.first_items(patience)
  if seen.find_bytes(reply) is some(at) {
    @unread = copy waiting[at + reply.size..]
    return none
  }

  @unread = copy waiting[seen.size..]
  if seen.size == patience {
    :too_much_noise
  } else if seen.size > 0 {
    :bad_reply
  } else {
    :no_reply
  }
}

test "the driver agrees with the model" (limit: JumpLimit, first_sequence: u16, steps: List<Step>) {
  Random.below.answer_next(Int(first_sequence))
  var driver = Magnetometer(Settings { scale: simulated_scale, jump_limit: limit, max_noise_bytes })
  driver.zero()
  var model = Model { limit }, line = Line { sequence: Int(first_sequence) + 1 }

  for step in steps + [:read(none)] {
    match step {
      :shift(axis, counts) => {
        Serial.shift_flux(axis, counts)
        model.unseen[Int(axis)] += counts
        line.flux[Int(axis)] += counts
      }
      :zero(fault) => {
        if line.arrange(fault) is some(error) {
          expect driver.zero() fails LineError(actual) and actual == error
          continue
        }

        driver.zero()
        model = Model { limit, holder: model.holder, unseen: way_back(fault) }
      }
      :measure_holder(fault) => {
        if line.arrange(fault) is some(error) {
          expect driver.measure_holder() fails LineError(actual) and actual == error
          continue
        }

        _ = model.read(fault)
        if model.has_jumped {
          expect driver.measure_holder() fails FluxJump {}
        } else {
          driver.measure_holder()
          model.holder = model.counts
        }
      }
      :set_holder(x, y, z) => {
        driver.set_holder(MagneticMoment(F64(x) * 1e-12, F64(y) * 1e-12, F64(z) * 1e-12))
        model.holder = [x, y, z]
      }
      :read(fault) => {
        if line.arrange(fault) is some(error) {
          expect driver.read() fails LineError(actual) and actual == error
          continue
        }

        reading = driver.read()
        jumped = model.read(fault)
        expect Axis.all.filter(axis => reading.jumps.along(axis)) == jumped
        expect reading.is_flux_jump() == not jumped.is_empty()
        expect [reading.counts.x, reading.counts.y, reading.counts.z] == model.counts
        if model.has_jumped {
          expect reading.moment() fails FluxJump {}
        } else {
          expect reading.moment() == model.specimen()
          expect reading.moment() + driver.holder == reading.raw
        }
      }
    }
  }
}
