import magnetometer { FluxJump }

with magnetometer

fn load_chamber(load: Load) {
  holder = MagneticMoment(4e-11, -1.2e-11, 7e-12)
  match load {
    :nothing => Serial.empty()
    :holder => Serial.insert(holder)
    :specimen => Serial.insert(holder + MagneticMoment(3e-9, -2e-9, 1e-9))
  }
}

test "the sequence finds the specimen's moment" {
  expect measure(load => load_chamber(load)) == MagneticMoment(3e-9, -2e-9, 1e-9)
}

test "the sequence stops at a flux jump" {
  expect measure(load => {
    load_chamber(load)
    if load is :specimen { Serial.shift_flux(:y, 25_000) }
  }) fails FluxJump {}
}

test "the sequence stops at a garbled frame" {
  Serial.spoil_reply(:garbled(6, 0x01))
  expect measure(load => load_chamber(load)) fails :bad_reply
}
