import crc

const sample = Counters { x: 1, y: 2, z: 3 }

fn sample_reply(sequence: u16) -> List<u8> {
  var frame = List<u8>()
  for word in [0xa544, sequence, sample.x, sample.y, sample.z] { frame.put_be16(word) }
  frame.put_be32(crc.crc32(0, frame))
  frame
}

// Scripts the line to accept a request, and then to deliver these chunks.
fn script_line(chunks: [List<u8>]) {
  Serial.write.answer_next(:sent)
  for chunk in chunks { Serial.read.answer_next(:received(chunk)) }
}

test "a reply may be split anywhere" {
  reply = sample_reply(7)
  at = each(1..14)
  script_line([copy reply[..at], copy reply[at..]])
  expect poll(7, 0) == sample
  expect Serial.write.calls[0].args.bytes == protocol.request(7)
}

test "a late reply to an earlier request is passed over" {
  script_line([sample_reply(6), sample_reply(7)])
  expect poll(7, 100) == sample
  expect Serial.read.calls.size == 2
}

test "silence is told apart from a bad checksum" {
  script_line([])
  Serial.read.answer_next(:timed_out)
  expect poll(7, 100) fails :no_reply

  var garbled = sample_reply(7)
  garbled[5] ^= 1
  script_line([garbled])
  Serial.read.answer_next(:timed_out)
  expect poll(7, 100) fails :bad_reply
}

test "noise is put up with as far as the limit, and no further" {
  noise = List.filled(20, u8(0xa5))
  script_line((noise + sample_reply(7)).map(byte => [byte]))
  expect poll(7, 20) == sample

  script_line((noise + sample_reply(7))[..33].map(byte => [byte]))
  expect poll(7, 19) fails :too_much_noise
}

test "a line that can't be written isn't read" {
  Serial.write.answer_next(each(:closed, :malformed))
  expect poll(7, 100) fails :disconnected
  Serial.write.answer_next(:timed_out)
  expect poll(7, 100) fails :no_reply
  Serial.write.answer_next(:canceled)
  expect poll(7, 100) fails :canceled
  expect Serial.read never called
}

test "a read reports a closed line and a cancel" {
  script_line([])
  Serial.read.answer_next(each(:closed, :malformed))
  expect poll(7, 100) fails :disconnected

  script_line([])
  Serial.read.answer_next(:canceled)
  expect poll(7, 100) fails :canceled
}
