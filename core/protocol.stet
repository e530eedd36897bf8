// The frames of the serial protocol. Numbers are big-endian, and each frame ends with the CRC-32
// of all of its earlier bytes.
//
//     request   A5 52  sequence:2                 crc:4
//     reply     A5 44  sequence:2  x:2  y:2  z:2  crc:4

must only panic explicitly

import crc

import ./axes { PerAxis }

const request_header: u16 = 0xa552
const reply_header: u16 = 0xa544

pub const reply_size = 14

// What the three counters show.
pub type Counters = PerAxis<u16>

// Asks the instrument for its counters. It repeats the sequence number in its reply.
pub fn request(sequence: u16) -> List<u8> {
  claim is_request(result, sequence)

  var frame = List<u8>()
  frame.put_be16(request_header)
  frame.put_be16(sequence)
  frame.put_be32(crc.crc32(0, frame))
  frame
}

// Finds the intact reply to one request among bytes from the line. Every position is tried, since
// noise can look like a header, and a frame that has lost bytes runs into the next one.
pub fn find_reply(received: [u8], sequence: u16) -> Counters? {
  claim if result is some(counters) {
    has_reply(received, sequence, counters)
  } else {
    has_no_reply(received, sequence)
  }

  for at in 0..received.size - reply_size + 1 {
    frame = received[at..at + reply_size]
    if word(frame, 0) != reply_header or word(frame, 2) != sequence { continue }
    if frame.be32(10) != crc.crc32(0, frame[..10]) { continue }
    return Counters { x: word(frame, 4), y: word(frame, 6), z: word(frame, 8) }
  }

  none
}

fn word(frame: [u8], at: Size) -> u16 {
  require at + 2 <= frame.size

  (u16(frame[at]) << 8) | u16(frame[at + 1])
}

pub spec fn is_request(bytes: [u8], sequence: u16) -> Bool {
  bytes.size == 8
    and bytes.be16(0) == 0xa552
    and bytes.be16(2) == sequence
    and bytes.be32(4) == crc.crc32(0, bytes[..4])
}

// Whether an intact reply to this request, with these counters, is somewhere in the bytes.
pub spec fn has_reply(bytes: [u8], sequence: u16, counters: Counters) -> Bool {
  any at in 0..bytes.size {
    is_reply_at(bytes, at, sequence) and has_counters_at(bytes, at, counters)
  }
}

pub spec fn has_no_reply(bytes: [u8], sequence: u16) -> Bool {
  every at in 0..bytes.size { not is_reply_at(bytes, at, sequence) }
}

spec fn is_reply_at(bytes: [u8], at: Int, sequence: u16) -> Bool {
  0 <= at <= bytes.size - 14
    and bytes.be16(at) == 0xa544
    and bytes.be16(at + 2) == sequence
    and bytes.be32(at + 10) == crc.crc32(0, bytes[at..at + 10])
}

spec fn has_counters_at(bytes: [u8], at: Int, counters: Counters) -> Bool {
  bytes.be16(at + 4) == counters.x
    and bytes.be16(at + 6) == counters.y
    and bytes.be16(at + 8) == counters.z
}
