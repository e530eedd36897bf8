import codec

// The checksums in these two frames were worked out by zlib.
const sample_request = "a5520102c3dc9c98"
const sample_reply = "a54401020001a544fffffad01d3b"

const sample_sequence: u16 = 0x0102

// The y counter looks like the start of another frame.
const sample_counters = Counters { x: 1, y: 0xa544, z: 65_535 }

fn reply() -> List<u8> { codec.from_hex(sample_reply) else panic("the sample is hex") }

fn flip(edit frame: [u8], bit: Int) { frame[bit / 8] ^= u8(1) << (bit % 8) }

test "a request has the documented bytes" {
  expect codec.hex(request(sample_sequence)) == sample_request
}

test "a reply gives its three counters" {
  expect find_reply(reply(), sample_sequence) == sample_counters
}

test "a reply to another request is passed over" {
  expect find_reply(reply(), each(0x0101, 0x0103, 0x0201)) is none
}

test "an echo of the request isn't a reply" {
  echo = request(sample_sequence)
  expect find_reply(echo + echo, sample_sequence) is none
}

test "a reply is found whatever noise surrounds it" (before: List<u8>, after: List<u8>) {
  expect find_reply(before + reply() + after, sample_sequence) == sample_counters
}

test "a frame that's cut short is rejected, and doesn't hide the next one" {
  start = copy reply()[..each(0..reply_size)]
  expect find_reply(start, sample_sequence) is none
  expect find_reply(start + reply(), sample_sequence) == sample_counters
}

test "a reply with any one byte changed is rejected" {
  for at in 0..reply_size {
    for mask in 1..=255 {
      var frame = reply()
      frame[at] ^= u8(mask)
      expect find_reply(frame, sample_sequence) is none
    }
  }
}

test "a reply with any two bits flipped is rejected" {
  for first in 0..reply_size * 8 {
    for second in 0..first {
      var frame = reply()
      flip(edit frame, first)
      flip(edit frame, second)
      expect find_reply(frame, sample_sequence) is none
    }
  }
}
