// The serial line: sends one request, and waits for its reply.

part of magnetometer

// The serial line to one instrument. The program opens the device and provides this port. Its
// operations have no `reads` or `writes` verb, since only a fully trusted package may call those.
pub port Serial {
  // Sends all of the bytes.
  write(bytes: [u8]) within 2s -> sent | closed

  // Waits for at least one byte, and returns what has arrived.
  read() within 2s -> received(List<u8>) | closed
    guarded claim if result is :received(bytes) { bytes.size > 0 }
}

pub type LineError = no_reply | bad_reply | too_much_noise | disconnected | canceled

pub LineError is Shown {
  fn text(self) -> Text {
    match self {
      :no_reply => "the magnetometer didn't reply"
      :bad_reply => "the magnetometer's reply was garbled, or was for an earlier request"
      :too_much_noise => "more than max_noise_bytes arrived with no reply among them"
      :disconnected => "the serial line is closed or broken"
      :canceled => "the wait for the magnetometer was canceled"
    }
  }
}

// A number is used up even if its request fails, since that request's reply may still arrive.
fn Magnetometer.fetch_counters(edit self) -> Counters fails LineError {
  claim before poll(sequence, max_noise_bytes) {
    sequence == old @next_sequence and max_noise_bytes == max((old @settings).max_noise_bytes, 14)
  }

  claim @next_sequence == old @next_sequence +% 1

  // Each request puts a reply on the line. Giving up has to take at least one more than that off
  // it, or trying again might never catch up.
  claim if fails :too_much_noise { arrived(Serial.read.calls).size >= 2 * 14 }

  sequence = @next_sequence
  @next_sequence = sequence +% 1
  poll(sequence, max(@settings.max_noise_bytes, protocol.reply_size))
}

// Sends one request, and waits for its reply. A bad frame doesn't end the wait, since it may be
// noise or the remains of an earlier reply, with the right one still to come.
fn poll(sequence: u16, max_noise_bytes: Size) -> Counters fails LineError {
  claim Serial.write.calls.size == 1
  claim before Serial.write(frame) { protocol.is_request(frame, sequence) }
  claim if succeeds {
    last protocol.find_reply(_, asked) returned found and asked == sequence and found == result
  }

  // The counters are those of an intact reply that really arrived, and no such reply is missed.
  claim if succeeds {
    protocol.has_reply(arrived(Serial.read.calls), sequence, result)
  } else {
    protocol.has_no_reply(arrived(Serial.read.calls), sequence)
  }

  // It only gives up for the reason that it reports, and noise can't keep it waiting.
  claim if fails :no_reply {
    (Serial.write returned :timed_out or last Serial.read returned :timed_out)
      and arrived(Serial.read.calls).size == 0
  }

  claim if fails :bad_reply {
    last Serial.read returned :timed_out and arrived(Serial.read.calls).size > 0
  }

  claim if fails :disconnected {
    Serial.write returned :closed | :malformed | :cut_short(:closed)
      or last Serial.read returned :closed | :malformed | :cut_short(:closed)
  }

  claim if fails :canceled {
    Serial.write returned :canceled or last Serial.read returned :canceled
  }

  claim if fails :too_much_noise { arrived(Serial.read.calls).size >= max_noise_bytes + 14 }
  claim before Serial.read() { arrived(Serial.read.calls).size < max_noise_bytes + 14 }

  send(protocol.request(sequence))

  var pending = List<u8>(), noise_bytes = 0
  loop {
    invariant 0 <= noise_bytes <= arrived(Serial.read.calls).size
    invariant pending == arrived(Serial.read.calls)[noise_bytes..]
    invariant noise_bytes == 0 or pending.size == 13
    invariant protocol.has_no_reply(arrived(Serial.read.calls), sequence)

    bytes = receive()
      else fail if pending.is_empty() { LineError.no_reply } else { LineError.bad_reply }
    pending.extend(bytes)
    if protocol.find_reply(pending, sequence) is some(counters) { return counters }

    // Only the last few bytes can still be the start of the reply.
    noise = max(pending.size - (protocol.reply_size - 1), 0)
    if noise > max_noise_bytes - noise_bytes { fail LineError.too_much_noise }
    noise_bytes += noise
    pending.remove_range(0, noise)
  }
}

fn send(frame: [u8]) fails LineError {
  match Serial.write(frame) {
    :sent | :cut_short(:sent) => {}
    :timed_out => fail LineError.no_reply
    :closed | :malformed | :cut_short(_) => fail LineError.disconnected
    :canceled => fail LineError.canceled
  }
}

// Returns none if the line stays quiet.
fn receive() -> List<u8>? fails LineError {
  match Serial.read() {
    :received(bytes) | :cut_short(:received(bytes)) => bytes
    :timed_out => none
    :closed | :malformed | :cut_short(_) => fail LineError.disconnected
    :canceled => fail LineError.canceled
  }
}

// All of the bytes that these reads delivered, in order.
spec fn arrived(reads: [CallOf<Serial.read>]) -> [u8] {
  latest = reads.last() else return []
  earlier = arrived(reads[..reads.size - 1])
  match latest.result {
    some(:received(bytes) | :cut_short(:received(bytes))) => earlier + bytes
    else => earlier
  }
}
