// A driver for a three-axis cryogenic magnetometer.

pub module

must only panic explicitly

import ./core/axes
import ./core/protocol { Counters }

pub type Axis = axes.Axis
pub type PerAxis<T: Plain> = axes.PerAxis<T>

// The serial line to one instrument. The program opens the device and provides this port. Its
// operations have no `reads` or `writes` verb, since only a fully trusted package may call those.
pub port Serial {
  // Sends all of the bytes.
  write(bytes: [u8]) within 2s -> sent | closed

  // Waits for at least one byte, and returns what has arrived.
  read() within 2s -> received(List<u8>) | closed
    guarded claim if result is :received(bytes) { bytes.size > 0 }
}

pub type LineError = no_reply | bad_reply | too_much_noise | disconnected | canceled

pub LineError is Shown {
  fn text(self) -> Text {
    match self {
      :no_reply => "the magnetometer didn't reply"
      :bad_reply => "the magnetometer's reply was garbled, or was for an earlier request"
      :too_much_noise => "more than max_noise_bytes arrived with no reply among them"
      :disconnected => "the serial line is closed or broken"
      :canceled => "the wait for the magnetometer was canceled"
    }
  }
}

// Sends one request, and waits for its reply. A bad frame doesn't end the wait, since it may be
// noise or the remains of an earlier reply, with the right one still to come.
fn poll(sequence: u16, max_noise_bytes: Size) -> Counters fails LineError {
  claim Serial.write.calls.size == 1
  claim if succeeds {
    last protocol.find_reply(_, asked) returned found and asked == sequence and found == result
  }

  send(protocol.request(sequence))

  var pending = List<u8>(), noise_bytes = 0
  loop {
    bytes = receive()
      else fail if pending.is_empty() { LineError.no_reply } else { LineError.bad_reply }
    pending.extend(bytes)
    if protocol.find_reply(pending, sequence) is some(counters) { return counters }

    // Only the last few bytes can still be the start of the reply.
    noise = max(pending.size - (protocol.reply_size - 1), 0)
    if noise > max_noise_bytes - noise_bytes { fail LineError.too_much_noise }
    noise_bytes += noise
    pending.remove_range(0, noise)
  }
}

fn send(frame: [u8]) fails LineError {
  match Serial.write(frame) {
    :sent | :cut_short(:sent) => {}
    :timed_out => fail LineError.no_reply
    :closed | :malformed | :cut_short(_) => fail LineError.disconnected
    :canceled => fail LineError.canceled
  }
}

// Returns none if the line stays quiet.
fn receive() -> List<u8>? fails LineError {
  match Serial.read() {
    :received(bytes) | :cut_short(:received(bytes)) => bytes
    :timed_out => none
    :closed | :malformed | :cut_short(_) => fail LineError.disconnected
    :canceled => fail LineError.canceled
  }
}
