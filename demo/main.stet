// Measures one specimen, and asks the operator to load the chamber at each step. The instrument's
// serial line has to be open as descriptor 3:
//
//     stty -F /dev/ttyUSB0 9600 raw -echo clocal
//     tmp/demo 3<>/dev/ttyUSB0

import exec { Exec }
import io
import magnetometer { MagneticMoment, Magnetometer, PerAxis, Scale, Serial, Settings }
import net { Net }

// Put your own instrument's calibration here.
const settings = Settings { scale: PerAxis<Scale>.same(1e-12), jump_limit: 10_000 }

table Load | instruction: Str {
  nothing  | "Empty the chamber"
  holder   | "Insert the empty holder"
  specimen | "Insert the holder with the specimen"
}

// The sequence leaves the loading to its caller, so that a test can do it in simulation.
fn measure<E>(load: fn(Load) fails E) -> MagneticMoment {
  var driver = Magnetometer(settings)
  load(:nothing)
  driver.zero()
  load(:holder)
  driver.measure_holder()
  load(:specimen)
  driver.read().moment()
}

type OpenLine { connection: net.Conn }

OpenLine is Serial {
  fn write(self, bytes: [u8]) -> Serial.write {
    match Net.write(@connection, bytes) {
      :sent => :sent
      :closed | :malformed => :closed
      // The driver gets :timed_out if it was the time that ran out.
      :timed_out | :canceled => :canceled
    }
  }

  fn read(self) -> Serial.read {
    var bytes = List<u8>()
    match Net.read(@connection, edit bytes, 256) {
      :ok(0) => panic("a read waits for at least one byte")
      :ok(_) => :received(bytes)
      :closed | :malformed => :closed
      :timed_out | :canceled => :canceled
    }
  }
}

data InputEnded {}

InputEnded is Shown {
  fn text(self) -> LogLine { "the input ended before the measurement did" }
}

fn ask_operator(load: Load) {
  Console.print("{load.instruction}, and press Enter.")
  if io.read_stdin_line(4096) is none { fail InputEnded {} }
}

fn main() -> u8 {
  :ok(connection) = Exec.inherited("3")
    else return io.report(2, "open the serial line as descriptor 3, as in: demo 3<>/dev/ttyUSB0")

  moment = with Serial = OpenLine { connection } { measure(load => ask_operator(load)) }
  Console.print("The specimen's moment is {moment}")
  0
}
