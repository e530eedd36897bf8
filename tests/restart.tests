// A script that starts again makes a new driver, on a line that may still hold an earlier one's
// replies.

import clock { FakeRandom }

import ../magnetometer { Fault, MagneticMoment, Magnetometer, Serial, Settings, simulated_scale }

with magnetometer

// The noise limit is out of reach, so leftovers never fail a call. model.tests covers that limit.
const settings = Settings { scale: simulated_scale, jump_limit: 10_000, max_noise_bytes: 1 << 40 }

test "a new driver doesn't take its zero from an earlier driver's late reply"
    with Random = FakeRandom() {
  var earlier = Magnetometer(settings)
  Serial.spoil_reply(:late)
  expect earlier.zero() fails :no_reply

  Serial.shift_flux(:x, 700)
  var driver = Magnetometer(settings)
  driver.zero()
  specimen = MagneticMoment(3e-9, -2e-9, 1e-9)
  Serial.insert(specimen)
  expect driver.read().moment() == specimen
}

test "the first sequence number is drawn from all 65,536" {
  Random.below.answer_next(0xfffe)
  var driver = Magnetometer(settings)
  driver.zero()
  expect Random.below.calls[0].args.n == 65_536
  expect Serial.write.calls[0].args.bytes.be16(2) == 0xfffe
}

// A stall leaves a reply waiting on the line, so several can pile up.
type Trouble = stall | spoiled(Fault)
type Step = restart | zero(Trouble?) | read(Trouble?)

fn arrange(trouble: Trouble?) {
  match trouble {
    none => {}
    some(:stall) => Serial.read.answer_next(:timed_out)
    some(:spoiled(fault)) => Serial.spoil_reply(fault)
  }
}

// What a step's own reply shows on x, counted from the first step and without wrapping.
fn shown(flux: Int, trouble: Trouble?) -> Int {
  if trouble is some(:spoiled(:off_by(x, _, _))) { flux + x % 65_536 } else { flux }
}

// The shortest way between what two replies show.
fn change(from: Int, to: Int) -> Int { (to - from + 32_768).floor_mod(65_536) - 32_768 }

// A step sends at most one request, so a driver that draws its step's number never meets an earlier
// one's. That leaves out only the 1 in 65,536 chance that the protocol can't detect.
fn start_driver(step_number: Int) -> Magnetometer {
  Random.below.answer_next(step_number)
  Magnetometer(settings)
}

test "every zero and reading is fresh, whoever used the line before" (steps: List<Step>) {
  var driver = start_driver(0)
  var last_shown: Int? = none, counts = 0

  for flux, step in steps + [:zero(none), :read(none)] {
    // The flux moves at each step, so no two replies show the same counters.
    Serial.shift_flux(:x, 1)
    match step {
      :restart => {
        driver = start_driver(flux)
        last_shown = none
      }
      :zero(trouble) => {
        arrange(trouble)
        driver.zero() catch _ {
          expect trouble is not none
          continue
        }

        last_shown = shown(flux, trouble)
        counts = 0
      }
      :read(trouble) => {
        earlier = last_shown else continue
        arrange(trouble)
        reading = driver.read() catch _ {
          expect trouble is not none
          continue
        }

        counts += change(earlier, shown(flux, trouble))
        last_shown = shown(flux, trouble)
        expect reading.counts.x == counts
      }
    }
  }
}
