// A driver for a three-axis cryogenic magnetometer. This file has its state, and each of its three
// jobs is a part in driver/. The modules in core/ do the arithmetic, and never use the line.

pub module

must only panic explicitly

part driver/line, driver/single_readings, driver/running

import ./core/axes
import ./core/counter
import ./core/moments
import ./core/protocol { Counters }
import ./core/runs { StepCounts }
import ./core/tracking { Track }
import ./core/voting

pub type Axis = axes.Axis
pub type Turn = axes.Turn
pub type PerAxis<T: Plain> = axes.PerAxis<T>
pub type Change = counter.Change
pub type JumpLimit = counter.JumpLimit
pub type MagneticMoment = moments.MagneticMoment
pub type Scale = moments.Scale
pub type Direction = moments.Direction
pub type OutOfRange = moments.OutOfRange
pub type Run = runs.Run
pub type RunStep = runs.RunStep
pub type TooMuchDrift = runs.TooMuchDrift
pub type ReadingsPerStep = voting.ReadingsPerStep

pub data Settings {
  scale: PerAxis<Scale>,
  jump_limit: JumpLimit,
  // How many stray bytes to put up with in the wait for one reply. A line that never goes quiet
  // would otherwise keep the driver waiting forever. Anything under 14 counts as 14, which leaves
  // room for one late reply.
  max_noise_bytes: Size = 4096,
}

// It's unique, since a copy would reuse sequence numbers and could take the original's replies.
pub unique type Magnetometer {
  pub readonly settings: Settings,
  pub readonly holder: MagneticMoment = MagneticMoment.zero(),
  next_sequence: u16,
  // This is none until the first zero.
  track: Track? = none,
}
  claim @holder.is_whole()

  // Whatever the call is and however it ends, each request takes the next sequence number.
  claim every pub method { Serial.write.calls.size == poll.calls.size }
  claim every pub method except [run, holder_run] { poll.calls.size <= 1 }
  claim every pub method {
    before poll(sequence, _) { sequence == u16.wrap(old @next_sequence + poll.calls.size) }
  }
  claim every pub method {
    @next_sequence == u16.wrap(old @next_sequence + poll.calls.size)
  }
  claim every pub method { identical(@settings, old @settings) }

  // A good reply is never thrown away, even by a call that fails. The next change would be measured
  // from older counters, and could miss a jump or a whole turn.
  claim every pub method {
    if last poll returned counters { @track is some(track) and track.counters == counters }
  }

pub data FluxJump {}

pub FluxJump is Shown {
  fn text(self) -> Text { "the flux has jumped since the magnetometer was zeroed" }
}

// The first sequence number is random, since the line may still hold a reply to an earlier driver,
// even one in a program that has ended. From a fixed start, that would pass for this one's reply.
pub fn Magnetometer.new(settings: Settings) -> Magnetometer uses Random {
  claim identical(result.settings, settings) and result.holder == MagneticMoment.zero()
  claim result.track is none

  Magnetometer { settings, next_sequence: u16(Random.below(65_536)) }
}

// The counts of a run's last complete step, if the next single reading will be judged against them.
spec fn Magnetometer.last_step(self) -> PerAxis<Int>? { @track?.last_step }
