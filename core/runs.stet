// The steps of a run, and the arithmetic that makes a result of their counts.

must only panic explicitly

import ./axes { PerAxis, Turn }
import ./moments { MagneticMoment, OutOfRange, Scale }

// What the chamber has to hold at each step, in order. It's empty where there's no turn.
pub table RunStep | turn: Turn? {
  empty_before    | none
  at_0            | :by_0
  at_90           | :by_90
  at_180          | :by_180
  at_270          | :by_270
  empty_after     | none
}

// The counts of each step, at that step's number. They're counted from step 0, so its own are zero,
// and those of step 5 are the drift.
pub type StepCounts = [PerAxis<Int>; 6]

// A specimen's moment, from readings at four turns with the drift taken out.
pub type Run {
  // The mean of the four readings, each turned back to 0°, with the holder still in it.
  pub readonly raw: MagneticMoment,
  // The holder's moment that was taken off, which is zero in a holder run.
  pub readonly holder: MagneticMoment,
  // The specimen's moment, which is `raw` less the holder.
  pub readonly moment: MagneticMoment,
  // The readings at 0°, 90°, 180° and 270°, each turned back to 0° and less the holder.
  pub readonly positions: [MagneticMoment; 4],
  // What the empty chamber read at the end, in counts.
  pub readonly drift: PerAxis<Int>,
  // How far the positions are from the moment, as a standard deviation in A·m².
  pub readonly scatter: F64,
}
  claim @raw.is_whole() and @holder.is_whole()
  claim @moment + @holder == @raw

pub data TooMuchDrift { drift: PerAxis<Int> }

pub TooMuchDrift is Shown {
  fn text(self) -> Text {
    "the run drifted by ({@drift.x}, {@drift.y}, {@drift.z}) counts, which is over its drift_limit"
  }
}

pub fn from_counts(
  counts: StepCounts,
  drift_limit: Size,
  scale: PerAxis<Scale>,
  holder: MagneticMoment,
) -> Run fails TooMuchDrift | OutOfRange {
  proved require holder.is_whole()

  claim (fails TooMuchDrift) == not is_within_drift_limit(counts[5], drift_limit)
  claim if fails TooMuchDrift(error) { error.drift == counts[5] }
  claim if succeeds {
    result.drift == counts[5] and identical(result.holder, holder)
  }

  [_, at_0, at_90, at_180, at_270, drift] = counts
  if exceeds(drift.x, drift_limit)
      or exceeds(drift.y, drift_limit)
      or exceeds(drift.z, drift_limit) {
    fail TooMuchDrift { drift }
  }

  corrected = [
    correct(at_0, drift, :by_0, scale),
    correct(at_90, drift, :by_90, scale),
    correct(at_180, drift, :by_180, scale),
    correct(at_270, drift, :by_270, scale),
  ]
  raw = moments.mean(corrected)
  moment = raw - holder
  proof moments.holder_adds_back(raw, holder)
  positions = [
    corrected[0] - holder,
    corrected[1] - holder,
    corrected[2] - holder,
    corrected[3] - holder,
  ]
  Run { raw, holder, moment, positions, drift, scatter: scatter(positions, moment) }
}

fn exceeds(drift: Int, limit: Size) -> Bool { not (-limit <= drift <= limit) }

// Takes one position's share of the drift off its counts, scales them and turns them back to 0°.
fn correct(
  counts: PerAxis<Int>,
  drift: PerAxis<Int>,
  turn: Turn,
  scale: PerAxis<Scale>,
) -> MagneticMoment fails OutOfRange {
  claim if succeeds { result.is_whole() }

  step = Int(turn) + 1
  x = without_drift(counts.x, drift.x, step) * scale.x
  y = without_drift(counts.y, drift.y, step) * scale.y
  z = without_drift(counts.z, drift.z, step) * scale.z

  // Rounding treats both signs alike, so it can come after the turn.
  match turn {
    :by_0 => MagneticMoment(x, y, z)
    :by_90 => MagneticMoment(y, -x, z)
    :by_180 => MagneticMoment(-x, -y, z)
    :by_270 => MagneticMoment(-y, x, z)
  }
}

type TurnedStep = Int where 1 <= it <= 4

// The drift is taken off in whole fifths of a count, so a steady one cancels exactly. In floats,
// its last digits could tip a rounding.
fn without_drift(count: Int, drift: Int, step: TurnedStep) -> F64 {
  F64(5 * i128(count) - step * i128(drift)) / 5.0
}

fn scatter(positions: [MagneticMoment; 4], moment: MagneticMoment) -> F64 {
  (positions.sum(position => (position - moment).intensity().powi(2)) / 3.0).sqrt()
}

pub spec fn is_within_drift_limit(drift: PerAxis<Int>, limit: Int) -> Bool {
  drift.x.abs() <= limit and drift.y.abs() <= limit and drift.z.abs() <= limit
}
