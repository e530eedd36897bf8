// Scripts that load the simulated chamber for a run.

import ../magnetometer { Fault, MagneticMoment, RunStep, Serial }
import ./helpers { pico, spoil, weak_specimen }

with magnetometer

// Loads the chamber so that steps 1 to 5 have these counts, and keeps the steps that it's asked
// for.
pub data CountsScript { counts: [[Int; 3]; 5], asked: List<RunStep> = [] }

pub fn CountsScript.load(edit self, step: RunStep) {
  @asked.push(step)
  if step is :empty_before { return Serial.empty() }
  [x, y, z] = @counts[Int(step) - 1]
  Serial.insert(pico(F64(x), F64(y), F64(z)))
}

// The strong specimen on its holder, with a drift of (5, -3, 0) at each step.
pub fn drifting() -> CountsScript {
  CountsScript {
    counts: [
      [3045, -2003, 990],
      [2010, 3034, 990],
      [-3025, 1991, 990],
      [-1980, -3052, 990],
      [25, -15, 0],
    ],
  }
}

pub fn ending_at(drift: [Int; 3]) -> CountsScript {
  CountsScript { counts: [[0; 3], [0; 3], [0; 3], [0; 3], drift] }
}

// Loads a moment at each turn, and spoils the first replies of one step.
pub data TurningScript {
  step: RunStep = :empty_before,
  faults: List<Fault> = [],
  moment: MagneticMoment = weak_specimen(),
  x_drift: Int = 0,
  loadings: Int = 0,
}

pub fn TurningScript.load(edit self, step: RunStep) {
  @loadings += 1
  if step.turn is some(turn) { Serial.insert(@moment, turn) } else { Serial.empty() }
  Serial.shift_flux(:x, @x_drift)
  if step == @step { spoil(@faults) }
}
