// Compares runs, and the single calls that follow them, with a plain model in whole numbers, on an
// instrument that drifts and jumps and a line that misbehaves.

import ../magnetometer {
  Axis, Fault, FluxJump, LineError, MagneticMoment, Magnetometer, NotZeroed, PerAxis, Run, RunStep,
  Scale, Serial, Settings, TooMuchDrift,
}

with magnetometer

const jump_limit = 1000

// The x, y and z axes, in counts or in fA·m².
type Triple = [Int; 3]

type Shift = Int where -1000 <= it <= 1000
type FemtoPerCount = Int where -5000 <= it <= 5000 and it != 0
type Retries = Int where 0 <= it <= 3
type DriftLimit = Int where 0 <= it <= 5000
type Readings = Int where 1 <= it <= 5 and it % 2 == 1
type Offset = Int where -300 <= it <= 300
type Trouble = lost | late | garbled
type Troubles = List<Trouble> where it.size <= 3

// What becomes of one reading's first replies, and how far off its good one is.
data Attempts { troubles: Troubles = [], offset: [Offset; 3] = [0; 3] }

type Call = read | measure_holder | zero

// A call that's made after the flux has moved.
data Single { call: Call, shift: [Shift; 3], is_lost: Bool }

type Singles = List<Single> where it.size <= 3

data Plan {
  is_holder_run: Bool,
  // How far the flux moves as each step is loaded, and what befalls that step's first readings.
  shifts: [[Shift; 3]; 6],
  attempts: List<(RunStep, List<Attempts>)>,
  jump: (RunStep, Axis)?,
  retries: Retries,
  readings: Readings,
  drift_limit: DriftLimit,
  afterwards: Singles = [],
}

type Plans = List<Plan> where it.size <= 4

fn Plan.shift(self, step: RunStep, axis: Axis) -> Int {
  if @jump == (step, axis) { jump_limit + 1 } else { @shifts[Int(step)][Int(axis)] }
}

fn Plan.attempts_at(self, step: RunStep, reading: Int) -> Attempts {
  (_, attempts) = @attempts.first_where(((at, _)) => at == step) else return Attempts {}
  attempts.get(reading) else Attempts {}
}

fn Plan.faults_at(self, step: RunStep) -> List<Fault> {
  var faults = List<Fault>()
  for reading in 0..@readings {
    attempts = @attempts_at(step, reading)
    for trouble in attempts.troubles {
      faults.push(match trouble {
        :lost => Fault.lost
        :late => Fault.late
        :garbled => Fault.garbled(5, 0x10)
      })
    }

    [x, y, z] = attempts.offset
    faults.push(:off_by(x, y, z))
  }

  faults
}

// This leaves out any fault after the run's last request, which would spoil the next run.
fn Plan.load(self, step: RunStep, last_request: Int = Int.max_value()) {
  for axis in Axis.all { Serial.shift_flux(axis, @shift(step, axis)) }
  faults = @faults_at(step)
  for fault in faults[..min(faults.size, last_request - Serial.write.calls.size)] {
    Serial.spoil_reply(fault)
  }
}

type Outcome = line_failed(LineError) | jumped | drifted(Triple) | measured(List<Triple>, Triple)

data Model {
  scale: Triple,
  requests: Int = 0,
  loadings: Int = 0,
  is_reply_overdue: Bool = false,
  flux: Triple = [0; 3],
  // What the instrument showed at the zero, in its last good reply and at a run's last step.
  zero: Triple? = none,
  last_shown: Triple = [0; 3],
  last_step: Triple? = none,
  has_jumped: Bool = false,
}

fn Model.zero_at(edit self, shown: Triple) {
  @zero = shown
  @last_shown = shown
  @last_step = none
  @has_jumped = false
}

fn Model.see(edit self, shown: Triple) {
  if is_leap(@last_shown, shown) { @has_jumped = true }
  @last_shown = shown
}

fn Model.judge_by_last_step(edit self, shown: Triple) {
  if @last_step is some(step) and is_leap(step, shown) { @has_jumped = true }
}

// Sends one reading's requests, and returns the last error if none of them is answered.
fn Model.ask(edit self, troubles: [Trouble], retries: Int) -> LineError? {
  for attempt, trouble in troubles {
    @requests += 1
    is_silent = trouble != :garbled and not @is_reply_overdue
    @is_reply_overdue = trouble == :late
    if attempt == retries {
      return if is_silent { :no_reply } else { :bad_reply }
    }
  }

  @requests += 1
  @is_reply_overdue = false
  none
}

fn Model.run(edit self, plan: Plan) -> Outcome {
  var middles = List<Triple>()
  for step in RunStep.all {
    @loadings += 1
    for at, axis in Axis.all { @flux[at] += plan.shift(step, axis) }

    var replies = List<Triple>()
    for reading in 0..plan.readings {
      attempts = plan.attempts_at(step, reading)
      if @ask(attempts.troubles, plan.retries) is some(error) { return :line_failed(error) }
      shown = triple(at => @flux[at] + attempts.offset[at])
      if step is :empty_before and reading == 0 { @zero_at(shown) } else { @see(shown) }
      if @has_jumped { return :jumped }
      replies.push(shown)
    }

    voted = triple(at => middle(replies.map(reply => reply[at])))
    if step is :empty_before { @zero = voted }
    if plan.readings >= 3 {
      @judge_by_last_step(voted)
      @last_step = voted
      if @has_jumped { return :jumped }
    }

    middles.push(voted)
  }

  counts = middles.map(shown => triple(at => shown[at] - middles[0][at]))
  drift = counts[5]
  if drift.any(count => count.abs() > plan.drift_limit) { return :drifted(drift) }

  var positions = List<Triple>()
  for k in 1..=4 {
    var femto: Triple = [0; 3]
    for at in 0..3 {
      femto[at] = nearest((5 * counts[k][at] - k * drift[at]) * @scale[at], 5)
    }

    // Turning on to a whole circle is the same as turning back.
    for _ in k - 1..4 { femto = [-femto[1], femto[0], femto[2]] }
    positions.push(femto)
  }

  :measured(positions, drift)
}

fn is_leap(from: Triple, to: Triple) -> Bool {
  [0, 1, 2].any(at => (to[at] - from[at]).abs() > jump_limit)
}

fn triple(along: fn(Int) -> Int) -> Triple { [along(0), along(1), along(2)] }

// Drops the highest and the lowest until one is left.
fn middle(take values: List<Int>) -> Int {
  while values.size > 1 {
    _ = values.remove(values.find_max_by(value => value) else panic("there are three or more"))
    _ = values.remove(values.find_min_by(value => value) else panic("there are two or more"))
  }

  values[0]
}

fn nearest(numerator: Int, denominator: Int) -> Int {
  numerator.mul_div(1, denominator, :half_up) else panic("the denominator isn't zero")
}

fn moment_of(femto: [Int]) -> MagneticMoment {
  MagneticMoment(F64(femto[0]) / 1e15, F64(femto[1]) / 1e15, F64(femto[2]) / 1e15)
}

fn per_axis(counts: Triple) -> PerAxis<Int> { PerAxis { x: counts[0], y: counts[1], z: counts[2] } }

fn carry_out(edit driver: Magnetometer, plan: Plan, last_request: Int, edit loadings: Int) -> Run {
  plan.start(edit driver, step => {
    loadings += 1
    plan.load(step, last_request)
  })
}

fn Plan.start(self, edit driver: Magnetometer, load: fn(RunStep)) -> Run {
  if @is_holder_run {
    return driver.holder_run(load, @drift_limit, @retries, @readings)
  }

  driver.run(load, @drift_limit, @retries, @readings)
}

// Makes one single call of both the driver and the model, and compares them.
fn compare(
  edit driver: Magnetometer,
  edit model: Model,
  edit holder: MagneticMoment,
  single: Single,
) {
  for at, axis in Axis.all {
    Serial.shift_flux(axis, single.shift[at])
    model.flux[at] += single.shift[at]
  }

  if model.zero is none and single.call is not :zero {
    expect make(edit driver, single.call) fails NotZeroed {}
    return
  }

  troubles: List<Trouble> = if single.is_lost { [:lost] } else { [] }
  if model.ask(troubles, retries: 0) is some(error) {
    Serial.spoil_reply(:lost)
    expect make(edit driver, single.call) fails LineError(actual) and actual == error
    return
  }

  shown = model.flux
  if single.call is :zero { model.zero_at(shown) }
  model.see(shown)
  model.judge_by_last_step(shown)
  model.last_step = none
  if model.has_jumped {
    expect make(edit driver, single.call) fails FluxJump {}
    return
  }

  zero = model.zero else panic("it has been zeroed")
  raw = moment_of(triple(at => (shown[at] - zero[at]) * model.scale[at]))
  expect make(edit driver, single.call)
    == if single.call is :read { some(raw - holder) } else { none }
  if single.call is :measure_holder { holder = raw }
}

// Only a reading has a moment.
fn make(edit driver: Magnetometer, call: Call) -> MagneticMoment? {
  match call {
    :read => return driver.read().moment()
    :measure_holder => driver.measure_holder()
    :zero => driver.zero()
  }

  none
}

test "runs agree with the model" (scale: [FemtoPerCount; 3], plans: Plans) {
  [x, y, z] = scale
  var driver = Magnetometer(Settings {
    scale: PerAxis<Scale> { x: F64(x) / 1e15, y: F64(y) / 1e15, z: F64(z) / 1e15 },
    jump_limit,
  })

  var model = Model { scale: [x, y, z] }, holder = MagneticMoment.zero(), loadings = 0

  for plan in plans {
    match model.run(plan) {
      :line_failed(error) => {
        expect carry_out(edit driver, plan, model.requests, edit loadings) fails LineError(actual)
          and actual == error
      }
      :jumped => {
        expect carry_out(edit driver, plan, model.requests, edit loadings) fails FluxJump {}
      }
      :drifted(drift) => {
        expect carry_out(edit driver, plan, model.requests, edit loadings) fails TooMuchDrift(
          actual
        ) and actual.drift == per_axis(drift)
      }
      :measured(positions, drift) => {
        run = carry_out(edit driver, plan, model.requests, edit loadings)
        mean = [0, 1, 2].map(at => nearest(positions.sum(position => position[at]), 4))
        taken_off = if plan.is_holder_run { MagneticMoment.zero() } else { holder }
        expect run.raw == moment_of(mean) and run.holder == taken_off
        expect run.moment == run.raw - taken_off and run.moment + taken_off == run.raw
        expect run.positions[..] == positions.map(position => moment_of(position) - taken_off)
        expect run.drift == per_axis(drift)

        squares = positions.sum(position => [0, 1, 2].sum(at => (position[at] - mean[at]).pow(2)))
        scatter = (F64(squares) / 3.0).sqrt() / 1e15
        expect run.scatter.is_near(scatter, 1e-14 * scatter)
        if plan.is_holder_run { holder = run.raw }
      }
    }

    expect driver.holder == holder
    for single in plan.afterwards {
      compare(edit driver, edit model, edit holder, single)
      expect driver.holder == holder
    }

    expect loadings == model.loadings and Serial.write.calls.size == model.requests
  }
}

type Weight = Int where 1 <= it <= 1_000_000

test "steady drift changes nothing but the drift, on any scale" (
  weights: [Weight; 3],
  shifts: [[Shift; 3]; 6],
  steady: [Shift; 3],
  readings: Readings,
) {
  // Halves of 1e-15 make ties for the rounding, and the others have digits to lose.
  scale = PerAxis<Scale> {
    x: F64(weights[0] + 2) * 0.5e-15,
    y: -1e-8 / F64(weights[1]),
    z: 1e-4 / F64(weights[2]),
  }

  var driver = Magnetometer(Settings { scale, jump_limit: 2 * jump_limit })
  driver.set_holder(MagneticMoment(4e-11, -1.2e-11, 7e-12))
  plan = Plan {
    is_holder_run: false,
    shifts,
    attempts: [],
    jump: none,
    retries: 0,
    readings,
    drift_limit: 0,
  }

  still = driver.run(step => plan.load(step), drift_limit: 10_000, readings: readings)
  drifting = driver.run(
    step => {
      plan.load(step)
      for at, axis in Axis.all { Serial.shift_flux(axis, steady[at]) }
    },
    drift_limit: 10_000,
    readings: readings,
  )

  expect drifting.moment == still.moment and drifting.positions == still.positions
  expect drifting.scatter == still.scatter
  expect drifting.drift.x == still.drift.x + 5 * steady[0]
}
