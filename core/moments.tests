type Femto = Int where -4_000_000_000_000_000 <= it <= 4_000_000_000_000_000

fn from_whole(femto: [Femto; 3]) -> MagneticMoment {
  from_femto(F64(femto[0]), F64(femto[1]), F64(femto[2]))
}

test "components come back as they were written" {
  moment = MagneticMoment(3e-9, -1.25e-11, 0.0)
  expect Axis.all.map(axis => moment.along(axis)) == [3e-9, -1.25e-11, 0.0]
  expect "{moment}" == "(3e-9, -1.25e-11, 0) A·m²"
}

test "a component is rounded to the nearest 1e-15, and never to -0" {
  expect "{MagneticMoment(1.4e-15, -1.6e-15, -1e-17)}" == "(1e-15, -2e-15, 0) A·m²"
}

test "moments subtract axis by axis" {
  difference = MagneticMoment(3e-9, 2e-9, 1e-9) - MagneticMoment(1e-11, -2e-11, 4e-9)
  expect difference == MagneticMoment(2.99e-9, 2.02e-9, -3e-9)
}

test "a component that's too large or isn't a number is refused" {
  bad = each(4.000001, -4.000001, F64.infinity(), 0.0 / 0.0)
  expect MagneticMoment(bad, 0.0, 0.0) fails OutOfRange {}
  expect MagneticMoment(0.0, bad, 0.0) fails OutOfRange {}
  expect MagneticMoment(0.0, 0.0, bad) fails OutOfRange {}
}

test "a mean can be rounded to a whole moment" {
  mean = MagneticMoment(1e-12, 2e-12, 0.0) / 3
  expect mean.rounded() == MagneticMoment(3.33e-13, 6.67e-13, 0.0)
}

test "rounding leaves a whole moment as it is" (femto: [Femto; 3]) {
  expect from_whole(femto).rounded() == from_whole(femto)
}

test "the holder's moment can be subtracted and added back" (a: [Femto; 3], b: [Femto; 3]) {
  moment = from_whole(a)
  holder = from_whole(b)
  expect (moment - holder) + holder == moment
}

test "a holder adds back for moments of very different sizes, where plain floats fail" {
  sizes = [
    0.0,
    1e-15,
    -3.3e-13,
    1e-11 / 3.0,
    7.1e-9,
    -2e-4 / 7.0,
    0.1,
    3.999999999999999,
    -4.0,
    4.0,
  ]
  var plain_failures = 0
  for a in sizes {
    for b in sizes {
      moment = MagneticMoment(a, b, -a)
      holder = MagneticMoment(b, a, b)
      expect (moment - holder) + holder == moment
      if (a - b) + b != a { plain_failures += 1 }
    }
  }

  expect plain_failures > 0
}

test "a holder adds back for sums, differences and negations" (a: [Femto; 3], b: [Femto; 3]) {
  // Halves keep the results in range.
  first = from_whole([a[0] / 2, a[1] / 2, a[2] / 2])
  second = from_whole([b[0] / 2, b[1] / 2, b[2] / 2])
  holder = from_whole(b)
  for moment in [first + second, first - second, -first] {
    expect (moment - holder) + holder == moment
  }
}

test "a holder adds back exactly to a rounded mean, and all but the last digits of another" {
  mean = MagneticMoment(1e-12, 2e-12, 1e-9) / 3
  holder = MagneticMoment(1e-6, 1e-9, 4e-11)
  expect (mean.rounded() - holder) + holder == mean.rounded()

  error = ((mean - holder) + holder) - mean
  expect Axis.all.all(axis => error.along(axis).abs() <= 1e-21)
}

fn direction_of(moment: MagneticMoment) -> Direction {
  moment.direction() else panic("the moment isn't zero")
}

test "a moment gives its intensity and direction" {
  moment = MagneticMoment(3e-12, -4e-12, 5e-12)
  expect moment.intensity().is_near(7.07107e-12, 5e-18)
  expect direction_of(moment).declination.is_near(306.870, 5e-4)
  expect direction_of(moment).inclination.is_near(45.0, 1e-12)

  downward = MagneticMoment(-1e-12, 0.0, -1e-12)
  expect downward.direction() == Direction { declination: 180.0, inclination: -45.0 }
}

test "a vertical moment has declination 0, whatever the signs of its zeros" {
  up = MagneticMoment(0.0, 0.0, 2e-12)
  expect up.direction() == Direction { declination: 0.0, inclination: 90.0 }
  expect (-up).direction() == Direction { declination: 0.0, inclination: -90.0 }
}

test "an angle is never -0" {
  direction = direction_of(-MagneticMoment(-1e-12, 0.0, 0.0))
  expect "{direction.declination} {direction.inclination}" == "0 0"
}

test "a zero moment has no direction, and nor has one that isn't finite" {
  zero = each(MagneticMoment.zero(), -MagneticMoment.zero())
  expect zero.intensity() == 0.0
  expect zero.direction() is none
  expect (zero / 0).direction() is none
  expect (MagneticMoment(1.0, 2.0, 3.0) / 0).direction() is none
}

test "a declination that would round to 360 is 0" {
  expect direction_of(MagneticMoment(4.0, -1e-15, 0.0)).declination == 0.0
}

test "a mean that's under 1e-15 still has a direction" {
  mean = MagneticMoment(0.0, 1e-15, 0.0) / 4
  expect mean.intensity() == 2.5e-16
  expect mean.direction() == Direction { declination: 90.0, inclination: 0.0 }
}

test "the intensity and direction lead back to the moment" (femto: [Femto; 3]) {
  moment = from_whole(femto)
  if femto == [0, 0, 0] { return }

  Direction { declination, inclination } = direction_of(moment)
  expect 0.0 <= declination < 360.0 and -90.0 <= inclination <= 90.0

  length = moment.intensity()
  horizontal = length * inclination.to_radians().cos()
  tolerance = 1e-14 * length
  expect moment.along(:x).is_near(horizontal * declination.to_radians().cos(), tolerance)
  expect moment.along(:y).is_near(horizontal * declination.to_radians().sin(), tolerance)
  expect moment.along(:z).is_near(length * inclination.to_radians().sin(), tolerance)
}

test "a mean of four is rounded with halves away from zero" {
  zero = MagneticMoment.zero()
  expect mean([from_whole([1, 2, 3]), zero, zero, zero]) == from_whole([0, 1, 1])
  expect mean([zero, from_whole([6, 10, -10]), zero, zero]) == from_whole([2, 3, -3])
  expect "{mean([zero, zero, zero, from_whole([-1, -2, -3])])}" == "(0, -1e-15, -1e-15) A·m²"
}

test "a mean of four is exact where a sum of floats isn't" {
  top = 4_000_000_000_000_000
  most = from_whole([top, -top, top])
  less = from_whole([top - 3, 3 - top, top])
  expect mean([most, most, most, less]) == from_whole([top - 1, 1 - top, top])
}
