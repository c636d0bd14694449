import ./helpers { ratio }

type Divisor = Int where 1 <= it <= 1000

test "a fraction is shown in lowest terms, with its sign in front" {
  expect "{ratio(6, -8)}" == "-3/4"
  expect "{ratio(-6, -3)}" == "2"
  expect "{ratio(0, -5)}" == "0"
}

test "arithmetic follows the school rules" (a: i16, b: Divisor, c: i16, d: Divisor) {
  expect ratio(a, b).plus(ratio(c, d)) == ratio(Int(a) * d + Int(c) * b, b * d)
  expect ratio(a, b).times(ratio(c, d)) == ratio(Int(a) * c, b * d)
  expect ratio(a, b).negated() == ratio(a, -b)
  expect ratio(a, b).abs() == ratio(Int(a).abs(), b)
  expect ratio(a, b).inverse() == if a == 0 { none } else { ratio(b, a) }
}

test "fractions outgrow machine integers" {
  tiny = ratio(1, 10.pow(18))
  expect "{tiny.times(tiny).plus(Fraction.whole(1))}" == "1{"0".repeat(35)}1/1{"0".repeat(36)}"
}

// The claims are about values. They leave out lowest terms, which the tables and `==` rely on.
test "every result is in lowest terms" (a: i16, b: Divisor, c: i16, d: Divisor) {
  for value in [ratio(a, -b), ratio(a, b).plus(ratio(c, d)), ratio(a, b).times(ratio(c, d))] {
    above = value.numerator.to_int() else panic("it's small")
    below = value.denominator.to_int() else panic("it's small")
    expect above.gcd(below) == 1
    expect value.is_one() == (above == below)
  }
}
