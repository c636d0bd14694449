// What it means for a stencil to be exact, and why the solver's stencils are.
part of stencil

// The polynomial whose first `count` coefficients these are, lowest degree first, at x.
spec fn polynomial_at(coefficients: [Int], count: Int, x: Int) -> Int {
  if count <= 0 { return 0 }
  polynomial_at(coefficients, count - 1, x)
    + (coefficients.get(count - 1) else 0) * power(x, count - 1)
}

// The weighted sum of that polynomial's values at the first `points` points.
spec fn weighted_sum(stencil: Stencil, points: Int, coefficients: [Int], count: Int) -> Int {
  if points <= 0 { return 0 }
  weighted_sum(stencil, points - 1, coefficients, count)
    + value_at(stencil.numerators, points - 1) * polynomial_at(
      coefficients,
      count,
      stencil.first + points - 1,
    )
}

// A stencil gives the true derivative of every polynomial up to its degree. At 0, the m-th
// derivative of a polynomial is m! times its m-th coefficient. Scaling carries this from whole
// coefficients to fractions.
pub proof fn exact_for_every_polynomial(stencil: Stencil, coefficients: [Int]) {
  require coefficients.size == stencil.degree + 1
  claim weighted_sum(stencil, stencil.size(), coefficients, coefficients.size)
    == stencil.denominator.value() * factorial_of(stencil.derivative)
      * coefficients[stencil.derivative]

  exact_term_by_term(stencil, coefficients, coefficients.size)
}

proof fn exact_term_by_term(stencil: Stencil, coefficients: [Int], count: Int) {
  require 0 <= count <= coefficients.size, count <= stencil.degree + 1
  claim weighted_sum(stencil, stencil.size(), coefficients, count)
    == if count > stencil.derivative {
      stencil.denominator.value() * factorial_of(stencil.derivative)
        * coefficients[stencil.derivative]
    } else {
      0
    }

  if count == 0 {
    sum_of_no_terms(stencil, stencil.size(), coefficients)
  } else {
    exact_term_by_term(stencil, coefficients, count - 1)
    last_term_adds_a_moment(stencil, stencil.size(), coefficients, count)
  }
}

proof fn sum_of_no_terms(stencil: Stencil, points: Int, coefficients: [Int]) {
  claim weighted_sum(stencil, points, coefficients, 0) == 0
}

proof fn last_term_adds_a_moment(stencil: Stencil, points: Int, coefficients: [Int], count: Int) {
  require 1 <= count <= coefficients.size
  claim weighted_sum(stencil, points, coefficients, count)
    == weighted_sum(stencil, points, coefficients, count - 1)
      + coefficients[count - 1] * partial_moment(
        stencil.numerators,
        points,
        stencil.first,
        count - 1,
      )

  if points > 0 {
    last_term_adds_a_moment(stencil, points - 1, coefficients, count)
  }
}

spec fn factorial_of(n: Int) -> Int {
  claim result > 0

  if n <= 0 { 1 } else { n * factorial_of(n - 1) }
}

spec fn value_at(weights: [Integer], i: Int) -> Int {
  if 0 <= i < weights.size { weights[i].value() } else { 0 }
}

// What the first `count` weights give for x^k.
spec fn partial_moment(weights: [Integer], count: Int, first: Int, k: Int) -> Int {
  if count <= 0 { return 0 }
  partial_moment(weights, count - 1, first, k)
    + value_at(weights, count - 1) * power(first + count - 1, k)
}

spec fn moment_of(weights: [Integer], first: Int, k: Int) -> Int {
  partial_moment(weights, weights.size, first, k)
}

// That derivative of x^k, at 0.
spec fn true_moment(derivative: Int, k: Int) -> Int {
  if k == derivative { factorial_of(k) } else { 0 }
}

// How far off the stencil is for x^k, times its denominator.
spec fn Stencil.error_for_power(self, k: Int) -> Int {
  moment_of(@numerators, @first, k) - @denominator.value() * true_moment(@derivative, k)
}

proof fn moments_mix(
  a: Int,
  xs: [Integer],
  b: Int,
  ys: [Integer],
  mix: [Integer],
  count: Int,
  first: Int,
  k: Int,
) {
  require every i in 0..count {
    value_at(mix, i) == a * value_at(xs, i) + b * value_at(ys, i)
  }

  claim partial_moment(mix, count, first, k)
    == a * partial_moment(xs, count, first, k) + b * partial_moment(ys, count, first, k)

  if count > 0 { moments_mix(a, xs, b, ys, mix, count - 1, first, k) }
}

// The algebra of one step of the solver, for one moment.
proof fn mending(a: Int, b: Int, denominator: Int, before: Int, added: Int, wanted: Int) {
  require b * added == (denominator * wanted - before) * a
  claim a * before + b * added == denominator * a * wanted
}

// The n-th forward difference of the function x^k, at x.
spec fn difference_of_power(n: Int, x: Int, k: Int) -> Int {
  if n <= 0 { return power(x, k) }
  difference_of_power(n - 1, x + 1, k) - difference_of_power(n - 1, x, k)
}

// The weight that the n-th forward difference gives to its i-th point.
spec fn difference_weight(n: Int, i: Int) -> Int {
  claim 0 <= i <= max(n, 0) or result == 0

  if n <= 0 {
    return if i == 0 { 1 } else { 0 }
  }

  difference_weight(n - 1, i - 1) - difference_weight(n - 1, i)
}

spec fn is_forward_difference(weights: [Integer], n: Int) -> Bool {
  weights.size == n + 1 and every i in 0..=n { value_at(weights, i) == difference_weight(n, i) }
}

// What the first `count` weights of the n-th difference give for x^k, starting at x.
spec fn partial_difference(n: Int, count: Int, x: Int, k: Int) -> Int {
  if count <= 0 { return 0 }
  partial_difference(n, count - 1, x, k) + difference_weight(n, count - 1) * power(x + count - 1, k)
}

proof fn partial_differences_subtract(n: Int, count: Int, x: Int, k: Int) {
  require n >= 1
  claim partial_difference(n, count, x, k)
    == partial_difference(n - 1, count - 1, x + 1, k) - partial_difference(n - 1, count, x, k)

  if count > 0 { partial_differences_subtract(n, count - 1, x, k) }
}

proof fn whole_difference(n: Int, x: Int, k: Int) {
  require n >= 0
  claim partial_difference(n, n + 1, x, k) == difference_of_power(n, x, k)

  if n > 0 {
    partial_differences_subtract(n, n + 1, x, k)
    whole_difference(n - 1, x, k)
    whole_difference(n - 1, x + 1, k)
  }
}

// This links the solver's list of weights to the differences above.
proof fn partial_moment_of_difference(weights: [Integer], n: Int, count: Int, x: Int, k: Int) {
  require is_forward_difference(weights, n), count <= n + 1
  claim partial_moment(weights, count, x, k) == partial_difference(n, count, x, k)

  if count > 0 { partial_moment_of_difference(weights, n, count - 1, x, k) }
}

proof fn moment_of_difference(weights: [Integer], n: Int, x: Int, k: Int) {
  require is_forward_difference(weights, n), 0 <= k <= n
  claim moment_of(weights, x, k) == true_moment(n, k)

  // The list of weights is the n-th difference, whose effect on a low power is known.
  partial_moment_of_difference(weights, n, n + 1, x, k)
  whole_difference(n, x, k)
  difference_of_low_power(n, x, k)
}

// The product rule for differences, applied to x times x^k.
proof fn difference_of_product(n: Int, x: Int, k: Int) {
  require n >= 0, k >= 0
  claim difference_of_power(n, x, k + 1)
    == (x + n) * difference_of_power(n, x, k) + n * difference_of_power(n - 1, x, k)

  if n > 0 {
    difference_of_product(n - 1, x, k)
    difference_of_product(n - 1, x + 1, k)
  }
}

proof fn difference_of_constant(n: Int, x: Int) {
  require n >= 0
  claim difference_of_power(n, x, 0) == if n == 0 { 1 } else { 0 }

  if n > 0 {
    difference_of_constant(n - 1, x)
    difference_of_constant(n - 1, x + 1)
  }
}

// The n-th difference of x^n is n!, and that of a lower power is 0.
proof fn difference_of_low_power(n: Int, x: Int, k: Int) {
  require 0 <= k <= n
  claim difference_of_power(n, x, k) == true_moment(n, k)

  if k == 0 {
    difference_of_constant(n, x)
  } else {
    difference_of_product(n, x, k - 1)
    difference_of_low_power(n, x, k - 1)
    difference_of_low_power(n - 1, x, k - 1)
  }
}
