// Solves for a stencil's weights, and finds its leading error. The spacing is 1 here, and the
// derivative is taken at offset 0.
//
// The k-th *moment* of some weights is what they give for the polynomial x^k.
part proofs/exactness, proofs/symmetry

import big { Integer, power }
import ./fraction { Fraction }

// A number of points, or the order of a derivative or of an accuracy.
pub type Count = Int where 1 <= it <= 1 << 48

// Weights for neighboring points, from the offset `first` on, over one denominator.
pub type Stencil {
  pub readonly derivative: Count,
  pub readonly first: Int,
  pub readonly numerators: List<Integer>,
  pub readonly denominator: Integer,
  pub readonly degree: Size,
}
  claim @denominator.value() > 0 and @derivative <= @degree

  // It's exact for each power up to `degree`. `exact_for_every_polynomial` draws the conclusion.
  claim every k in 0..=@degree {
    moment_of(@numerators, @first, k) == @denominator.value() * true_moment(@derivative, k)
  }

// The stencil gives the derivative that it's for, plus `coefficient` times this higher derivative,
// plus terms of higher order still.
pub data LeadingError { derivative: Size, coefficient: Fraction }

fn factorial(n: Size) -> Integer {
  claim result.value() == factorial_of(n)

  var product = Integer.from_int(1)
  for factor in 0..n { product = product.mul_int(factor + 1) }

  product
}

fn moment(weights: [Integer], first: Int, degree: Size) -> Integer {
  claim result.value() == moment_of(weights, first, degree)

  var total = Integer.from_int(0)
  for i, weight in weights {
    total = total.add(weight.mul(Integer.from_int(first + i).pow(degree)))
  }

  total
}

fn weight_or_zero(weights: [Integer], i: Int) -> Integer {
  claim result.value() == value_at(weights, i)

  if 0 <= i < weights.size { weights[i] } else { Integer.from_int(0) }
}

// Returns a * xs + b * ys, where xs is padded with zeros to the size of ys.
fn mixed(a: Integer, xs: [Integer], b: Integer, ys: [Integer]) -> List<Integer> {
  claim result.size == ys.size
  claim every i in 0..ys.size {
    value_at(result, i) == a.value() * value_at(xs, i) + b.value() * value_at(ys, i)
  }

  List.filled_by(ys.size, i => a.mul(weight_or_zero(xs, i)).add(b.mul(ys[i])))
}

// Goes from one forward difference to the next, as from [-1, 1] to [1, -2, 1].
fn next_difference(difference: [Integer]) -> List<Integer> {
  claim result.size == difference.size + 1
  claim every i in 0..result.size {
    value_at(result, i) == value_at(difference, i - 1) - value_at(difference, i)
  }

  List.filled_by(
    difference.size + 1,
    i => weight_or_zero(difference, i - 1).sub(weight_or_zero(difference, i)),
  )
}

// Returns the one stencil on these points that's exact for every degree below `size`.
//
// It takes in one point at a time, as Newton's interpolation does. The n-th forward difference
// gives 0 for every degree below n, so adding a multiple of it mends degree n and spoils no other.
pub fn Stencil.new(derivative: Count, first: Int, size: Count) -> Stencil {
  require derivative < size
  claim result.derivative == derivative and result.first == first and result.size() == size
  claim result.degree >= size - 1
  claim if size == 1 - 2 * first and derivative % 2 == 0 { result.degree >= size }

  var numerators = List<Integer>(), denominator = Integer.from_int(1)
  var difference: List<Integer> = [Integer.from_int(1)]
  for degree in 0..size {
    invariant numerators.size == degree and denominator.value() > 0
    invariant is_forward_difference(difference, degree)
    invariant every k in 0..degree {
      moment_of(numerators, first, k) == denominator.value() * true_moment(derivative, k)
    }

    difference_moment = factorial(degree)
    wanted = denominator.mul(difference_moment).mul_int(if degree == derivative { 1 } else { 0 })
    multiple = Fraction(wanted.sub(moment(numerators, first, degree)), difference_moment)
    mended = mixed(multiple.denominator, numerators, multiple.numerator, difference)
    prove every k in 0..=degree {
      moment_of(mended, first, k)
        == denominator.value() * multiple.denominator.value() * true_moment(derivative, k)
    } by {
      moments_mix(
        multiple.denominator.value(),
        numerators,
        multiple.numerator.value(),
        difference,
        mended,
        degree + 1,
        first,
        k,
      )
      moment_of_difference(difference, degree, first, k)
      prove partial_moment(numerators, degree + 1, first, k) == moment_of(numerators, first, k)
      mending(
        multiple.denominator.value(),
        multiple.numerator.value(),
        denominator.value(),
        moment_of(numerators, first, k),
        true_moment(degree, k),
        true_moment(derivative, k),
      )
    }

    numerators = mended
    denominator = denominator.mul(multiple.denominator)
    difference = next_difference(difference)
  }

  // A centered stencil for an even derivative gets the next odd degree for free.
  if size == 1 - 2 * first and derivative % 2 == 0 {
    proof next_odd_moment_vanishes(numerators, -first)
    return Stencil { derivative, first, numerators, denominator, degree: size }
  }

  Stencil { derivative, first, numerators, denominator, degree: size - 1 }
}

pub fn Stencil.size(self) -> Size { @numerators.size }

// The weights in lowest terms. The one at index i is for the offset `first + i`.
pub fn Stencil.weights(self) -> List<Fraction> {
  claim result.size == @size()
  claim every i, weight in result {
    weight.is_ratio(@numerators[i].value(), @denominator.value())
  }

  @numerators.map(numerator => Fraction(numerator, @denominator))
}

// Each offset, with its weight.
pub fn Stencil.by_offset(self) -> List<(Int, Fraction)> {
  claim result.size == @size()
  claim every i, pair in result {
    pair.0 == @first + i and pair.1.is_ratio(@numerators[i].value(), @denominator.value())
  }

  weights = @weights()
  List.filled_by(weights.size, i => (@first + i, weights[i]))
}

// By Taylor's theorem, this comes from the first degree for which the stencil isn't exact.
pub fn Stencil.leading_error(self) -> LeadingError {
  claim result.derivative > @degree
  claim every k in 0..result.derivative { @error_for_power(k) == 0 }
  claim result.coefficient.numerator.value() != 0
  claim result.coefficient.is_ratio(
    @error_for_power(result.derivative),
    @denominator.value() * factorial_of(result.derivative),
  )

  var degree: Size = @degree + 1
  while moment(@numerators, @first, degree).is_zero() { degree += 1 }

  excess = moment(@numerators, @first, degree)
  LeadingError {
    derivative: degree,
    coefficient: Fraction(excess, @denominator.mul(factorial(degree))),
  }
}
