// Solves for a stencil's weights, and finds its leading error. The spacing is 1 here, and the
// derivative is taken at offset 0.
//
// The k-th *moment* of some weights is what they give for the polynomial x^k.
import big { Integer }
import ./fraction { Fraction }

// A number of points, or the order of a derivative or of an accuracy.
pub type Count = Int where 1 <= it <= 1 << 48

// Weights for neighboring points, from the offset `first` on, over one denominator.
pub type Stencil {
  pub readonly derivative: Count,
  pub readonly first: Int,
  pub readonly numerators: List<Integer>,
  pub readonly denominator: Integer,
}

// The stencil gives the derivative that it's for, plus `coefficient` times this higher derivative,
// plus terms of higher order still.
pub data LeadingError { derivative: Size, coefficient: Fraction }

fn factorial(n: Size) -> Integer {
  var product = Integer.from_int(1)
  for factor in 0..n { product = product.mul_int(factor + 1) }
  product
}

fn moment(weights: [Integer], first: Int, degree: Size) -> Integer {
  var total = Integer.from_int(0)
  for i, weight in weights {
    total = total.add(weight.mul(Integer.from_int(first + i).pow(degree)))
  }

  total
}

fn weight_or_zero(weights: [Integer], i: Int) -> Integer {
  if 0 <= i < weights.size { weights[i] } else { Integer.from_int(0) }
}

// Goes from one forward difference to the next, as from [-1, 1] to [1, -2, 1].
fn next_difference(difference: [Integer]) -> List<Integer> {
  List.filled_by(
    difference.size + 1,
    i => weight_or_zero(difference, i - 1).sub(weight_or_zero(difference, i)),
  )
}

// Returns the one stencil on these points that's exact for every degree below `size`.
//
// It takes in one point at a time, as Newton's interpolation does. The n-th forward difference
// gives 0 for every degree below n, so adding a multiple of it mends degree n and spoils no other.
pub fn Stencil.new(derivative: Count, first: Int, size: Count) -> Stencil {
  require derivative < size

  var numerators = List<Integer>(), denominator = Integer.from_int(1)
  var difference: List<Integer> = [Integer.from_int(1)]
  for degree in 0..size {
    difference_moment = factorial(degree)
    wanted = denominator.mul(difference_moment).mul_int(if degree == derivative { 1 } else { 0 })
    multiple = Fraction(wanted.sub(moment(numerators, first, degree)), difference_moment)
    numerators = List.filled_by(degree + 1, i => {
      kept = weight_or_zero(numerators, i).mul(multiple.denominator)
      kept.add(difference[i].mul(multiple.numerator))
    })

    denominator = denominator.mul(multiple.denominator)
    difference = next_difference(difference)
  }

  Stencil { derivative, first, numerators, denominator }
}

pub fn Stencil.size(self) -> Size { @numerators.size }

// The weights in lowest terms. The one at index i is for the offset `first + i`.
pub fn Stencil.weights(self) -> List<Fraction> {
  @numerators.map(numerator => Fraction(numerator, @denominator))
}

// By Taylor's theorem, this comes from the first degree for which the stencil isn't exact.
pub fn Stencil.leading_error(self) -> LeadingError {
  var degree: Size = @size()
  while moment(@numerators, @first, degree).is_zero() { degree += 1 }
  excess = moment(@numerators, @first, degree)
  LeadingError {
    derivative: degree,
    coefficient: Fraction(excess, @denominator.mul(factorial(degree))),
  }
}
