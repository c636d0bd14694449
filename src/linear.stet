// Sums that are linear in the fields, with like terms combined.
import ./fraction { Fraction, Ratio }

// The most that a number may have in its numerator, and in its denominator.
pub const max_digits = 100_000

pub table AlgebraError | message: Str {
  not_linear           | "this isn't linear: it multiplies a field by a field"
  over_field           | "this isn't linear: it divides by a field"
  over_zero            | "this divides by zero"
  huge_power           | "this power is too large"
  huge_number          | "this number is too large: it works out to over 100,000 digits"
}

// The lowest Int is left out, so that every exponent can be negated.
pub type Exponent = Int where it > Int.min_value()

// A sum of numbers and parameters that's kept whole is known by its position in `WholeSums`.
pub type Base = parameter(Text) | sum(Size)

pub data Power { base: Base, exponent: Exponent }

// A product of parameters and whole sums, such as (a + b) / dx^2. The powers are in order of their
// ranks and none has the exponent 0, so `==` finds like terms.
pub type Factor { pub readonly powers: List<Power> = [] }

// `orders` has one entry for each axis. If all are 0, this is the field itself.
pub data Derivative { field: Text, orders: List<Size> }

// A term with no derivative is a source, which no field affects.
pub data Term { factor: Factor, derivative: Derivative? }

pub type Sum { pub readonly terms: Map<Term, Fraction> = Map() }
  claim every _, coefficient in @terms { coefficient.numerator.value() != 0 }

  // No arithmetic on sums ever starts from a huge number, so each step of it is quick.
  claim every _, coefficient in @terms { coefficient.is_within_digits(max_digits) }

// A term that isn't there has the coefficient 0.
pub spec fn Sum.coefficient(self, term: Term) -> Ratio {
  if @terms.get(term) is some(found) { found.ratio() } else { Ratio { above: 0, below: 1 } }
}

pub spec fn Sum.has_field(self) -> Bool {
  any term, _ in @terms { term.derivative is not none }
}

pub fn Sum.zero() -> Sum { Sum {} }

// Parameters come first, by name, and then sums.
pub fn Base.rank(self) -> (Int, Text) {
  match self {
    :parameter(name) => (-1, name)
    :sum(position) => (position, "")
  }
}

pub fn Factor.one() -> Factor { Factor {} }

pub fn Factor.times(self, other: Factor) -> Factor {
  var powers = copy @powers
  for power in other.powers {
    if edit powers.first_where(mine => mine.base == power.base) is some(same) {
      total = same.exponent.checked_add(power.exponent) else fail AlgebraError.huge_power
      same.exponent = Exponent.of(total) else fail AlgebraError.huge_power
    } else {
      powers.push(power)
    }
  }

  Factor {
    powers: powers.filter(power => power.exponent != 0).sorted_by(power => power.base.rank()),
  }
}

fn Factor.inverse(self) -> Factor {
  var powers = copy @powers
  for edit power in powers { power.exponent = -power.exponent }
  Factor { powers }
}

// Whether adding this to the term's coefficient would give a number with too many digits.
spec fn Sum.overflows(self, term: Term, coefficient: Fraction) -> Bool {
  total = if @terms.get(term) is some(before) { before.plus(coefficient) } else { coefficient }
  not total.is_within_digits(max_digits)
}

fn Sum.add_term(edit self, term: Term, coefficient: Fraction) {
  claim fails == (old self).overflows(term, coefficient)
  claim if succeeds {
    @coefficient(term).equals((old self).coefficient(term).plus(coefficient.ratio()))
  }

  claim every other: Term {
    other == term or @terms.get(other) == (old @terms).get(other)
  }

  total = if @terms.get(term) is some(before) { before.plus(coefficient) } else { coefficient }
  if not total.fits_digits(max_digits) { fail AlgebraError.huge_number }
  if total.is_zero() { _ = @terms.swap_remove(term) } else { @terms[term] = total }
}

pub fn Sum.of(term: Term, coefficient: Fraction) -> Sum {
  var sum = Sum {}
  sum.add_term(term, coefficient)
  sum
}

pub fn Sum.number(value: Fraction) -> Sum {
  Sum.of(Term { factor: Factor.one(), derivative: none }, value)
}

fn Sum.once(term: Term) -> Sum {
  Sum.of(term, Fraction.whole(1)) catch _ { panic("1 has one digit") }
}

pub fn Sum.base(base: Base) -> Sum {
  factor = Factor { powers: [Power { base, exponent: 1 }] }
  Sum.once(Term { factor, derivative: none })
}

pub fn Sum.derivative(derivative: Derivative) -> Sum {
  Sum.once(Term { factor: Factor.one(), derivative })
}

pub fn Sum.derivatives(self) -> List<Derivative> {
  @terms.keys().filter_map(term => term.derivative)
}

pub fn Sum.terms_where(self, keeps: fn(Term) -> Bool) -> Sum {
  var terms = copy @terms
  terms.retain((term, _) => keeps(term))
  Sum { terms }
}

pub fn Sum.sorted_by(self, place: fn(Term) -> Size) -> Sum {
  claim every term: Term { result.terms.get(term) == @terms.get(term) }

  var sum = Sum {}
  for term in @terms.keys().sorted_by(place) { sum.terms[term] = @terms[term] }
  sum
}

// The factor and the coefficient, if the sum is one term with no field.
pub fn Sum.as_product(self) -> (Factor, Fraction)? {
  [only] = @terms.entry_list() else return none
  if only.key.derivative is none { (only.key.factor, only.value) } else { none }
}

// A term that cancels leaves the others in any order. A `Tally` keeps it.
pub fn Sum.add(edit self, other: Sum) {
  // Like terms add up, and no other coefficient changes.
  claim if succeeds {
    every term: Term {
      @coefficient(term).equals((old self).coefficient(term).plus(other.coefficient(term)))
    }
  }

  claim if fails {
    any term, coefficient in other.terms { (old self).overflows(term, coefficient) }
  }

  for term, coefficient in other.terms {
    invariant every each: Term {
      if _rest.has(each) {
        @terms.get(each) == (old @terms).get(each)
      } else {
        @coefficient(each).equals((old self).coefficient(each).plus(other.coefficient(each)))
      }
    }

    @add_term(term, coefficient)
  }
}

pub fn Sum.negated(self) -> Sum {
  claim every term: Term {
    result.coefficient(term).equals(@coefficient(term).negated())
  }

  var sum = Sum {}
  for term, coefficient in @terms {
    invariant every each: Term {
      if _rest.has(each) {
        not sum.terms.has(each)
      } else {
        sum.coefficient(each).equals(@coefficient(each).negated())
      }
    }

    sum.terms[term] = coefficient.negated()
  }

  sum
}

pub fn Sum.times(self, other: Sum) -> Sum {
  // A product of fields is always refused, and no other is called nonlinear.
  claim if @has_field() and other.has_field() { fails }
  claim if fails AlgebraError.not_linear { @has_field() and other.has_field() }

  var product = Sum {}
  for left, left_coefficient in @terms {
    for right, right_coefficient in other.terms {
      if left.derivative is not none and right.derivative is not none {
        fail AlgebraError.not_linear
      }

      derivative = left.derivative else right.derivative
      term = Term { factor: left.factor.times(right.factor), derivative }
      product.add_term(term, left_coefficient.times(right_coefficient))
    }
  }

  product
}

pub fn Sum.inverse(self) -> Sum {
  claim if @has_field() or @terms.size != 1 { fails } else { succeeds }

  if @terms.is_empty() { fail AlgebraError.over_zero }
  if not @derivatives().is_empty() { fail AlgebraError.over_field }
  (factor, coefficient) = @as_product() else panic("a sum of parameters is made whole first")
  inverse = coefficient.inverse() else panic("no term's coefficient is zero")
  Sum.of(Term { factor: factor.inverse(), derivative: none }, inverse) catch _ {
    panic("an inverse has the same digits")
  }
}

pub fn Sum.power(self, exponent: Size) -> Sum {
  if exponent == 0 { return Sum.number(Fraction.whole(1)) }
  half = @power(exponent / 2)
  square = half.times(half)
  if exponent % 2 == 0 { square } else { square.times(self) }
}
