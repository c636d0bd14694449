import ./helpers { ratio }

// One step of a calculation, on the result so far.
type Step = add(Atom) | subtract(Atom) | multiply(Atom) | divide(Atom)

table Atom | is_field: Bool | value: Int {
  two      | false          | 2
  a        | false          | 3
  b        | false          | -5
  u        | true           | 7
  v        | true           | 11
}

fn Atom.sum(self) -> Sum {
  if self == :two { return Sum.number(ratio(2, 1)) }
  if not @is_field { return Sum.base(:parameter(@name)) }
  Sum.derivative(Derivative { field: @name, orders: [0] })
}

fn value_of(name: Str) -> Int { (Atom.from_name(name) else panic("it's an atom")).value }

fn evaluated(sum: Sum) -> Fraction {
  var total = ratio(0, 1)
  for term, coefficient in sum.terms {
    var value = coefficient
    if term.derivative is some(derivative) {
      value = value.times(ratio(value_of(derivative.field), 1))
    }

    for power in term.factor.powers {
      :parameter(name) = power.base else panic("nothing here keeps a sum whole")
      base = if power.exponent > 0 { ratio(value_of(name), 1) } else { ratio(1, value_of(name)) }

      for _ in 0..power.exponent.abs() { value = value.times(base) }
    }

    total = total.plus(value)
  }

  total
}

test "multiplying out and combining keep the value" (steps: List<Step>) {
  var sum = Sum {}, value = ratio(0, 1)
  for step in steps {
    match step {
      :add(atom) => {
        sum.add(atom.sum())
        value = value.plus(ratio(atom.value, 1))
      }
      :subtract(atom) => {
        sum.add(atom.sum().negated())
        value = value.plus(ratio(-atom.value, 1))
      }
      :multiply(atom) if atom.is_field and not sum.derivatives().is_empty() => {
        expect sum.times(atom.sum()) fails AlgebraError.not_linear
      }
      :multiply(atom) => {
        sum = sum.times(atom.sum())
        value = value.times(ratio(atom.value, 1))
      }
      :divide(atom) if atom.is_field => {
        expect atom.sum().inverse() fails AlgebraError.over_field
      }
      :divide(atom) => {
        sum = sum.times(atom.sum().inverse())
        value = value.times(ratio(1, atom.value))
      }
    }
  }

  expect evaluated(sum) == value
  expect sum.terms.values().all(coefficient => not coefficient.is_zero())
}

test "like terms meet, whatever the order of their factors" {
  (a, b) = (Atom.a.sum(), Atom.b.sum())
  var sum = a.times(b)
  sum.add(b.times(a).negated())
  expect sum.terms.is_empty()
  expect a.times(a.inverse()) == Sum.number(ratio(1, 1))
}

test "a power is multiplied out" {
  var sum = Atom.a.sum()
  sum.add(Atom.b.sum())
  expect sum.power(5).terms.size == 6 and evaluated(sum.power(5)) == ratio(-32, 1)
  expect Atom.u.sum().power(1) == Atom.u.sum()
  expect Atom.u.sum().power(2) fails AlgebraError.not_linear
  expect Atom.a.sum().power(1 << 40).power(1 << 40) fails AlgebraError.huge_power
}

test "nothing can be divided by an empty sum" {
  expect Sum.zero().inverse() fails AlgebraError.over_zero
}
