// The parts of an expression, while it's being read. A sum in parentheses gives its terms one by
// one if it's only added, and stays whole if it's multiplied. Which of those happens isn't known
// until later, so each part is kept in both forms.
import ./linear { Sum }
import ./spelling { SpelledSum }
import ./tally { Tally }

// Two forms with the same value. A sum in parentheses gives all of its terms to `as_terms`, and is
// one term of `grouped`. With no such sum the two would be the same, and `grouped` is none.
pub data Forms<T> { as_terms: T, grouped: T? = none }

pub type Operand = Forms<SpelledSum>

// Operands that are being added up.
pub type Addends = Forms<Tally>

pub fn Forms.as_factor(self) -> read T {
  if @grouped is some(grouped) { grouped } else { @as_terms }
}

pub fn Forms.map<T, U>(self, change: fn(T) -> U) -> Forms<U> {
  Forms {
    as_terms: change(@as_terms),
    grouped: if @grouped is some(grouped) { change(grouped) } else { none },
  }
}

// For a number, a parameter or a derivative, which holds no whole sum.
pub fn plain(take sum: Sum) -> Operand { Operand { as_terms: SpelledSum { sum } } }

pub fn negated(operand: Operand) -> Operand { operand.map(form => form.negated()) }

pub fn times(left: Operand, right: Operand) -> Operand {
  Operand { as_terms: left.as_factor().times(right.as_factor()) }
}

pub fn inverse(operand: Operand) -> Operand { Operand { as_terms: operand.as_factor().inverse() } }

pub fn power(base: Operand, exponent: Int) -> Operand {
  if exponent < 0 { return power(inverse(base), -exponent) }
  Operand { as_terms: base.as_factor().power(exponent) }
}

pub fn start_sum(first: Operand) -> Addends {
  var addends = Addends { as_terms: Tally() }
  add(edit addends, first) catch _ { panic("it's added to nothing") }
  addends
}

pub fn add(edit addends: Addends, operand: Operand) {
  if addends.grouped is none and operand.grouped is not none { addends.grouped = addends.as_terms }
  if edit addends.grouped is some(grouped) { grouped.add(operand.as_factor()) }
  addends.as_terms.add(operand.as_terms)
}

pub fn total(addends: Addends) -> Operand { addends.map(tally => tally.total()) }
