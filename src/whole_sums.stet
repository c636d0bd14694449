// Keeps a sum of numbers and parameters whole, as one factor, wherever it's multiplied, divided,
// divided by or raised to a power. In doubles, multiplying out (w - w0)^2 can lose every digit.
import ./fraction { Fraction }
import ./linear { Factor, Power, Sum, Term }
import ./tally { Tally }

// A part of an expression, in two forms that have the same value. A sum in parentheses gives all of
// its terms to `as_terms`, which is for adding, and is one term of `grouped`, which is for
// multiplying. With no such sum the two would be the same, and `grouped` is none.
pub type Operand { pub readonly as_terms: Sum, grouped: Sum? = none }

// Operands that are being added up, in the same two forms.
pub type Addends { as_terms: Tally = Tally(), grouped: Tally? = none }

// `terms` says which sum it is. `written` has their value, in the order that it's worked out, and
// with the inner parentheses that it keeps.
data WholeSum { terms: Sum, written: Sum }

// A problem's whole sums, each listed once. A factor refers to one by its position.
pub type WholeSums {
  sums: List<WholeSum> = [],
  by_terms: Map<List<(Factor, Fraction)>, Size> = Map(),
}

pub fn Operand.new(take sum: Sum) -> Operand { Operand { as_terms: sum } }

pub fn Operand.as_factor(self) -> read Sum {
  if @grouped is some(grouped) { grouped } else { @as_terms }
}

pub fn Operand.negated(self) -> Operand {
  Operand { as_terms: @as_terms.negated(), grouped: @grouped?.negated() }
}

pub fn Operand.times(self, other: Operand) -> Operand {
  Operand(@as_factor().times(other.as_factor()))
}

pub fn Operand.inverse(self) -> Operand { Operand(@as_factor().inverse()) }

pub fn Operand.power(self, exponent: Size) -> Operand { Operand(@as_factor().power(exponent)) }

// The terms with no field.
fn Operand.sources(self) -> Operand {
  Operand {
    as_terms: @as_terms.terms_where(term => term.derivative is none),
    grouped: @grouped?.terms_where(term => term.derivative is none),
  }
}

pub fn Addends.new(first: Operand) -> Addends {
  var addends = Addends {}
  addends.add(first) catch _ { panic("it's added to nothing") }
  addends
}

pub fn Addends.add(edit self, other: Operand) {
  if @grouped is none and other.grouped is not none { @grouped = @as_terms }
  if edit @grouped is some(grouped) { grouped.add(other.as_factor()) }
  @as_terms.add(other.as_terms)
}

pub fn Addends.total(self) -> Operand {
  Operand { as_terms: @as_terms.sum(), grouped: @grouped?.sum() }
}

fn Addends.as_factor(self) -> read Tally {
  if @grouped is some(grouped) { grouped } else { @as_terms }
}

// Takes from both sides of a condition the terms that cancel between them.
fn cancel_between(edit left: Addends, edit right: Addends) {
  (on_left, on_right) = (left.as_terms.sum(), right.as_terms.sum())
  same = on_left.terms_where(term => on_left.terms.get(term) == on_right.terms.get(term))
  left.add(Operand(same.negated()))
  right.add(Operand(same.negated()))

  // Like terms may differ in all, and still hold a pair that cancels, as in `T + 1 = 1 + w + 2`.
  for (term, coefficient) in left.as_factor().shared_with(right.as_factor()) {
    is_parenthesis = not (on_left.terms.has(term) and on_right.terms.has(term))
    if is_parenthesis or same.terms.has(term) { continue }
    opposite = Operand(Sum.of(term, coefficient.negated()))
    left.add(opposite)
    right.add(opposite)
  }
}

pub fn WholeSums.new() -> WholeSums { WholeSums {} }

// The terms that the writers put between the parentheses.
pub fn WholeSums.written(self, position: Size) -> read Sum { @sums[position].written }

// The factor's powers, and those inside its sums, however deep.
pub fn WholeSums.powers_within(self, factor: Factor) -> List<Power> {
  var powers = copy factor.powers, next = 0
  while next < powers.size {
    if powers[next].base is :sum(position) {
      for term, _ in @written(position).terms { powers.extend(term.factor.powers) }
    }

    next += 1
  }

  powers
}

// The sum's position, if the term is just a number times a sum.
fn lone_sum(term: Term) -> Size? {
  if term.factor.powers is [Power { base: :sum(position), exponent: 1 }] { position } else { none }
}

// The terms of `grouped` that are just parentheses, and not products. `combined` is the same sum
// with all such parentheses dropped.
fn parentheses_in(grouped: Sum, combined: Sum) -> Map<Term, Size> {
  Map.of_pairs(grouped.terms.filter_map((term, _) => {
    if combined.terms.has(term) { none } else { (term, try lone_sum(term)) }
  }))
}

fn WholeSums.without_parentheses(self, grouped: Sum, dropped: Map<Term, Size>) -> Sum {
  var opened = Tally()
  for term, multiple in grouped.terms {
    opened.add(match dropped.get(term) {
      some(position) => @written(position).times(Sum.number(multiple))
      none => Sum.of(term, multiple)
    })
  }

  opened.sum()
}

// Drops the parentheses around each term that cancels altogether, from the outside in.
fn WholeSums.opened(self, take grouped: Sum, combined: Sum) -> Sum {
  loop {
    parentheses = parentheses_in(grouped, combined)
    if parentheses.is_empty() { return grouped }

    // A sum may also cancel as a whole with a multiple of it, as s does in `2*s - (s + c) - s`.
    one_deep = @without_parentheses(grouped, parentheses)
    dropped = parentheses.filter((_, position) => {
      @sums[position].terms.terms.any((term, _) => not combined.terms.has(term))
        or @written(position).terms.any((term, _) => {
          lone_sum(term) is not none and combined.terms.has(term) and not one_deep.terms.has(term)
        })
    })

    if dropped.is_empty() { return grouped }
    grouped = @without_parentheses(grouped, dropped)
  }
}

// Sums with the same terms, in any order, get the same position, and are written as the first was.
fn WholeSums.position_of(edit self, take sum: WholeSum) -> Size {
  key = sum.terms.terms
    .map((term, coefficient) => (term.factor, coefficient))
    .sorted_by(((factor, _)) => factor.powers.map(power => (power.base.rank(), power.exponent)))
  position = @by_terms.get_or_insert(key, @sums.size)
  if position == @sums.size { @sums.push(sum) }
  position
}

// Makes one operand of what stands between parentheses, or is a parameter's value or a spacing.
pub fn WholeSums.enclose(edit self, take inside: Operand) -> Operand {
  // A sum is only left to be multiplied out if it holds a field.
  claim if succeeds {
    result.as_factor().has_field() or result.as_factor().terms.size <= 1
  }

  if not inside.as_factor().derivatives().is_empty() { return inside }
  terms = inside.as_terms
  if terms.terms.size <= 1 { return Operand(terms) }
  written = @opened(inside.as_factor(), terms)
  if written.terms.size <= 1 { return Operand { as_terms: terms, grouped: written } }
  Operand { as_terms: terms, grouped: Sum.base(:sum(@position_of(WholeSum { terms, written }))) }
}

// The right side minus the left, where all the terms with no field make one term. Each side's that
// don't cancel are added up first, as they were written.
pub fn WholeSums.balance(edit self, take left: Addends, take right: Addends) -> Sum {
  cancel_between(edit left, edit right)
  (on_left, on_right) = (left.total(), right.total())
  var sources = Addends(@enclose(on_right.sources()))
  sources.add(@enclose(on_left.sources()).negated())
  var balance = Tally()
  balance.add(on_right.as_terms.terms_where(term => term.derivative is not none))
  balance.add(on_left.as_terms.terms_where(term => term.derivative is not none).negated())
  balance.add(@enclose(sources.total()).as_factor())
  balance.sum()
}
