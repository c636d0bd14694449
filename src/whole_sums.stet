// Keeps a sum of numbers and parameters whole, as one factor, wherever it's multiplied, divided,
// divided by or raised to a power. In doubles, multiplying out (w - w0)^2 can lose every digit.
import ./fraction { Fraction }
import ./linear { Factor, Power, Sum, Term }
import ./tally { Tally }
import ./operands { Operand }
import ./spelling { SpelledSum, Spelling, WholeSum }

// The terms of each whole sum that has been read. A factor refers to one by its position here.
pub type KnownSums { by_terms: Set<List<(Factor, Fraction)>> = Set() }

// The spelling of one equation, condition or spacing, with every whole sum that it holds, however
// deep.
pub type WholeSums { pub readonly spelling: Spelling }

// `spacings` has those that the statement is divided by.
pub fn WholeSums.new(statement: Spelling, spacings: [Spelling] = []) -> WholeSums {
  var spelling = Spelling {}
  spelling.add_nested(statement)
  for spacing in spacings { spelling.add_nested(spacing) }
  WholeSums { spelling }
}

// The terms that the writers put between the parentheses.
pub fn WholeSums.inside(self, position: Size) -> read Sum {
  @spelling.whole_sums[position].inside.sum
}

// The parameters in the factor and inside its sums, however deep.
pub fn WholeSums.parameters_in(self, factor: Factor) -> List<Text> {
  var parameters = List<Text>(), pending = factor.powers.map(power => power.base)
  while pending.pop() is some(base) {
    match take base {
      :parameter(name) => parameters.push(name)
      :sum(position) => for term, _ in @inside(position).terms {
        for power in term.factor.powers { pending.push(power.base) }
      }
    }
  }

  parameters
}

// Makes one term of a sum that has no field, unless it's 0. Its factors' sums are already here.
pub fn WholeSums.as_whole(edit self, sum: Sum) -> Sum {
  claim result.terms.size <= 1

  if sum.terms.size <= 1 { return sum }
  for position, whole_sum in @spelling.whole_sums {
    if whole_sum.terms == sum { return Sum.base(:sum(position)) }
  }

  position = (@spelling.whole_sums.keys().max() else 0) + 1
  @spelling.whole_sums[position] = Frozen.of(WholeSum { terms: sum, inside: SpelledSum { sum } })
  Sum.base(:sum(position))
}

// The sum's position, if the term is just a number times a sum.
fn lone_sum(term: Term) -> Size? {
  if term.factor.powers is [Power { base: :sum(position), exponent: 1 }] { position } else { none }
}

// The terms of `grouped` that are just parentheses, and not products. `combined` is the same sum
// with all such parentheses dropped.
fn parentheses_in(grouped: SpelledSum, combined: Sum) -> Map<Term, Frozen<WholeSum>> {
  Map.of_pairs(grouped.sum.terms.filter_map((term, _) => {
    if combined.terms.has(term) {
      none
    } else {
      (term, grouped.spelling.whole_sums[try lone_sum(term)])
    }
  }))
}

fn without_parentheses(grouped: SpelledSum, dropped: Map<Term, Frozen<WholeSum>>) -> SpelledSum {
  var opened = Tally()
  for term, multiple in grouped.sum.terms {
    opened.add(match dropped.get(term) {
      some(whole) => whole.inside.times(SpelledSum { sum: Sum.number(multiple) })
      none => grouped.only(term, multiple)
    })
  }

  opened.total()
}

// Drops the parentheses around each term that cancels altogether, from the outside in.
fn opened(take grouped: SpelledSum, combined: Sum) -> SpelledSum {
  var parentheses = parentheses_in(grouped, combined)
  while not parentheses.is_empty() {
    // A sum may also cancel as a whole with a multiple of it, as s does in `2*s - (s + c) - s`.
    one_deep = without_parentheses(grouped, parentheses).sum
    dropped = parentheses.filter((_, whole) => {
      whole.terms.terms.any((term, _) => not combined.terms.has(term))
        or whole.inside.sum.terms.any((term, _) => {
          lone_sum(term) is not none and combined.terms.has(term) and not one_deep.terms.has(term)
        })
    })

    if dropped.is_empty() { break }
    grouped = without_parentheses(grouped, dropped)

    // These come from inside the dropped ones. Another spelling of their terms may hold those
    // again, so looking them up in `grouped` could go on forever.
    parentheses.retain((term, _) => not dropped.has(term))
    for _, whole in dropped {
      for term, inner in parentheses_in(whole.inside, combined) {
        _ = parentheses.get_or_insert(term, inner)
      }
    }

    parentheses.retain((term, _) => grouped.sum.terms.has(term))
  }

  grouped
}

pub fn KnownSums.new() -> KnownSums { KnownSums {} }

pub fn KnownSums.count(self) -> Size { @by_terms.size }

pub fn KnownSums.keep_first(edit self, count: Size) {
  while @by_terms.size > count { @by_terms.swap_remove(@by_terms.key_at(@by_terms.size - 1)) }
}

// Sums with the same terms, in any order, get the same position.
fn KnownSums.position_of(edit self, terms: Sum) -> Size {
  key = terms.terms
    .map((term, coefficient) => (term.factor, coefficient))
    .sorted_by(((factor, _)) => factor.powers.map(power => (power.base.rank(), power.exponent)))
  @by_terms.add(key)
  @by_terms.position(key) else panic("it was just added")
}

// Makes one operand of what stands between parentheses, or is a parameter's value or a spacing.
pub fn KnownSums.enclose(edit self, take inside: Operand) -> Operand {
  // A sum is only left to be multiplied out if it holds a field.
  claim if succeeds {
    result.as_factor().sum.has_field() or result.as_factor().sum.terms.size <= 1
  }

  if not inside.as_factor().sum.derivatives().is_empty() { return inside }
  (as_terms, terms) = (inside.as_terms, inside.as_terms.sum)
  if terms.terms.size <= 1 { return Operand { as_terms } }
  kept = opened(inside.as_factor(), terms)
  if kept.sum.terms.size <= 1 { return Operand { as_terms, grouped: kept } }
  position = @position_of(terms)
  whole_sums = Map.of_pairs([(position, Frozen.of(WholeSum { terms, inside: kept }))])
  whole = SpelledSum { sum: Sum.base(:sum(position)), spelling: Spelling { whole_sums } }
  Operand { as_terms, grouped: whole }
}
