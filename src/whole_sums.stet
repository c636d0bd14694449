// Keeps a sum of numbers and parameters whole, as one factor, wherever it's multiplied, divided,
// divided by or raised to a power. In doubles, multiplying out (w - w0)^2 can lose every digit.
//
// A factor refers to a whole sum by a position, and two things give those out. `KnownSums` does
// while a statement is read. Then the statement gets its own `WholeSums`, and a condition's weight,
// which needs the stencils, takes a position that's free there. Another statement may use the same
// one, but they can't clash: a `WholeSums` takes in no more spellings once it's made, and the
// factors of two statements never meet.
import ./fraction { Fraction }
import ./linear { Factor, Sum }
import ./operands { Operand }
import ./parentheses { open_where_cancelled }
import ./spelling { SpelledSum, Spelling, WholeSum }

// The terms of each whole sum in the declarations, and in the statement that's being read.
pub type KnownSums { by_terms: Set<List<(Factor, Fraction)>> = Set() }

pub fn KnownSums.new() -> KnownSums { KnownSums {} }

pub fn KnownSums.count(self) -> Size { @by_terms.size }

pub fn KnownSums.keep_first(edit self, count: Size) {
  while @by_terms.size > count { @by_terms.swap_remove(@by_terms.key_at(@by_terms.size - 1)) }
}

// Sums with the same terms, in any order, get the same position.
fn KnownSums.position_of(edit self, terms: Sum) -> Size {
  key = terms.terms
    .map((term, coefficient) => (term.factor, coefficient))
    .sorted_by(((factor, _)) => factor.powers.map(power => (power.base.rank(), power.exponent)))
  @by_terms.add(key)
  @by_terms.position(key) else panic("it was just added")
}

// Makes one operand of what stands between parentheses, or is a parameter's value or a spacing.
pub fn KnownSums.enclose(edit self, take inside: Operand) -> Operand {
  // A sum is only left to be multiplied out if it holds a field.
  claim if succeeds {
    result.as_factor().sum.has_field() or result.as_factor().sum.terms.size <= 1
  }

  if not inside.as_factor().sum.derivatives().is_empty() { return inside }
  (as_terms, terms) = (inside.as_terms, inside.as_terms.sum)
  if terms.terms.size <= 1 { return Operand { as_terms } }
  kept = open_where_cancelled(inside.as_factor(), terms)
  if kept.sum.terms.size <= 1 { return Operand { as_terms, grouped: kept } }
  position = @position_of(terms)
  whole_sums = Map.of_pairs([(position, Frozen.of(WholeSum { terms, inside: kept }))])
  whole = SpelledSum { sum: Sum.base(:sum(position)), spelling: Spelling { whole_sums } }
  Operand { as_terms, grouped: whole }
}

// The spelling of one equation, condition or spacing, with every whole sum that it holds, however
// deep.
pub type WholeSums { pub readonly spelling: Spelling }

// `spacings` has those that the statement is divided by.
pub fn WholeSums.new(statement: Spelling, spacings: [Spelling] = []) -> WholeSums {
  var spelling = Spelling {}
  spelling.add_nested(statement)
  for spacing in spacings { spelling.add_nested(spacing) }
  WholeSums { spelling }
}

// The terms that the writers put between the parentheses.
pub fn WholeSums.inside(self, position: Size) -> read Sum {
  @spelling.whole_sums[position].inside.sum
}

// The parameters in the factor and inside its sums, however deep.
pub fn WholeSums.parameters_in(self, factor: Factor) -> List<Text> {
  var parameters = List<Text>(), pending = factor.powers.map(power => power.base)
  while pending.pop() is some(base) {
    match take base {
      :parameter(name) => parameters.push(name)
      :sum(position) => for term, _ in @inside(position).terms {
        for power in term.factor.powers { pending.push(power.base) }
      }
    }
  }

  parameters
}

// It comes after all the others, so that a weight is the last sum in each product.
fn WholeSums.free_position(self) -> Size {
  claim every position, _ in @spelling.whole_sums { position < result }

  (@spelling.whole_sums.keys().max() else 0) + 1
}

// Makes one term of a sum that has no field, unless it's 0. Its factors' sums are already here.
pub fn WholeSums.as_whole(edit self, sum: Sum) -> Sum {
  claim result.terms.size <= 1

  if sum.terms.size <= 1 { return sum }
  for position, whole_sum in @spelling.whole_sums {
    if whole_sum.terms == sum { return Sum.base(:sum(position)) }
  }

  position = @free_position()
  @spelling.whole_sums[position] = Frozen.of(WholeSum { terms: sum, inside: SpelledSum { sum } })
  Sum.base(:sum(position))
}
