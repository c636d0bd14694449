// How the whole sums and the powers in an expression were written. That travels with each part of
// the expression, so that a statement only sees its own, and those of the values that it uses.
import ./fraction { Fraction }
import ./linear { Base, Sum, Term }

// `whole_sums` has the first spelling of each, by its position, in the order that they came.
// `raised` has the parts of each product or ratio that was raised to a power.
pub data Spelling { whole_sums: Map<Size, Frozen<WholeSum>> = Map(), raised: Set<Base> = Set() }

// `spelling` covers the sum's own factors. What's inside a whole sum has a spelling of its own.
pub data SpelledSum { sum: Sum, spelling: Spelling = Spelling {} }

// `terms` says which sum it is. `inside` has their value, in the order that it's worked out, and
// with the inner parentheses that it keeps.
pub data WholeSum { terms: Sum, inside: SpelledSum }

// Takes in a spelling that came later. A whole sum that's already here stays as it is.
pub fn Spelling.add(edit self, later: Spelling) {
  for position, whole_sum in later.whole_sums { _ = @whole_sums.get_or_insert(position, whole_sum) }
  @raised.add_all(later.raised)
}

// Like `add`, but also takes in what's inside each new whole sum, before that sum itself.
pub fn Spelling.add_nested(edit self, later: Spelling) {
  @raised.add_all(later.raised)
  for position, whole_sum in later.whole_sums {
    if @whole_sums.has(position) { continue }
    @add_nested(whole_sum.inside.spelling)
    _ = @whole_sums.get_or_insert(position, whole_sum)
  }
}

// The sum has to be made from this one's factors.
pub fn SpelledSum.with_sum(self, take sum: Sum) -> SpelledSum {
  SpelledSum { sum, spelling: @spelling }
}

pub fn SpelledSum.negated(self) -> SpelledSum { @with_sum(@sum.negated()) }

pub fn SpelledSum.inverse(self) -> SpelledSum { @with_sum(@sum.inverse()) }

pub fn SpelledSum.times(self, other: SpelledSum) -> SpelledSum {
  var product = @with_sum(@sum.times(other.sum))
  product.spelling.add(other.spelling)
  product
}

pub fn SpelledSum.power(self, exponent: Size) -> SpelledSum {
  var power = @with_sum(@sum.power(exponent))
  if exponent > 0
      and @sum.as_product() is some((factor, number))
      and (factor.powers.size > 1 or not number.abs().is_one()) {
    power.spelling.raised.extend(factor.powers.map(it => it.base))
  }

  power
}

pub fn SpelledSum.terms_where(self, keeps: fn(Term) -> Bool) -> SpelledSum {
  @with_sum(@sum.terms_where(keeps))
}

// One of its terms, with just the spelling of its own factor.
pub fn SpelledSum.only(self, term: Term, coefficient: Fraction) -> SpelledSum {
  known = @spelling.whole_sums
  bases = term.factor.powers.map(power => power.base)
  positions = bases
    .filter_map(base => if base is :sum(position) { position } else { none })
    .sorted_by(position => known.position(position) else panic("each sum has a spelling"))
  spelling = Spelling {
    whole_sums: Map.of(positions, position => (position, known[position])),
    raised: Set.of(bases.filter(base => @spelling.raised.has(base))),
  }

  SpelledSum { sum: Sum.of(term, coefficient), spelling }
}
