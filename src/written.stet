// A sum, together with how the whole sums and the powers in it were written. That travels with each
// part of an expression, so that a statement only sees its own, and those of the values that it
// uses.
import ./fraction { Fraction }
import ./linear { Base, Sum, Term }

// `terms` says which sum it is. `written` has their value, in the order that it's worked out, and
// with the inner parentheses that it keeps.
pub data WholeSum { terms: Sum, written: Written }

// `whole_sums` has the first writing of each, by its position, in the order that they came.
// `raised` has the parts of each product or ratio that was raised to a power.
pub data Written {
  sum: Sum,
  whole_sums: Map<Size, Frozen<WholeSum>> = Map(),
  raised: Set<Base> = Set(),
}

// Takes in how the other was written, which came later. It leaves the value alone.
pub fn Written.note(edit self, other: Written) {
  for position, whole_sum in other.whole_sums { _ = @whole_sums.get_or_insert(position, whole_sum) }
  @raised.add_all(other.raised)
}

// The sum has to be made from this one's factors.
pub fn Written.with_sum(self, take sum: Sum) -> Written {
  Written { sum, whole_sums: @whole_sums, raised: @raised }
}

pub fn Written.negated(self) -> Written { @with_sum(@sum.negated()) }

pub fn Written.times(self, other: Written) -> Written {
  var product = @with_sum(@sum.times(other.sum))
  product.note(other)
  product
}

pub fn Written.power(self, exponent: Size) -> Written {
  var power = @with_sum(@sum.power(exponent))
  if exponent > 0
      and @sum.as_product() is some((factor, number))
      and (factor.powers.size > 1 or not number.abs().is_one()) {
    power.raised.extend(factor.powers.map(it => it.base))
  }

  power
}

pub fn Written.terms_where(self, keeps: fn(Term) -> Bool) -> Written {
  @with_sum(@sum.terms_where(keeps))
}

// One of its terms, with just what's known of its own factor.
pub fn Written.only(self, term: Term, coefficient: Fraction) -> Written {
  positions = term.factor.powers
    .filter_map(power => if power.base is :sum(position) { position } else { none })
    .sorted_by(position => @whole_sums.position(position) else panic("each sum was written"))
  Written {
    sum: Sum.of(term, coefficient),
    whole_sums: Map.of(positions, position => (position, @whole_sums[position])),
    raised: Set.of(term.factor.powers.map(it => it.base).filter(base => @raised.has(base))),
  }
}
