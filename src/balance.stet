// Brings a condition's two sides together, so that it can be solved for the edge value.
import ./linear { Sum }
import ./operands { Addends, Operand }
import ./spelling { SpelledSum }
import ./tally { Tally }
import ./whole_sums { KnownSums }

// Takes from both sides the terms that cancel between them.
fn cancel_between(edit left: Addends, edit right: Addends) {
  (on_left, on_right) = (left.as_terms.total(), right.as_terms.total())
  same =
    on_left.sum.terms_where(term => on_left.sum.terms.get(term) == on_right.sum.terms.get(term))

  // Like terms may differ in all, and still hold a pair that cancels, as in `T + 1 = 1 + w + 2`.
  var common: List<Sum> = [same]
  for (term, coefficient) in left.as_factor().shared_with(right.as_factor()) {
    is_plain_term = on_left.sum.terms.has(term) and on_right.sum.terms.has(term)
    if is_plain_term and not same.terms.has(term) { common.push(Sum.of(term, coefficient)) }
  }

  for sum in common {
    operands.add(edit left, Operand { as_terms: on_left.with_sum(sum.negated()) })
    operands.add(edit right, Operand { as_terms: on_right.with_sum(sum.negated()) })
  }
}

// The terms with no field.
fn sources(side: Operand) -> Operand {
  side.map(form => form.terms_where(term => term.derivative is none))
}

fn field_terms(side: Operand) -> SpelledSum {
  side.as_terms.terms_where(term => term.derivative is not none)
}

// The right side minus the left, where all the terms with no field make one term. Each side's that
// don't cancel are added up first, as they were written.
pub fn balance_of(edit known: KnownSums, take left: Addends, take right: Addends) -> SpelledSum {
  cancel_between(edit left, edit right)
  (on_left, on_right) = (operands.total(left), operands.total(right))
  right_sources = known.enclose(sources(on_right))
  left_sources = known.enclose(sources(on_left))
  var all_sources = operands.start_sum(right_sources)
  operands.add(edit all_sources, operands.negated(left_sources))

  var tally = Tally()
  tally.add(field_terms(on_right))
  tally.add(field_terms(on_left).negated())
  tally.add(known.enclose(operands.total(all_sources)).as_factor())
  balance = tally.total()

  // The left side was written first, so its spelling of a sum is the one that counts.
  var spelling = left_sources.as_factor().spelling
  spelling.add(on_left.as_terms.spelling)
  spelling.add(right_sources.as_factor().spelling)
  spelling.add(balance.spelling)
  SpelledSum { sum: balance.sum, spelling }
}
