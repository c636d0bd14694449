// Chooses which inner parentheses a whole sum keeps. In `(c + (w - w0))` they save c's digits, so
// they stay. In `(c + (w + a) - a)` they go, since a can't cancel while it's inside them.
//
// Throughout, `grouped` is the sum with its inner parentheses, each as one term, and `flat` is the
// same sum with none of them, and so with all its like terms combined.
import ./linear { Power, Sum, Term }
import ./spelling { SpelledSum, WholeSum }
import ./tally { Tally }

// Pairs of parentheses, each by the term that stands for it.
type Pairs = Map<Term, Frozen<WholeSum>>

// The sum's position, if the term is just a number times a sum.
fn lone_sum(term: Term) -> Size? {
  if term.factor.powers is [Power { base: :sum(position), exponent: 1 }] { position } else { none }
}

// The outermost pairs that are only added. A sum that's multiplied, as in `2*(a + b)`, is a term of
// `flat` too, and always stays whole.
fn pairs_in(grouped: SpelledSum, flat: Sum) -> Pairs {
  Map.of_pairs(grouped.sum.terms.filter_map((term, _) => {
    if flat.terms.has(term) { return none }
    (term, grouped.spelling.whole_sums[try lone_sum(term)])
  }))
}

// Puts the terms that each of the pairs holds in its place.
fn with_opened(grouped: SpelledSum, pairs: Pairs) -> SpelledSum {
  var tally = Tally()
  for term, multiple in grouped.sum.terms {
    tally.add(match pairs.get(term) {
      some(pair) => pair.inside.times(SpelledSum { sum: Sum.number(multiple) })
      none => grouped.only(term, multiple)
    })
  }

  tally.total()
}

// Whether a term that's in the pair, however deep, cancels altogether.
fn holds_cancelled_term(pair: WholeSum, flat: Sum) -> Bool {
  pair.terms.terms.any((term, _) => not flat.terms.has(term))
}

// Whether a sum that's just inside the pair cancels as a whole with a multiple of it, as s does in
// `2*s - (s + c) - s`. `one_deep` is the outer sum with all its outermost pairs opened.
fn holds_cancelled_sum(pair: WholeSum, flat: Sum, one_deep: Sum) -> Bool {
  pair.inside.sum.terms.any((term, _) => {
    lone_sum(term) is not none and flat.terms.has(term) and not one_deep.terms.has(term)
  })
}

fn pairs_to_open(grouped: SpelledSum, flat: Sum, outermost: Pairs) -> Pairs {
  if outermost.is_empty() { return Map() }
  one_deep = with_opened(grouped, outermost).sum
  outermost.filter((_, pair) => {
    holds_cancelled_term(pair, flat) or holds_cancelled_sum(pair, flat, one_deep)
  })
}

// Replaces each opened pair with those that were just inside it. They're taken from the pair
// itself, and not looked up in the outer sum's spelling. There, another spelling of their terms may
// hold the opened pair again, so the opening would never end.
fn step_inward(edit outermost: Pairs, opened: Pairs, flat: Sum) {
  outermost.retain((term, _) => not opened.has(term))
  for _, pair in opened {
    for term, inner in pairs_in(pair.inside, flat) { _ = outermost.get_or_insert(term, inner) }
  }
}

// Opens the parentheses around each term that cancels altogether, from the outside in.
pub fn open_where_cancelled(take grouped: SpelledSum, flat: Sum) -> SpelledSum {
  var outermost = pairs_in(grouped, flat)
  loop {
    opened = pairs_to_open(grouped, flat, outermost)
    if opened.is_empty() { return grouped }
    grouped = with_opened(grouped, opened)
    step_inward(edit outermost, opened, flat)

    // A pair that has come out may have cancelled with its like.
    outermost.retain((term, _) => grouped.sum.terms.has(term))
  }
}
